import test_tabs { css, role }
import ../rules/clock { date, time_text }
import ../rules/helpers { Weather, plain_readings }
import ../testing/page { ranking_rows, separate }
import ../testing/pier { open_pier, pier_ranking }

with test_tabs

// The plain tide in 1980, with 150 cm more at noon on 3 January and one missing reading. It's in
// metres, as a Dutch spreadsheet would write it.
fn harbour_text() -> Text {
  var text = "Datum;Tijd;Waterstand\n31-12-1979;23:00;-999\n"
  for reading in plain_readings([Weather { from: 59, extra: [75, 150, 75] }]) {
    metres = (F64(reading.level) / 100.0).to_fixed(2).replace(".", ",")
    text.add("{date(reading.minute).day}-1-1980;{time_text(reading.minute)};{metres}\n")
  }

  text
}

const harbour_ranking: List<Text> = ["1 | 3 Jan 1980 | +150 | 250 1st | +150"]

test "pasted readings are separated, once the unit is put right, and Undo brings back the old" {
  tab = open_pier()
  tab.type("Shift the storm", "60")
  tab.click("Load readings")
  expect tab.is_disabled("Separate")
  tab.paste("Readings", harbour_text())
  separate(tab)
  expect tab.texts(css("dialog .alert"))
    == ["These levels vary by less than 15 cm. Is the unit right?"]

  tab.type("Unit", "Metres")
  expect tab.count(css("dialog .alert")) == 0
  tab.type("Name", " Harbour ")
  separate(tab)
  expect tab.is_visible("Loaded 480 readings, and skipped 1 missing. Skipped 1 line of heading.")
  expect tab.texts(css("#record"))
    == ["Harbour · 1 Jan 1980 to 20 Jan 1980 · 480 readings · 0 gaps"]
  expect ranking_rows(tab) == harbour_ranking and tab.count(role(:dialog)) == 0
  expect tab.texts(css("#sea-title")) == ["2 Jan 1980 to 4 Jan 1980"]
  expect tab.texts(css("#answer strong")) == ["Observed: 250 cm"]

  tab.click("Undo")
  expect ranking_rows(tab) == pier_ranking
  expect tab.texts(css("#sea-title")) == ["8 Jan 1970 to 11 Jan 1970"]
}

test "a dropped file is loaded under its own name, and outlasts a reload" {
  tab = open_pier()
  tab.add_file("photo.jpg", "image/jpeg", [255, 216, 255])
  tab.add_file("harbour.csv", "text/csv", harbour_text().bytes)
  tab.click("Load readings")
  tab.drop_files("Readings", ["photo.jpg"])
  expect tab.is_visible("That file isn’t UTF-8 text.")
  tab.drop_files("Readings", ["harbour.csv"])
  tab.type("Unit", "Metres")
  separate(tab)
  tab.reload()
  expect tab.has_text(css("#record"), "harbour.csv") and ranking_rows(tab) == harbour_ranking
}

test "closing the dialog loads nothing, and keeps what was pasted" {
  tab = open_pier()
  tab.click("Load readings")
  tab.type("Readings", "half a paste")
  tab.press("escape")
  expect ranking_rows(tab) == pier_ranking and tab.count(role(:dialog)) == 0
  tab.click("Load readings")
  expect tab.value("Readings") == "half a paste"
}

test "the dialog names the study that loading would replace, and Cancel changes nothing" {
  tab = open_pier()
  tab.click("Load readings")
  expect tab.has_text(css("#load-notice"), "the open study, Pier.")
  tab.paste("Readings", harbour_text())
  tab.type("Unit", "Metres")
  tab.type("Name", "Vlissingen")
  separate(tab)
  tab.reload()

  saved = tab.stored(:local, "study")
  tab.click("Load readings")
  expect tab.texts(css("#load-notice")) == [
    "Loading or inventing a record replaces the open study, Vlissingen. Undo brings it back only until the page is reloaded.",
  ]

  tab.click("Cancel")
  expect tab.stored(:local, "study") == saved and tab.is_disabled("Undo")
  expect ranking_rows(tab) == harbour_ranking and tab.count(role(:dialog)) == 0
}

test "each invented record is a new one" {
  set_time_limit(120s)
  tab = open_pier()
  for number in [29, 30] {
    tab.click("Load readings")
    tab.click("Invent a record")
    expect tab.has_text(css("#record"), "Invented coast no. {number} ")
  }
}
