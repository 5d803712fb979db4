// The steps that page tests take, and the parts of the page that they read back.
import test_tabs { BrowserTab, TestFile, css, wait }
import ../rules/helpers { lines_of }
import ../rules/record { Reading }
import ./pier { open_pier }

// The pier is the study that loading will replace, and it's given the North Sea list of periods.
fn open_load_dialog() -> BrowserTab {
  tab = open_pier()
  for label in ["Edit periods", "North Sea list", "Fit the tide", "Load readings"] {
    tab.click(label)
  }

  tab
}

// Presses the load dialog's button, and waits for the work to end.
pub fn separate(tab: BrowserTab) {
  tab.click("Separate")
  wait(1s)
}

// Drops a file on the load dialog, and loads it.
pub fn drop_and_separate(tab: BrowserTab, name: Str, text: Str) {
  tab.add_file(name, "text/csv", text.bytes)
  tab.drop_files("Readings", [name])
  separate(tab)
}

// Each of these three loads in a new tab, with the North Sea list.
pub fn paste_lines(lines: [Text], unit: Str = "Centimetres") -> BrowserTab {
  tab = open_load_dialog()
  tab.paste("Readings", lines.join("\n"))
  tab.type("Unit", unit)
  separate(tab)
  tab
}

pub fn paste_readings(readings: [Reading]) -> BrowserTab { paste_lines(lines_of(readings)) }

pub fn drop_readings(readings: [Reading]) -> BrowserTab {
  tab = open_load_dialog()
  drop_and_separate(tab, "readings.csv", lines_of(readings).join("\n"))
  tab
}

pub fn fit_to(tab: BrowserTab, periods: Str) {
  tab.click("Edit periods")
  tab.type("List of periods", periods)
  tab.click("Fit the tide")
}

pub fn search_at(tab: BrowserTab, threshold: Int) {
  tab.type("Threshold in cm", "{threshold}")
  tab.click("Find storms")
}

// Each row of the table in a card, with a bar between its cells.
pub fn rows_in(tab: BrowserTab, card: Str, column_count: Int) -> List<Text> {
  tab.texts(css("{card} tbody tr[aria-rowindex] td"))
    .chunks(column_count)
    .map(row => row.join(" | "))
}

pub fn ranking_rows(tab: BrowserTab) -> List<Text> { rows_in(tab, ".ranking", 5) }

pub fn storm_count(tab: BrowserTab) -> Int { ranking_rows(tab).size }

// Each ranked storm's place, its date with any flags, and its surge.
pub fn short_ranking(tab: BrowserTab) -> List<Text> {
  ranking_rows(tab).map(row => row.split_text(" | ").list()[..3].join(" | "))
}

// Each ranked storm's surge, followed by "gap" if it has that flag.
pub fn surges(tab: BrowserTab) -> List<Text> {
  ranking_rows(tab).map(row => {
    surge = row.split_text(" | ").list()[2]
    if row.contains("gap") { "{surge} gap" } else { "{surge}" }
  })
}

pub fn ranking_warnings(tab: BrowserTab) -> List<Text> { tab.texts(css(".ranking .alert")) }

// The height that the chosen storm's card gives.
pub fn answer(tab: BrowserTab) -> Text { tab.texts(css("#answer strong")).join("") }

// The height that the upper chart gives a hypothetical storm, if it draws one.
pub fn drawn_label(tab: BrowserTab) -> List<Text> { tab.texts(css("#levels text.hypothetical")) }

pub fn chosen_method(tab: BrowserTab) -> Text {
  tab.texts(css(".fit [aria-pressed=true]")).join("")
}

// The figures on the chart of the sea's rise.
pub fn means(tab: BrowserTab) -> Text { tab.texts(css("#means .figure")).join(" ") }

// Presses a button that has to give just one file.
pub fn download_by(tab: BrowserTab, button: Str) -> TestFile {
  count = tab.downloads().size
  tab.click(button)
  expect tab.downloads().size == count + 1
  tab.downloads()[count]
}

pub fn below_heading(file: TestFile) -> List<Text> {
  file.text().lines()[1..].map(line => "{line}")
}

pub fn downloaded_ranking(tab: BrowserTab) -> List<Text> {
  below_heading(download_by(tab, "Download the ranking as CSV"))
}

// Where each mark begins and ends, in the ranking's order.
pub fn downloaded_marks(tab: BrowserTab) -> List<Text> {
  downloaded_ranking(tab).map(line => line.split(',').list()[8..10].join(" to "))
}
