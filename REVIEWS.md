# Reviews

## 9 January 2027, at 5f6675d

I read all of the code, and drove the released page in Chromium.

- **The sums held.** On six noisy years from 1950, all 24 storms had the same surge, height and peak
  remainder as a separate least squares fit and pairing, given the page's marks. A storm's file
  agreed with its card through slides, the switch, One tide, Undo and Reset.
- **Nothing panicked or took minutes.** 70 hourly years loaded in 3 seconds, or 29 with 112 periods,
  and 1.9 million readings in 10. I also tried thresholds down to 20 cm, a reading every minute,
  daytime readings only, and dates in 1524 and 2924.
- **Also tried:** Dutch, reversed and doubled text, a refused file chosen again, sorting and paging,
  drags that end off the chart, a phone's width, two tabs and full storage.

Below, the **calm record** is hourly from 2024-01-01 00:00 to 2024-02-29 23:00, with a level of
100 × cos(2πh / 12) cm at hour h, rounded. The **storm record** adds 120 cm from 20 Jan 03:00 to
21 Jan 03:00, and has one storm, at +120 and 220 cm. All use the North Sea list and 90 cm.

### Bugs, worst first

**1. One level with a decimal lets thousands separators through, and the ranking is wrong.**
- Input: the storm record in millimetres, written the Dutch way, as `2024-01-01 00:00;1.000` and
  `2024-01-01 01:00;870`. Make the fourth line `2024-01-01 03:00;0,5`, and load it as Millimetres.
- Right: a refusal, as README.md says: "Thousands separators are refused". It is refused if that
  line has `0`. With `0,5` and no separators, it gives +120.
- Seen: "Loaded 1,440 readings", and no warning. Each level of a metre or more became 0 cm. The
  storm is listed on 19 Jan, at +18 and 87 cm. English marks (`1,100` and `100.5`) do the same.

**2. Readings at the top of a text can be thrown away without a word.**
- Input: the storm record as two exports joined. January's 744 lines begin with the station, as
  `HvH,2024-01-01 00:00,100`, and February's don't. January dates like `Jan 01 2024` do it too.
- Right: a refusal that names the line, or at least a count of the lines that were skipped. They're
  readings and not a heading. With the station on February's lines instead, it's refused at line 745.
- Seen: "Loaded 696 readings", with none said to be skipped, and "No storms are marked". Only the
  record's dates and count show that January, and its storm, are gone.

**3. Undo in a tab that couldn't save erases what another tab has saved.**
- Input: load the storm record, and open a second tab. In the first, load a record that's too large
  to save (I used 10-minute readings from 1987 to 2023). In the second, mark 24 Jan by hand, which
  is saved. In the first, press Undo.
- Right: the saved mark survives, since Undo was only asked to take back a load. When saving works,
  a change in one tab disables Undo in the other, so that it can't erase that work.
- Seen: the mark is gone from both tabs, and after a reload. The second tab's Undo and Redo are both
  disabled, and it says nothing.

### For the owner to decide

I saw each of these. README.md gave no hint of the first four.

- **Should Undo last as long as the load dialog says?** It keeps 100 changes, and a change in
  another tab empties it. Either way, a study that loading replaced is lost with no reload.
- **Should a record of a few days get a warning?** Three days around a 120 cm storm give "No storms
  are marked", since the fit takes the storm for tide. Seven days gave +122.
- **Should the list of periods refuse thousands separators too?** `SA 8,766` is fitted as 8.766
  hours, though the dialog's own refusal writes "200,000 hours".
- **Should a low search warn that it moves every surge?** On 70 noisy years, the worst storm went
  from +211 at 90 cm to +220 at 40 and +237 at 20, as more of the high water left the fit.
- **Should two storms be joined when calm sea was seen between them?** With +150 ending on 21 Jan
  03:00 and +120 beginning 31 hours later, only the first is ranked, with no flag. At 32 hours both
  are. A 72-hour outage also joined two storms, and one of 73 split one, but those say "gap".
- **Should a storm whose crest was seen get its surge from a lesser tide?** With one hourly reading
  missing after a crest of +200, the storm is ranked at +60 by another tide, or has no place if it
  has no other. It's flagged "gap". Storms in 3-hourly stretches have no place either.
- **Should the card of a storm that's too long to slide give its height?** One card's only observed
  level was "reached 222 cm", and its file rose to 266. The ticket wants those two to agree.
- **Should more bad readings be screened out?** Two wild ones in a row rank first, at +400. Twelve
  hourly readings of -888 turn +120 into +131. Twenty days that flicker between -99 and -98 turn it
  into +190, and between -888 and -887 into +1107. None of these gets a warning.
- **Should the downloads say when the main period is left out?** The page warns of a gauge that runs
  dry, but the ranking's file gives +127 for +120 with no such word.
- **Is "borrowed" warning enough?** Where the sea stood 20 cm higher than in the lending year, +120
  was ranked as +140.
- **Should large studies be kept some other way?** 37 years of 10-minute readings can't be saved.
  Nor can 300,000 hourly ones whose times wander by a minute or two. The page does say so.
