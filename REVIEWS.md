# Reviews

Nothing below is still open. Bugs 1, 2, 4 and 7 are fixed, and 5 is warned of. The owner accepted
bugs 3 and 6, and each of the questions, as limits, and README.md gives them.

## 9 January 2027, at 5f6675d

I read all of the code, and drove the released page in Chromium.

- **The sums held.** On six noisy years from 1950, all 24 storms had the same surge, height and peak
  remainder as a separate least squares fit and pairing, given the page's marks. A storm's file
  agreed with its card through slides, the switch, One tide, Undo and Reset.
- **Nothing panicked or took minutes.** 70 hourly years loaded in 3 seconds, or 29 with 112 periods,
  and 1.9 million readings in 10. I also tried thresholds down to 20 cm, a reading every minute,
  daytime readings only, and dates in 1524 and 2924.
- **Also tried:** Dutch, reversed and doubled text, a refused file chosen again, sorting and paging,
  drags that end off the chart, a phone's width, two tabs and full storage.

Below, the **calm record** is hourly from 2024-01-01 00:00 to 2024-02-29 23:00, with a level of
100 × cos(2πh / 12) cm at hour h, rounded. The **storm record** adds 120 cm from 20 Jan 03:00 to
21 Jan 03:00, and has one storm, at +120 and 220 cm. All use the North Sea list and 90 cm.

### Bugs, worst first

**1. One level with a decimal lets thousands separators through, and the ranking is wrong.**
- Input: the storm record in millimetres, written the Dutch way, as `2024-01-01 00:00;1.000` and
  `2024-01-01 01:00;870`. Make the fourth line `2024-01-01 03:00;0,5`, and load it as Millimetres.
- Right: a refusal, as README.md says: "Thousands separators are refused". It is refused if that
  line has `0`. With `0,5` and no separators, it gives +120.
- Seen: "Loaded 1,440 readings", and no warning. Each level of a metre or more became 0 cm. The
  storm is listed on 19 Jan, at +18 and 87 cm. English marks (`1,100` and `100.5`) do the same.

**2. Readings at the top of a text can be thrown away without a word.**
- Input: the storm record as two exports joined. January's 744 lines begin with the station, as
  `HvH,2024-01-01 00:00,100`, and February's don't. January dates like `Jan 01 2024` do it too.
- Right: a refusal that names the line, or at least a count of the lines that were skipped. They're
  readings and not a heading. With the station on February's lines instead, it's refused at line 745.
- Seen: "Loaded 696 readings", with none said to be skipped, and "No storms are marked". Only the
  record's dates and count show that January, and its storm, are gone.

**3. Undo in a tab that couldn't save erases what another tab has saved.**
- Input: load the storm record, and open a second tab. In the first, load a record that's too large
  to save (I used 10-minute readings from 1987 to 2023). In the second, mark 24 Jan by hand, which
  is saved. In the first, press Undo.
- Right: the saved mark survives, since Undo was only asked to take back a load. When saving works,
  a change in one tab disables Undo in the other, so that it can't erase that work.
- Seen: the mark is gone from both tabs, and after a reload. The second tab's Undo and Redo are both
  disabled, and it says nothing.

### For the owner to decide

I saw each of these. README.md gave no hint of the first four.

- **Should Undo last as long as the load dialog says?** It keeps 100 changes, and a change in
  another tab empties it. Either way, a study that loading replaced is lost with no reload.
- **Should a record of a few days get a warning?** Three days around a 120 cm storm give "No storms
  are marked", since the fit takes the storm for tide. Seven days gave +122.
- **Should the list of periods refuse thousands separators too?** `SA 8,766` is fitted as 8.766
  hours, though the dialog's own refusal writes "200,000 hours".
- **Should a low search warn that it moves every surge?** On 70 noisy years, the worst storm went
  from +211 at 90 cm to +220 at 40 and +237 at 20, as more of the high water left the fit.
- **Should two storms be joined when calm sea was seen between them?** With +150 ending on 21 Jan
  03:00 and +120 beginning 31 hours later, only the first is ranked, with no flag. At 32 hours both
  are. A 72-hour outage also joined two storms, and one of 73 split one, but those say "gap".
- **Should a storm whose crest was seen get its surge from a lesser tide?** With one hourly reading
  missing after a crest of +200, the storm is ranked at +60 by another tide, or has no place if it
  has no other. It's flagged "gap". Storms in 3-hourly stretches have no place either.
- **Should the card of a storm that's too long to slide give its height?** One card's only observed
  level was "reached 222 cm", and its file rose to 266. The ticket wants those two to agree.
- **Should more bad readings be screened out?** Two wild ones in a row rank first, at +400. Twelve
  hourly readings of -888 turn +120 into +131. Twenty days that flicker between -99 and -98 turn it
  into +190, and between -888 and -887 into +1107. None of these gets a warning.
- **Should the downloads say when the main period is left out?** The page warns of a gauge that runs
  dry, but the ranking's file gives +127 for +120 with no such word.
- **Is "borrowed" warning enough?** Where the sea stood 20 cm higher than in the lending year, +120
  was ranked as +140.
- **Should large studies be kept some other way?** 37 years of 10-minute readings can't be saved.
  Nor can 300,000 hourly ones whose times wander by a minute or two. The page does say so.

## 9 January 2027, a second look, at ba74038

I read the code again, and drove the released page in Chromium where the first review hadn't. Its
three bugs are still open, since no code has changed, and I didn't try them again.

- **Tried:** storms that peak at low water, tides with a strong M4, years that are only just full,
  low searches in rough weather, mixed spacing, summer time, and text that's lined up with spaces.
- **These held:** a tab that's frozen, or left and reached by Back, while another tab saves. Ctrl+Z
  in a dialog leaves the study alone. Odd periods and names survive a reload, and bad thresholds are
  refused. The slider, its range and the switch stay in step through Undo and Redo.
- **Nothing panicked or took minutes.** Pasting 315,000 lines from the clipboard took 8 seconds.

Below, a wave of **a at p** is a × cos(2πh / p) cm at hour h, counted from 0. Levels are rounded
after adding. Readings are hourly from 2024-01-01 00:00, and loaded with the North Sea list, unless
it says otherwise.

### Bugs, worst first

**4. A storm whose crest comes at low water can be ranked by a lesser tide, with no flag.**
- Input: 1,440 readings of 80 at 12.4206012, 20 at 12 and -15 at 6.2103006. For the large storm, add
  50 cm from hour 150 to 210, and max(0, 280 - 35 × |h - 180|). For the small one, add 120 cm from
  hour 900 to 924.
- Right: the large storm is first, at about +210. Its crest of 255 cm, on 8 Jan 12:00, lies between
  predicted high waters of 45 and 46 cm, which no other crest takes. Storms at low tide are what
  SPEC.md wants compared fairly. With the peak an hour earlier or later, it gets +230 or +220.
- Seen: it's second, at +50, and listed on 7 Jan. Its card says "The worst of its 4 high waters
  reached 98 cm". Neither the card, the ranking nor its download has a warning. Only the table of
  high waters says "no partner". Without the 50 cm, the storm gets no place at all. Readings every
  10 minutes do the same.
- This keeps to README.md's 6½ hours, and is rare. With a tide much like Hoek van Holland's, 5 of a
  year's 704 low waters were out of reach, and a storm of 270 cm on one of them got no place.

**5. A low search can take nearly the whole record for storms, and rank two real ones as one.**
- Input: 8,784 readings of 100 at 12, with 30 at 100, 25 at 170 and 20 at 410 for weather. Add 150 cm
  from 20 Jan 03:00 to 21 Jan 03:00, and 120 cm from 20 Feb 03:00 to 21 Feb 03:00. Loading ranks the
  two at +181 and +179, with a mean of 0. Then press **Find storms** at 20 cm.
- Right: storms a month apart keep their two rows, or the search is refused or warned of. Between
  them, the sea falls below its true tide again and again.
- Seen: "The ranking now has 15 storms". One mark runs from 11 Jan to 29 Feb, so the worst storm has
  no row, and February's is first at +248. Ordinary weather ranks at +134. The tide is fitted to 342
  readings, with a mean of -63 cm. At 30 cm the two storms swap places. Undo does take it back.
- The first review asked about a milder form. It isn't just these waves: on ten years with random
  weather of 25 cm, a search at 20 turned +97 into +197, and made one mark of 1,105 days.

**6. A year that's only just full can get a wrong mean, and so a wrong rise of the sea.**
- Input: 150 at 12.4206012 and 40 at 12, from 2010-07-01 00:00 to 2016-06-30 23:00, so the sea
  doesn't rise. Add 120 cm from 20 Jan 2011 03:00 to 21 Jan 03:00. Before July 2013, keep only the
  eight readings from 08:00 to 15:00 of each day, as from a staff that was read in working hours.
- Right: every mean is 0 and the slope is 0.0, as they are with a ninth reading at 16:00. Or else the
  page warns that those years' means can't be trusted.
- Seen: the first three means are 16 cm, and the slope is "-41.6 mm a year". The switch takes 16 cm
  off the storm, and Worst timing gives 310 cm where the whole record gives 289. The table of periods
  has S2 as "left out", and the storm is flagged "gap", but nothing casts doubt on the means.

**7. Where spaces line up the columns, a flag beside a blank level is read as the level.**
- Input: 1,440 readings of 100 at 12, with 120 cm added on 20 Jan from 03:00 to 21:00. Write each
  level five wide after a space. From 10:00 to 14:00 that day, leave it blank and put a flag of 9
  further right, as `2024-01-20 12:00          9`.
- Right: a refusal, as README.md says: "The levels have to be in one column". With tabs it's refused
  at line 467, and with no flags the storm is marked "gap".
- Seen: "Loaded 1,440 readings", with 0 gaps. The storm's crest is replaced by five levels of 9 cm,
  which are in its file too. It's ranked at +20 with no flag, where the whole record gives +120.

### For the owner to decide

I saw each of these. README.md gives no hint of the first three.

- **Should periods that are too roughly given get a warning?** With the North Sea list rounded to two
  decimals, as `M2 12.42`, the invented record has 101 storms for 14, and another one comes first.
- **Should closer readings count for more in the fit?** In an hourly year, a fortnight that stood
  30 cm high held a storm of +147. With that fortnight given every 10 minutes, the same sea gave
  +138. Given every minute, it gave +130, and the year's mean went from 1 cm to 20.
- **Should readings under a minute apart be accepted?** Those every 30 seconds are refused with "Use
  a clock that has no summer time", which isn't what's wrong with them.
- **Should summer time be noticed?** November to September on a clock that goes forward loads with no
  warning. A remainder of +120 became +157, and the worst timing went from 258 cm to 289.
- **Should times that were turned into UTC say so?** A crest that was loaded as 12:00+01:00 is at
  11:00 on the card, and the storm's file for a dike model is an hour earlier too, with no label.
- **Should 999 cm be a level where the sea around it is as high?** On a gauge whose mean is 779 cm, a
  true crest of 999 was skipped as missing, and its storm got no place. It's flagged "gap".
- **Should the sea's rise depend on the search?** The means leave out the marks. Year by year, the
  invented record's slope is 0.9 mm a year as it opens, 1.4 after a search at 40 cm and -0.5 at 30.
