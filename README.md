# Tide and Surge Separator

This page compares old storms fairly, though some of them happened to strike at low tide. You give
it a gauge's sea levels. It fits the regular tide to them, ranks the storms by what the weather
added, and shows what each storm might have reached at another tide. It runs in the browser, with no
server.

- The **remainder** is a reading less the tide at that same moment.
- A **surge** is an observed high water less the predicted one, even if the two came at different
  times. Forecasters call this the skew surge. A storm is ranked by its largest one.
- A **mark** is a stretch of time that counts as one storm, and is left out when the tide is fitted.

## An example

The file [example/january.csv](example/january.csv) has a month of made-up readings, with two
storms. Each line has a date, a time and a level in centimetres, as in `2024-01-01 00:00,130`.

1. **Start the page.** Run `stet run --watch` in this folder, and open http://127.0.0.1:8080. On a
   first visit it shows an invented record, fitted with the North Sea list of tidal periods.
2. **Load the readings.** Press **Load readings** and then **Choose a file**, and pick
   example/january.csv. Leave the unit at Centimetres, and press **Separate**. The page says "Loaded
   744 readings.", and marks the storms.
3. **Read the ranking.** Its figures are in centimetres.

   | # | Storm       | Surge | Highest | Remainder |
   |---|-------------|-------|---------|-----------|
   | 1 | 8 Jan 2024  | +150  | 219 2nd | +200      |
   | 2 | 16 Jan 2024 | +121  | 250 1st | +121      |

   The sea stood highest on 16 January, but that storm had a high spring tide under it. The storm of
   8 January was worse. Its card says that it reached 219 cm where 69 cm was predicted, which is a
   surge of 150. Its remainder peaked at 200 cm, but near low water.
4. **Find its worst timing.** The first storm is already chosen, so press **Worst timing**. The card
   says "Hypothetical: 271 cm", had the storm come 5 h 30 min later. The ranking stays as it was.

### The other controls

- **Load readings** also takes pasted text, or invents another record.
- Choose a storm in the ranking or on the strip above the chart. Drag the chart to move it, and
  pinch or hold Ctrl with the wheel to zoom. The arrow keys, + and - work too, and Shift with an
  arrow steps through the readings.
- Move the slider, or drag the storm's remainder, to try any other timing.
- **Download levels**, on the chosen storm's card, gives its level, tide and remainder as a CSV
  file. **CSV** downloads the ranking.
- **Mark a storm**, **Unmark** and **Find storms** change what's ranked, and the tide is fitted
  again.
- **Edit periods** changes the list that the tide is fitted from. **One tide** and **Year by year**
  choose how it's fitted.

## What is proved, and what is only tested

The page is written in Stet, whose compiler proves claims about the code for every input. These are
the main things that it proves:

- Each observed high water pairs with at most one predicted high water.
- A storm that spans several tides is ranked once, and a search that isn't refused marks each storm.
- Marked storms and gaps never feed the tide fit, and loading drops stuck readings and spikes.
- The words and the file for a shifted storm call it hypothetical, and each ranked figure comes from
  real readings.
- What's kept for Undo and for saving makes the very same study again.

The fit's arithmetic is only tested, and the proofs take the predicted level as the code works it
out. How a line of text is read, the browser's storage and all that's drawn are only tested too.
Each subject below says which of its rules are proved.

The proofs are about calls that return, so they don't rule out a panic, and only the search is
proved to end. Numbers are checked against their ranges as the page runs. The claims about the
page's handlers rest on Stet's experimental model of a page, and don't count Undo or Redo as an
edit.

## Rules and limits

### Loading a text

Loading replaces the open study, as its dialog says. It keeps the list of periods, and marks the
storms. Blank lines are ignored, and so are comments, which begin with #.

**These rules are proved.**
- Each remaining line is a reading, a repeat of one, or in one of the counts: the heading, the
  missing readings and the dropped ones. No loaded text has a heading of over 100 lines.
- Once the lines are read, putting them in order loses no reading and makes none up. Two different
  levels for one time refuse the text.
- No loaded level is over 30 metres from zero.

**These rules are only tested.**
- The **heading** is the lines before the first that begins with a digit. The message after loading
  gives its count and the others, and a refusal names the line at fault. For a heading that's too
  long, that's its first line.
- A **time** with an offset is turned into UTC. Any other is taken as it's written.
- The **levels** have to be in one column, with no other figures on their lines. Where only spaces
  come between the time and the level, the levels have to all begin or all end at the same place,
  counted from the time or from the start of the line.
- **Thousands separators** are refused, since 2.950 could mean two things. In centimetres or
  millimetres, a level of 1 or more that has just three digits after a point or a comma refuses the
  text, unless every level has three after that same mark. Then they're decimals, as they always are
  in metres.
- A **missing reading** is a blank or a code. It gives no reading, so it can leave a gap, and it has
  no say in the column or the decimals. A code is a row of nines, or 32767 or 32768, that's at least
  999 cm from zero, or -999 in any unit. So -99 in centimetres and 999 in millimetres are levels.
- A record is **refused** if it has fewer than 48 readings, if they're mostly over 90 minutes apart,
  or if they vary by less than 15 cm. That's judged after stuck readings and spikes are dropped, and
  the refusal counts those.

**These are the limits.**
- Up to 100 readings that begin with something else, such as a station, can be skipped as a heading,
  with only the count to show it.
- Times that were turned into UTC aren't labeled so.
- Times with no offset mustn't be in summer time. That gives wrong surges, and goes unnoticed unless
  it puts two levels at one time.
- Readings under a minute apart can be refused if their levels differ, with a message that blames
  summer time.
- Levels after spaces are refused if they're unevenly spaced, or lined up on their decimal points
  with neither edge even.
- A flag beside a blank level is read as the level if it lines up with the others. So it is if a
  tab, a comma or a semicolon comes before the levels, and only spaces part them from the flags.
- In centimetres or millimetres, 86.603 beside 50 or 12.5 is refused, though it's right.
- A true level of 999 cm is skipped as missing.
- A level over 30 metres from zero refuses the whole text, even if it's stuck or a spike, unless
  it's a code for a missing reading.

### Gaps and a failing gauge

A **gap** is more than 90 minutes without a reading. A **stuck gauge** gives a run of readings with
one level and no gap, and with 12 hours or more from its first to its last. A **spike** is a reading
that's more than 100 cm above both of its neighbours, or below both, with no gap between it and
either. So the first and last readings are never spikes.

**These rules are proved.**
- The gaps that are counted and drawn are just those pauses.
- Once the lines are read and in order, loading drops each stuck run and each spike, and nothing
  else. All are judged in whole centimetres, before any is dropped. A dropped reading is counted
  once, as the right kind, and is then just like a missing one.
- A reading that tops both of its neighbours is kept, however high it is, if it's at most a metre
  above the one before.
- The compiler checks that only loading a text drops readings. Invented records and saved studies
  keep all of theirs, so to screen an old study, load its text again.

**These are the limits.** No rule can always tell a broken gauge from the sea.
- Some bad readings pass for the sea, and can feed the fit or be ranked: two wild ones in a row, one
  that's beside a gap or at an end of the record, or one within 100 cm of a neighbour. So does a
  stuck gauge, if it flickers, jumps or pauses more often than every 12 hours.
- Some real readings are dropped: still water that holds one centimetre for 12 hours, a true jump of
  over a metre and back, and a good reading between two spikes on the same side of it.

### Fitting the tide

**These rules are proved.**
- Every tide is fitted only to readings outside the current marks. Changing the levels inside the
  marks can't change it at all.
- Marks that would leave fewer than 48 readings are refused.

**These rules are only tested.**
- The fit is the least squares one.
- A period is left out if the readings can't tell it from the mean or an earlier period. So is one
  that would leave an earlier period nearly the same as a mix of the rest.
- For as long as the first period in the list is left out, a warning with the ranking names it, and
  says that the surges and what-ifs can't be trusted.

**These are the limits.**
- A gauge that's dry for much of each tide can lose the main period. Only the first in the list is
  warned of, so keep the main tide first. The downloads have no such warning.
- Periods are taken as they're written. Rounded ones, such as 12.42, drift from the tide and make
  false storms, and 8,766 is read as 8.766 hours. Neither is warned of.
- Each reading counts the same, so a stretch of closer readings outweighs the rest.
- No fit has a trend for a rising sea or a nodal correction, so one tide has one mean level. If the
  sea rose 20 cm over the record, the oldest surges come out up to 10 cm too low and the newest as
  much too high. Fitting year by year mends that, since the tide then follows both in steps.

### High waters and surges

Both high waters of a pair are read at the gauge's own times, in whole centimetres. Where there are
no readings, the tide is read every half hour.

**These rules are proved.**
- The high waters are exactly the readings that top all others within 3 hours, and have an hour of
  unbroken readings on each side. A flat top counts once.
- No high water of either kind is in two pairs. An observed one only pairs with the nearest
  predicted one, the earlier on a tie. If that's within 13 hours it's paired, unless one that's at
  least as high has that partner.
- The predicted high waters are looked for in a tide that runs on for 16 hours into each gap and
  past each end of the record, so a gap can't hide a crest's partner.

**These are the limits.**
- Hourly readings can miss a crest by about 3% of the tide's amplitude, and so can a what-if.
- A crest within an hour of a gap gets no surge, even if a dropped reading left that gap. Its storm
  is then ranked by a lesser tide, or has no place, and is flagged "gap".
- Storms have no place where readings are 3 hours apart, since those are all gaps.
- The table of high waters gives a partner's time with no date, though it can be 13 hours away.
- On a phone, the surges of two crests that are a few hours apart can overlap in the upper chart.

### Marks and the search for storms

The search looks for a **spell** in which the remainder stays over half the threshold, and reaches
all of it. Half of an odd threshold is rounded down. A spell carries on across a gap if the readings
on its two sides are at most 72 hours apart, and both stand at least that half above the tide.

The search marks each such storm, unless it's already inside one mark. So marks that one spell runs
through are joined, and get its margins. It then fits the tide again, and goes on in rounds until it
finds no more. A new record is searched at 90 cm.

**These rules are proved.**
- Marks that are less than 18 hours apart join.
- The search ends. Unless it's refused, it keeps the earlier marks, and each storm lies in one mark,
  whether it's judged by the first tide or the last. No reading that's left in the fit is as far
  above the tide as the threshold. With nothing to find, it changes nothing.
- In each round, a storm's unmarked readings get a margin of 6½ hours on each side. Nothing is
  newly marked that's over 24½ hours from a storm's readings, except an outage within the storm.
- After a search, two storm peaks only get two rows if the remainder was seen under half the
  threshold between them, or the gauge was out for over 72 hours.
- If loading or inventing a record leaves a storm unmarked, a message is shown.
- There's a count to warn of exactly when over a quarter of the readings are in marks, however those
  were made, and it's the number of those readings.

**These rules are only tested.**
- A search is refused only when it would leave too few readings to fit. If that happens to a new
  record, no storm is marked, and the message says why. Other records don't get that message.
- For as long as there's a count to warn of, the ranking shows it, beside the count of all readings.

**These are the limits.** No rule can always tell one storm from two.
- One storm is ranked twice if the gauge was out in it for over 72 hours, and can be if a reading
  beside the outage is under half the threshold. Mark it as one by hand.
- Two storms are ranked as one if there's up to 31 hours of calm between them. So they are if an
  outage of up to 72 hours hides all of the calm. Those can be marked apart by hand, but **Find
  storms** joins them again.
- A low threshold raises every surge, since it takes high water out of the fit, and it can join
  storms that are weeks apart. No rule can say when it's too low.
- In a record of just a few days, the fit can take a real storm for tide, and it isn't found.

### The ranking

**These rules are proved.**
- The ranking has each mark exactly once, and any two of its storms are at least 18 hours apart.
- A storm's surge is the largest among the pairs in its mark. Its height and its peak remainder are
  the largest among its own readings.
- The largest surge comes first. A storm's place, by surge or by height, is one more than the number
  of storms with a larger figure. A mark with no paired high water is listed, but has no place.
- A storm is flagged "gap" if its mark reaches a gap, or either end of the record, and not
  otherwise.

**These rules are only tested.**
- A storm is listed by the time of its worst high water.
- The table, its download and the storm's card put each figure in its place. The download ends with
  `tide_year`, as 1952 for 1952/53 and empty with one tide, and `mean_cm`.

### Year by year

A **year** runs from 1 July 00:00, and is written like 1952/53. It's **full** if at least 300 of its
days each have 8 or more readings outside the marks, so a change of marks can change which years
are.

**These rules are proved.**
- A new study starts year by year exactly when its readings were loaded, and fill five or more years
  before anything is marked. Any other, even a long invented one, starts with one tide. Changing the
  marks or the periods keeps the choice, and choosing keeps the marks.
- A year has its own fit, mean included, exactly when it's full. That fit is made from the year's
  unmarked readings alone, and holds for all of the year. Another year can only change it through
  the marks, as when a storm's mark runs across 1 July.
- Any other year, even beyond the record, borrows the tide of the nearest full one, the earlier on a
  tie. With no full year, the one tide is used.
- The tide that a storm's card names is that of the time that the storm is listed by. It counts as
  borrowed exactly when that time's year isn't full.
- The years to warn of are exactly the full years whose fits left out the first period.

**These rules are only tested.**
- A year begins on the calendar's 1 July, and its mean is rounded to whole centimetres.
- Each moment has the tide of its own year, in the chart, the pairs, the search and the what-if. A
  storm across 1 July is still one storm.
- A storm's card gives its tide's year and mean. If that tide is borrowed, the card says so and the
  ranking flags it. With no full year, the page says why it uses the one tide.
- The table of periods shows the chosen storm's tide, or else the latest full year's, and the counts
  above it are that year's.
- The warning about the first period names its years, and gives three or more in a row by their
  first and last.

**These are the limits.**
- The tide may step on 1 July at 00:00. The remainder steps with it, and so does a storm that's slid
  across that moment. A high water near it can pair with one on the other side.
- A borrowed tide has another year's mean, so the surges on it are off by the difference. If that's
  as large as the threshold, the search takes calm water for a storm.

### The sea's rise

Year by year, the page has a chart of each full year's mean, a table of the figures, and their
slope.

**These rules are proved.**
- The slope is worked out from all of the full years whose fits kept the first period, and from no
  others. There's a slope exactly when there are five or more.
- Each full year is either one that the slope rests on, or one that's listed as untrustworthy.

**These rules are only tested.**
- The slope is the least squares one, in millimetres a year, from the means before they're rounded.
- The chart and the table show every full year, and a warning names the untrustworthy ones.

**These are the limits.**
- A year's fit can't keep a period that's much longer than a year, such as the 18.6-year one. Its
  mean takes that in, along with the year's weather, and so does the slope.
- A year that's only just full can get a wrong mean, and so spoil the slope, as when it was only
  read in working hours. That's only warned of if its fit lost the first period.
- The means and the slope depend on the marks, so a lower search changes them, and can even change
  the slope's sign.

### What-ifs

A storm whose mark lasts up to 10 days can be slid, within one tide or within a week either way.
Year by year, a switch also puts it **at the sea level of** the latest full year.

**These rules are proved.**
- A storm counts as hypothetical exactly when it's slid or the switch is on. The words for its
  height then begin with "Hypothetical", name the switch's year if that's on, and end with that
  height.
- A shifted level is the real remainder plus the tide at the new time, plus what the switch adds.
  That's the latest full year's mean less the mean on the storm's card, both in whole centimetres.
  With no shift and the switch off, it's just what was observed.
- The curve has every 10-minute step of the range, each with the height that sliding there gives.
  The worst timing is its highest, and the mildest its lowest, or the nearest to what happened of
  those that tie.
- Each ranked surge and height comes from the record's own readings, and a new record is only ever
  the user's text or an invented one. The compiler checks that the code that slides a storm or works
  the switch never starts an edit of the study.

**These rules are only tested.**
- The page draws those words whenever there's a shift or the switch is on.
- The controls do nothing else, so using them leaves the ranking, its download and what's saved
  alone.
- The switch isn't saved. Reset, choosing another storm or going back to one tide turns it off.

**These are the limits.**
- A what-if ignores the effect of the tide on the surge.
- The switch can use an untrustworthy mean, from a year whose fit lost the first period. The
  ranking's warning does cover what-ifs.

### A storm's file

The file is named for the date that the storm is listed by, as storm-2013-01-20.csv. Its heading is
`time,level_cm,tide_cm,remainder_cm`, and its lines are like `2013-01-20 06:00,24,-96,120`.

**These rules are proved.**
- The file has just one line for each reading in the mark, oldest first, and so none for a missing
  or dropped one. That has the reading's time plus the shift, the tide of that new time plus what
  the switch adds, and the reading's real remainder. Its level is the sum of those two.
- The highest level is the storm's Highest in the ranking, or its hypothetical height if it has one.
- A hypothetical storm is labeled in the file too, so that it can't pass for the gauge's readings.
  The name keeps the listed date, as storm-2013-01-20-hypothetical.csv. A fifth column, `note`,
  begins with "Hypothetical" on every line, and names the switch's year if that's on.
- Any other file has no such label, and each of its lines has the time and level of a real reading.
- The compiler checks that downloading never starts an edit of the study.

**These rules are only tested.**
- Dates and times are written as above, and a note says what was supposed, as in
  `Hypothetical: 6 h later at 2015/16 sea level`.
- The file is of the storm and the what-if that the card shows, so its highest level is the card's
  "Observed" or "Hypothetical" height. The level that the worst high water "reached" can be lower.
- Any mark that has a reading can be downloaded, even with no place. One that's too long to slide
  comes as it happened. Its card gives no height, so look for that in the ranking.
- Downloading doesn't change the chosen storm, the what-if or what Undo would do.

### Saving and Undo

**This rule is proved.**
- What's kept for Undo and for saving is enough to make the very same study again, with the same
  readings, periods, choice of fit, marks, tides and pairs.

**These rules are only tested.**
- Each change to the study is saved in the browser, and a reload gives it back. A study that was
  saved before there was a choice of fit opens with one tide.
- Undo and Redo step through the changes, until the page is reloaded or another tab changes the
  study.
- The page says so if it can't save, and a reload then gives the last study that it could.

**These are the limits.**
- Undo keeps the last 100 changes.
- Only one study is kept. Undo brings back one that loading replaced, but not after a reload.
- Undo in a tab that couldn't save can erase what another tab has saved.
- The storage holds about a million evenly spaced readings, but only some 250,000 if their times
  wander.

### Speed and browsers

The page is busy while it fits. On a slow test machine a change of marks took 0.3 seconds with
100,000 readings. With 620,000 it took 1.4, and loading them took 5. Year by year takes about as
long as one tide. Stet's pages are experimental, and have been tried mostly in Chromium.

## The code

    stet test           # runs the tests, many of them in Chromium
    stet prove          # proves the claims
    stet release        # writes the site to site/dist

In site/src, rules/ has the sums and their claims, with no page in them. Within it, loading/ has a
file for each rule of reading a text, and proofs/ has the search's lemmas. drawing/ turns readings
into scales and paths, state/ has the vars, and views/ has the markup. proofs/, at the top, keeps
the proofs that took a long search.

Most claims spell out this README's figures and don't use the code's constants, so that a slip in a
constant breaks a proof. For the same reason, each spec function stays apart from the code that it
checks.

A test of one file is beside that file. A page test that crosses several is in site/src, in a file
that's named for its subject. Helpers that build readings are in rules/helpers.tests, and those that
drive the page are in testing/. So are the page tests' records: a small one whose figures were
worked out by hand, two winter months, and six years of a rising sea.

The page uses Stet's look, data table, dialogs, toasts, tooltips, shortcuts, file button and drop
zone, icons, gestures and undo. It leaves extra/zoomable, which magnifies a finished picture, where
these charts zoom in time alone and redraw their axes. It also leaves the range slider, which has
two thumbs, and the tabs and panes, since the charts, the slider and the ranking are read together.
