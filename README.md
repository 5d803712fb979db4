# Tide and Surge Separator

Splits years of sea levels into the regular tide and what the weather added, ranks the storms by
their surge, and shows what each might have reached at another tide. It runs in the browser, with no
server. It's written in Stet, whose pages are experimental and have been tried mostly in Chromium.

    stet run --watch    # serves it at http://127.0.0.1:8080
    stet test           # runs the tests, many of them in Chromium
    stet prove          # proves the claims
    stet release        # writes the site to site/dist

## Limits

No rule can always tell a broken gauge from the sea, or one storm from two.

- **Some bad readings pass for the sea,** and can feed the fit or be ranked: two wild ones in a row,
  one that's beside a gap or at an end of the record, or one within 100 cm of a neighbour. So does a
  stuck gauge, if it flickers, jumps or pauses more often than every 12 hours.
- **Some real readings are dropped:** still water that holds one centimetre for 12 hours, a true
  jump of over a metre and back, and a good reading between two spikes on the same side of it. A true
  level of 999 cm is skipped as missing.
- **A dropped reading can leave a gap,** and a crest within an hour of a gap gets no surge. Its storm
  is then ranked by a lesser tide, or has no place, and is flagged "gap".
- **A level over 30 metres from zero refuses the whole text,** even if it's stuck or a spike, unless
  it's a code for a missing reading.
- **Three decimals can't be told from a thousands separator.** In centimetres or millimetres, 86.603
  beside 50 or 12.5 is refused, though it's right. If every level has three, they're all taken as
  decimals.
- **Spaces don't say which column a number is in.** Levels that are unevenly spaced, or lined up on
  their decimal points with neither edge even, are refused. A flag beside a blank level is still read
  as the level if it lines up with the others, or if a tab, a comma or a semicolon comes before the
  levels and only spaces part them from the flags.
- **One storm is ranked twice** if the gauge was out in it for over 72 hours, and can be if a reading
  beside the outage is under half the threshold. Mark it as one by hand.
- **Two storms are ranked as one** if an outage of up to 72 hours hides all of the calm between them.
  They can be marked apart by hand, but **Find storms** joins them again.
- **A low search raises every surge,** since it takes high water out of the fit, and it can join
  storms that are weeks apart. No rule can say when it's too low. For as long as over a quarter of
  the readings are in marks, however those were made, a warning with the ranking gives both counts.
- **One tide has one mean level.** If the sea rose 20 cm over the record, the oldest surges come out
  up to 10 cm too low and the newest as much too high. **Year by year** mends that.
- **Year by year, the tide may step on 1 July** at 00:00. The remainder steps with it, and so does a
  storm that's slid across that moment. A high water near it can pair with one on the other side.
- **A borrowed tide has another year's mean,** so the surges on it are off by the difference. If
  that's as large as the threshold, the search takes calm water for a storm.
- **A year's fit can't keep a period that's much longer than a year,** such as the 18.6-year one.
  Its mean takes that in, along with the year's weather, and so does the slope.
- **A year that's only just full can get a wrong mean,** and so spoil the slope, as when it was only
  read in working hours. That's only warned of if its fit lost the first period.
- **The means and the slope depend on the marks,** so a lower search changes them, and can even
  change the slope's sign.
- **Each reading counts the same in the fit,** so a stretch of closer readings outweighs the rest.
- **Periods are taken as they're written.** Rounded ones, such as 12.42, drift from the tide and make
  false storms, and 8,766 is read as 8.766 hours. Neither is warned of.
- **Summer time can go unnoticed,** and give wrong surges, unless it puts two levels at one time.
- **Readings under a minute apart can be refused** if their levels differ, with a message that blames
  summer time.
- **A gauge that's dry for much of each tide can lose the main period.** The ranking only warns of
  the first in the list, so keep the main tide first. The downloads have no such warning.
- **Storms have no place where readings are 3 hours apart,** since those are all gaps.
- **Only one study is kept.** Undo brings back one that loading replaced, but not after a reload.
- **Undo in a tab that couldn't save can erase what another tab has saved.**
- **A saved study opens as it was saved.** To drop its stuck readings and spikes, load its text again.
- **A partner's time has no date** in the table of high waters, though it can be 13 hours away.
- **The sea level switch can use an untrustworthy mean,** that of a year whose fit lost the first
  period. The ranking's warning covers what-ifs too.
- **Two surges' figures can overlap** in the upper chart on a phone, if their crests are hours apart.

## Using it

- It opens on an invented record. **Load readings** takes your own, pasted or in a file, with a
  date, a time and a level on each line, or invents another. The list of periods is kept, and the
  storms are marked as it loads. It replaces the open study, as its dialog says, and no earlier
  study is kept.
- Choose a storm in the ranking or on the strip above the chart. Drag the chart to move it, and
  pinch or hold Ctrl with the wheel to zoom. The arrow keys, + and - work too, and Shift with an
  arrow steps through the readings.
- Move the slider, or drag the storm's remainder, to try another timing. **Worst timing** finds the
  highest water within one tide, or within a week either way.
- **Download levels**, on the chosen storm's card, gives its level, tide and remainder as a CSV file.
- **Mark a storm**, **Unmark** and **Find storms** change what's ranked, and the tide is fitted
  again. **Edit periods** changes the list that it's fitted from. **One tide** and **Year by year**
  choose how it's fitted, and keep the marks.
- These changes are saved in the browser. The last 100 can be undone, until the page is reloaded or
  another tab changes the study.

## Year by year

- **The choice** is saved with the study. Loaded readings start year by year if they have five or
  more full years before anything is marked. Other records, invented ones and studies that were
  saved before there was a choice start with one tide.
- **A year** runs from 1 July 00:00, and is written like 1952/53. It's full if at least 300 of its
  days each have 8 or more readings outside the marks, so a change of marks can change which are.
- **Each full year has its own fit,** mean included, from its own readings outside the marks and
  from nothing else. Any other year, even beyond the record, borrows the tide of the nearest full
  year, the earlier on a tie. With no full year the one tide is used, and the page says why.
- **Each moment has the tide of its own year,** in the chart, the pairs, the search and the what-if.
  A storm across 1 July is still one storm.
- **A storm's year** is that of the date that it's listed by. Its card names the year whose tide it
  has, and that tide's mean. If it's borrowed, the card says so and the ranking flags it. The
  ranking's download ends with `tide_year`, as 1952 for 1952/53 and empty with one tide, and
  `mean_cm`.
- **The sea's rise** is a chart of each full year's mean, with a table of the figures. It gives their
  least squares slope in millimetres a year, from the means before they're rounded. A year whose fit
  left out the first period is still shown, but is named as untrustworthy and isn't in the slope. A
  slope needs five full years besides any such.
- **The table of periods** shows the tide that the chosen storm has, or else the latest full year's,
  and the counts above it are that year's. The warning about the first period names the full years
  whose fits leave it out, giving three or more in a row by their first and last.
- **At the sea level of** the latest full year is a switch in the what-if. It adds that year's mean
  less the mean on the storm's card, both in whole centimetres, to all of the storm's levels, at any
  shift. The height is then always labeled hypothetical, with that year, and never changes the
  ranking or its download. The switch isn't saved. Reset, choosing another storm or going back to
  one tide turns it off.

## A storm's levels

- **The file** is named for the date that the storm is listed by, as storm-2013-01-20.csv. Its
  heading is `time,level_cm,tide_cm,remainder_cm`. It has a line for each reading in the mark, oldest
  first, as `2013-01-20 06:00,24,-96,120`, and none for a missing or dropped one. Each line has the
  tide of its own moment, and its level is that tide plus the remainder.
- **It has the storm as the card has it,** so its highest level is the card's height. If the storm is
  slid, the times move and the tide is that of the new times. What the sea level switch adds is
  counted in the tide.
- **A storm that's slid, or has the switch on, is labeled hypothetical in the file too,** so that it
  can't pass for the gauge's readings once it has left the page. The name keeps the listed date, as
  storm-2013-01-20-hypothetical.csv. A fifth column, `note`, says on every line what was supposed, as
  `Hypothetical: 6 h later at 2015/16 sea level`.
- **Any mark that has a reading can be downloaded,** even with no place. One that's too long to slide
  comes as it happened. Its card gives no height, so look for that in the ranking, under Highest.
- **Downloading changes nothing:** not the study, the chosen storm, the what-if or what Undo would do.

## The rules, and how they're checked

**Each observed high water pairs with at most one predicted high water.**
- Proved: the high waters that are found are exactly the readings that top all others within 3
  hours, and have an hour of unbroken readings on each side. A flat top counts once.
- Proved: no high water of either kind is in two pairs. An observed one only pairs with the nearest
  predicted one, the earlier on a tie. If that's within 13 hours it's paired, unless one that's at
  least as high has that partner.
- Proved: the predicted high waters are looked for in a tide that runs on for 16 hours into each gap
  and past each end of the record, so a gap can't hide a crest's partner.

**A storm that spans several tides is ranked once.**
- Proved: the ranking has each mark exactly once, and any two of its storms are at least 18 hours
  apart.
- Proved: after a search, two storm peaks only get two rows if the remainder was seen under half the
  threshold between them, or the gauge was out for over 72 hours. It isn't promised that two storms
  get two rows: the search joins them if there's up to 31 hours of calm between them.
- Proved: a storm's surge is the largest among the pairs in its mark, and its height and its peak
  remainder are the largest among its own readings. The largest surge comes first. A storm's place,
  by surge or by height, is one more than the number of storms with a larger figure.
- Proved: a storm is flagged "gap" unless the gauge ran from before its mark until after it. The
  gaps that are counted and drawn are just the pauses of over 90 minutes.
- Proved: the tide that a storm's card names is that of the time that the storm is listed by. Where
  years have their own tides, it counts as borrowed exactly when that time's year isn't full.
- Only tested: that a storm is listed by the time of its worst high water, and that the table, its
  download and the storm's card put each figure in its place.

**The search marks every storm, and keeps the earlier marks.**
- A storm here is a spell in which the remainder stays over half the threshold, and reaches all of
  it. In a record of just a few days, the fit can take a real storm for tide, and it isn't found.
- The search marks storms and fits the tide again, in rounds, until it finds no more.
- Proved: it ends. Unless it's refused, the earlier marks are kept, and each storm lies in one mark,
  whether it's judged by the first tide or the last. No reading that's left in the fit is as far
  above the tide as the threshold. With nothing to find, it changes nothing.
- Proved of each round: a storm's unmarked readings get 6½ hours of mark on each side. Nothing is
  newly marked that's over 24½ hours from a storm's readings, except an outage within the storm.
- Proved: if loading or inventing a record leaves a storm of 90 cm unmarked, a message is shown. Its
  words are only tested, and so is that other records don't get it.
- Proved: there's a count to warn of exactly when over a quarter of the readings are in marks, and
  it's the number of those readings.
- Only tested: that the search is refused only when it would leave too few readings to fit, and that
  the ranking shows the warning.

**Marked storms and gaps never feed the tide fit.**
- Proved: every tide is fitted only to readings outside the current marks. Changing the levels
  inside the marks can't change it at all.
- Proved: once the lines are read, putting them in order loses no reading and makes none up, and no
  level is over 30 metres from zero.
- Only tested: what each line's number is taken to mean, and that a blank or a code such as -999
  becomes no reading, and so can leave a gap.
- Only tested: the fit itself. That covers that it's the least squares one, which periods it leaves
  out, and the warning when that includes the first.

**A full year's tide comes from its own readings outside the marks, and from nothing else.**
- Proved: year by year, a year has its own fit exactly when it's full. That fit is made from the
  year's unmarked readings alone, and holds for all of the year. Another year can only change it
  through the marks, as when a storm's mark runs across 1 July.
- Proved: any other year has the tide of the nearest full one, the earlier on a tie, and with no
  full year it has the one tide. A new study starts year by year exactly when its readings were
  loaded and fill five years. Changing marks or periods keeps that choice, and choosing keeps the
  marks.
- Proved: the years to warn of are exactly the full years whose fits left out the first period.
- Proved: the slope is worked out from all of the other full years, and from none of those. There's
  a slope exactly when there are five or more.
- Only tested: that a year begins on the calendar's 1 July, the rounding of a mean, the slope's
  arithmetic, the chart of the means, the warnings' words, and which tide the table of periods shows.

**Each line of a loaded text, unless it's blank or a comment, is a reading, a repeat of one, or
counted in the message.**
- Proved: the record's readings, their repeats and the counts of the heading, the missing readings
  and the dropped ones add up to the number of such lines. No loaded text has a heading of over 100.
- Only tested: which count a line goes to, that the message gives the counts, and which line a
  refusal names.

**A stuck reading or a spike never feeds the fit or the ranking, and those rules drop no other.**
- Proved: once the lines are read and in order, the loaded record has exactly those readings that
  are neither stuck nor spikes. Screening counts each dropped reading once, as the right kind. A
  reading that tops both of its neighbours is kept, however high it is, if it's at most a metre
  above the one before.
- Checked by the compiler: only loading text screens readings, so invented records and saved studies
  keep all of theirs.
- Only tested: the refusals of what's left, and that the messages give the counts.

**A storm that's shifted, or at another year's sea level, is always labeled hypothetical, and never
changes the ranking or its download.**
- Proved: each ranked surge and height comes from the record's own readings. A shifted level is the
  real remainder plus the tide at the new time, plus what the switch adds. That's the latest full
  year's whole mean less the storm's. With no shift and the switch off, it's just what was observed.
- Proved: the words for such a storm's height begin with "Hypothetical", and end with that height.
  At another year's sea level they name that year.
- Proved: the curve has every 10-minute step of the range, each with the height that sliding there
  gives. The worst timing is its highest, and the mildest its lowest, or the nearest to what
  happened of those that tie.
- Proved, or checked by the compiler: a new record is only ever the user's text or an invented one.
  The code that slides a storm or works the switch never starts an edit of the study.
- Only tested: that the page draws those words whenever there's a shift or the switch is on, what
  turns the switch off, and that the controls do nothing else. So it's only tested that using them
  leaves the ranking, its download and what's saved alone.

**In a storm's file each level is the tide plus the remainder, and the highest is the card's height.**
- Proved: after its heading, the file has just one line for each reading in the mark, oldest first.
  That has the reading's time plus the shift, the tide of that new time plus what the switch adds,
  and the reading's real remainder, each in its own column. Its level is the sum of those two.
- Proved: the highest level is the storm's Highest in the ranking, or its hypothetical height if
  it's slid or the switch is on. The card gives that as "Observed" or "Hypothetical", unless the
  storm is too long to slide. The level that its worst high water "reached" can be lower.
- Proved: if it's slid or the switch is on, the file has "hypothetical" in its name, and a note on
  each line that begins "Hypothetical" and names the switch's year if that's on. Any other file has
  no such label, and each of its lines has the time and the level of a real reading.
- Checked by the compiler: downloading never starts an edit of the study.
- Only tested: how a date and a time are written, the rest of the note's words, which cards have the
  button, that it downloads the storm and the what-if that the card shows, and that it leaves those
  and Undo alone.

**Undo and a reload give back the study just as it was.**
- Proved: what's kept for Undo and for saving is enough to make the very same study again, with the
  same readings, periods, choice of fit, marks, tides and pairs.
- Only tested: writing that to the browser's storage and reading it back, which study Undo and Redo
  pick, and what happens when two tabs are open.
- The storage holds about a million evenly spaced readings, but only some 250,000 if their times
  wander. The page says so if it can't save, and a reload then gives the last study that it could.

The proofs are about calls that return, so they don't rule out a panic, and only the search is
proved to end. Numbers are checked against their ranges as the page runs. The proofs take the
predicted level as the code works it out, which is only tested. The claims about the page's handlers
rest on Stet's experimental model of a page, and don't count Undo or Redo as an edit. All that's
drawn is only tested, mostly on a small record whose figures were worked out by hand
(site/src/testing/pier.tests), and year by year on six years of a rising sea.

## What the brief left open

- **Surge** is the skew surge: the observed high water less the predicted one, even if they came at
  different times. Both are read at the gauge's own times, in whole centimetres, so hourly readings
  can miss a crest by about 3% of the tide's amplitude. So can a what-if. Where there are no
  readings, the tide is read every half hour.
- **A storm** is a mark, and marks less than 18 hours apart join. The search marks each spell in
  which the remainder stays over half the threshold and reaches all of it, plus 6½ hours at each
  end, unless the spell is already inside one mark. So marks that one spell runs through are joined,
  and get those margins. It never removes a mark. A mark with no paired high water is listed, but
  has no place. If a new record's storms would leave fewer than 48 readings, none is marked, and a
  message says so.
- **A spell carries on across a gap** if the readings on its two sides are at most 72 hours apart,
  and both stand at least half the threshold above the tide. Half of an odd threshold is rounded
  down, here as in the rest of a spell.
- **A gap** is more than 90 minutes without a reading. A record whose readings are mostly further
  apart than that is refused, as is one with fewer than 48 readings outside its marks. A
  storm is flagged "gap" if its mark reaches one, or either end of the record.
- **A code for a missing reading** is a row of nines, or 32767 or 32768, that's at least 999 cm from
  zero, or -999 in any unit. So -99 in centimetres and 999 in millimetres are taken as real levels,
  unless they're stuck or spikes.
- **A stuck gauge** gives a run of readings with one level and no gap, and with 12 hours or more
  from its first to its last. Loading drops the whole run.
- **A spike** is a reading that's more than 100 cm above both of its neighbours, or below both, with
  no gap between it and either. Loading drops it. The first and last readings are never spikes.
- **Both are judged once,** in time order and in whole centimetres, before any reading is dropped. A
  dropped reading is then just like a missing one. A record is refused as too short, too sparse or
  too flat by what's left. That refusal, or the message after loading, counts what was dropped.
- **A heading** is the lines before the first that begins with a digit. Blank lines, and comments,
  which begin with #, are no part of it. The message after loading counts its lines. If it has over
  100, the text is refused, and its first line is named. So up to 100 readings that begin with
  something else, such as a station, can still be skipped, with only that count to show it.
- **The levels** have to be in one column, with no other figures on their lines. Where only spaces
  come between the time and the level, the levels have to all begin or all end at the same place,
  counted from the time or from the start of the line.
- **Thousands separators** are refused, since 2.950 could mean two things. In centimetres or
  millimetres, a level of 1 or more that has just three digits after a point or a comma refuses the
  text, unless every level has three after that same mark. In metres they're always decimals.
- **A period** that the readings can't tell from the mean or an earlier period is left out. So is
  one that would leave an earlier period nearly the same as a mix of the rest. For as long as the
  first period in the list is left out, a warning with the ranking names it, and says that the
  surges and what-ifs can't be trusted.
- **Times** with an offset are turned into UTC, though the page doesn't label them so. Others are
  taken as they're written, so they mustn't be in summer time.
- No fit has a trend for a rising sea or a nodal correction, but year by year the tide follows both
  in steps. A what-if ignores the effect of the tide on the surge, and is offered for marks of up to
  10 days.

The page is busy while it fits. On a slow test machine a change of marks took 0.3 seconds with
100,000 readings. With 620,000 it took 1.4, and loading them took 5. Year by year takes about as
long as one tide.

## The code

In site/src, rules/ has the sums and their claims, with no page in them, and rules/proofs has the
search's lemmas. drawing/ turns readings into scales and paths, state/ has the vars, and views/ has
the markup. proofs/, at the top, keeps the proofs that took a long search.

The page uses Stet's look, data table, dialogs, toasts, tooltips, shortcuts, file button and drop
zone, icons, gestures and undo. It leaves extra/zoomable, which magnifies a finished picture, where
these charts zoom in time alone and redraw their axes. It also leaves the range slider, which has two
thumbs, and the tabs and panes, since the charts, the slider and the ranking are read together.
