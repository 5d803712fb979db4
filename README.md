# Tide and Surge Separator

Splits years of sea levels into the regular tide and what the weather added, ranks the storms by
their surge, and shows what each might have reached at another tide. It runs in the browser, with no
server. It's written in Stet, whose pages are experimental and have been tried mostly in Chromium.

    stet run --watch    # serves it at http://127.0.0.1:8080
    stet test           # runs the tests, many of them in Chromium
    stet prove          # proves the claims
    stet release        # writes the site to site/dist

## Using it

- It opens on an invented record. **Load readings** takes your own, pasted or in a file, with a
  date, a time and a level on each line, or invents another. The storms are marked as it loads.
- Choose a storm in the ranking or on the strip above the chart. Drag the chart to move it, and
  pinch or hold Ctrl with the wheel to zoom. The arrow keys, + and - work too.
- Move the slider, or drag the storm's remainder, to try another timing. **Worst timing** finds the
  highest water within one tide, or within a week either way.
- **Mark a storm**, **Unmark** and **Find storms** change what's ranked, and the tide is fitted
  again. **Edit periods** changes the list that it's fitted from.
- These changes are saved in the browser, and can be undone until the page is reloaded.

## The rules, and how they're checked

**Each observed high water pairs with at most one predicted high water.**
- Proved: no high water of either kind is in two pairs. An observed one only pairs with the nearest
  predicted one, within 6½ hours. If it has one that near and is left out, then a predicted one that
  near is paired with a crest that's at least as high.
- Only tested: finding the high waters.

**A storm that spans several tides is ranked once.**
- Proved: the ranking has each mark exactly once, and any two of its storms are at least 18 hours
  apart. A storm's surge is the largest among the pairs in its mark. The largest surge comes first,
  and a storm's place is one more than the number of storms with a larger one.
- Only tested: where the search begins and ends a storm, and the places by height.

**Marked storms and gaps never feed the tide fit.**
- Proved: the tide is always the fit of just the readings outside the current marks. Two records
  whose levels differ only inside the marks have exactly the same tide.
- Only tested: that a blank or a code such as -999 becomes no reading at all, which is all that a
  gap is, and that the fit is the least squares one.

**A shifted storm is always labeled hypothetical, and never enters the rankings.**
- Proved: each ranked surge and height comes from the record's own readings. A shifted level is the
  real remainder plus the tide at the new time, and no shift gives back what was observed. The words
  for a shifted storm's height begin with "Hypothetical".
- Only tested: that the page draws those words, that sliding changes neither the table, the download
  nor what's saved, and the curve from which the worst timing is picked.

The proofs are about calls that return. They share a few one-line definitions with the code, such as
a pair's surge and whether a mark has a minute, and those are only tested. So are reading text,
saving, Undo and all that's drawn, mostly on a small record whose figures were worked out by hand
(site/src/pier.tests).

## What the brief left open

- **Surge** is the skew surge: the observed high water less the predicted one, even if they came at
  different times. Both are read at the gauge's own times, in whole centimetres, so hourly readings
  can miss a crest by about 3% of the tide's amplitude. So can a what-if.
- **A storm** is a mark, and marks less than 18 hours apart join. The search marks each spell in
  which the remainder stays over half the threshold and reaches all of it, plus 6½ hours at each
  end, unless the spell is already inside a mark. It never removes a mark. A mark with no paired high water is listed, but has no place.
- **A gap** is more than 90 minutes without a reading. A record whose readings are mostly further
  apart than that is refused, as is one with fewer than 48 readings outside its marks. A
  storm is flagged "gap" if its mark overlaps one, or runs past either end of the record.
- **A period** that the readings can't tell from the mean or an earlier period is left out. So is
  one that would leave an earlier period nearly the same as a mix of the rest.
- **Times** with an offset are turned into UTC, and others are taken as they're written.
- The fit has no trend for a rising sea and no nodal correction. A what-if ignores the effect of
  the tide on the surge, and is offered for marks of up to 10 days.

The page is busy while it fits. On a slow test machine a change of marks took 0.3 seconds with
100,000 readings. With 620,000 it took 1.4, and loading them took 5.

## The code

In site/src, rules/ has the sums and their claims, with no page in them. drawing/ turns readings
into scales and paths, state/ has the vars, and views/ has the markup.

The page uses Stet's look, data table, dialogs, toasts, tooltips, shortcuts, file button and drop
zone, icons, gestures and undo. It leaves extra/zoomable, which magnifies a finished picture, where
these charts zoom in time alone and redraw their axes. It also leaves the range slider, which has two
thumbs, and the tabs and panes, since the charts, the slider and the ranking are read together.
