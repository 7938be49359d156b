# Star Run

Star Run plans a telescope's pointing calibration. It picks stars that cover the sky evenly, and orders them into a timed tour that allows for their motion, the motors and the cable. The tour is drawn on a round chart, with the unsampled sky shaded. As stars are measured, it fits a model to their aiming errors, and points out one that looks wrong.

It's a web page with no server, written in Stet. Stet's pages are experimental, and this one has been tried only in Chromium.

    stet run --watch                  # serves the page, and needs Node 22.15 or later
    stet prove --thorough
    stet test --thorough --scripts

## Using it

It opens on the coming night at Cerro Pachón, with a made-up telescope and invented stars.

1. Enter your own under **Site and time**, **Telescope** and **Horizon**. Under **Stars**, paste or open a list, with lines such as `Sirius, 06:45:09, -16:42:58, -1.5`.
2. Click a star to pin it, or choose **Cloud** and drag over the chart. With the focus on the chart, the arrow keys and Enter do the same. **Preview** plays the hour in a minute, above a graph of how far the cable is wound.
3. During the run, the card says where to point and how to wind the cable. For each star, type its offset and press **Measured**, or press **Skip**. If you fall behind, both catch up with the real clock, as **Catch up** does. **Wait 1 min** gives up a minute. To choose the next star yourself, press its **Go next** under Stars.
4. **Results** has the fit. There you can correct an offset, set a visit aside or measure its star again.
5. Download the timetable as CSV. Its `cable` column says which way the mount has to be wound, and its `status` is `planned`, `measured` or `set aside`. It ends with `across`, `up` and `residual`, which are blank if absent.

Each change can be undone, and each but an offset replans from the last star measured. The run is kept in the browser.

## Entering the setup

An entry under Site and time, Telescope or Horizon is made by Enter, or by leaving its field. If it's refused, the page says why, and the field shows the value in force.

- **A number is taken at its value, or refused.** The typographic minus (−) is a minus, and spaces around a number don't matter. Anything else that isn't a plain number, such as `30.24° S`, `0,5` or a blank, is refused. Angles and speeds, apart from the site's, are kept to a thousandth of a degree. The up and down arrow keys step a number by one.
- **A click on one of the card's buttons first acts on the star that was shown.** An unfinished entry is then made, as its own Undo step, and the focus leaves its field.

## Keeping to the real clock

A run is *live* while the real clock is within it. At any other time the buttons ignore the clock, for rehearsal. The clock alone never changes the run.

- **Measured** records the visit as planned. If the real time is past that visit's end, it then catches up, so the rest is planned from the real time. **Skip** catches up too. One Undo takes back the whole press.
- **Catching up keeps the next star next,** if it can be visited at its planned time or as soon as the telescope gets there, and keeps its winding too if it can. After Skip, that's the star that followed the skipped one. Later stars may change, and a pin doesn't go ahead of it.
- **Cloud and pins leave the card alone.** Painting, erasing or clearing cloud, pinning, unpinning and Unskip leave the card's visit just as it was planned, with what's typed, if that visit still keeps the tour's rules. The rest is replanned after it, and a pin that then doesn't fit is named. **Wait 1 min** keeps the next star as catching up does. If the star can't be kept, or the run isn't live, these replan the whole tour.
- **The card warns within a second** if its star is hidden at the real time, or following it from the winding shown would then be beyond a cable limit. Before the planned arrival, it says to wait until then. Afterward it says that the star is out of reach and to catch up, in place of the position and winding. Measured still works, since the star may have been measured in time.
- Once the run has ended, a card that gives a next star warns that the run is over and its positions are out of date.

## Offsets and the fit

An *offset* is how far the telescope was moved to center a star, in arcseconds on the sky: **Across**, toward greater azimuth, and **Up**. Each is from -3600 to 3600, and is then rounded to a tenth.

- **Measured** records the card's two fields with the visit, or no offset if both are blank. One blank or a bad number is refused with a reason, and nothing changes.
- Enter in either field presses Measured, unless both are blank, and the focus returns to Across. The fields empty just when the card's star changes.
- While the focus is in a field, keys such as M and Ctrl+Z belong to that field.
- Under **Results**, any recorded visit's offset can be entered, corrected or cleared. Its pencil opens both fields, which are saved together. That doesn't replan.

A recorded visit *counts* unless it's set aside. Once ten counted visits have offsets, seven terms are fitted to them by unweighted least squares. A and E are the azimuth and altitude of the arrival.

    across = IA·cos(E) + CA + NPAE·sin(E) + AN·sin(A)·sin(E) + AW·cos(A)·sin(E)
    up = IE + AN·cos(A) - AW·sin(A) + TF·cos(E)

- A visit's *residual* is the length of its offset minus the model's. The chart draws it as an arrow from the rim of its stop, with a scale that suits the longest.
- *Before* and *after* are the root mean squares of the fitted offsets' lengths and of the residuals. For the standard errors, the variance is the sum of the n squared residuals over 2n-7.
- **The places can't settle the terms if any term's standard error would be over 1,000 times the root of that variance.** That ratio depends only on where the stars were. It's about 10 for the first ten stars of the example, and far over the limit for stars at one altitude. There are then no terms, residuals or suspect.
- The visit with the largest residual, the earliest in a tie, is *suspect* if that's over both 5″ and four times the median residual. It's named under the card, and marked on the chart and in Results. It still counts.

## Setting a visit aside

- **Set aside** keeps the visit in the record, with its number and offset, and unpins its star. It no longer counts in the fit or as sampled sky, for the planner too, but still counts toward **At most**.
- **Measure again** sets it aside and pins its star, if that's still listed. A star whose visits are all set aside is toured only while it's pinned, by any means. Measuring it adds a visit at the record's end.
- **Count again** restores the visit, and unpins its star and takes it off the tour. It's refused if the star has another counted visit, and so is Measure again.

Each replans from the last recorded visit, uses up no time, and keeps the next star next if it can. Each entry or press is one Undo step, and is saved. It's refused if the record differs in any way from the one that was shown, as when another tab has changed it, and the newer one is then shown.

## Going to a chosen star

Under **Stars**, each star that has no counted visit has **Go next**. It makes that star the card's next star, ahead of any pin, and pins it, even if it was skipped or its visits are all set aside.

- The telescope goes straight there from where the plan starts, the shorter way around, and the visit begins at the first whole second that the motors and settling allow. A star that's already next is timed afresh in the same way.
- **The cable comes before the shorter way.** If that way would pass a cable limit, on arriving or while following the star, the telescope goes straight there the long way around, and the card says so.
- In a live run that has fallen behind, the plan starts from the real time. Otherwise the press uses up no time.
- The rest of the tour is replanned after that visit, with the other pins and skips as they were. From then on it's an ordinary next star with an ordinary pin, so a later replan may move it.
- **It never waits for a star.** It's refused if the star would be outside the altitude limits, or behind an obstruction or cloud, at any second of that visit, or if the cable allows neither way. A pin will wait for such a star.
- It's also refused if the record has reached **At most**, if the visit would end after the run, or if another tab has since measured the star or taken it off the list. A refusal gives its reason and changes nothing, not even the pin or the plan's start.

A press is one Undo step, and is saved. It never changes the record or the fit.

## Limits

At the telescope:

- **An accepted setup entry or a new list can swap the card's star, even in a live run.** That includes an unfinished entry that a click on the card makes. Undo doesn't bring back the offset that was typed.
- The page doesn't ask where the telescope is. If you slew to a star and then skip it, the card can allow too little time and leave out "the long way around".
- The record and the fit use planned times and places, so one star that's measured late can skew the fit with no warning.
- A crew that's ahead of the plan can't use the time that it has saved.
- Only the card is checked against the real time. The timetable, the chart and the CSV give planned positions.
- Neither the Sun nor the Moon is avoided, so the card may point at either. Daylight is only a warning, since engineers rehearse by day with the dome shut.

In planning:

- With a slow azimuth motor and a short cable, a tour can stand idle for over five minutes while stars are in view.
- A few pins can cost such a mount half of its tour, and only the figures show it.
- Many pins make a replan slow. It has taken 3 seconds with 100, and 20 seconds with nearly 200.
- A star that was set aside and has left the list can be pinned on the chart, and is then neither toured nor named.

In a star list:

- A line that begins with `#` is dropped with no message, even if it's the header or a star.
- A semicolon or bars in a note can get a valid CSV refused, for a false reason.
- A decimal comma that spills into an unused column can't be detected. `Sirius, 06:45, -16,7` is read as a declination of -16° and a magnitude of 7.
- Decimal hours with no unit are read as degrees if even one row has minutes.

On the page:

- A double click on an offset's Save also clicks whatever is behind the dialog, which can paint cloud.
- A triple click on an obstruction's ✕ removes the next obstruction too.
- Undo goes back only 50 steps.
- New run's question doesn't say that the skips are kept.
- If another tab saves after this one's save has failed, their records aren't merged. This tab may never save again, and closing it loses what it measured.
- Reload any tab that still has a version of the page from before offsets, since it drops them when it saves.

## The rules, and what's proved

The planner is a heuristic, and only proposes visits. Each time that a tour is made, its visits are checked against the run as it is then, and any that fails is left out. It's proved that what comes through keeps the three rules below.

They hold for the plan: at its times, and from where the last star measured left the telescope, or else from the parked position. They don't cover a telescope that's early or late, or that has since moved, as to a star that was then skipped. They also rest on where each star is, which is only tested.

- **Every star is in view when it's visited.** At each whole second of its visit, it's within the altitude limits, above every obstruction and clear of painted cloud.
- **The telescope never turns beyond its cable limit,** at any whole second of slewing, waiting or following a star. Each slew has the time that both motors need, even the long way around, and every visit ends within the run.
- **The tour has only the stars that were asked for.** Each is in the current list, and hasn't been skipped or visited earlier on the tour. A measured star is toured again only if it's pinned and all of its visits are set aside. Stars are told apart by name alone, so one that a new list renames counts as another star. The planned and recorded visits together come to no more than **At most**. If that's lowered past the number measured, the tour is empty.

The next rules are proved of the run and its changes. It's only tested that each control asks for the right change, and that the run is saved and drawn correctly.

- **Measured stars keep their recorded order.** Measuring the tour's first star adds its visit to the end of the record, at its planned time and place and with the offset given. The tour goes on from there. Measured is refused if the visit that was shown is no longer the tour's first. Otherwise only New run, Undo and Redo change which visits the record has, their order, their times or their places. Each recorded visit arrives before it departs, none begins until the earlier ones are over, and no star has two counted visits.
- **An offset stays with its visit.** Entering an offset, Set aside, Measure again and Count again change just the visit that they name, and pin or unpin just its star. An offset leaves the planned visits as they were. Each is refused just when the record isn't the one that was shown, or, for the last two, when the star has another counted visit.
- **The fit takes just the counted visits' offsets.** Each is taken once, with the place that was planned for its arrival, and just those visits get residuals. With under ten offsets, and only then, there's a count of how many more are needed, and it's right. Its arithmetic, and whether the places settle it, are only tested.
- **The right residual is suspect.** Of a list of residuals, one is chosen just when any is over both 5″ and four times the median, and it's the earliest of the largest. Finding the median, and naming that residual's visit, are only tested.
- **A change takes effect.** A list, a skip, a wait or an accepted setup is then in force, and painted cloud stays until it's erased or undone. A pin is kept too, but it's only tested that its star is then toured, or else named as left out. Only measuring, catching up and waiting use up time. A refusal changes nothing.
- **A setup can't contradict what has happened.** Once its numbers are valid, it's refused just when another tab has changed the setup meanwhile, or the run would end before the time that the plan starts from. After a star is measured, it's also refused if it changes the site or the start, or leaves the telescope beyond its cable.
- **After Go next, the tour begins with that star, or else the run is as it was.** The star is pinned. No other pin or skip changes, and neither does the record, from which the fit is made. Unless the cable forbids it, the visit is by the shorter way, at the first whole second that the motors allow. This assumes that every magnitude given is a number, which the list's reader is tested to require.
- **Go next is refused just when** the star isn't listed or has a counted visit, the record has reached At most, or the search finds no safe visit that goes straight there. It's only tested that the search misses none, and that a visit by the long way also begins at its first possible second.
- **A late run catches up.** After Measured, Skip, Catch up or an accepted Go next in a live run, the tour starts from the planned time or the real second, whichever is later. Outside a live run, it starts from the planned time.
- **Cloud and pins don't swap the next star.** In a live run, after painting, erasing, pinning, unpinning or Unskip, the tour begins with the very visit that it began with, if its star is still wanted and the visit passes the tour's check. It's only tested that this check passes a visit that the new cloud doesn't touch.
- **The right warning is chosen for the card.** In a live run, there's one just when, at the real time's whole second, the star is outside the altitude limits, behind an obstruction or cloud, or at a winding beyond the cable. It's to wait before the planned arrival, and otherwise to catch up. There's none before the run, and from its end on, it's that the run is over. It judges only that second, and not the slew and visit still to come. How far the cable would be wound by then is only tested.
- **The cloud that's painted is the cloud that's avoided.** A stroke gathers just the squares that it touches, and painting or erasing them changes no others. A direction on the chart counts as cloudy just when its place there is in a painted square, and the rectangles that the chart is given to draw cover just those squares.
- **New run happens only after a yes,** though Redo can repeat it without asking. Only a change, New run, Undo or Redo saves anything. This rests on Stet's experimental model of a page.

### Checked as the page runs

- Each Undo and Redo checks that the record only gains or loses visits at its end, whatever their offsets and whether they count, and that the saved run is still the one on the screen. Otherwise it's refused.
- A saved run is checked as it's read, for the record's order, for a star that's counted twice, for its offsets' range, and for a telescope within its cable. If it fails, the page says so and opens the example, or the run that an earlier version of the page left. Nothing checks that a recorded star was really where the record says.

### Only tested

- **Where a star is,** on which every rule about the view depends. A second method with other constants agrees to 0.002°, for generated stars, sites and nights from 1900 to 2100. No other year can be entered.
- **That the motors can follow a star,** at their slowest and at the highest altitude limit.
- **The chart's geometry:** where a direction falls on it, that all the sky above the horizon does, and which squares a brush touches. Generated strokes are compared with a separate calculation.
- **That Undo and Redo bring back the right version, and saving.** The page is compared with a plain list of versions through shuffled steps, which include reloads, failed saves and another tab's measurements. That the run outlasts a killed browser was only tried by hand.
- **That there's a good tour.** An empty one would keep the rules too, so tests see that the planner fills the hour, covers the sky evenly and fits in the pins, and doesn't stop while a star could still be caught for a whole minute.
- **That catching up and Wait 1 min keep the next star,** in drawn runs with short cables, broken cloud, pins and delays of up to half an hour.
- **That Go next finds its visit.** For 1,500 drawn mounts and stars, it agrees with a plain search, whether that goes the shorter way, goes the long way or refuses. Page tests read back the card and the reasons.
- **The fit's figures.** Twelve stars give terms and errors that were worked out separately. In drawn records of up to 200 visits, the residuals agree with a second copy of the formulas, and no nearby terms leave less.
- **That Set aside, Measure again and Count again keep the next visit,** in drawn runs, and that a visit that's set aside samples no sky.
- **That the card shows its warning, and in time.** Stars are followed for three hours as they rise, set, climb too high, pass behind a ridge or cloud, and cross either cable limit. The card is read just before and after each change.
- **Reading the setup's numbers.** Every field is given misspelled numbers, typed and pasted, and a good one with odd spaces and either minus.
- **That a click on the card finishes an entry.** For each button, and entries under each tab, the page agrees with one where the entry was made by Enter after the click.
- Multiple clicks on Measured, Skip, Set aside and Go next.
- The messages of Undo and Redo, reading a star list or a typed offset, when the fields empty, which change each control asks for, the next star's card, the figures, the CSV and all that the page draws.

## What the brief left open

- The mount is alt-azimuth. Its motors run at constant speeds, of at least 0.25° a second, and it follows no star above 89°. A slew may pass across cloud or an obstruction.
- A run is an hour unless you change that, and can have up to 180 minutes, 200 visits and a list of 10,000 stars.
- A star list is refused if a row has more values than its header, or than four if it has none.
- Under a header, names come from the column headed `name`, or failing that `star`, or failing that `id`, wherever it stands. With none of those, they come from the first column that isn't headed as a coordinate or a magnitude, and if there's no such column the list is refused.
- A right ascension with minutes is in hours, and a plain number is in degrees. A header can name that column `ra_hours` or `ra_deg`, in either case, to give the unit of its plain numbers, and such a column is read in place of one named `ra`. Hours run from 0 to 24, and `ra_deg` takes only plain numbers. Without either name, a list of three or more stars is refused if every right ascension is a plain number of at most 24.
- A header can name the declination `dec_deg`, in either case. That column takes only plain numbers, and is read in place of one named `dec`. A header that names a right ascension but no declination is refused.
- A list's lines may end in a line feed, a carriage return or both.
- A multiple click on Measured, Skip or Go next acts on one star.
- Undo can take back the latest measurements. Each time, a message names the star and says that Redo restores it, which it can until the next change or a reload. New run clears them all after asking, and redoing that gives a message too. Nothing reorders them.
- Tabs share one run, and none can undo another's work. One that has missed a save refuses a setup entry or a measurement that's out of date, and shows the newer run.
- If a save fails, the run goes on, and until one succeeds the page says so and asks before it's left. If another tab saves meanwhile, its run is the one that's kept.
- Once a star is measured, the site and the start are fixed, and the cable's limits can't be moved past where the telescope stands.
- The rules come before a pin. The page names any pinned star that it leaves out.
- Cloud is painted in squares 2° wide on the chart, so its edge may be up to 1.5° from the brush's. It doesn't drift.
- Sky counts as sampled within 12° of a visit, which you can change. *Sky sampled* is a share of all that the telescope could see on a clear night, and *Widest gap* is the farthest that any of it is from a visit. Both are estimated from 2,000 directions, so the gap can read a degree or two low.
- Coordinates are J2000, and are precessed to the night. Refraction, nutation, aberration and proper motion are ignored.

## The code

Everything is in site/src.

| Where | What |
|-|-|
| rules/ | The sky, the mount, the run and the fit. The main claims are in tour.stet, run.stet, straight_visit.stet, fit.stet, suspect.stet, warning.stet and clouds.stet |
| planner/ | Spreads places over the open sky, orders them along the cable, and finds a star for each. next_first.stet keeps the next star, or the chosen one, first in a replan |
| session.stet, preview.stet | The page's state |
| chart/, panels/ | The views |

It uses Stet's look, data_table, undo, uploads, icons, dialog, toasts, tabs, tooltips and shortcuts. It leaves out zoomable, because dragging the chart paints cloud; sortable, because the planner owns the order; panes, because the chart is sized by the window's height, and the panel goes below it on a phone; data_table's grid, because it edits a cell at a time, and an offset's two numbers go in together; and combobox, because the star table already has a search.
