# Star Run

Star Run is a web page for engineers who measure a telescope's aiming error by visiting stars all over the sky, with about an hour to do it. It picks stars that cover the sky evenly, and orders them into a timed tour that allows for their motion, the motors and the cable. It draws the tour on a round chart, and shades the sky that's left unsampled. As you measure the stars, it fits a model to their errors, and points out one that looks wrong.

## Doing a pointing run

You need Stet, and Node 22.15 or later. Run this in the project's folder, and open the address that it prints.

    stet run --watch

The page has no server behind it, and keeps your run in the browser. Stet's pages are experimental, and this one has been tried only in Chromium.

It opens on an example, which is the coming night at Cerro Pachón, with a made-up telescope and invented stars. Try a short run with that telescope first.

1. Under **Site and time**, set the date to 2 March 2027, and leave the time at 03:00 UTC.
2. Under **Stars**, press **Change list**, paste these lines, and press **Use this list**.

       Sirius, 06:45:09, -16:42:58, -1.5
       Canopus, 95.988, -52.696
       Procyon, 114.825, 5.225

3. The *card*, above the tabs, now says where to point.

       Canopus  Next, 1 of 3
       03:00:21 UTC · azimuth 219.8° · altitude 54.5°
       Wind the cable to -140.2°.

4. Say that you had to move the telescope to center the star. Type `29` in **Across** and `-28` in **Up**, and press **Measured**. The card gives Sirius at 03:01:50.
5. Press **Measured** twice more. The card gives Procyon at 03:03:07, and then says "3 stars measured". **Results** lists the visits, and says that 9 more offsets are needed for a fit.

For a real run, enter your own site, telescope, horizon and stars. Click a star to pin it to the tour, or choose **Cloud** and drag over the chart. With the focus on the chart, the arrow keys and Enter do the same. Press **Skip** to leave out the card's star. **Preview** plays the hour in a minute, above a graph of how far the cable is wound. At the end, download the timetable as CSV from under **Tour**.

## What is proved, and what is only tested

The planner is a heuristic, and only proposes visits. Each time that a tour is made, every visit is checked against the run as it is then, and any that fails is left out. Stet proves these three rules for every input.

- **Every star is in view when it's visited.** At each whole second of its visit, it's within the altitude limits, above every obstruction and clear of painted cloud.
- **The telescope never turns beyond its cable limit,** at any whole second of slewing, waiting or following a star. Each slew has the time that both motors need, even the long way around, and every visit ends within the run.
- **Measured stars keep their recorded order.** Measuring only adds to the end of the record. Otherwise only New run, Undo and Redo change which visits it has, their order, their times or their places. Each visit arrives before it departs, and begins only once the earlier ones are over.

The first two hold for the plan, and don't cover a telescope that's early, late or somewhere else. They also rest on these things, which are only tested.

- **The stars are where the page says.** A second method with other constants agrees to 0.002°, for generated stars, sites and nights in all the years that can be entered.
- **The motors can follow a star.** That's tried at their slowest, and at the highest altitude limit.
- **Cloud is painted over the right sky.** Where a direction falls on the chart, that all the sky above the horizon does, and which squares a brush touches are tested, the last against a separate calculation.
- **There is a good tour.** An empty one would keep the rules too. So tests see that the planner fills the hour, covers the sky evenly, fits in the pins, and doesn't stop while a star could still be caught for a whole minute.

The rest of the rules follow. A sentence that ends in *(proved)* is proved of the run and its changes, and **any other rule is only tested**. So is all that the page draws, that each control asks for the right change, and that the run is saved. Tests put drawn runs through many changes. They also compare Go next with a plain search, the fit with a second copy of its formulas, and Undo and saving with a plain list of versions.

## The rules

A *visit* is one stop at one star. The *record* is the visits that have been measured, and the *tour* is those still to come. A recorded visit *counts* unless it's set aside.

### The tour

- The plan starts where the last star measured left the telescope, or else at the parked position *(proved)*.
- Each star on the tour is in the current list, isn't skipped, and comes only once *(proved)*. A measured star is toured again only while it's pinned and all of its visits are set aside *(proved)*. Stars are told apart by name alone, so one that a new list renames is another star.
- The record and the tour together have no more visits than **At most**, including those set aside, and the tour is empty if that's lowered past the record's size *(proved)*.
- An accepted list, setup, pin or skip is then in force, and a refused change alters nothing *(proved)*.
- The rules come before a pin. The tour will wait for a pinned star, and the page names one that it leaves out.
- A stroke paints or erases just the squares that it touches, and cloud stays until it's erased or undone *(proved)*. A direction is cloudy just when its place on the chart is in a painted square, and the chart is given just those squares to draw *(proved)*. The squares are 2° wide, so a cloud's edge may be up to 1.5° from the brush's. Cloud doesn't drift.
- Sky counts as sampled within 12° of a planned or counted visit, for the planner too, and you can change that angle. **Sky sampled** is a share of all that the telescope could see on a clear night, and **Widest gap** is the farthest that any of it is from such a visit. Both are estimated from 2,000 directions, so the gap can read a degree or two low.
- The CSV's `cable` column says which way the mount has to be wound, and its `status` is `planned`, `measured` or `set aside`. It ends with `across`, `up` and `residual`, which are blank if absent.

### The card and the clock

A run is *live* while the real clock is within it, and *late* if the real second is also past the time that the plan starts from. At any other time the buttons ignore the clock, for rehearsal. The clock alone never changes the run.

- **Measured** records the tour's first visit at its planned time and place, with the offset given, and the plan's start moves to that visit's end *(proved)*. It's refused just when the visit that was shown is no longer the first *(proved)*.
- If the run is late after Measured, Skip, **Catch up** or an accepted Go next, the plan's start moves on to the real second *(proved)*. **Wait 1 min** gives up a minute. No other change uses up time *(proved)*.
- A multiple click on Measured, Skip, Go next, Set aside, Measure again or Count again acts only once.
- In a live run, the card warns just when its star, at the real second, is outside the altitude limits, behind an obstruction or cloud, or at a winding beyond the cable *(proved)*. The warning is to wait if that's before the planned arrival, and otherwise to catch up *(proved)*. There's none before the run, and from its end on, a card with a next star warns that the run is over *(proved)*.
- A warning judges only that second, and not the slew and visit to come. It shows within a second, and takes the winding from following the star from the one shown. The warning to catch up replaces the position and the winding, but Measured still works, since the star may have been measured in time.

Each change keeps this much of the tour, and replans the rest.

| Change | What it keeps |
|-|-|
| Measured or Catch up | The next star if the run is late, and otherwise the whole tour |
| Skip | The star that followed the skipped one if the run is late, and otherwise nothing |
| Wait 1 min | The next star if the run is live, and otherwise nothing |
| Painting, erasing or clearing cloud, pinning, unpinning or Unskip | The next visit if the run is live *(proved)*, and otherwise nothing |
| Set aside, Measure again or Count again | The next visit |
| An offset entered under Results | The whole tour *(proved)* |
| A setup entry or a new list | Nothing |

A kept *visit* stays first just as it was planned, if its star is still wanted and it still passes the tour's check. It's only tested that the check passes a visit that new cloud doesn't touch. A kept *star* stays first if it can be visited at its planned time or as soon as the telescope gets there, and keeps its winding if it can. No pin goes ahead of either, and if it can't be kept, the whole tour is replanned.

### Going to a chosen star

Under **Stars**, each star that has no counted visit has **Go next**, even one that was skipped.

- An accepted press pins that star and begins the tour with it, and changes no other pin or skip, nor the record *(proved)*. From then on it's an ordinary next star with an ordinary pin, so a later replan may move it.
- Unless the cable forbids it, the telescope goes straight there the shorter way around, and the visit begins at the first whole second that the motors and settling allow *(proved)*. That goes for a star that's already next too.
- If the shorter way would pass a cable limit, on arriving or while following the star, it goes the long way around at the first second that it can, and the card says so.
- A press is refused just when the star isn't listed or has a counted visit, the record has reached At most, or the search finds no safe visit that goes straight there *(proved)*. The search never waits for a star. It finds none if the star would be out of view at any second of that visit, the cable allows neither way, or the visit would end after the run. A refusal gives its reason.

The proofs about that visit assume that every magnitude is a number, which the list's reader requires.

### Offsets and the record

An *offset* is how far the telescope was moved to center a star, in arcseconds on the sky. **Across** is toward greater azimuth, and **Up** toward greater altitude. Each is from -3600 to 3600, and is then rounded to a tenth.

- Leave both of the card's fields blank for no offset. One blank or a bad number is refused with a reason.
- Enter in either field presses Measured, unless both are blank, and the focus returns to Across. The fields empty just when the card's star changes. While the focus is in a field, keys such as M and Ctrl+Z belong to that field.
- Under **Results**, a visit's pencil enters, corrects or clears its offset, and both numbers are saved together.
- **Set aside** stops a visit from counting and unpins its star, and the visit keeps its number and offset *(proved)*. **Measure again** sets it aside and pins its star, if that's still listed *(proved)*. **Count again** makes it count, and unpins its star *(proved)*.
- Those four change no other visit, pin or skip, and are refused if the record differs in any way from the one that was shown *(proved)*. No star has two counted visits, so Measure again and Count again are also refused if it has another, and there's no other reason to refuse *(proved)*.

### The fit

The fit takes each counted visit's offset once, with the place planned for its arrival, and just those visits get residuals *(proved)*. With under ten such offsets, and only then, it says how many more are needed *(proved)*. It fits these seven terms by unweighted least squares, where A and E are the azimuth and the altitude.

    across = IA·cos(E) + CA + NPAE·sin(E) + AN·sin(A)·sin(E) + AW·cos(A)·sin(E)
    up = IE + AN·cos(A) - AW·sin(A) + TF·cos(E)

- A visit's *residual* is the length of its offset minus the model's. The chart draws it as an arrow from the rim of its stop, with a scale that suits the longest.
- *Before* and *after* are the root mean squares of the fitted offsets' lengths and of the residuals. For the standard errors, the variance is the sum of the n squared residuals over 2n-7.
- The places can't settle the terms if any term's standard error would be over 1,000 times the root of that variance, and there are then no terms, residuals or suspect. That ratio depends only on where the stars were. It's about 10 for the example's first ten stars, and far over the limit for stars at one altitude.
- The largest residual, the earliest in a tie, is *suspect* just when it's over both 5″ and four times the median *(proved)*. Finding the median and that residual's visit are only tested. The visit is named under the card and marked on the chart and in Results, and it still counts.

### The setup

The setup is what's under **Site and time**, **Telescope** and **Horizon**.

- The mount is alt-azimuth. Its motors run at constant speeds of at least 0.25° a second, and it follows no star above 89°. A slew may pass across cloud or an obstruction.
- A run is an hour unless you change that. It can have up to 180 minutes and 200 visits, in a year from 1900 to 2100.
- An entry is made by Enter, or by leaving its field. If it's refused, the page says why, and the field shows the value in force.
- A number's field holds text, which is taken at its value or refused. The typographic minus (−) is a minus, and spaces around a number don't matter. Anything else that isn't a plain number, such as `30.24° S`, `0,5` or a blank, is refused. The up and down arrow keys step a number by one.
- Angles and speeds, apart from the site's, are kept to a thousandth of a degree.
- A click on one of the card's buttons first acts on the star that was shown. An unfinished entry is then made, as its own Undo step, and the focus leaves its field.
- A setup whose numbers are valid is refused just when another tab has changed the setup meanwhile, the run would end before the time that the plan starts from, or a star has been measured and it changes the site or the start or leaves the telescope beyond its cable *(proved)*.

### Star lists

A list is pasted or opened under **Stars**, and can have up to 10,000 stars. Each line has a name, a right ascension, a declination and perhaps a magnitude, and ends in a line feed, a carriage return or both. A header can put the columns in another order.

- Coordinates are J2000, and are precessed to the night. Refraction, nutation, aberration and proper motion are ignored.
- A list is refused if a row has more values than its header, or than four if it has none.
- Under a header, names come from the column headed `name`, or failing that `star`, or failing that `id`, wherever it stands. With none of those, they come from the first column that isn't headed as a coordinate or a magnitude, and if there's no such column the list is refused. So is one whose header names a right ascension but no declination.
- A right ascension with minutes is in hours, and a plain number is in degrees. Unless a header gives the unit, a list of three or more stars is refused if every right ascension is a plain number of at most 24.
- A header gives a unit by `ra_hours`, `ra_deg` or `dec_deg`, in either case, and such a column is read in place of `ra` or `dec`. Hours run from 0 to 24, and the other two take only plain numbers.

### Undo, New run and saving

- Each press or entry that changes the run is saved, and is one step for **Undo**.
- Undo can take back the latest measurements. Each time, a message names the star and says that Redo restores it, which it can until the next change or a reload.
- **New run** clears the record, and keeps the setup, the list, the pins, the skips and the cloud *(proved)*. Redo can repeat it without asking, and gives a message. Otherwise it happens only after a yes, and nothing is saved but by a change, New run, Undo or Redo *(proved, given Stet's experimental model of a page)*.
- Tabs share one run, and none can undo another's work. A tab that has missed a save shows the newer run when it refuses a change.
- Every Undo and Redo is checked as it's made. It's refused unless the saved run is still the one on the screen, and the record only gains or loses visits at its end, whatever their offsets and whether they count.
- If a save fails, the run goes on, and until one succeeds the page says so and asks before it's left. That the run outlasts a killed browser was only tried by hand.
- Every saved run is checked as it's read, for the record's order, a star that's counted twice, its offsets' range and a telescope within its cable. If it fails, the page says so and opens the example, or the run that an earlier version of the page left. Nothing checks that a recorded star was really where the record says.

## Limits

At the telescope:

- **An accepted setup entry or a new list can swap the card's star, even in a live run.** That includes an unfinished entry that a click on the card makes. Undo doesn't bring back the offset that was typed.
- The page doesn't ask where the telescope is. If you slew to a star and then skip it, the card can allow too little time and leave out "the long way around".
- The record and the fit use planned times and places, so one star that's measured late can skew the fit with no warning.
- A crew that's ahead of the plan can't use the time that it has saved.
- Only the card is checked against the real time. The timetable, the chart and the CSV give planned positions.
- Neither the Sun nor the Moon is avoided, so the card may point at either. Daylight is only a warning, since engineers rehearse by day with the dome shut.

In planning:

- With a slow azimuth motor and a short cable, a tour can stand idle for over five minutes while stars are in view.
- A few pins can cost such a mount half of its tour, and only the figures show it.
- Many pins make a replan slow. It has taken 3 seconds with 100, and 20 seconds with nearly 200.
- A star that was set aside and has left the list can be pinned on the chart, and is then neither toured nor named.

In a star list:

- A line that begins with `#` is dropped with no message, even if it's the header or a star.
- A semicolon or bars in a note can get a valid CSV refused, for a false reason.
- A decimal comma that spills into an unused column can't be detected. `Sirius, 06:45, -16,7` is read as a declination of -16° and a magnitude of 7.
- Decimal hours with no unit are read as degrees if even one row has minutes.

On the page:

- A double click on an offset's Save also clicks whatever is behind the dialog, which can paint cloud.
- A triple click on an obstruction's ✕ removes the next obstruction too.
- Undo goes back only 50 steps.
- New run's question doesn't say that the skips are kept.
- If another tab saves after this one's save has failed, the other's run is kept, and the two records aren't merged. This tab may never save again, and closing it loses what it measured.
- Reload any tab that still has a version of the page from before offsets, since it drops them when it saves.

## The code

A change has to pass these two commands.

    stet prove --thorough
    stet test --thorough --scripts

Everything is in site/src.

| Where | What |
|-|-|
| rules/ | The sky, the mount, the run and the fit. The main claims are in tour.stet, run.stet, straight_visit.stet, fit.stet, suspect.stet, warning.stet and clouds.stet. `Run.kept_by` decides what each change keeps of the tour |
| planner/ | Spreads places over the open sky, orders them along the cable, and finds a star for each. next_first.stet plans around a star that's kept |
| session.stet, preview.stet | The page's state |
| chart/, panels/ | The views |

A module's tests are beside it, and those that span modules are named for their subject. They share the data in rules/fixtures.tests and rules/twelve_stars.tests, and the page's steps in page_helpers.tests and results_helpers.tests. Each run of a test has 30 seconds, so give `set_time_limit` only to one that comes near that, and say why.

It uses Stet's look, data_table, undo, uploads, icons, dialog, toasts, tabs, tooltips and shortcuts. It leaves out zoomable, because dragging the chart paints cloud; sortable, because the planner owns the order; panes, because the chart is sized by the window's height, and the panel goes below it on a phone; data_table's grid, because it edits a cell at a time, and an offset's two numbers go in together; and combobox, because the star table already has a search.
