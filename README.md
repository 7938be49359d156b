# Star Run

Star Run plans a telescope's pointing calibration. It picks stars that cover the sky evenly, and orders them into a timed tour that allows for their motion, the motors and the cable. The tour is drawn on a round chart, with the unsampled sky shaded.

It's a web page with no server, written in Stet. Stet's pages are experimental, and this one has been tried only in Chromium.

    stet run --watch                  # serves the page, and needs Node 22.15 or later
    stet prove --thorough
    stet test --thorough --scripts

## Using it

It opens on the coming night at Cerro Pachón, with a made-up telescope and invented stars.

1. Enter your own under **Site and time**, **Telescope** and **Horizon**. Under **Stars**, paste or open a list, with lines such as `Sirius, 06:45:09, -16:42:58, -1.5`.
2. Click a star to pin it, or choose **Cloud** and drag over the chart. **Preview** plays the hour in a minute, above a graph of how far the cable is wound.
3. During the run, press **Measured** or **Skip** for each star. If you fall behind, **Wait 1 min** gives up a minute, and **Catch up** goes by the real clock.
4. Download the timetable as CSV. Its `cable` column says which way the mount has to be wound.

Each change replans from the last star measured, and can be undone. The run is kept in the browser.

## The rules, and what's proved

The planner is a heuristic, and only proposes visits. Before a tour is shown, each visit is checked against the setup and the cloud as they are then, and left out if it fails. It's proved that what comes through keeps these rules.

- **Every star is in view when it's visited.** At each whole second of its visit, it's within the altitude limits, above every obstruction and clear of painted cloud. Where a star is, and which square of cloud a direction falls in, are only tested.
- **The telescope never turns beyond its cable limit,** at any whole second of slewing, waiting or following a star. Each slew has the time that both motors need, even the long way around, and every visit ends within the run.
- **Measured stars keep their recorded order.** No change to a run alters the record, except that measuring adds the tour's first visit to its end. The rest of the tour starts as that star left the telescope, and never repeats a star. Undo, Redo, New run and saving are only tested.

An empty tour would keep those rules too, so it's only tested that the planner fills the hour, covers the sky evenly and fits in the pins. Reading a star list, the figures, the CSV and all that the page draws are also only tested.

## What the brief left open

- The mount is alt-azimuth. Its motors run at constant speeds, of at least 0.25° a second, and it follows no star above 89°. A slew may pass across cloud or an obstruction.
- A run is an hour unless you change that, and can have up to 180 minutes, 200 visits and a list of 10,000 stars.
- **Measured** records the visit at its planned time, and not at the time of the click.
- Undo can take back the latest measurements, and New run clears them all after asking. Nothing reorders them.
- Once a star is measured, the site and the start are fixed, and the cable's limits can't be moved past where the telescope stands.
- The rules come before a pin. The page names any pinned star that it leaves out.
- Cloud is painted in squares 2° wide on the chart, and doesn't drift.
- Sky counts as sampled within 12° of a visit, which you can change. *Sky sampled* is a share of all that the telescope could see on a clear night, and *Widest gap* is the farthest that any of it is from a visit. Both are estimated from 2,000 directions, so the gap can read a degree or two low.
- Coordinates are J2000, and are precessed to the night. Refraction, nutation, aberration and proper motion are ignored. The page warns of daylight, but avoids neither the Sun nor the Moon.

## The code

Everything is in site/src.

| Where | What |
|-|-|
| rules/ | The sky, the mount and the run. The main claims are in tour.stet and run.stet |
| planner/ | Spreads places over the open sky, orders them along the cable, and finds a star for each |
| session.stet, preview.stet | The page's state |
| chart/, panels/ | The views |

It uses Stet's look, data_table, undo, uploads, icons, dialog, toasts, tabs, tooltips and shortcuts. It leaves out zoomable, because dragging the chart paints cloud; sortable, because the planner owns the order; panes, because the chart is sized by the window's height, and the panel goes below it on a phone; and combobox, because the star table already has a search.
