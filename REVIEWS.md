# Reviews

## 2027-01-08, of 6236021

I drove the built page in Chromium, rehearsed and live: odd star lists, typed dates and numbers, held keys, multiple clicks, strokes released off the chart, six window sizes, two tabs, failed saves, a damaged save, and New run with Undo. A 200-visit CSV from 10,000 stars agreed with a separate calculation to 0.001°, and the fit gave back seven known terms. I also put 1,200 drawn telescopes through 25 changes each, Go next among them, with no panic and no proposed visit that broke a rule.

I found no fault in the tour's rules, the record's order or Go next. Three of the four bugs are in reading a star list.

### Bugs, worst first

**1. A list with an `id` column before its `name` column loses its names, and a later list then mixes up the stars.** Use the example's setup on 2027-03-02, and this list:

    id,name,ra,dec
    1,Suhail,136.999,-43.433
    2,Sirius,101.287,-16.716
    3,Rigel,78.634,-8.202

Press Measured, which records Suhail. Then change the list to:

    id,name,ra,dec
    1,Canopus,95.988,-52.696
    2,Suhail,136.999,-43.433
    3,Sirius,101.287,-16.716

- Right: the stars are called what the `name` column says. Canopus is toured, and Suhail isn't, since it has a counted visit.
- Seen: both lists are accepted with no warning, and the stars are called 1, 2 and 3. The card reads "1 Next, 1 of 3", and a search for Sirius finds nothing. After the second list, Canopus is shown as Measured and left off the tour, and Suhail is next again, at 03:01:36.

**2. A line that begins with `#` is dropped unseen, even if it's the header or a star.** Neither README.md nor the dialog mentions comments.

    #,ra_hours,dec
    1,6.7525,-16.716
    2,6.3992,-52.696

- Right: star 1 is at 101.2875°, since README.md says that `ra_hours` gives the unit. A refusal would do too.
- Seen: the list is accepted, with star 1 at 6.7525°, about 90° away. With three or more such stars it's refused.
- Likewise, `# name,mag,ra,dec` over `Rigel,0.1,78.634,-8.202` and `Betelgeuse,0.5,88.793,7.407` puts Rigel at a declination of +78.634°. And of the two lines `#1,101.287,-16.716` and `Rigel,78.634,-8.202`, only Rigel is kept, with "The list now has 1 star."

**3. A valid CSV is refused, for a false reason, if a note in it has a semicolon or bars.**

    name,ra,dec,mag,notes
    HR 2943,114.825,5.225,0.4,double; variable

- Right: one star, as when the semicolon is taken out. The page itself says to name any other columns in a header.
- Seen: "Line 2: a star needs a name, a right ascension and a declination, with commas between them." Quoting the note gives "Line 2: its quotes don't match." Under `name,ra,dec,notes`, the row `HR 2943,114.825,5.225,alf CMi|HD 61421|HIP 37279` gives "“HD 61421” isn't a right ascension". One such row refuses the whole list.

**4. A multiple click can change the sky that's avoided.** Undo mends both of these, but nothing says that they happened.

- In a 1920 by 1080 window, measure a star, choose Cloud, open that visit's pencil under Results, type an offset and double-click Save. Only the offset should change, as with one click. The second click also paints and saves 55 squares of cloud, on the chart behind the dialog.
- Under Horizon in the example, triple-click the first obstruction's ✕. One should go, as with a double click. Both go, and on 2027-03-02 Kelenon is then toured at azimuth 209.4° and altitude 24.0°, behind the second ridge.

### For the owner to decide

These follow from README.md, so they aren't counted as bugs. I tried each, and each could hurt. "The twelve stars" are those of TICKET.md.

- **After Skip, the card can leave out "the long way around".** With the twelve stars, measure eight, slew to Miaplacidus at cable -180.5°, and skip it. The card says "Wind the cable to 47.0°." and allows 20 s, since it plans from Regulus. That turn is really 227°, and takes 119 s. The shorter way would pass the limit of -270°.
- **One star measured late skews the fit, with no warning.** I typed exact offsets for the twelve stars from a model with IA 60, IE -40, CA 30, NPAE 20, AN 60, AW -60 and TF 25. On time, the fit gave those back to 0.3″. With just the first star measured ten minutes late, it gave IA 85.9, CA -5.1 and NPAE 44.6, and no suspect, since it uses the planned place.
- **A crew that's ahead of the plan can't use the time that it saved.** In the live example, press Measured 25 s into each visit, and slew at once. At 03:38 the page says "No more fit in this run", and Go next is refused because the visit "would end after the run". The record's last time is 04:00:00.
- **A tab whose save failed may never save again.** It measured two stars while storage was full, and a second tab then pinned a star. With room again, the first tab still couldn't save, and once it was closed those two measurements were gone. It did say throughout that its changes weren't saved.
- **The card will point at the Sun.** Starting at 16:50 on 2027-03-02, a star at `343.2, -7.2` is toured, within a degree of it. There's only the general notice that the Sun is up.
- **Two slips in a list still misplace a star silently.** `Sirius, 06:45, -16,7` is read as -16°. And a list in decimal hours is read as degrees if even one row has colons, as in `Sirius, 06:45:09, -16:42:58` followed by `Canopus, 6.3992, -52.696` and two more such rows.

README.md doesn't give these two limits: Undo goes back only 50 steps, and many pins make a replan slow. One took 0.9 s with 61 pins, 3 s with 101, and about 20 s with 195 in a 180-minute run, on a busy machine.

## 2027-01-08, of 46e6298

The code is the same as in the review above, so I looked elsewhere, and don't repeat its findings.

In Chromium, I tried entries that are pasted or left unfinished, decimal commas, keys behind each dialog, keys pressed during a replan, touch, and names such as `__proto__`, `900` and `=1+1`. I also tried opened files, a paste of 10,000 stars, runs saved by two older builds, a killed browser, Back to a page that had missed two measurements, and a run across New Year. No recorded visit was lost or reordered. Outside the page, I looked for wasted time and lost pins in the planner's tours: 1,500 drawn runs of up to 25 changes, some 27,000 choices of pins, and a year of nights for six mounts.

Each bug below was seen in the built page. Unless it says otherwise, it uses the example's setup on 2027-03-02. "The twelve stars" are those of TICKET.md.

### Bugs, worst first

**1. A limit that's typed but not entered stays out of force, however often the card's buttons are clicked.** With the twelve stars, measure two. Under Telescope, type `-150` in Cable from, without Enter, and then click Measured six times.

- Right: the first click records the star that was shown. After that, either the limit holds, or the page says that it doesn't yet. SPEC.md says that the telescope never turns beyond its cable limit, and with Enter, no planned arrival is past -139.8°.
- Seen: the field reads -150 throughout, while the card above it comes to say "Wind the cable to -180.5°", with no warning. Click Measured once more and then Tour, and the limit is refused: "That would leave the telescope beyond its cable limit."
- Catch up does the same. After two stars, at the real time 03:05:00, type `55` in Lowest altitude and click Catch up. The card gives Procyon at altitude 49.7°.
- A click in Across or on a tab does enter the limit, so this needs a star for which no offset is typed.

**2. A number that's pasted with a typographic minus changes sign, with no message.** With the twelve stars, paste `−120` into Parked at, and press Enter. That sign is U+2212, as in typeset manuals and papers.

- Right: -120, as the star list and the offset fields read that sign. A refusal would do too, as `-30:14` and `0,5` get.
- Seen: the field becomes 120, and that's saved. The card changes from "Wind the cable to -189.8°" to "170.1°", with no "long way around", though that's 290° from where the telescope is parked.
- Likewise, `−30.24` or `30.24° S` in Latitude plans the tour for 30.24° north. Pollux is then next, at altitude 74.8°, when it's really under 30°. The field and the caption do show the changed value.

**3. With no pin or cloud, the tour can stand idle for over five minutes.** Use the example on 2027-03-12, with Azimuth speed at 0.5 and the cable from -180 to 180.

- Right: the hour is spent on stars, since hundreds are in view. After the third star, Go next on Alavar, Nashithar and then Denushia fits in two more stars, and still reaches Denushia at 03:09:51.
- Seen: the third visit ends at 03:04:20, and the fourth, to Denushia, begins at 03:10:08 after a slew of 31 s. The preview says "Waiting for Denushia" in between. The tour has 39 stars, and 43 after just the first of those presses.
- That mount waits over 200 s on 16 nights of 365, and for 367 s on 2027-09-04. With a faster motor or the example's cable, no night did.

**4. A star that has left the list can be pinned, and is then neither toured nor named.** With the twelve stars, measure Suhail and set it aside. Change the list to the other eleven, and click marker 1 on the chart.

- Right: README.md says that the page names any pinned star that it leaves out. Measure again does say that the star is no longer in the list.
- Seen: the timetable shows Suhail as pinned, there's no new visit to it, and there's no message.

**5. Two more valid lists are refused for a false reason.**

- The header `name,ra_deg,dec_deg` gives "Line 1: “ra_deg” isn't a right ascension", though the dialog itself offers that name. It should be read, or else the message should name `dec_deg`.
- An opened file whose lines end in a carriage return alone gives "Line 1: its quotes don't match", though it has no quotes.

### For the owner to decide

These follow from README.md, so they aren't counted as bugs. I tried each, and each could hurt.

- **Painting cloud anywhere can swap the star that's being measured.** In the example, measure five stars. At the real time 03:07:00, during Lumeka's visit in the west, type its offset, and dab cloud in the east, at azimuth 68° and altitude 36°. The card changes to Aloma at 03:06:23, which is already past, and the fields empty, with no message. Retyping the offset records it against Aloma, which was never visited. Five of eight dabs swapped the star, and Undo doesn't bring back what was typed.
- **Wait 1 min can swap it too,** though its tip offers it to those who are running late. With the twelve stars, measure two, and press it at 03:04:20, during Procyon's visit. The card changes to Canopus, and the typed offset is gone. Catch up is the one that keeps the star.
- **A few pins can cost half of the tour, with no notice but the figures.** With the mount of bug 3 on 2027-03-02, pin Isomia, Halavar, Haladia, Galitha and Alekis. The tour falls from 43 stars and 94% of the sky to 20 stars and 55%.
- **New run keeps the skips, and doesn't say so.** Its question lists "setup, pins and cloud" as kept. Skip Suhail in a rehearsal, and the new run has eleven of the twelve stars.
