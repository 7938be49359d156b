# Reviews

## 2027-01-08, of 6236021

I drove the built page in Chromium, rehearsed and live: odd star lists, typed dates and numbers, held keys, multiple clicks, strokes released off the chart, six window sizes, two tabs, failed saves, a damaged save, and New run with Undo. A 200-visit CSV from 10,000 stars agreed with a separate calculation to 0.001°, and the fit gave back seven known terms. I also put 1,200 drawn telescopes through 25 changes each, Go next among them, with no panic and no proposed visit that broke a rule.

I found no fault in the tour's rules, the record's order or Go next. Three of the four bugs are in reading a star list.

### Bugs, worst first

**1. A list with an `id` column before its `name` column loses its names, and a later list then mixes up the stars.** Use the example's setup on 2027-03-02, and this list:

    id,name,ra,dec
    1,Suhail,136.999,-43.433
    2,Sirius,101.287,-16.716
    3,Rigel,78.634,-8.202

Press Measured, which records Suhail. Then change the list to:

    id,name,ra,dec
    1,Canopus,95.988,-52.696
    2,Suhail,136.999,-43.433
    3,Sirius,101.287,-16.716

- Right: the stars are called what the `name` column says. Canopus is toured, and Suhail isn't, since it has a counted visit.
- Seen: both lists are accepted with no warning, and the stars are called 1, 2 and 3. The card reads "1 Next, 1 of 3", and a search for Sirius finds nothing. After the second list, Canopus is shown as Measured and left off the tour, and Suhail is next again, at 03:01:36.

**2. A line that begins with `#` is dropped unseen, even if it's the header or a star.** Neither README.md nor the dialog mentions comments.

    #,ra_hours,dec
    1,6.7525,-16.716
    2,6.3992,-52.696

- Right: star 1 is at 101.2875°, since README.md says that `ra_hours` gives the unit. A refusal would do too.
- Seen: the list is accepted, with star 1 at 6.7525°, about 90° away. With three or more such stars it's refused.
- Likewise, `# name,mag,ra,dec` over `Rigel,0.1,78.634,-8.202` and `Betelgeuse,0.5,88.793,7.407` puts Rigel at a declination of +78.634°. And of the two lines `#1,101.287,-16.716` and `Rigel,78.634,-8.202`, only Rigel is kept, with "The list now has 1 star."

**3. A valid CSV is refused, for a false reason, if a note in it has a semicolon or bars.**

    name,ra,dec,mag,notes
    HR 2943,114.825,5.225,0.4,double; variable

- Right: one star, as when the semicolon is taken out. The page itself says to name any other columns in a header.
- Seen: "Line 2: a star needs a name, a right ascension and a declination, with commas between them." Quoting the note gives "Line 2: its quotes don't match." Under `name,ra,dec,notes`, the row `HR 2943,114.825,5.225,alf CMi|HD 61421|HIP 37279` gives "“HD 61421” isn't a right ascension". One such row refuses the whole list.

**4. A multiple click can change the sky that's avoided.** Undo mends both of these, but nothing says that they happened.

- In a 1920 by 1080 window, measure a star, choose Cloud, open that visit's pencil under Results, type an offset and double-click Save. Only the offset should change, as with one click. The second click also paints and saves 55 squares of cloud, on the chart behind the dialog.
- Under Horizon in the example, triple-click the first obstruction's ✕. One should go, as with a double click. Both go, and on 2027-03-02 Kelenon is then toured at azimuth 209.4° and altitude 24.0°, behind the second ridge.

### For the owner to decide

These follow from README.md, so they aren't counted as bugs. I tried each, and each could hurt. "The twelve stars" are those of TICKET.md.

- **After Skip, the card can leave out "the long way around".** With the twelve stars, measure eight, slew to Miaplacidus at cable -180.5°, and skip it. The card says "Wind the cable to 47.0°." and allows 20 s, since it plans from Regulus. That turn is really 227°, and takes 119 s. The shorter way would pass the limit of -270°.
- **One star measured late skews the fit, with no warning.** I typed exact offsets for the twelve stars from a model with IA 60, IE -40, CA 30, NPAE 20, AN 60, AW -60 and TF 25. On time, the fit gave those back to 0.3″. With just the first star measured ten minutes late, it gave IA 85.9, CA -5.1 and NPAE 44.6, and no suspect, since it uses the planned place.
- **A crew that's ahead of the plan can't use the time that it saved.** In the live example, press Measured 25 s into each visit, and slew at once. At 03:38 the page says "No more fit in this run", and Go next is refused because the visit "would end after the run". The record's last time is 04:00:00.
- **A tab whose save failed may never save again.** It measured two stars while storage was full, and a second tab then pinned a star. With room again, the first tab still couldn't save, and once it was closed those two measurements were gone. It did say throughout that its changes weren't saved.
- **The card will point at the Sun.** Starting at 16:50 on 2027-03-02, a star at `343.2, -7.2` is toured, within a degree of it. There's only the general notice that the Sun is up.
- **Two slips in a list still misplace a star silently.** `Sirius, 06:45, -16,7` is read as -16°. And a list in decimal hours is read as degrees if even one row has colons, as in `Sirius, 06:45:09, -16:42:58` followed by `Canopus, 6.3992, -52.696` and two more such rows.

README.md doesn't give these two limits: Undo goes back only 50 steps, and many pins make a replan slow. One took 0.9 s with 61 pins, 3 s with 101, and about 20 s with 195 in a 180-minute run, on a busy machine.
