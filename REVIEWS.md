# Reviews

Bugs 1, 2, 5 and 6 below have since been fixed. Bugs 3, 4, 7 and 8 still stand. Of the things for the
owner to decide, an overwritten class and this year's totals now get warnings, and `›` is read as `>`.

## 2027-01-09, of commit 455a75f

### What was tried

All of it was on the built page, in Chromium.

- 300 generated nested books, with gaps, zeros, falling totals, every kind of judgment and one to three
  trials. The CSV, the three groupings and their misses agreed with a separate model in exact fractions,
  to within a rounding.
- About 50 odd pastes and CSV files, with each kind of separator and heading.
- Dragging, Undo, two tabs, reloading, saving and opening files, a phone's screen, and leaving a
  half-typed tail by mouse and by touch.
- 200 classes of 10, 30 and 40 years, and a paste of 800. No step took over 3 seconds.

The method itself gave no wrong answer. All four bugs show in how a paste is read.

### Bugs, worst first

Each starts on the example, and clears it.

**1. Yearly payments for the oldest accident years vanish, and the estimate is shown as complete.**
Choose "They're each year's payments", and paste a ledger whose records begin in 2024:

    Vans
    Year 2024 2025 2026
    2022 30 20 10
    2023 100 30 20
    2024 100 100 30
    2025 0 100 100
    2026 0 0 100

- Right: 2022 and 2023 have claims that were still being paid in 2026, but their totals are unknown. So
  both Paid and the estimate need "+ ?" and a caveat that names them, or else the paste should be
  refused. SPEC.md says that missing history is never treated as zero, and README.md counts every
  accident year from the first that has a figure.
- Seen: the preview has no warning, and no rows for 2022 or 2023. The estimate is "160" and Paid so far
  is "530", though 740 was pasted. Neither has "+ ?", and no caveat names those years. The dialog's
  standing footnote says only that later totals "are unknown too".
- It needs no headings. `2024 ? 100 50`, `2025 100 100` and `2026 100` give "100", with Paid "300", and
  the CSV has 0 under both "Years left out" and "Years missing from Paid". With 100 for the `?`, the
  estimate is 200. A dash, as a spreadsheet writes zero, does the same as `?`.
- The years are flagged if another class in the book reaches back as far.

**2. A missing latest total in the oldest accident year counts as nothing paid.** Paste, as running
totals:

    Vans
    2024 100 200 ?
    2025 100 250
    2026 200

- Right: the paste says that 2024 has a total at age 3, and that it's missing. README.md says that when
  a year's latest total is missing, "a caveat says so and Paid so far reads '+ ?'". Nothing measures
  step 3 either, so the estimate shouldn't pass for a whole one.
- Seen: the estimate is "250" and Paid so far is "650", with no "+ ?". Those are the very figures that
  200 in place of the `?` gives, and with 220 they're 320 and 670. The `?` is in neither the preview nor
  the triangle, and the CSV has 0 under "Years missing from Paid". The one hint is that the standing
  caveat reads "grown to age 2". Headings of 1, 2, 3 make no difference.
- The total is flagged if another class in the book has a figure at that age.

**3. Calendar headings with a blank corner are saved as payments.** Paste a class in run-off, with spaces
between its cells:

    Boats
         2024 2025 2026
    2022  300  360  380
    2023  200  300  360

- Right: the same as with "Year" in the corner, which gives Paid "740 + ?" and an estimate of "20 + ?" at
  the end of 2026. Or else it should be refused.
- Seen: with no warning, the headings become accident year 2024, with totals of 2,025 and 2,026, and the
  other figures land at the wrong ages. Paid is "2,766 + ?", and the estimate is "246 + ?" at the end of
  2025. The preview's triangle does show it. It takes a first heading that isn't also an accident year.

**4. An amount such as 0,512 is read as 512.** Paste these, with tabs between the cells, as from a sheet
that's kept in millions and has decimal commas:

    Vans
    2024	0,512	0,934	1
    2025	0,498	0,912
    2026	0,505

- Right: refuse it, as `0.512` is refused. Amounts have up to two decimals, and nobody writes 512 as
  0,512.
- Seen: with no warning, the figures are read as 512, 934 and 1, and the estimate is "−1,415". The same
  happens to `0.512` between semicolons.

### For the owner to decide

Each of these was seen. They follow README.md or look deliberate, but could hurt a user.

- **A class of the same name in another pool is overwritten.** Save `Motor > Other`, and then paste
  `Property > Other`. Motor's class gets Property's figures. The preview says "Motor › Other" and
  "replaces Other", just as for any update.
- **A bad fit is only flagged against the pool that a class is directly in.** In the tests' base book, Boats
  is alone in Marine. "Everything pooled" takes it from 950 to 398, but its row shows 950 twice and has
  no "fits badly". Only its Trial tab calls Whole book a bad fit.
- **A small new class can throw out most of a pool's history.** Pool `2023 1000 2000`, `2024 1000 2000`,
  `2025 1000 4000` and `2026 1000` with a class that has just `2025 1 4` and `2026 1`. The pool's step 2
  is 4.000, from 2025 alone, and the pooled estimate is "3,003 + ?". With zeros for the new class's
  earlier years they're 2.667 and 1,669. The caveat asks for those zeros, but not because of growth.
- **A book that's too large for the browser is only warned of once.** 200 classes of 30 years are kept,
  and 200 of 40 years aren't. After "Your changes couldn't be saved" is dismissed, later changes fail
  with no notice, and a reload loses them all. Save to a file still works.
- **With a tail, Paid so far has no "+ ?"** for years that a caveat says have paid an unknown part of it.
- **A total that's slightly out counts twice, with no warning.** In the base book, Motor's total with 601
  for 600 takes the estimate from 2,170 to 3,392. Totals of rounded figures are often out by that much.
- **A blank between spaces can go unseen, even under lined-up headings.** Under `Year   1   2   3`, the
  row `2024 100     220` puts 220 at age 2, if no other row has a figure in that column.
- **A column of premiums with no heading is taken for age 1.** That moves figures from 2026 into 2027,
  which is allowed from the first day of 2027. The estimate is then dated "at the end of 2027".

## 2027-01-09, second review, of commit 6441386

The code is the same as in the review above, so its four bugs still stand, and aren't repeated here.

### What was tried

All of it was on the built page, in Chromium.

- 259 random steps of pasting, moving by keys, deleting, ungrouping, judging, Undo and Redo. After each,
  the page's text, tooltips, fields and charts were the same as in a freshly loaded tab.
- Pressing another control straight after typing a factor or a tail, by mouse and by touch.
- Headings with units and other wording, figures dated this year, and pasting part of a class again.
- Scrolling to the end of an outline of 200 classes whose rows wrap, and of the final table.
- 200 classes in 12 levels, with three trials and judgment, saved to a file and opened again. With 20
  years no step took over 4 seconds, and with 40 years each piece of judgment took about 8.
- Book files that are cut short or empty, Undo's keys in fields and dialogs, and a dialog that's left
  open while another tab changes the book.

None of it showed a fault in the method's arithmetic. There are four more bugs, and only the first is
likely to change a real estimate.

### Bugs, worst first

**5. A premium column is read as payments if its heading gives its units.** Paste this, clearing the
example:

    Vans
    Year,1,2,3
    2024,400,700,820
    2025,420,740
    2026,500
    Taxis
    Year,Premium ($000),1,2,3
    2024,500,200,350,400
    2025,520,210,380
    2026,550,250

- Right: refuse it, as it's refused with plain `Premium`. README.md says that "another column, such as
  Premium" is refused. Without that column the estimate is 968 at the end of 2026, of which Vans has 655.
- Seen: with no warning, the premiums become Taxis' totals at age 1, and its payments move a year later.
  The estimate is "734 + ?" at the end of 2027, and Vans, which was read rightly, falls to "421 + ?". The
  caveats blame missing figures. The preview opens on Vans' triangle, so Taxis' isn't in view.
- `Premium (000s)` and `Exposure '000` do the same, and so do tabs for commas.

**6. A missing total is reported as "has paid nothing yet".** Paste this, clearing the example:

    Vans
    2024 100 200 300
    2025 0 ?
    2026 100

- Right: nobody knows what 2025 has paid, so the page can't say that it's nothing. SPEC.md says that
  missing history is never treated as zero.
- Seen: a caveat says "Vans has paid nothing yet for 2025, so chain ladder expects nothing more", just as
  it does with 0 for the `?`. The caveat above it says that 2025's latest total is missing.
- The estimate is "200" with no "+ ?", which is also what 0 gives. With 150 for the `?` it's 500. That
  follows README.md's rule of growing the older total, so whether it needs a "+ ?" is for the owner.

**7. Headings that say "Quarterly", "Monthly" or "Weekly" are read as years.** Paste this, clearing the
example:

    Vans
    Quarterly,1,2,3
    2024,100,200,300
    2025,100,200
    2026,100

- Right: refuse it, as it's refused with `Quarter`. README.md says that "headings that name quarters,
  halves, single months or weeks in English are refused".
- Seen: with no warning, the estimate is "300" at the end of 2026. A longer quarterly triangle would
  usually be refused anyway, for running past this year.

**8. The first click after typing a tail can be lost.** On the example, in a window of 1,366 by 700,
pick Vans and History, and scroll down to Tail. Type `1.05` and, without pressing Enter, click the middle
of "Leave out highest and lowest" with the mouse.

- Right: the tail is saved and the switch turns on, which gives 42,514, as it does after Enter.
- Seen: the tail is saved, the page shifts by 15 pixels under the pointer, and the switch stays off. The
  estimate does change, to 42,497, so the click seems to have worked. A click on a ratio is lost in the
  same way. It depends on the window's size and on how far it's scrolled, and no tap was lost.

### For the owner to decide

Each of these was seen. They follow README.md or look deliberate, but could hurt a user.

- **This year counts as a whole year, from its first day.** Take yearly payments under calendar headings,
  with the rows `2024 400 300 120`, `2025 0 420 320` and `2026 0 0 500`. They give 655. Add a column and a
  row of zeros for 2027, as a ledger has in January, and it's "42" at the end of 2027, with no warning in
  the preview and no "+ ?". Adding just `2027 | 0` to Vans takes the example from 41,060 to "23,222 + ?",
  and leaves nothing for the trial to test.
- **A paste that has fewer years drops the others, with no warning.** Save Vans with 2023 to 2026, and
  paste it again with only 2025 and 2026. The preview says "replaces Vans", as for any update. If no other
  class reaches back as far, Paid and the estimate fall with no "+ ?" or caveat. Undo brings them back.
- **Classes that are valued at different months are mixed.** One headed 3, 15, 27 and one headed
  12, 24, 36 are both saved as ages 1, 2, 3, to be pooled or dated "at the end of 2026", with no warning.
- **The page's own way of writing a path isn't read as one.** Save `Motor > Vans`, pick Whole book, and
  paste new figures under `Motor › Vans`. That makes a second class, so Vans counts twice. The preview
  reads "Motor › Vans" either way, and only its badge says "new".
- **A name that's only a number from 1900 to 2199 is taken for an empty accident year.** If the rows under
  a line `2100` share no year with the class above, the two are saved as one class.
- **Pools of the same name can't be told apart in the final estimate.** With `Motor > Other` and
  `Property > Other` both pooled, the table and the CSV say "Other" for all their classes.
- **The three cards at the top overwrite every pool's own setting.** Set Property to Pool, press
  "Everything pooled" to look, and then "As the trial suggests". Only Undo brings back that grouping.
- **Pools that were added to the example aren't counted as the analyst's work.** "Start an empty book"
  drops them without asking.
- **A rename can land on another class.** Leave Rename open for Vans, and in another tab delete Vans and
  paste Boats. The dialog's title changes, its text stays, and Boats gets the new name.
- **Some fair text is refused with a puzzling reason.** A CSV file whose lines end in CR alone looks right
  in the box, but is told to "Start it with an accident year". A name with a `"` in it, between tabs,
  "can't be split into cells".
