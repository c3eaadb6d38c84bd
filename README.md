# Pooling Claims for Estimates

This page helps an analyst estimate what an insurer has still to pay on its claims, and decide whether
small classes of insurance are better estimated one by one or together. It has no server, and your
figures stay in your browser. It's written in Stet, whose pages are experimental, and has only been
tried in Chromium.

Claims are grouped by **accident year**, the year in which they happened, and go on being paid for years
afterward. Their **age** is 1 at the end of that year, 2 at the end of the next, and so on. A class's
history has the running total paid for each accident year at each age, and is drawn as a triangle.

**Chain ladder** expects young years to grow as older ones did. If totals doubled from age 1 to age 2,
it doubles the newest year's total, and goes on like that to the oldest age. What that adds is unpaid.
The growth from age 1 to age 2 is called **step 2**.

A small class's growth is noisy, so you nest classes in **pools**, which add up their histories and can
give them all one growth. The whole outline is your **book**. The page estimates every level both ways.
It then runs a **trial**, which hides the latest year's payments and predicts them, to suggest which
branches to pool and which classes fit badly.

## Try it

Run `stet run`, which needs Node 22.15 or later, and open http://127.0.0.1:8080. The page opens on an
invented book, called the example. Press **Paste histories**, paste this, leave "Clear the example
first" ticked, and press **Save 3 classes**.

```
Motor > Vans
2024 100 200 220
2025 100 250
2026 200
Motor > Taxis
2024 100 300 360
2025 100 250
2026 400
Boats
2024 50 300 450
2025 50 300
2026 100
```

Vans and Taxis go in a pool called Motor. The estimate is **2,170** at the end of 2026, and three cards
beside it compare the groupings:

| Grouping | Unpaid | The trial missed by |
|-|-|-|
| Every class separately | 2,240 | 100 |
| As the trial suggests | 2,170 | 0 |
| Everything pooled | 2,414 | 280 |

The trial suggests pooling Motor, whose totals grow by 2.5 and then by 1.16. That gives 1,220 unpaid,
where Vans and Taxis come to 1,290 separately. Boats grows much faster, so it's marked "fits badly" and
keeps its own 950.

From there, pick a row of the outline to see its verdict, charts and triangle. Drag rows or use the
Change menu to nest them, and use your own [judgment](#judgment) under History. The final estimate is at
the foot of the page, with its caveats and a CSV download.

## What's proved, in short

The compiler proves these for any book, starting from the figures as the page has read them:

- A pool's history is the exact sum of its children's.
- Every class enters the final estimate once, however the pools are set.
- A trial never uses the payments that it hides.
- Missing history is never treated as zero.
- Judgment changes no history, and a class gets at most one tail.

Reading a paste, the preview's warnings, and all that the page draws, saves and downloads are only
tested, so check the preview. So is the accuracy of the floating-point arithmetic. The details are under
[Proofs and tests](#proofs-and-tests).

## Known limits

These pastes are misread, and may get no warning:

- **Calendar headings with a blank corner,** between spaces, can be saved as an accident year's payments.
  Write `Year` in the corner.
- **`0,512` is read as 512,** and so is `0.512` between semicolons. Paste such figures in smaller units.
- **Some headings for parts of a year pass for years,** such as "Quarterly", "Monthly", "Weekly" and
  "Halves". Paste yearly columns only.
- **A column of premiums with no heading** is read as payments. Between spaces, `Premium` or
  `Premium ($000)` can't be told from the corner, so it's only refused if a row has more figures than
  there are ages. Delete the column first.
- **A blank between spaces** is refused if it lines up with another row's figure. Otherwise the figures
  after it move up, even under headings. Write `?` there.
- **Classes valued at different months,** such as 3, 15, 27 and 12, 24, 36, are mixed as ages 1, 2, 3.
  Value them all at the same month.
- **A name that's only a number from 1900 to 2199** is taken for an accident year, which can join two
  classes. Put its pool first, as in `Whole book > 2100`.

These are refused, with a puzzling reason:

- Between spaces, a name with two numbers, such as `Fleet 1 to 5`, is taken for headings. Put its pool
  first, with spaces around the `>`. Or use the name field, or part the figures with tabs or commas.
- A name with a `"` in it can't be split into cells. Use the name field.
- A CSV file whose lines end in CR alone is read as one line. Type a space at the end of the box.

These can mislead:

- **Pasting a class with fewer years drops its other years,** with no warning. Paste its whole history.
- **A pool's total that's pasted as a class counts twice.** The warning misses it if it's out by even a
  hundredth, covers only some of a pool's classes or more than the book has, or has another total among
  its classes. Nor is there one if it's saved before its classes, or only matches after a move. Leave
  totals out, or take out those that get a warning and look again.
- **A small new class can throw out most of a pool's history,** since a pool's growth goes by the years
  that all its classes have. Enter zeros for the years before it began.
- **"Fits badly" only judges a class in the pool that it's directly in.** Its Trial tab tries every pool.
- **Paid so far has no "+ ?"** for years that have paid an unknown part of a tail. Read the caveats.
- **A total of 0 whose later totals are missing** is estimated at 0, with no "+ ?" on the estimate. A
  caveat says that the year lacks its latest totals.
- **Pools of the same name look alike** in the final table and the CSV. Rename one.

These can lose work:

- **The first click after typing a tail can be lost,** as the page shifts. Press Enter first.
- **A book that's too large for the browser is only warned of once,** and a reload then loses the later
  changes. That can happen with 200 classes of 40 years. Save it to a file.
- **The three cards overwrite every pool's own setting.** Undo brings those back.
- **Pools that you add to the example** are dropped with it, without asking. Undo brings them back.
- **A rename can land on another class,** if another tab replaces the class while the dialog is open.
  Check the dialog's title.

## The rules

### Pasting

Paste from a spreadsheet or read a CSV file, as running totals or as each year's payments.

- **Cells** are parted by tabs, commas, semicolons, bars or spaces, the same all through a paste. Each
  row is an accident year and then its figures, a year apart. None can be dated after this year.
- **Amounts** have up to two decimals, and are at most a trillion. With semicolons between cells, the
  decimal mark is a comma. A running total may fall, but not below zero.
- **Marks.** A total is marked missing by a `?`, a dash, a word such as `NA`, or a blank that doesn't end
  its row. With yearly payments, so is each total that follows a gap. Marks last through a reload, a
  file and Edit figures.
- **Headings** are optional, and each has one number. They go up by 1 from 0 or 1, or by 12 months from
  3 to 12, or are calendar years. A class under one with calendar years needs headings of its own.
  - The corner, which heads the accident years, may say anything that isn't a part of a year. `000`, as
    in `($000)`, is units and never an age.
  - Any words must be the same in every heading, apart from capitals, plurals, endings as in 1st, and
    these: age, dev, development, lag, paid, year, yr, y, CY, YTD, month, mth, mo and m. So another
    column is refused, such as `Premium`, `Premium ($000)` or `Premium 0`.
  - Headings that count by the quarter, half, single month or week, in English, are refused.
- **A name line** names the class under it, and the dialog's name field is read the same way. `›` is read
  as `>`, and capitals and extra spaces don't matter.
  - One with pools, such as `Motor > Hire > Taxis`, is the whole way down from the top, whatever is
    selected or chosen. Pools that are already on that way are used, and the others are made. Of two
    with the same name side by side, it means the first.
  - A leading `Whole book >` means the top. So does the top's new name if it's been renamed, unless a
    pool directly in it has that name.
  - A new class with no pool goes in the one under "Put new classes in", which starts as the selected
    pool, or the selected class's. If the example is cleared, it goes in Whole book.
- **A class that's pasted again** gets the new figures. It stays where it is, and makes no pools.
- **Edit figures** takes that class's figures alone, and writes them with bars. It's refused if another
  tab has changed the class.
- **Text in a dialog isn't saved.** A paste that's closed comes back until the next paste on the page or
  a reload, and an edit that's closed is dropped.

The preview names each class by where it will be once saved, leaving out "Whole book". No warning
stops you from saving. The first of these is at the top, and the others are under each class, in order:

1. Some classes have a known total dated this year.
2. A saved class is in other pools than its name line gives. This names both places, and also shows under
   Edit figures.
3. A running total drops to 0, or else most totals fall.
4. A class has the very same figures as another.
5. A class that was once saved with `›` in its name can't be replaced by pasting that name.
6. A class equals the sum of all the other classes in some pool, at any depth, as the book will be once
   saved. Whole book counts, the class needn't be in the pool, and there must be two or more others.
   They must match at every figure that both have, of which at least three aren't zero. The matching
   pool that's furthest down the outline is named. A real class that happens to match is warned of too.
7. A ratio that you left out by hand will be put back.

### The book

- **It holds** 200 classes in up to 12 levels. A row can move to any pool outside itself, within that
  depth. Ungrouping a pool keeps its classes.
- **Classes need different names,** and a new name can't have `>` or `›` in it. A class that was saved
  with `›` still opens and can be edited. A file that was edited by hand to have a name twice opens too,
  but a paste or an edit of that name is refused until one is renamed.
- **It's kept in the browser,** and the Book menu saves it to a file. If it can't be read, the page says
  so and shows the example. The first change then copies the unreadable text to `book.unread` in the
  browser's storage, which the page doesn't offer.
- **Undo** covers every change, and goes back 100 steps. It's forgotten at a reload or when another tab
  changes the book, so the Book menu asks before it replaces a book of your own.
- **The example** is offered for clearing until you add, rename or edit a class. Judgment doesn't make it
  yours, and is cleared with it.
  - Its note stays while any of its classes has its invented figures, even if moved or renamed. Once
    clearing is no longer offered, the note counts and names those classes, and says that they're in the
    estimate. Changing one figure takes a class off that list, but adding a mark doesn't.
  - A book that was cleared or begun empty has no note and is never offered for clearing, even if you
    paste the example's own figures.

### The estimate

- **A pool's history** is the sum of its children's, and is missing wherever one of theirs is. An empty
  pool doesn't count as a child.
- **Grouping.** Each pool follows the trial unless you choose Pool or Split. A class takes the growth of
  the highest pool above it that's pooled, or else its own.
- **The span.** The estimate is dated by the book's latest known total. It covers every accident year
  from the first that has a figure or a mark up to that date, even one that no class has. Claims run to
  the oldest age that has either, which is taken to be at least 2. A mark never moves the date, and a
  later one is kept, but is neither shown nor counted until the book reaches its year.
- **Every year counts as a whole one,** since the figures can't say whether it's complete. While the
  estimate is dated this year, a note says that it may be far too low, but no figure is adjusted. The
  note and the preview's warning stop at New Year, by UTC, so part of an earlier year passes for all of
  it. Leave a year out until you have the whole of it.
- **Measuring.** A *ratio* is one of a class's totals over the one before it, even if that's zero. A step
  divides the sum of its ratios' later totals by that of their earlier ones, apart from ratios that are
  left out. A pool uses only the years in which all its classes have both totals. If those can't measure
  the step at all, it uses every ratio that its classes have.
- **Borrowing.** Failing that, a class or pool borrows the step from the pool above, even when it's
  estimated separately. The triangle marks a borrowed step, and one that's measured on a pool's classes.
- **Unpaid** is what's still to be paid after the estimate's date, and **Paid** adds up each year's last
  known total. Each class's estimate for a year is rounded to a hundredth.
- **If a year's latest total is missing,** its older total is grown twice with the same growth: to the
  oldest age, and to the estimate's date, but not past the oldest age. Each is rounded, and the difference
  is its unpaid. The payments in between are in neither Paid nor Unpaid, so a caveat says so and Paid
  reads "+ ?". The total stays missing in every triangle and sum, and never measures growth or scores a
  trial.
- **A year is left out** just when it has no figures, needs a step that's neither measured nor chosen, has
  paid an unknown part of its tail, or would pass a trillion. A missing latest total may be expected to
  be higher than that, so long as the year wouldn't then have over a trillion to recover. A caveat names
  each year that's left out, and the total reads "1,234 + ?". The year gets no bar in the chart, and no
  difference is given between totals that cover different years.
- **Zeros.** A class that had no claims in a year, as when it's no longer sold, needs zeros there. The
  caveat "has no figures for" asks for them. It also covers a year whose totals are all marked missing,
  and zeros are wrong there. A year is only said to have paid nothing if its total at the estimate's date
  is known to be zero.

### The trial

- **What's hidden.** There's a trial of the book's latest year and, if you ask, of each of the one or two
  before it. They're separate, so the trial of 2026 does use the payments that the trial of 2025 hides.
- **What's scored.** A class is scored on the same payments alone and in every pool. Those are all its
  known hidden payments, at each age where some class has an earlier ratio that isn't from zero or left
  out by hand. A prediction of over a trillion is taken as a trillion, so that it's still scored.
- **A miss** adds up each class's absolute errors in each accident year, so that errors can't cancel.
- **The suggestion** pools a branch if that beats the best way of splitting it, and splits a tie.
- **A class fits badly** if its pool's growth misses by over twice as much as its own does, and the extra
  is also over a fifth of what it paid. Otherwise it's **erratic** if both miss by over half of what it
  paid.
- **The move that's offered** to a class that fits badly is to the pool that predicts it best, of those
  that it isn't under. That pool has to beat the class's own growth, and miss by no more than half of
  what it paid.

### Judgment

A factor or a tail is from 0.5 to 100, with up to four decimals after a point. A blank removes it, and
anything else is refused with the reason. Enter saves it, and so does leaving the field after typing.
Escape drops what's typed. Trials ignore both.

- **Leaving out a ratio** takes its two totals out of that one step, for the class and every pool above
  it. The other classes' totals for that year still count. Trials leave it out too, but still score its
  payment. It's put back if either of its totals changes or goes.
- **"Leave out highest and lowest"** is a switch on each class, which starts off. It ranks each step's
  ratios by their exact values, apart from those left out by hand and those from zero. If four or more
  are ranked, it picks the highest and then the lowest of the rest, and leaves those out in the same way.
  A tie goes to the oldest accident year.
  - Picks aren't saved. They follow every paste and edit, with no warning in the preview.
  - A trial picks afresh, among the ratios that it doesn't hide. So its picks may not be the ones that
    are marked, and a step needs four ranked ratios from before the hidden year.
  - A pick is marked as highest or lowest. Pressing it leaves it out by hand, and the switch picks again.
    A ratio that's put back is ranked again, so it may be picked at once.
- **A chosen factor** replaces a row's growth at one step, even one that nothing measures, and is what the
  row lends. It changes nothing in the pools above. Over it is shown the growth that it replaces. If its
  step is now past the oldest age, it's kept, unused, and has a field under the triangle.
- **A tail** is one more factor, for all growth after the oldest age, and is applied before rounding. A
  class takes its own, or else that of the nearest pool above that has one, whether it's pooled or
  separate. So a class's tail of 1 means none.
  - An accident year that reached the oldest age before the estimate's date has paid an unknown part of
    any tail but 1, even if its total is zero.
  - While the oldest age isn't the one that a tail was typed for, the tail still applies, and a caveat
    gives both ages. Typing it again ends that.
  - A triangle gains a column, "With tail", where each class is grown by its own tail. The curves of the
    share paid leave tails out, and say so, since a pool's classes may have different ones.
- **Judgment is kept** with the book and in its file, and stays with its row through a move, rename, paste
  or edit. Ungrouping a pool drops its factors, and hands its tail, with the age that it was typed for, to
  each child that has none.
- **Each piece is listed** by the final estimate, and its row is marked in the outline. A tail is unused
  if no class takes it. A factor is unused if it grows nothing in the final estimate, or only meets zeros
  or years with nothing more to pay, unless they'd be left out without it. A switch is listed once, and is
  unused just when it picks nothing, even if chosen factors replace the steps where it does pick.
- **Before judgment** is what the page would give with all of it removed, so its pools may follow another
  suggestion. It's beside the final estimate while there's any judgment. The CSV always ends with each
  class's tail and its unpaid before judgment. Like Unpaid, that adds up the years that can be estimated,
  and is blank if none can. They needn't be the same years: "Years left out" is about Unpaid alone, and
  only the page marks the estimate before judgment with "+ ?".

### What's shown

- Hundredths show if every figure in the book is under 100, or if some figure has decimals and every one
  is under 10,000. Otherwise amounts are in whole units, and may not quite add up. A triangle shows
  hundredths if any of its own figures has decimals.
- A name in the outline is never cut short. Badges and figures that don't fit beside it go on the next
  line. Very long figures on a deep row may take two lines, in the same order but out of their columns.
- An empty pool has a History tab and no other, so that its judgment can be reached.

## Proofs and tests

    stet prove --thorough && stet test --thorough --scripts

The proofs run from the figures as they were read to the values that the rules hand to the page. They
cover calls that return, and don't rule out an overflow. Those about what a trial can't see rely on Stet's
model of Maps, and compare outlines that list their earlier figures and left-out ratios in one order.

**Sums.** The rule for a pool's history is proved at every cell and level. So is that the triangle has a
place for every figure in the book, gives exactly that sum as known, and never fills in a gap.

**Each class counts once.**

- It's proved that each class is estimated once, from its own figures and with the growth that its
  grouping gives it. The total counts each of its accident years once, and each row of the final table
  has one class's name, payments and estimate.
- It's proved that a row can move to any pool outside itself, and that no move loses, repeats or changes a
  class. Nor does ungrouping, apart from handing down a tail. Deleting a class takes only that one.
- It's proved that a paste leaves each of its classes in the book once, with the figures that were read.
  Unless it clears the example, it adds, loses or changes no class of another name.
- Those proofs rely on ids being distinct. That's checked at every change and load, by a proved check.
- Where moved, ungrouped and pasted classes land is only tested, as are the other edits and which names
  count as the same. Claims that are saved under two names do count twice.

**The estimate.**

- It's proved that the span, each measured or borrowed step, Unpaid and Paid are worked out as the rules
  say, even where a year's latest total is missing. Growth, a trial's scores and Paid come from known totals
  alone. With no tail, a year that has reached the oldest age has nothing unpaid, whichever totals it lacks.
- It's proved which years are left out, and that each is counted, is named in a caveat, and gets no bar
  or difference. If a mark by the estimate's date has no later known total, a caveat names its year and
  Paid is counted as short. The rule for saying that a year has paid nothing is proved too.
- The other caveats are only tested. So are writing "+ ?", the note about this year, the payment curves,
  and that marks are read, previewed, saved and written out for editing.

**The trial.**

- It's proved that no figure from a trial's year or later, in any class, changes its predictions, with
  switches on or off. Nor does a chosen factor, a tail, or leaving out a ratio that it hides, and none of
  those three changes which payments it scores.
- The rules for what's hidden, what's scored, a miss, a bad fit and an erratic class are proved. The two
  sides of each comparison have the same classes.
- It's proved that no way of setting the pools misses by less than the suggestion, and that each pool's
  advice follows it. That says nothing about other ways of nesting the classes, or about next year.
- It's proved that a class is tried with every pool that has classes. The move that's offered beats its
  own growth, and no pool that it isn't in would miss by less.
- It's only tested that a pool's comparison takes in all its classes, and that a class's fit is judged in
  the pool that it's directly in. So are a verdict's words, the button for the move, and the trial's chart.

**Judgment.**

- It's proved that setting a row's judgment changes no history, name, nesting or choice to pool or split.
  Replacing a class's figures keeps its judgment, and puts back just the ratios that it should.
- It's proved which step a chosen factor replaces, that it's lent, and that no pool above reads it.
- It's proved which tail a class takes, and that it's applied once, before rounding. Neither setting pools
  to pool or split nor ungrouping one changes the tail that any row takes.
- It's proved which ratios a switch picks, in the estimate and in a trial, and that they're out of its
  class's growth and every pool's above. It leaves at least two ranked ratios in, so it never takes away a
  step or changes which payments are scored.
- Every change and load checks that each left-out ratio is really there, and that no pool has a switch on.
- The rest is only tested. That includes reading a typed factor, the estimate before judgment, the list
  and what it calls unused, which children are handed a tail, and that a paste, an edit or one piece of
  judgment leaves the other judgment alone.

**The tests** work chain ladder by hand, and check it against the published reserve for the RAA triangle.
Slow, plain versions, in the `*model.tests` files, are compared with generated estimates, trials, edits and
pastes. Each factor or tail that's called unused is changed and removed, to see that the estimate stays.
Page tests read back the figures, tables, charts and warnings, and run the paste under "Try it".

## Finding your way in the code

The rules are in site/src/rules, which has no vars or views, and their lemmas are in its proofs/ folder.

| Job | Files in site/src/rules |
|-|-|
| The book and its edits | history, outline, judgment, book, names, path, example |
| From pasted text to the book | rows, heading, money, paste, intake, placement |
| The preview's warnings | preview, totals |
| Chain ladder and its trials | factor, extremes, growth, projection, trial, branch, study |
| What the page reports | report, ledger, caveat, ledger_csv, pieces, grid, series |

site/src/desk.stet holds the page's state, and site/src/views draws it. Tests are beside what they test.
They share rules/helpers.tests for building books, page_helpers.tests for using the page, and
views/judgment_helpers.tests for making judgment there.

Of Stet's parts, the page uses the look, tree_view, data_table, undo, uploads, icons, dialog, menus, tabs,
toasts, tooltips and shortcuts. tree_view's rows are restyled to grow with what's in them. The triangle and
the ratios are plain tables, since each is a matrix whose order must never change, and data_table and its
grid are for lists of records. extra/panes was left because its panes fill a box of fixed height, while
these grow with the page and stack on a phone.
