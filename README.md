# Pooling Claims for Estimates

Should small insurance classes be estimated one by one, or together? This page applies chain ladder
at every level of an outline of classes, and shows where the pooled and separate estimates of unpaid
claims part. It then hides the latest year's payments and predicts them, to suggest which branches
to pool and which classes fit badly. It has no server, and your figures stay in your browser.

It's written in Stet, whose pages are experimental. It has only been tried in Chromium.

## Using it

    stet run    # serves it at http://127.0.0.1:8080, and needs Node 22.15 or later

It opens on an invented example. Pick Landlords, move it to Liability, and see Property's advice change.

1. **Paste histories** from a spreadsheet or a CSV file, as running totals or yearly payments. A line
   such as `Motor > Vans` names the class under it, and its pool. A blank, a dash or `?` is missing.

       Motor > Vans
       2024  455  790  930
       2025  470  805
       2026  520

   - A name line that has pools, such as `Motor > Hire > Taxis`, is the whole way down from the top of
     the book, whatever is selected or chosen. Pools that are already on that way are used, and the
     others are made.
   - A new class whose name has no pool goes in the pool under "Put new classes in", which starts as
     the selected pool, or the selected class's. If the example is cleared, it goes in Whole book.
   - A class that's pasted again gets the new figures. It stays where it is, and makes no pools. If its
     name line gives other pools than those it's in, the preview warns, and names both places. That
     warning also shows under Edit figures.
   - The preview names each class by where it will be once saved, leaving out "Whole book".
   - It warns if a class has the very same figures as another, or is a pool's total. Either can still
     be saved.

2. **Nest them** by dragging rows of the outline, or from the Change menu.
3. **Pick a row** for its verdict, charts and triangle. Each pool follows the trial unless you choose
   Pool or Split. The highest pool that's pooled takes in all below it.
4. **Use your judgment** under History: leave out a class's odd ratios, or each step's highest and
   lowest, choose a factor for a step, or add a tail.
5. **Read the final estimate** and its caveats, or download it. Every change can be undone, and the
   Book menu saves the whole outline to a file.

## The method's rules

- **Scoring.** A trial is scored by the sum of each class's absolute errors in each accident year, so
  that errors can't cancel. A branch is pooled if that beats the best way of splitting it, and a tie
  is split.
- **A bad fit.** A class fits badly if its pool's growth misses by over twice as much as its own does,
  and the extra is also over a fifth of what it paid.
- **Erratic.** A class is erratic only if its own growth and its pool's both miss by over half of what
  it paid. If it fits badly too, the page says that instead.
- **The move that's offered** to a class that fits badly is to the other pool that predicts it best.
  The pools that it's already under don't count. None is offered unless that pool beats the class's
  own growth, and misses by no more than half of what it paid.
- **Borrowing.** A pool measures a step on its classes only if its sum can't measure that step at all.
  Failing that, a class or pool borrows the step from the pool above, even when it's estimated
  separately. The triangle marks both. A year that still can't be estimated is left out, and its total
  reads "1,234 + ?".
- **Marks.** A total is marked missing if its cell is a `?`, a dash or a word such as `NA`, or is a yearly
  payment that follows a gap. Blanks that end a row mark nothing, but any other blank does. A mark that's
  dated no later than the book's latest year counts towards its first accident year and oldest age, as a
  known total does. A later mark is kept, and is neither shown nor counted until the book reaches its
  year. No mark moves the estimate's date. They last through a reload, a file and Edit figures.
- **The accident years that count** are all from the first that has a figure or a mark to the year of
  the book's latest payments. A class that had no claims in one of them, as in run-off, needs zeros
  there, or its total reads "+ ?". The caveat "has no figures for" asks for them. It also covers a year
  whose totals are all marked missing, and zeros are wrong there.
- **Unpaid** is what's still to be paid after the year of the book's latest payments. If an accident
  year's latest total is missing, its older total is grown twice, with the same growth: to the oldest
  age, and to the end of that latest year, but not past the oldest age. Each is rounded to a hundredth,
  and the difference is its unpaid. The payments in between are in neither Paid nor Unpaid, so a caveat
  says so and Paid so far reads "+ ?". The total itself stays missing in every triangle and sum, and
  never measures growth or scores a trial.
- **Every year counts as a whole one,** since the figures can't say whether it's complete. So the preview
  names each class that has a known total dated this year, and while that's the book's latest year, a
  note beside the estimate says that it may be far too low. No figure is adjusted. Both stop at New Year,
  by UTC, so part of an earlier year passes for all of it with no warning. Leave a year out until you
  have the whole of it.
- **The oldest age.** Claims run to the oldest age in the book, and only a tail takes them further. If
  the book has first-year figures alone, that age is taken as 2.

## Judgment

"Step 2" is the growth from age 1 to age 2. A factor or a tail is from 0.5 to 100, with up to four
decimals after a point. A blank removes it, and anything else is refused with the reason. Enter saves
it, and so does leaving the field after typing. Escape drops what's typed.

- **A ratio** is one of a class's totals over the one before it, even if that's zero. Leaving it out
  takes those two totals out of that one step, for the class and every pool above it. The other
  classes' totals for that year still count. A step with nothing left is measured on the classes, or
  borrowed. Trials leave the ratio out too, but still score its payment.
- **"Leave out highest and lowest"** is a switch on each class, which starts off. While it's on, each
  step's ratios are ranked by their exact values, apart from those left out by hand and those from zero.
  If four or more are ranked, it picks the highest, and then the lowest of the rest. A tie goes to the
  oldest accident year. The two are left out of that step, for the class and every pool above it.
  - Picks aren't saved. They follow every paste and edit, with no warning in the preview.
  - A trial picks afresh, among the ratios that it doesn't hide. So its picks may not be the ones that
    are marked, and a step needs four ranked ratios from before the hidden year.
  - A picked ratio is marked as highest or lowest. Pressing it leaves it out by hand, and the switch
    picks again. A ratio that's put back is ranked again, so it may be picked at once.
- **A chosen factor** replaces a row's growth at one step, even one that nothing measures, and is what
  the row lends. It changes nothing in the pools above. Trials ignore it. Above it is the growth that
  the row would otherwise measure or borrow. If its step is now past the oldest age, it's kept, unused,
  and has a field under the triangle.
- **A tail** is one more factor, for all growth after the oldest age, and is applied before rounding. A
  class takes its own, or else that of the nearest pool above that has one, whether it's pooled or
  separate. So a class's tail of 1 means none. Trials ignore it.
  - An accident year that reached the oldest age before the book's latest year has paid an unknown part
    of its tail. Unless the tail is 1, it can't be estimated, even if its total is zero.
  - While the oldest age isn't the one that a tail was typed for, the tail still applies, and a caveat
    gives both ages. Typing it again ends that. A tail that's handed down keeps its age.
  - A triangle gains a column, "With tail", where each class is grown by its own tail. The curves of
    the share paid leave tails out, and say so, since a pool's classes may have different ones.
- **Before judgment** is what the page would give with all of it removed, so its pools may follow
  another suggestion. It's beside the final estimate while there's any judgment. The CSV always ends
  with the tail that each class takes, and its unpaid before judgment. Like Unpaid, that adds up the
  years that can be estimated, and is blank if none can. They needn't be the same years: "Years left
  out" is about Unpaid alone, and only the page marks the estimate before judgment with "+ ?".
- **Each piece is listed** by the final estimate, and its row is marked in the outline. A factor that
  grows nothing in the final estimate is marked as unused, and so is a tail that no class takes. A
  factor that only meets zeros, or years with nothing more to pay, is unused too, unless they'd be left
  out without it. A switch is listed once for its class, and is unused just when it picks nothing, even
  if chosen factors replace the steps where it does pick.
- **It's kept** with the book and in its file, and stays with its row through a move, rename, paste or
  edit. But a ratio that was left out by hand is put back if either of its totals changes or goes, which
  the preview says. Ungrouping a pool drops its factors, and hands its tail to each child that has none.
- **Judgment doesn't make the example yours,** and clearing the example clears it all.

## The warning about totals

The preview warns, and names the pool, when a pasted class equals the sum of all the other classes in
some pool, as the book will be once saved. That takes in the classes of the pools inside it. Whole book
counts as a pool, the class needn't be in the pool, and there must be two or more others. Equal means at
every figure that both have, of which at least three aren't zero. The sum has no figure where any of its
classes lacks one. If several pools match, the one furthest down the outline is named.

So there's no warning for:

- a total that's out by even a hundredth, as when its classes were rounded
- a total of only some of a pool's classes, or of more than are in the book
- a total with another total among its classes, such as a grand total over subtotals. Take out those
  that get a warning, and look again
- a total that shares fewer than three figures above zero with the sum
- a total that was saved before its classes were pasted, or that only matches after a move

A real class that happens to equal such a sum gets the warning too.

## The rules, and how they're kept

The rules are in site/src/rules, which has no vars or views. Their lemmas are in its proofs/ folder.

**Where the proofs start.** They're about the figures as the page has read them. Reading a paste is only
tested, and still goes wrong in three ways (REVIEWS.md, bugs 3, 4 and 7), so check the preview.

**A parent's history is the exact sum of its children's.**

- Proved: this holds at every cell and every level, and the sum is missing just where a child's
  figure is. An empty pool doesn't count as a child. The triangle has a place for every figure in
  the book, and the figures that it gives as known are exactly this sum.

**Every class enters the final estimate once.**

- Proved: however the pools are set, each class is estimated once, from its own figures. It takes its
  own growth, or that of the highest pool above it that's pooled. The total counts each accident year
  of each class once, and each row of the final table has one class's name, payments and estimate.
- Proved: a move loses, repeats and changes no class. Nor does ungrouping a pool, apart from handing
  down its tail. Deleting a class takes only that one. A row can be moved to any pool outside itself,
  though the page refuses a move that would pass 12 levels.
- Proved: a paste leaves each of its classes in the book once, with the figures that were read. Unless
  it clears the example, it adds, loses or changes no class of another name.
- Checked at every change and load: that ids are distinct, which those proofs rely on. It's proved
  that a book which passes the check has distinct ids. A file that was edited by hand to have a name
  twice still opens, but a paste or an edit of that name is refused until one is renamed.
- Only tested: where moved, ungrouped and pasted classes land, which names count as the same, and
  the other edits. Claims that are pasted under two names, or again as a pool's total, count twice if
  they're saved. The preview's warnings about those are only tested too, as is the one about a class
  that's in other pools than its name line gives.

**A trial never uses the payments that it hides.**

- Proved: a trial predicts one year's payments. No figure from that year or later, in any class, changes
  its predictions, with switches on or off. Each miss adds up the errors of such predictions and
  nothing else.
- Proved: there's a trial of the book's latest year and, if asked, of each of the one or two before it.
  They're separate, so the trial of 2026 does use the payments that the trial of 2025 hides.
- Proved: a class is scored on the same payments alone and in every pool. Those are all its known
  hidden payments, at each age where some class has an earlier ratio to measure growth by. That earlier
  ratio can't be from zero, or left out by hand. The two sides of each comparison have the same classes.
- Proved: no way of setting the outline's pools to pool or split has a smaller total miss than the
  suggestion, and each pool's advice follows the suggestion. That says nothing about other ways of
  nesting the classes, or about next year.
- Proved: a class is said to fit badly, or to be erratic, just when the method's rules above say so.
- Proved: a class is tried with the growth of every pool that has classes. The pool that's offered for
  a move beats the class's own growth, and no pool that the class isn't in would miss by less.
- Only tested: that a pool's comparison takes in all its classes, that a class's fit is judged in the
  pool that it's directly in, the wording of a verdict, and the button that offers the move.

**Missing history is never treated as zero.**

- Proved: a gap stays a gap in a sum and in the triangle, and an unknown payment isn't scored.
- Proved: a step is measured on just the ratios whose two totals are known, less those left out by hand
  or picked by a switch. A pool uses only the years in which all its classes have both totals. If those
  can't measure the step, it uses every ratio that its classes have, and failing that it borrows.
- Proved: the estimate's date is that of the latest known total. The book's first accident year and
  oldest age take in every known total and every mark up to that date, and reach no further. So with no
  marks, they go by the known totals alone.
- Proved: every accident year from that first one to the date of the estimate has a place in it, even
  one that no class has. Each year's last known total is grown by those steps.
- Proved: if a total is marked by that date, and its accident year has no later one that's known, a
  caveat names the year and the class's Paid is counted as short, whichever other classes there are. A
  caveat only says that a year has paid nothing if its total at that date is known to be zero.
- Proved: growth, a trial's scores and Paid come from known totals alone, so never from a mark.
- Proved: a year gets no estimate just when it has no figures, needs a step that's neither measured nor
  chosen, has paid an unknown part of its tail or would pass a trillion. Each such year is counted as
  left out and is named in a caveat. It gets no bar in the chart of what's unpaid, and no difference is
  given between totals that cover different years.
- Proved: only the growth after the year of the book's latest payments is unpaid. With no tail, an
  accident year that has reached the oldest age by then has nothing unpaid, whichever totals it lacks.
  Paid so far adds up known totals alone.
- Only tested: which cells are read as gaps and marks, that marks are previewed, saved and written out
  for editing, that an incomplete total, paid or unpaid, is written with "+ ?", the other caveats, and
  the warning and note about this year.

**Each class gets at most one tail, the same however the pools are set.**

- Proved: with any pool's growth or its own, a class is grown once by its own tail, or else that of the
  nearest pool above that has one, before rounding. Setting pools to pool or split changes no row's
  tail, and after ungrouping, every row that's left takes the one that it did.
- Only tested: which rows an ungrouped pool's tail is handed to, the triangle's "With tail" column, and
  the caveat about a tail's age.

**No trial is changed by a chosen factor, a tail, or leaving out a ratio that it hides.**

- Proved: none of those changes which payments a trial scores, or what it predicts for them.

**The switch picks two of a step's ratios or none, and leaves at least two ranked ones in.**

- Proved: it picks two just when it's on and four or more are ranked, and otherwise none. They're the
  highest and the lowest of the rest, by exact value, with a tie going to the oldest year. It never
  picks a ratio from zero, or one that's left out by hand.
- Proved: a class's picks are out of its own growth and every pool's above it. A trial has the same
  switches, over the figures that it doesn't hide. No switch takes away a step that a class or pool
  could measure, or changes which payments a trial scores.
- Checked at every change and load: that no pool has a switch on.
- Only tested: the marks on picked ratios, what pressing one does, and that turning a switch on or off
  leaves the class's other judgment alone.

**Judgment changes no history or Paid. Without it, every figure is as before.**

- Proved: setting a row's judgment changes no history, name, nesting or choice to pool or split, and
  Paid comes from the histories alone.
- Proved: a chosen factor replaces its own row's step, is what that row lends, and isn't read for a pool
  above.
- Proved: replacing a class's figures keeps its judgment, switch included. Of the ratios left out by
  hand, it puts back just those whose totals change or go. That a paste or an edit does no more than
  this to the class's judgment is only tested.
- Checked at every change and load: that each ratio which is left out by hand is really there.
- Only tested: that figures without judgment are as before, that judgment goes to the row where it was
  made and leaves other rows' alone, the reading of a typed factor, the estimate before judgment, the
  list and what it calls unused, and the preview's warning.

**Where the proofs stop.** They end at the values that the rules hand to the page. What the page draws,
saves and downloads is only tested, and so are the payment curves and the trial's chart. They cover
calls that return, and don't rule out an overflow. Growth is multiplied in floating point, and it's only
tested that this comes within a rounding of the exact answer. The proofs about what a trial can't see
rely on Stet's model of Maps, and compare outlines that list their earlier figures and left-out ratios
in one order.

**The tests** work chain ladder by hand, and check it against the published reserve for the RAA
triangle. Slow, plain versions are compared with the estimates and trials of generated outlines with
gaps, judgment and switches, with series of edits, and with generated pastes. Those pastes check that
each class lands where the preview said, that no other moves, and that classes which name their pools
make the same outline together as one at a time. Others end with a total, and check which classes get a
warning, or have gaps and marks, and are followed from their text to the final estimate.
Each factor or tail that's called unused is changed and removed, to see that the estimate
stays. Page tests read back the figures, tables and charts, the example's note, when hundredths show,
and the sums of a book of 200 classes with figures near a trillion. Others measure the outline's names
in Chromium.

    stet prove --thorough && stet test --thorough --scripts

## Smaller things that you might notice

- Amounts have up to two decimals, and are at most a trillion. With semicolons between cells, the
  decimal mark is a comma. A running total may fall, but not below zero.
- Cells are parted by tabs, commas, semicolons, bars or spaces, the same all through a paste. Edit
  figures uses bars. Spaces can't mark a blank, so write `?` there. A blank that lines up with another
  row's figure is refused, but any other goes unseen, and the figures after it move up.
- Columns are a year apart, and no figure can be dated after this year. A class under one with calendar
  years as its headings needs headings of its own.
- Headings count as ages if each has one number, and those go up by 1 from 0 or 1, or by 12 months from
  3 to 12. Or they may be calendar years. `000`, as in `($000)`, is units and never an age. The corner
  may say anything that isn't a part of a year.
  - Any words must be the same in every heading, apart from capitals, plurals, endings as in 1st, and
    these: age, dev, development, lag, paid, year, yr, y, CY, YTD, month, mth, mo and m.
  - So another column is refused, such as `Premium`, `Premium ($000)` or `Premium 0`. Between spaces its
    words pass for part of "Accident year", with or without units, so it's only refused if a row has
    more figures than there are ages. A column with no heading is read as payments.
  - Headings that name quarters, halves, single months or weeks in English are refused.
- Each class's estimate for a year is rounded to a hundredth. The page shows hundredths if every
  figure in the book is under 100, or if some figure has decimals and every one is under 10,000.
  Otherwise it shows whole units, so the amounts on screen may not quite add up. A triangle goes by its
  own figures, and shows hundredths if any of those has decimals.
- A projected total of over a trillion counts as one that can't be estimated. In a trial it's taken
  as a trillion, so that the payment is still scored. A missing latest total may be expected to be
  higher, but its year is left out if it would then have over a trillion to recover.
- Classes need different names. A book holds 200 of them, in up to 12 levels.
- Edit figures takes that class's figures alone, and is refused if another tab has changed the class.
- In a name line, `›` is read as `>`, and capitals and extra spaces don't matter. A leading
  `Whole book >` means the top, and so does the top's new name if it's been renamed, unless a pool
  directly in it has that name. If two pools side by side have the same name, it means the first. The
  paste's name field is read the same way, and a new name can't have `>` or `›` in it. A class
  that was saved with `›` still opens and can be edited. Pasting its name can't replace it, which the
  preview says.
- If spaces part the figures, a name line with two numbers and no pool, such as `Fleet 1 to 5`, is taken
  for headings and refused. Put its pool first, as in `Whole book > Fleet 1 to 5`, with spaces around
  the `>`. Or use the name field, or part the figures with tabs or commas.
- Once the example is cleared, the book is yours and is never offered for clearing, even if you paste
  the example's own figures.
- The example's note stays while any class that came with it still has its invented figures, even if
  moved or renamed. Once you add, rename or edit a class, the note counts and names those that remain,
  and says that they're in the estimate, and "Clear the example first" is no longer offered. Changing
  one figure takes a class off that list, but adding a mark doesn't. A book that was cleared or begun empty has no note.
- A name in the outline is never cut short. Marks and figures that don't fit beside it go on the next
  line. Very long figures on a deep row may take two lines, in the same order but out of their columns.
- An empty pool has a History tab and no other, so that its judgment can be reached.
- Text in a dialog isn't saved. A paste that's closed comes back until the next paste on the page or a
  reload, and an edit that's closed is dropped.
- If the saved book can't be read, the page says so and shows the example. The first change copies the
  unreadable text to `book.unread` in the browser's storage, which the page doesn't offer.
- Undo goes back 100 steps, and is forgotten at a reload or when another tab changes the book. So
  the Book menu asks before it replaces a book of your own.

## Stet's parts

It uses the look, tree_view, data_table, undo, uploads, icons, dialog, menus, tabs, toasts, tooltips and
shortcuts. The triangle with its chosen factors is a plain table, and so are the ratios. Each is a
matrix with row headings, whose order must never change, and data_table and its grid are for lists of
records. tree_view's rows are restyled to grow with what's in them. extra/panes was left because its
panes fill a box of fixed height, while these grow with the page and stack on a phone.
