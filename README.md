# Pooling Claims for Estimates

Should small insurance classes be estimated one by one, or together? This page applies chain ladder
at every level of an outline of classes, and shows where the pooled and separate estimates of unpaid
claims part. It then hides the latest year's payments and predicts them, to suggest which branches
to pool and which classes fit badly. It has no server, and your figures stay in your browser.

It's written in Stet, whose pages are experimental. It has only been tried in Chromium.

## Using it

    stet run    # serves it at http://127.0.0.1:8080, and needs Node 22.15 or later

It opens on an invented example. Pick Landlords, move it to Liability, and see Property's advice change.

1. **Paste histories** from a spreadsheet or a CSV file, as running totals or yearly payments. A line
   such as `Motor > Vans` names the class under it, and its pool. A blank, a dash or `?` is missing.

       Motor > Vans
       2024  455  790  930
       2025  470  805
       2026  520

   - A name line that has pools, such as `Motor > Hire > Taxis`, is the whole way down from the top of
     the book, whatever is selected or chosen. Pools that are already on that way are used, and the
     others are made.
   - A new class whose name has no pool goes in the pool under "Put new classes in", which starts as
     the selected pool, or the selected class's. If the example is cleared, it goes in Whole book.
   - A class that's pasted again gets the new figures. It stays where it is, and makes no pools.
   - The preview names each class by where it will be once saved, leaving out "Whole book".

2. **Nest them** by dragging rows of the outline, or from the Change menu.
3. **Pick a row** for its verdict, charts and triangle. Each pool follows the trial unless you choose
   Pool or Split. The highest pool that's pooled takes in all below it.
4. **Read the final estimate** and its caveats, or download it. Every change can be undone, and the
   Book menu saves the whole outline to a file.

## Questions that the brief leaves open

- **How is a trial scored?** By the sum of each class's absolute errors in each accident year, so
  that errors can't cancel. Scoring only a pool's total would sometimes give other advice. A branch
  is pooled if that beats the best way of splitting it, and a tie is split.
- **What fits badly?** A class that its pool's growth misses by over twice as much as its own does,
  if the extra is also over a fifth of what it paid. Those thresholds are our own.
- **What if growth can't be measured?** A pool whose sum has gaps at a step measures it on the classes
  that have figures. Failing that, a class or pool borrows the step from the pool above, even when
  it's estimated separately. The triangle marks both. A year that still can't be estimated is left
  out, and its total reads "1,234 + ?".
- **How far do claims run?** To the oldest age in the book. There's no tail beyond that.

## The rules, and how they're kept

The rules are in site/src/rules, which has no vars or views.

| Rule | Proved | Only tested |
|-|-|-|
| A parent's history is the exact sum of its children's. | At every cell and every level. The sum is missing just where a child's figure is. An empty pool doesn't count as a child. | That pasted text is read correctly, and that the triangle draws this sum. |
| Every class enters the final estimate once. | The estimate has one line for each class in the outline, and no others, however the pools are set. A move loses, repeats and changes no class. | The amounts on those lines and their total, that a move is made and lands in the right place, the other edits, and that pasting a name again replaces its class. That ids are distinct is checked at every change and load. |
| A trial never uses the payments that it hides. | Changing, adding or removing hidden figures, in any classes, changes no prediction. | That the year it hides is the latest, and that pooled and separate are scored on the same payments. |
| Missing history is never treated as zero. | A gap stays a gap in a sum. Each pair of figures that's gathered for measuring growth is really there. No total is grown through an unmeasured step, a year with no figures gets no estimate, and an unknown payment isn't scored. | That blanks are read as gaps, that growth is worked out from those pairs and borrowed correctly, and that an incomplete total says so. |

Where pasted classes land is only tested. Generated pastes are compared with a slow, plain version, to
check that each class is in the book once, where the preview said, and that no other class moves or
changes. They also check that classes which name their pools make the same outline together as one
at a time, whichever pool is chosen.

It's also proved that no way of pooling and splitting the outline has a smaller total miss than the
suggestion, given each class's misses. That says nothing about next year. The proofs cover calls
that return, and the one about trials relies on Stet's model of Maps.

Chain ladder's arithmetic is only tested: by hand, against the published reserve for the RAA
triangle, and against a slow, plain version on generated outlines with gaps. Page tests read back
the figures, tables and charts.

    stet prove --thorough && stet test --thorough --scripts

## Smaller things that you might notice

- Amounts have up to two decimals, and are at most a trillion. With semicolons between cells, the
  decimal mark is a comma. A running total may fall, but not below zero.
- Columns are a year apart, and can't be dated after this year.
- Each class's estimate for a year is rounded to a hundredth. The page shows whole units, unless every
  figure is under 100, so the amounts on screen may not quite add up.
- A projected total of over a trillion counts as one that can't be estimated.
- Classes need different names. A book holds 200 of them, in up to 12 levels.
- A name line leaves out "Whole book", and its capitals don't matter. If two pools side by side have
  the same name, it means the first.
- Once the example is cleared, the book is yours and is never offered for clearing, even if you paste
  the example's own figures.
- Undo goes back 100 steps, and is forgotten at a reload or when another tab changes the book.

## Stet's parts

It uses the look, tree_view, data_table, undo, uploads, icons, dialog, menus, tabs, toasts, tooltips
and shortcuts. The triangle is a plain table, since it's a matrix with row headings and a foot, whose
order must never change, and data_table and its grid are for lists of records. extra/panes was left
because its panes fill a box of fixed height, while these grow with the page and stack on a phone.
