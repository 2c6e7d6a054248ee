# Two Reports, Two Totals

Finance says there are 74 active customers, and Marketing says 105. This page runs both definitions
over the same rows, shows which differences in filtering, dating and counting make up the gap, and
helps the two sides agree on one definition. It shows nothing by color alone. It has no server, and
what you paste stays in your browser.

To start it, run `stet run --watch` in this folder, and open http://127.0.0.1:8080. It opens on an
example, and the Examples menu has all three. It's written in Stet, whose pages are experimental, and
it has only been tried in Chromium.

## Try it

Click **Paste a table**, paste these rows, and click **Use this table**. Cells from a spreadsheet or a
CSV file will do too.

```text
customer,plan,ordered_on,paid_on
ann,paid,2026-01-05,2026-01-06
ann,paid,2026-01-20,2026-01-20
bo,trial,2026-01-10,2026-01-10
cy,paid,2025-12-30,2026-01-02
di,trial,2026-01-15,
```

Under **Definitions**, call the figure "Active customers", Report A "Finance" and Report B "Marketing".
Click **Add a filter** and choose `plan`. Then set each side as follows, and press Enter after each date.

| Clause | Finance | Marketing |
|-|-|-|
| Filter on plan | is one of `paid` | is anything |
| Date column | `paid_on` | `ordered_on` |
| Period | 1 January 2026 through 31 January 2026 | the same |
| Way of counting | Count different values, of `customer` | Count rows |

Finance's total is 2, and Marketing's is 4. Open **Walk** to see a step for each difference. You can
click a step to see its rows, drag it to try another order, or download every row. **Copy the walk as
text** gives this:

```text
Active customers: Finance reports 2, and Marketing reports 4.

1. Filter on plan: +1 (1 gained)
   Finance: plan is “paid”
   Marketing: plan can be anything
   This difference also affects 1 row counted at another step.

2. Date column: 0 (1 lost; 1 gained, depends on order)
   Finance: dated by paid_on
   Marketing: dated by ordered_on

3. Way of counting: +1 (1 gained)
   Finance: the number of different customer values
   Marketing: the number of rows

2 + 1 + 0 + 1 = 4
A row that depends on order is affected by several differences. It's counted once, at one step, but how much of its amount each difference explains depends on the order of the steps.
```

Step 1 gains bo, who's on a trial. Step 2 loses cy, who ordered in December, and gains di, who never
paid. It takes both steps to let di in, so her row depends on their order. Step 3 gains ann's second row.

Under **Agreement**, choose Marketing's filter, and Finance's date column and way of counting. The
agreed total is 3, and **Copy the definition** gives this:

```text
Active customers means the number of different customer values, taking only the rows where:
- the date in paid_on is from 1 January 2026 through 31 January 2026.
Each customer counts once, however many of those rows it's in. A blank doesn't count.
```

## What is proved, and what is only tested

A *clause* is one filter, the date column, the period, the threshold or the way of counting. A
*difference* is a clause on which the reports disagree, and a *mix* takes each difference from one
report or the other. A difference *affects* a row if changing it alone, in some mix, changes what the
row adds. Where different values are counted, one row *stands for* each value, such as a customer.

**These things are proved,** for every table and pair of definitions, once those have been read:

- **The totals are right.** Both totals and the agreed one come from just the rows that pass every
  filter, are in the period and are in a group that meets any threshold, with each customer taken once
  where different values are counted. A group is measured over just the rows that pass the same
  definition's filters and period, and those rows all stay or all go.
- **The steps add up exactly.** The walk starts at the first total and ends at the second. Each step
  begins where the last one ended, and moves by just the amounts of its own rows.
- **A row is counted once.** A row that adds different amounts to the two totals has one step, and no
  other row has any. If it's gained or lost, that's the last step that changes whether it counts, and
  if it's in both totals, it's the way of counting. Just one of a customer's own rows stands for her,
  and she's in no step if both reports count in the same way and both count her.
- **A row is marked "depends on order" just if it moves and several differences affect it.** One that
  moves with no mark is affected by its own step alone. Every row names just the steps that affect it.
  For a customer, this is proved of the row that stands for her.
- **Rounded figures add up too.** The changes lead from the first total through each "So far" to the
  second and add up to the gap, and a step's bars add up to its change. The totals and "So far" are the
  nearest figures. The others are within one in their last digit, and never have the wrong sign.
- **The agreed definition is the one that was chosen.** There's none until every difference has a side,
  and each clause is then that side's. Its statement gives the way of counting, each filter that asks
  anything, any period, and last any threshold with what it's measured over, and no other condition.
  Choosing a side changes no wording and no other choice, and rewording a clause clears its choice.
- **No two kinds of bar share a pattern or a label.** The label says how its rows move and whether
  they're marked. The two reports never have the same name or letter.
- **A database's NULL is gone.** Once the table is read, no cell is `NULL`, `null` or `\N`.
- **Doubt follows its rule.** Given the two readings of a column's cells, the rule under "Notation"
  decides whether it's in doubt, and the cell to name is the first as text of those that would change.

The build also refuses code that could send a request, set a cookie, connect to a peer, or put data in
the address of a link or a picture. It doesn't check the style sheets.

**Everything else is only tested,** and no proof rules out a crash or a long wait. That includes:

- reading the table's cells, numbers and dates, and finding the columns that are in use;
- turning what's typed into clauses, saving them, opening old saves, keeping them for another table,
  and sharing them between tabs;
- which of a customer's rows stands for her, which rows cancel out, that a row with no mark keeps its
  step in any order, and that sorting the table changes nothing;
- what each setting rounds to, and that the rows and the download stay exact;
- the words for each clause, row and warning, and all that's drawn, listed, copied or downloaded.

Page tests read back the figures, the lists and the positions of the bars, and compare them with answers
that were worked out by hand. One follows the example above, and they type dates in US order. The rules
are also compared with a separate model that tries every mix, on generated tables of seven rows and
three filters, with all 13 operators, "or", thresholds and any two ways of counting. Over those tables,
the downloaded rows add up to the equation, and following the copied definition gives the agreed total.

A test draws the patterns without color, and finds that any two differ in a sixth of their area or more,
and that each has a contrast of 3 to 1. That drawing isn't the browser's, so it wouldn't see another
style sheet cover a pattern up. The reports have shapes too, and choices, warnings and half-typed dates
are written out. The rest was checked by eye.

## The rules

These go on from what's proved above.

### Reading the table

- **Separators.** Cells are split at the tab, semicolon, comma or bar that's in the header. If it has
  several, it's the tab if most lines have one, and otherwise the one that the most rows fit. A
  spreadsheet's copy is refused if a stray quotation mark would run its cells or rows together. Cells
  are trimmed, and rows are numbered from 1, below the header.
- **Nulls.** A cell that's exactly `NULL`, `null` or `\N` is a blank everywhere, and the Table tab says
  how many there were. A row made only of them is still a row, and a column's name stays as written.
  `Null`, `NA` and `N/A` are text, since they can be real values. A saved filter that picked one of the
  three nulls has blank picked, so its side has to be chosen again.
- **Numbers** are rounded to four decimals as they're read, and are exact from then on. "1 200,50",
  "1,20,000", "5%" and "1.5E+06" are unread, and add nothing. The signs $, €, £, ¥ and ₹ are ignored, so
  "$5" and "€5" add up to 10. A no-break space (U+00A0 or U+202F) is an ordinary one, in a limit too.
- **Dates** have no time zone. A time such as 10:15 is ignored, and a row belongs to the day that's
  written in it, so a gap that comes of two reports' time zones needs a column for each.
- **Notation.** Day or month first, and the decimal mark, are guessed from every cell of the table, and
  can be changed. A column holds dates or numbers if some notation can read half of its filled cells so.
  It's *in doubt* if one of its cells would change under the other notation, and none can be read only
  under the one in force, even if that was chosen by hand. A limit in a filter or a threshold always
  takes a point, so that a saved definition means the same over any table. Over a table with decimal
  commas, words beside such a limit say how it was read: "1.200" is 1.2.

### Definitions

- **Filters.** "Is one of" matches exactly. "Contains" ignores case, and quotes its text as it was
  typed, less any spaces around it. Such texts are no difference if only their case differs, and the
  agreed definition then quotes A's.
- **Or.** Either side of a filter can have further conditions, each on any column, and a row passes if
  any one holds. The filter is still one clause, and keeps its title. The same conditions reordered or
  repeated aren't a difference. That side keeps everything while one is unfinished, or if its first is
  "is anything", and words beside it say so.
- **A period** includes both its ends, and a row with no date is outside it.
- **A typed date** is applied on Enter or as the field is left, and one from the calendar as it's
  picked. Until then the old date stays in force, and words beside the field name it or say that there's
  none. So it does if the field is left with a part missing, a year before 1000 or a day that doesn't
  exist. A field that's left showing a real date is taken at its word, and an empty one has no date.
- **The way of counting** is rows, the different values of a column, exactly or ignoring case, or the
  sum of a column. A blank isn't a value. If only one report ignores case, one of "ann" and "ANN" is
  lost or gained.
- **A threshold** groups the rows by a column, exactly or ignoring case, and keeps the groups that meet
  its limit. Without a limit it isn't applied. It measures a group by its rows, its exact different
  values in a column, or its sum of one, which is 0 if it has no numbers. A row that's blank in the
  grouping column is left out. A row that it leaves out gives its group's measure or says that it has
  no group, and one that a filter or the period refuses names only those. A value such as an email
  counts if any of its rows stays, and if the row that stands for it doesn't, that row names one that
  does. Every mix measures the groups afresh, so a filter can move a row that it never refuses. Until
  it's dragged, the threshold's step comes just before the way of counting.

### The walk

- **Steps and marks.** With plain filters, a single row goes to the first step that leaves it out, or
  the last that it needs to get in. The mark means that how much of its amount each difference explains
  depends on their order, so in another order it may change steps or stay. A row with no mark stays.
  The way of counting affects a row that the two ways value differently, as two sums may. If it's in
  one total, it's gained or lost at that report's amount, and if it's in both, it's "recounted". It's
  marked if some mix of the other clauses would leave it out, and never if only the way of counting
  affects it.
- **Rows that cancel out.** One difference may let a row in, and another leave it out again. Showing
  both would count it twice, so it's in no step, and is listed as canceling out. A figure partway down
  the walk may therefore differ from the total of that mix, which the Agreement tab gives.
- **The row that stands for a customer** is, if possible, one that can do so in both totals, and of
  those one that both reports keep. Next comes the kept row that the fewest clauses refuse, thresholds
  included. In a report that doesn't count her, it's a row that stands for someone in the other total,
  if she has one. A tie goes to the row whose cells come first as text, from the left-hand column on,
  so "10" is before "9", and "Z" before "a". If she's gained or lost, her other rows are listed at her
  step, and add nothing.
- **Sorting the table** changes only the rows' numbers, though identical rows may trade places.
- **Rounding** is only for show. "Show figures" is Exact, whole numbers, thousands (1,299.5k) or
  millions (1.3M). It rounds the Walk tab's totals, gap, changes, "So far", bars' amounts and equation,
  and the copied walk, and a sentence in both says to what. Everything else stays exact, the bars'
  lengths included, and with no walk nothing is rounded. Halves go away from zero, and a zero has no
  sign. Adding up wins over being nearest, so 10.40 + 10.40 = 20.80 reads 10 + 11 = 21, and in millions
  a change of 0.02 can read +0.1M. Each change and the gap is the difference between its rounded ends,
  and so is each bar of a step whose nearest bars wouldn't add up. The sentence says where a figure is
  off, which dragging the steps can move, but the copy's speaks only of its changes. The setting outlasts
  a reload and a paste that keeps any definitions, and goes back to Exact with an example, any other
  paste or forgetting the table. Undo ignores it, it clears no choice under Agreement, and it alone
  doesn't make a paste offer to keep anything.
- **The copied walk** has the page's totals, changes and warnings, but not the gap, "So far" or the
  bars' amounts. Each step says how many other rows its difference affects, if any: those counted at
  another step, and those that cancel out. A row that only goes with a customer is in neither count.
  The end says how many rows cancel out, and what that means.

### Warnings

A column is *in use* if any clause names it, as a report's date column does even with no period. Such
a column is warned of if it has unread cells, was rounded, has two or more currencies' signs (even in
unread cells), or is in doubt, and that last warning names a cell and how it was read. An unfinished
filter or threshold is warned of too. These warnings are under the totals, and at the end of the copied
walk, which names each unfinished clause with its report. The Table tab warns of the other columns in
the same way, but not of doubt.

### Keeping your work

- **Another table.** If anything has been entered, a paste offers to keep it, and names each column
  that the new table lacks, with its clause. A filter or a threshold that needs such a column on either
  side goes from both. If the column is there but no longer holds numbers or dates, only the side that
  needed them is cleared. The notation is kept with the definitions: always if it was chosen by hand,
  and otherwise unless the new cells point the other way.
- **Other tabs.** A browser's tabs share one table and one pair of definitions, and an edit changes only
  its own clause. Once a tab has replaced or forgotten the table, no other shows the old one.
- **A table that's too large to save,** over about 5 MB, is only shown by the tabs that it was pasted
  into, until they're reloaded. Any other says so, asks for a paste, and meanwhile changes no definition.
  If there's no room even for the definitions, the other tabs can't be told of a change, and it's given
  up once one of them saves.

## Limits

- There can be 24 filters. With a threshold and more than ten differences there's no walk, but just the
  totals and the agreement.
- With 50,000 rows, a paste takes about five seconds, an edit a tenth of one, and opening the walk half
  of one. With a threshold, the walk takes just over a second for seven differences, and about eight for
  ten. It can take ten seconds or more if two dozen filters differ and each value has hundreds of rows.
- With a threshold and ten differences, several hundred thousand rows can freeze or crash the tab.
- A date isn't read if its time has no colon, as in `3.10.2026 10.15`. A year of two digits is taken
  for 1970 to 2069.
- A title, a second header, psql's rule or a "Total" line is read as part of the table, and a short row
  is filled with blanks.
- A column whose sizes add up to over 100 trillion is text.
- An accent that's stored in two ways makes two values.
- Choosing one part of the notation by hand fixes both. The download's own amounts have points, even
  beside pasted commas.
- A paste doesn't name a clause that it clears because a column has no dates or numbers any more.
- Typing "Paid" and Enter in a filter picks "paid", if that's commoner.
- The copied definition leaves out an unfinished filter without saying so.
- Ids and emails aren't paired as fully as they could be. The rows `a,x`, `a,y` and `b,x` show one lost
  and one gained, where another pairing would show none. So if the reports count different columns,
  respelling a value can change the steps, though never the totals.
- At 1,024 pixels wide, figures in the billions squeeze the walk's words.

## The code

    stet prove      # proves the claims
    stet test       # runs the tests, some of them in Chromium
    stet release    # writes the site to site/dist

site/src/rules has no vars or views. Begin at comparisons.stet, whose first lines say how a walk is
made. There, the row that stands for a customer is her *carrier*. In site/src, kept_table.stet keeps
the table, state.stet keeps the definitions and works out the totals, and views/ draws them.

The main claims are on `Comparison.new`, `Walk`, `Figures`, `Definition.total`, `agreements.definition`
and `Statement.new`. They're stated by meanings.stet and mixes.stet, which say slowly and plainly what
a definition and a mix mean. The lemmas are in site/src/rules/proofs, and the tests' model is
model.tests. Don't merge those definitions or the model with the code that they check.

A module's tests are beside it. Page tests of a feature that spans several views are in site/src, along
with helpers.tests, which has the steps that they all share.

It uses Stet's look, data_table, sortable, undo, uploads, icons, tabs, menus, dialog, toasts and
MultiSelect. A data table can only sort by fields that are known when it's built, so the pasted
columns can be searched but not sorted. These parts might have fitted, and were left out:

- diff_view compares text, but the two definitions are edited, and chosen from, a clause at a time.
- filters reads a typed condition as one whole, and the walk needs a clause for each column.
- tooltips would hide labels that should always be in sight.
- shortcuts has little to offer a page with so few commands.
