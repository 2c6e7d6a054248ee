# Two Reports, Two Totals

Finance says there are 74 active customers, and Marketing says 105. This page runs both definitions
over the same rows, and shows which differences in filtering, dating and counting make up the gap.
It has no server, and what you paste stays in your browser.

1. **Table.** Paste cells from a spreadsheet, or open a CSV file. The page opens on an example.
2. **Definitions.** Give each report its filters, which may have an "or", its date column and period,
   any threshold for each customer, and its way of counting: rows, different values of a column, or
   the sum of a column. The example "Loyal customers" has both "or" and thresholds.
3. **Walk.** Each difference is one step from the first total to the second. Click a step to see its
   rows, or drag it to try another order. Round its figures for a slide, copy it as text, or download
   every row.
4. **Agreement.** Choose a side for each difference, and copy the definition in plain words.

It's written in Stet, whose pages are experimental. It has only been tried in Chromium.

    stet run --watch    # serves it at http://127.0.0.1:8080
    stet prove          # proves the claims
    stet test           # runs the tests, some of them in Chromium
    stet release        # writes the site to site/dist

## The rules that it keeps

A *clause* is one filter, the date column, the period, the threshold or the way of counting. A
*difference* is a clause on which the reports disagree, and a *mix* takes each difference from one
report or the other. Where different values are counted, one row *stands for* each value, such as a
customer.

**What no proof covers.** The proofs begin once the table and the definitions have been read, and end
before the page is drawn. They don't rule out a crash or a long wait. These are only tested:

- reading the table's cells, numbers and dates;
- turning what's typed under Definitions into clauses, saving them, and keeping them for another table;
- the words for each clause and row, and what's drawn, listed, copied or downloaded.

REVIEWS.md lists the faults that reviews have found.

**The steps add up exactly.** It's proved that the walk starts at the first total and ends at the
second, and that each step begins where the last one ended and moves by just the amounts of its own
rows. Amounts are exact to four decimals. Each total is proved to come from just the rows that pass
every filter, are in the period and are in a group that meets any threshold, with each customer taken
once where different values are counted.

**Rounded figures add up too, and rounding is only for show.** Under every setting, it's proved that:

- the changes lead from the first total through each "So far" to the second, and add up to the gap;
- a step's bars add up to its change;
- the totals and "So far" are rounded to the nearest;
- a change, a bar or the gap is within one in its last digit of the truth, and never has the wrong sign.

So a change, a bar or the gap isn't always the nearest, and in millions a change of 0.02 can read
+0.1M. "Rounding the walk", below, says when. What each setting rounds to is only tested, and so is
that the rows and the download don't change.

**A row adds to a total only if its group meets any threshold.** It's proved, of both totals and the
agreed one, that a group is measured over just the rows that pass the same definition's filters and
period, and that those rows all stay or all go. A value such as an email may have rows in several
groups, and is proved to count only if one of those rows stays. If the row that stands for it is left
out, that row says so, and names the one that counts.

**A row is counted once.** It's proved that a row which adds different amounts to the two totals has
one step, and that no other row has any. A row that's gained or lost is proved to be at the last step
that changes whether it counts. One that's in both totals is proved to be at the way of counting. It's
proved that just one of a customer's own rows stands for her, and that she's in no step if both reports
count in the same way and both count her. Which of her rows stands for her is only tested.

**A row that moves, and that several differences affect, is marked "depends on order".** A difference
affects a row if changing it alone, in some mix, changes what the row adds. The mark means that how much
of the row's amount each difference explains depends on the order of the steps. When they're reordered,
the row may change steps or stay where it is.

It's proved that just those rows are marked, and that a row which moves with no mark is affected by its
own step alone. It's proved that every row, even one that cancels out, names just the steps that affect
it. For a customer, this is proved of the row that stands for her. That a row with no mark keeps its step
in any order is only tested. So is finding the rows that cancel out.

**Sorting the table never changes the walk.** The steps, the bars and the copied walk stay the same. In
the list of rows only the row numbers change, though identical rows may trade places. This is only
tested, by shuffling generated tables.

**The copied walk has the page's totals, changes and warnings.** It leaves out the gap, "So far" and the
bars' amounts. Under each step, it says how many other rows that difference affects, if any: those
counted at another step, and those that cancel out. At the end it says how many rows cancel out, and
what that means. Last come the warnings on unread cells, cells that were rounded, mixed currencies,
columns in doubt, and unfinished filters or thresholds, each of which is named with its report. This is
only tested.

**Nothing is shown by color alone.** It's proved that each kind of bar has a pattern and a label that
no other kind has, that the label says how its rows move and whether they're marked, and that the two
reports never have the same name or letter. A test draws the patterns without color, and finds that any
two differ in a sixth of their area or more, and that each has a contrast of 3 to 1 with its background.
That drawing isn't the browser's, so it wouldn't see another style sheet cover a pattern up. The reports
have shapes too, and choices, warnings and half-typed dates are written out. The rest was checked by eye.

**The agreed definition is the one that was chosen.** It's proved that:

- there's none until every difference has a side, and each clause is then the chosen side's;
- its total follows the same rules as the two reports' totals;
- its statement gives the way of counting, each filter that asks anything, any period, and last any
  threshold with what it's measured over, and has no other condition;
- choosing a side changes no wording and no other choice, and rewording a clause clears its choice.

That the words mean what they should is only tested, by following the copied definition over generated
tables to get the agreed total.

**No total rests on a date that was only passed through.** A typed date is applied on Enter, or as the
field is left, and one from the calendar as it's picked. Until then, the date that the field had stays in
force, and words beside it name that date or say that there's none. The same goes for a field that's left
with a part missing, a year before 1000 or a day that doesn't exist. One that's left showing a real date
is taken at its word, and an empty one has no date. This is only tested, in US date fields.

**No total rests on a doubtful reading that the page doesn't mention.** A column of numbers that's in use
is *in doubt* if one of its cells would be a different number under the other decimal mark, and none of
its cells can be read only under the mark in force. The same goes for a column of dates, and the order of
day and month. Under the totals and at the end of the copied walk, a warning names each such column, one
such cell and how it was read, even if the notation was chosen by hand. A column is in use if any clause
names it, as a report's date column does even with no period.

Given the two readings of a column's cells, it's proved that this rule decides whether it's in doubt, and
that the cell to name is the first as text of those that would change. The readings, which columns are in
use, and the warning itself are only tested.

**An edit changes only its own clause, in every tab.** A browser's tabs share one table and one pair of
definitions. Once one has replaced or forgotten the table, no other shows the old one. A table that's too
large to save is only shown by the tabs that it was pasted into. Any other says so, asks for a paste, and
meanwhile changes no definition. If the browser has no room even for the definitions, the other tabs can't
be told of a change, and that change is given up once one of them saves. This is only tested.

**A database's NULL is a blank.** It's proved that once the table is read, no cell is `NULL`, `null` or
`\N`. That such a cell then acts as any other blank is only tested.

**What you paste stays in your browser.** The build refuses code that could send a request, set a
cookie, connect to a peer, or put data in the address of a link or a picture. It doesn't check the
style sheets.

**How it's tested.** Page tests read back the figures, the lists and the positions of the bars, and
compare them with answers that were worked out by hand. The rules are also compared with a separate
model that tries every mix, on generated tables of seven rows and three filters. Those use all 13
operators, "or", thresholds and any two ways of counting. The downloaded rows are tested to add up to
the exact equation.

## "Or" and thresholds

- **Or.** Either side of a filter can have further conditions, each on any column, and a row passes if
  any one holds. The filter is still one clause, and keeps its title. The same conditions reordered or
  repeated aren't a difference. While one is unfinished, that side's whole filter keeps everything. So
  it does if its first condition is "is anything", and words beside it say so.
- **A threshold** groups the rows by a column, exactly or ignoring case, and measures each group by its
  rows, its different values in a column or its sum of one. The measure is taken over the rows that
  pass the same definition's filters and period, and those rows stay if it meets the limit. A row
  that's blank in the grouping column is left out. Different values are matched exactly, and a blank
  isn't one. A group with no numbers sums to 0. The limit is read as a filter's is, and without one the
  threshold isn't applied, and is warned of.
- **In the walk,** the threshold is one clause. Until it's dragged, it comes just before the way of
  counting. Every mix of clauses measures the groups afresh, so a filter can move a row that it never
  refuses. With a threshold and more than ten differences, there's no walk, but just the totals and
  the agreement.
- **A row that a threshold leaves out** says so, with its group's measure or that it has no group. A
  row that a filter or the period refuses never reaches the threshold, and names only those.
- **Another table** that lacks a column of either side's "or" or threshold costs that clause on both
  sides, and the paste names the column and the clause. If the column is there but no longer holds
  numbers or dates, only the side that needed them is cleared, as with a plain filter.

## Rounding the walk

- **"Show figures"** is Exact, whole numbers, thousands (1,299.5k) or millions (1.3M). It rounds the
  Walk tab's totals and gap, "Change", "So far", the amounts in the bars' labels, the equation and the
  copied walk. A sentence on the page, and the copied walk's second line, say to what.
  Everything else stays exact, the lengths of the bars included. With no walk there's no choice, and
  nothing is rounded.
- **A figure goes to the nearest,** with halves away from zero, and a zero has no sign.
- **Where that wouldn't add up, adding up wins.** To the nearest, 10.40 + 10.40 = 20.80 would read
  10 + 10 = 21. So the totals and "So far" are always the nearest, and each change and the gap is the
  difference between two of them: 10 + 11 = 21. A change is the nearest only if the nearest leads to
  the next "So far". If a step's bars, each to the nearest, don't add up to its change, each is the
  difference between its own rounded ends. A figure is then at most one off the nearest in its last
  digit, and the sentence goes on to say where. Dragging the steps can move that to another step. The
  copied walk has no gap or bars' amounts, so it only names a step whose change is off.
- **The choice** outlasts a reload, and a paste that keeps the definitions, or those that fit. An
  example, any other paste, or forgetting the table sets it back to Exact. Undo ignores it, it clears
  no choice under Agreement, and it alone doesn't make a paste offer to keep anything.

## Where the brief was silent

- **Which step gets a row.** The last one that changes whether the row counts. For a single row and
  plain filters, that's the first step to leave it out, or the last that it needs to get in.
- **Rows that cancel out.** One difference may let a row in, and another leave it out again. Showing
  both would count it twice, so it's in no step, and is listed as canceling out. The way of counting
  affects it too, if the two ways value it differently. Since no step has it, a figure partway down the
  walk may differ from the total of a definition with just those clauses changed. The Agreement tab
  gives the total of any mix. A row that goes with a gained or lost customer is listed at her step and
  adds nothing, so the copied walk has it in neither of its two counts.
- **Customers with several rows.** One row stands for her, and the others are listed with it. If both
  reports count the same column in the same way, and both count her, she's in no step, whichever rows
  they kept. The page prefers a row that can stand for her in both totals, and of those one that both
  reports keep. Next comes the kept row that the fewest clauses refuse, thresholds included. In a
  report that doesn't count her, it's a row that stands for someone in the other total, if she has
  one. **A tie goes to the row whose cells come first as text,** read from the left-hand column on.
  Text is compared a character at a time, so "10" is before "9", and "Z" before "a".
- **Ids against emails.** They aren't paired as fully as they could be. The rows `a,x`, `a,y` and `b,x`
  show one lost and one gained, where another pairing would show none. So where the two reports count
  different columns, respelling a value can change the steps, though never the totals.
- **Case.** If only one report ignores it, one of "ann" and "ANN" is lost or gained.
- **Rows that the two ways of counting value differently,** as with two sums, or a count and a sum.
  A row that's in only one total is gained or lost at that report's amount, and the way of counting is
  one of the differences that affect it. If it's the only one, as when both reports keep a row whose
  amount is zero in one of them, no order could matter, and the row isn't marked. A row that's in both
  totals is "recounted", at the step for the way of counting. It's marked if some mix of the other
  clauses would leave it out, as one report's date column may with the other's period. A row that only
  the way of counting affects is never marked.
- **Separators.** Cells are split at the tab, semicolon, comma or bar that's in the header. If it has
  several, it's the tab if most lines have one, and otherwise the one that the most rows fit. A
  spreadsheet's copy is refused if a stray quotation mark would run its cells or rows together.
- **Cells.** They're trimmed. "Is one of" matches exactly. "Contains" ignores case, and quotes its text
  as it was typed, less any spaces around it. Texts that differ only in case are no difference, and the
  agreed definition then quotes A's. A blank isn't counted as a value. A period includes both its ends,
  and a row with no date is outside it. Rows are numbered from 1, below the header. A spreadsheet's
  "Total" line is a row like any other.
- **Times.** There are no time zones. A time after a date is ignored, and a row belongs to the day
  that's written in it, so a gap that comes of two reports' time zones needs a column for each.
- **Numbers.** They're rounded to four decimals. "1 200,50", "1,20,000", "5%" and "1.5E+06" are unread,
  and add nothing. Under the totals, the page says when a column in use was rounded or has cells that
  it couldn't read. The Table tab says so of the other columns. In a cell or a limit, a no-break space
  (U+00A0 or U+202F) is read as an ordinary one.
- **Nulls.** A cell that's exactly `NULL`, `null` or `\N`, once trimmed, is a blank everywhere, and
  the Table tab says how many there were. A row made only of them is still a row, and a column's name
  stays as written. `Null`, `NA` and `N/A` are text, since they can be real values. A saved filter
  that picked one of the three has blank picked. That rewords it, so its side has to be chosen again.
- **Currencies.** The signs $, €, £, ¥ and ₹ are ignored, so "$5" and "€5" add up to 10. A column of
  numbers that has two or more of them gets a warning that names them, wherever unread cells get
  theirs. A sign in an unread cell counts, and a cell with no sign doesn't.
- **Notation.** Day or month first, and the decimal mark, are guessed from every cell of the table, and
  can be changed. A column holds dates or numbers if some notation can read half of its filled cells so.
- **A limit,** in a filter or a threshold, always takes a point as its decimal mark, so that a saved
  definition means the same over any table. If the table has a decimal comma and the limit has a
  point, words beside the field say so, and how the limit was read: "1.200" is 1.2.
- **Another table.** If anything has been entered, a paste offers to keep it, and says what it will
  remove. The notation is kept along with the definitions: always if it was chosen by hand, and
  otherwise unless the new cells point the other way.
- **Limits.** There can be 24 filters. With 50,000 rows, a paste takes about five seconds, an edit
  under Definitions about a tenth of one, and opening the walk half of one. With a threshold, the walk
  takes just over a second for seven differences, and about eight for ten. It can take ten seconds or
  more if two dozen filters differ, and each value that's counted has hundreds of rows. A browser
  keeps about 5 MB, so a larger table has to be pasted again after a reload, though its definitions
  are kept.

## The code

site/src/rules has no vars or views. Begin at comparisons.stet, which runs two definitions
(reports.stet), finds what decides each row (ways.stet) and builds the walk (walks.stet). With a
threshold (thresholds.stet), it runs every mix of the clauses (censuses.stet). figures.stet rounds a
finished walk for show. site/src/state.stet is what the page keeps, and site/src/views draws it.

The main claims are on `Comparison.new`, `Walk`, `Figures`, `Definition.total`, `agreements.definition`
and `Statement.new`. They're stated by meanings.stet and mixes.stet, which say slowly and plainly what
a definition and a mix mean. The lemmas are in site/src/rules/proofs, and the tests' model is
model.tests. Don't merge those definitions or the model with the code that they check.

It uses Stet's look, data_table, sortable, undo, uploads, icons, tabs, menus, dialog, toasts and
MultiSelect. A data table can only sort by fields that are known when it's built, so the pasted
columns can be searched but not sorted. These parts might have fitted, and were left out:

- diff_view compares text, but the two definitions are edited, and chosen from, a clause at a time.
- filters reads a typed condition as one whole, and the walk needs a clause for each column.
- tooltips would hide labels that should always be in sight.
- shortcuts has little to offer a page with so few commands.
