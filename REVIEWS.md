# Reviews

Each review says what it found at its own commit. These have been mended since, and the rest still stand:

- from the first, its three bugs, the copied walk's mention of "the gap", and the lack of a warning
  where another column decides the decimal mark;
- from the second, its first bug, and "Forget this table" leaving another tab's table on show.

## 9 January 2027, at 4f3a83b

I read the rules and the views, and drove the released page in Chromium, with US date fields.

- I made 1,500 random edits under Definitions, with undo and "Copy A to B". After every fifth, both
  totals and the agreed one matched a model of my own, and any equation added up.
- I tried about 30 odd tables and files, odd limits, dates typed a key at a time, a reordered walk,
  reloads, two browser tabs at once, and a phone's width in forced colors.
- I tried 100,000 rows with a threshold, which is too many to save, and pasted them again after a
  reload. With 50,000 rows and two dozen filters, the slowest walk that I could make took two seconds.

I saw no panic, no lost work and no walk that failed to add up.

### Bugs, worst first

**1. Typing a day that the month lacks applies another date, under the words "Not applied yet".**

- Input: in the opening example, under Definitions, click the month of Finance's last day
  (12/31/2026). Type `11312026`, as someone would who forgot that November has 30 days. Click
  elsewhere, and then open Walk.
- Right answer: Finance's total stays 74, since the page says that the date isn't applied. Or the page
  says which date it's using instead. She never asked for 3 November.
- What it did: the field showed 11/31/2026, with "Not applied yet" and a notice that it's invalid. But
  the total fell to 29, which is the total through **3 November**. Through 30 November it's 53. The
  Walk tab and the copied walk give "through 3 November 2026", with no warning under the totals or at
  the end of the copy. If both reports get the same slip, the period is no step, so the Walk tab doesn't
  show that date at all.

**2. A row that cancels out doesn't name the way of counting, though that changes what it adds.**

- Input: A keeps plan "paid" and adds up `net`. B keeps region "us" and adds up `gross`.

      id,plan,region,net,gross
      a,paid,us,10,10
      b,trial,eu,90,100

- Right answer: row 2 is "Affected by steps 1, 2 and 3", and the copied walk says under step 3 that it
  "also affects 1 row that cancels out". By README.md, a difference affects a row if changing it alone,
  in some mix, changes what the row adds. With B's plan and A's region, the Agreement tab gives 100 by
  `net` and 110 by `gross`.
- What it did: the row is "Affected by steps 1 and 2". The copied walk's step 3 is "0 (no rows move)"
  and no more, as if net against gross mattered to no row. Change the row's region to "us", so that it
  moves, and step 3 is named. The test in comparisons.tests expects the narrower answer, which
  README.md doesn't give.

**3. An amount with a no-break space beside its currency's sign isn't read.**

- Input: a column of `12,50 €` and `1.200,50 €`, where the space is U+00A0. That's how a browser
  writes euros in German, so a table copied from a web page can have it.
- Right answer: a sum of 1,213.00, as with an ordinary space. README.md says that the sign is ignored,
  and the two tables look the same.
- What it did: it took the column for text and disabled "Add up a column", with no warning. Among
  enough other amounts, such a cell adds nothing, and is warned of as unread.

### For the owner to decide

Each of these may be meant, but could mislead a user.

- **Rounding can make two cents look like 0.1M.** A total of 1,249,999.99 that gains 0.02 reads
  "1.2M + 0.1M = 1.3M", with a gap of +0.1M. And 10.40 + 0.20 − 0.20 reads "10 + 1 − 1 = 10". The
  ticket asks for the nearest, and README.md lets adding up win. The page says only that "a last digit
  is off by one".
- **The copied walk has no gap, "So far" or amounts for the bars.** The ticket says that it "has the
  same figures as the page". Its sentence on rounding can name "the gap", which it doesn't give.
- **One cell in an unused column can decide the decimal mark.** With amounts of `1,200`, `3,400` and
  `950`, and one note that says `3,5`, the sum is 954.60 and not 5,550. The only sign is a ticked box
  under Table and Definitions. The Walk tab and its copy don't mention the guess.
- **A two-digit year in a cell is taken for 1970 to 2069,** and neither the page nor README.md says so.
  A birth date of `3/19/65` fails "is on or before 1 January 2000", with no warning.
- **A "Total" line is added in, and a row that's cut short is filled with blanks,** both without a
  warning. Rows of 10 and 20 with their Total line come to 60.
- **Ids against emails can show a loss and a gain that needn't be there.** README.md's three rows give
  "1 lost; 1 gained", and the page doesn't say that this comes of how it paired them.
- **A column of numbers whose sizes add up to more than 100 trillion is taken for text,** so it can't be
  summed, and nothing says why. Revenue in rupiah or dong can be that large.

## 9 January 2027, a second review, at 44e00a9

The code is as it was for the review above, so those three bugs are still there. I drove the released
page in Chromium, and looked where that review hadn't.

- On 400 random tables and definitions, each with a step moved by keyboard, I compared the page with a
  model of my own that tries every mix. The totals, the download's sums, and the Agreement tab's total,
  "would give" and rows that both reports leave out all matched. So did each row's step, mark and
  canceling out, which I checked where the reports count alike or neither counts different values.
- I opened about 25 odd files, and the page's own download. I tried the list's sorting, search and
  pages, dragging by mouse, years of two and five digits, 120 columns, the walk in gray and in its print
  style, and windows from 990 to 1,920 pixels wide.
- I tried nearly full storage, two tabs whose tables are too large to save, and up to 650,000 rows.

I saw no walk that failed to add up. Each of these bugs needs a large table or uncommon input.

### Bugs, worst first

**1. With tables too large to save, an edit in one tab deletes a filter in another.**

- Input: in one tab, open a file of 6 MB with the columns `id,plan,pad`. In a second, open one as large
  with `id,status,pad`, and have A keep status "trial". Go back to the first tab, and set B to count
  different values of `id`.
- Right answer: the second tab keeps its filter, which nobody removed. README.md says that a large
  table's definitions are kept, and a paste warns before it drops a clause.
- What it did: the first tab went on showing its old table, with no word that another had replaced it.
  After the edit, the second tab's filter was gone, and A's total had gone from 2,000 to 6,000. Neither
  tab said so, and Undo was disabled in the second. Only Undo in the first brought the filter back.

**2. With a threshold, ten differences and 650,000 rows, moving a step crashes the tab.**

- Input: a file of 34 MB, with 650,000 rows of about 160,000 customers. Both reports count different
  customers. B alone has nine filters, each of which refuses a tenth of the rows, and a threshold of
  two rows for each customer. Open Walk, and move the first step down by one.
- Right answer: the walk in its new order, or else just the totals and the agreement, as with eleven
  differences. A spreadsheet can hold this table, and neither the page nor README.md limits the rows.
- What it did: Walk froze the page for a minute and a half, and took nearly 4 GB. The move then crashed
  the tab, in both of two tries. The definitions survived, but the table had to be opened again, which
  takes over a minute. With 300,000 rows there was no crash, but the walk and the move each took 35 to 40
  seconds.

**3. A date isn't read if the time after it has no colon.**

- Input: a column of `3.10.2026 10.15`, as times are written in Finland. `03-OCT-26 10.15.00 AM`, as
  Oracle writes a timestamp, and `10/3/2026 3 PM` do the same.
- Right answer: a column of dates, as with `3.10.2026 10:15`. README.md says that "a time after a date
  is ignored".
- What it did: it took the column for text, and said "This table has no column of dates, so neither
  report has a period".

**4. With long figures in a window 1,024 pixels wide, the walk's words run down a letter to a line.**

- Input: A keeps plan "paid" and adds up `net`. B adds up `gross`. Open Walk, under Exact.

      id,plan,net,gross
      a,paid,120430204300.20,120430504300.20
      b,trial,12043010120.10,12043030120.10

- Right answer: steps that can be read, as they are at 990 or 1,280 pixels. A total of 120 billion is
  ordinary in yen or rupees, and far within what the page will add.
- What it did: the "Difference" column was 22 pixels wide. Each report's wording had one letter to a
  line, the first step was 580 pixels tall, and two headings overlapped. At 1.2 billion the column is
  already down to 78 pixels.

### For the owner to decide

- **The copied definition leaves out an unfinished filter, and doesn't say so.** With "amt is at least
  `1,000`" on both sides, the page warns, but copies "the number of rows, in the whole table". The
  copied walk does carry that warning.
- **A paste doesn't name a clause that it clears because a column has no dates any more.** If A's period
  is on `cancelled`, and that's all blank in the new export, the paste says only "Those that don't fit
  will be removed". A loses its period and is dated by another column, and Undo can't bring them back.
  README.md says that a paste "says what it will remove".
- **Lines that aren't data are counted as rows.** A title in a spreadsheet's copy becomes the header, and
  the real header a row. A second header, where two exports were joined, is a row, and so are psql's
  rule and its "(2 rows)". A count of rows is then too high, with no warning.
- **The download of a table with decimal commas has both notations.** Its own amounts have points, and
  the pasted ones commas. Opened here with the same definitions, `-12,50`, `3,125` and `1.200,50` add up
  to 3,125 and not 1,191.125, with a warning of two unread cells.
- **Choosing the order of day and month by hand fixes the guessed decimal mark too.** After a table with
  decimal commas, the next one's `1,200` and `950.50` add up to 1.20, with a warning of one unread cell.
- **Values that look the same can count as two,** even ignoring case, as "José" does with its accent
  stored in two ways. And typing "Paid" and Enter in a filter picks "paid", if that's commoner.
- **"Forget this table" leaves another tab's table on show,** if that one was too large to save.
