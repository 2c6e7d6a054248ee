# Reviews

## 9 January 2027, at 4f3a83b

I read the rules and the views, and drove the released page in Chromium, with US date fields.

- I made 1,500 random edits under Definitions, with undo and "Copy A to B". After every fifth, both
  totals and the agreed one matched a model of my own, and any equation added up.
- I tried about 30 odd tables and files, odd limits, dates typed a key at a time, a reordered walk,
  reloads, two browser tabs at once, and a phone's width in forced colors.
- I tried 100,000 rows with a threshold, which is too many to save, and pasted them again after a
  reload. With 50,000 rows and two dozen filters, the slowest walk that I could make took two seconds.

I saw no panic, no lost work and no walk that failed to add up.

### Bugs, worst first

**1. Typing a day that the month lacks applies another date, under the words "Not applied yet".**

- Input: in the opening example, under Definitions, click the month of Finance's last day
  (12/31/2026). Type `11312026`, as someone would who forgot that November has 30 days. Click
  elsewhere, and then open Walk.
- Right answer: Finance's total stays 74, since the page says that the date isn't applied. Or the page
  says which date it's using instead. She never asked for 3 November.
- What it did: the field showed 11/31/2026, with "Not applied yet" and a notice that it's invalid. But
  the total fell to 29, which is the total through **3 November**. Through 30 November it's 53. The
  Walk tab and the copied walk give "through 3 November 2026", with no warning under the totals or at
  the end of the copy. If both reports get the same slip, the period is no step, so the Walk tab doesn't
  show that date at all.

**2. A row that cancels out doesn't name the way of counting, though that changes what it adds.**

- Input: A keeps plan "paid" and adds up `net`. B keeps region "us" and adds up `gross`.

      id,plan,region,net,gross
      a,paid,us,10,10
      b,trial,eu,90,100

- Right answer: row 2 is "Affected by steps 1, 2 and 3", and the copied walk says under step 3 that it
  "also affects 1 row that cancels out". By README.md, a difference affects a row if changing it alone,
  in some mix, changes what the row adds. With B's plan and A's region, the Agreement tab gives 100 by
  `net` and 110 by `gross`.
- What it did: the row is "Affected by steps 1 and 2". The copied walk's step 3 is "0 (no rows move)"
  and no more, as if net against gross mattered to no row. Change the row's region to "us", so that it
  moves, and step 3 is named. The test in comparisons.tests expects the narrower answer, which
  README.md doesn't give.

**3. An amount with a no-break space beside its currency's sign isn't read.**

- Input: a column of `12,50 €` and `1.200,50 €`, where the space is U+00A0. That's how a browser
  writes euros in German, so a table copied from a web page can have it.
- Right answer: a sum of 1,213.00, as with an ordinary space. README.md says that the sign is ignored,
  and the two tables look the same.
- What it did: it took the column for text and disabled "Add up a column", with no warning. Among
  enough other amounts, such a cell adds nothing, and is warned of as unread.

### For the owner to decide

Each of these may be meant, but could mislead a user.

- **Rounding can make two cents look like 0.1M.** A total of 1,249,999.99 that gains 0.02 reads
  "1.2M + 0.1M = 1.3M", with a gap of +0.1M. And 10.40 + 0.20 − 0.20 reads "10 + 1 − 1 = 10". The
  ticket asks for the nearest, and README.md lets adding up win. The page says only that "a last digit
  is off by one".
- **The copied walk has no gap, "So far" or amounts for the bars.** The ticket says that it "has the
  same figures as the page". Its sentence on rounding can name "the gap", which it doesn't give.
- **One cell in an unused column can decide the decimal mark.** With amounts of `1,200`, `3,400` and
  `950`, and one note that says `3,5`, the sum is 954.60 and not 5,550. The only sign is a ticked box
  under Table and Definitions. The Walk tab and its copy don't mention the guess.
- **A two-digit year in a cell is taken for 1970 to 2069,** and neither the page nor README.md says so.
  A birth date of `3/19/65` fails "is on or before 1 January 2000", with no warning.
- **A "Total" line is added in, and a row that's cut short is filled with blanks,** both without a
  warning. Rows of 10 and 20 with their Total line come to 60.
- **Ids against emails can show a loss and a gain that needn't be there.** README.md's three rows give
  "1 lost; 1 gained", and the page doesn't say that this comes of how it paired them.
- **A column of numbers whose sizes add up to more than 100 trillion is taken for text,** so it can't be
  summed, and nothing says why. Revenue in rupiah or dong can be that large.
