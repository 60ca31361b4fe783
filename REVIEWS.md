# Reviews

## 2027-01-07, a second review of the same code

**Two bugs found, both in reading the tables.** Unless it says otherwise, a case has the sample tables, the year 2024, the regime `resident`, sales of 60,000,000,000 and costs of 50,000,000,000.

### Bug 1: a valid table is refused when a cell has several lines

**Input.** This losses.csv, whose `basis` lists a law and its amendments, one to a line:

```csv
name,from_year,carry_years,basis
standard,1995,5,"UU 7/1983;
UU 7/1991;
UU 10/1994;
UU 17/2000;
UU 36/2008;
UU 7/2021"
extended,1995,10,Art. 31A(1)c
```

**The right answer** is a tax of 2,200,000,000. The file is valid CSV, quoted as a spreadsheet would save it, and has every column that README.md asks for. It gives that tax without the semicolons, or with the cell on one line.

**What the program did.** All four outputs exit with 1 and say `the losses table: there's no column "name"`. That's false, and doesn't lead the specialist to the cell. No books can be assessed with these tables.

It's the same with the commas and semicolons swapped, as Indonesian settings would save the file. In that form, four lines in the last row's `basis` are enough in the sample losses.csv, rates.csv and prepayments.csv, and six in assets.csv. Every case seen was a refusal, and none a wrong figure.

### Bug 2: one invisible character is accepted in a rule's name

This is minor, since the character would have to be pasted in.

**Input.** Add `resident<U+2800>,2024,20,1000,50,4800000000,50000000000,4,x` to rates.csv, where `<U+2800>` is the blank braille cell, which shows as a space.

**The right answer** is a refusal. NOTES.md and README.md both say that a name with an invisible character is refused, and with U+3164 or U+FE0F in that place it is.

**What the program did.** It accepted the table, and charged 2,200,000,000 at the old 22%, though the table appears to say 20%.

### What was tried

- 4,000 rewritings of the sample tables, with either separator, shuffled rows and columns, columns of notes, empty rows, and punctuation and line breaks in the text. Twenty were refused (bug 1), some for a quote on line 1, and the rest gave the example's figures. With spaces for those line breaks, all 4,000 did.
- Every column left blank in turn, and other ways to write numbers, yes and no, months and disposals. Tables with only a header, or with a spreadsheet's full count of empty rows or columns.
- The relief's ceiling and a sen over it, an older asset under several first months, and names that try to forge or reorder a line of the report.
- README.md's library example, in a new project. It builds, proves and prints what README.md says.
- 500,000 assets in their twentieth year, 100,000 losses of one year, 500,000 foreign credits, and 200,000 accounts under a rule with 100 rows. Each took under two seconds.

### For the owner to decide

Each of these was run, and gave no warning. They're in addition to the earlier review's eight.

1. **An account with neither `debit` nor `credit` counts as zero.** With the sales figure left out, the tax is 0 and there's a loss of 50,000,000,000. A `null` there is refused.
2. **Next year's books are assessed even if nobody has filled them in.** The example's `--print next-year`, fed straight back, gives a return with no turnover, and carries a loss of 303,125,000.20 and a `last_instalment` of 0 into 2026.
3. **The same thing entered twice can count twice.** A `pph_25` of 600,000,000 listed twice credits 1,200,000,000. An asset listed as both `A` and `A ` is depreciated twice, and so it is if the ids differ only in case or by a zero-width space.
4. **Book depreciation isn't checked against the register.** Take a new `group_1` asset of 400,000,000 from 2024-01 on the straight line, and book depreciation of 100,000,000. The tax is 2,178,000,000. It's 2,200,000,000 if the register is left out, and 2,156,000,000 if the account is entered as `deductible_expense`.
5. **A rate that's written as a fraction is believed.** `22%` is refused, but `0.22`, which is what a spreadsheet has once the percent format is taken off, gives a tax of 22,000,000.
6. **A thousands mark after four digits is read as a decimal point.** A `pph_25` of `1500.000` credits 1,500. README.md promises the check only from 1 to 999.

## 2027-01-07, after the return's figures were added

**No bug found.**

### What was tried

- 120 generated ten-year histories, each year starting from the last one's `--print next-year`, against a new model in exact fractions. They had sen, varied first months, disposals, both kinds of loss, foreign credits and changing rates. Every amount on the return, every month's instalment and the report's tax agreed.
- 500 books with amounts up to the largest that fits. Each was accepted by all four outputs or refused by all four, and none panicked.
- Odd books: thousands marks, exponents, nulls, repeated, escaped and unknown fields, deep nesting, a file cut short or given twice, and the outputs piped back in. Names with control characters, wide characters and JSON in them.
- Odd tables: other separators and line endings, a byte order mark, stray quotes, short and long rows, repeated headings, and a table pasted twice.
- Links, pipes, missing files and a full disk. A table that's a link to outside its folder is denied, with exit code 2.
- A 10 MB name, and 300,000 categories with an account each, took under a second apiece. test/large.sh passes.

### For the owner to decide

Each of these was run, and gave no warning. Unless it says otherwise, a case has the sample tables, the year 2024, the regime `resident`, sales of 60,000,000,000 and costs of 50,000,000,000. README.md or NOTES.md names all but the last.

1. **A missing disposal can go untaxed.** Two `group_1` assets, in service from 2023-01 at 400,000,000 each on the straight line, are sold at cost in 2024-01, with a book gain of 100,000,000 each. The tax is 2,244,000,000. With one disposal left out of the register, it's 2,200,000,000. With both left out and their category only `replaced`, it's 2,156,000,000. Books with no disposal are also accepted if a book gain and a book loss cancel out.
2. **A misspelled row leaves the old rule in force.** A new row of 20% from 2024 should give a tax of 2,000,000,000. Named `residnet`, it gives 2,200,000,000.
3. **An asset can deduct more than its cost over its life.** One of the assets in case 1, kept, confirmed and entered with `depreciated: 0` in each year from 2023 to 2026, deducts 700,000,000. The mark is carried from year to year, so it hides later slips too. Unconfirmed, and entered 1,000 short from 2024 on, the asset deducts 400,001,000.
4. **Foreign tax is credited with no Article 24 limit.** A `pph_24` of 3,000,000,000 takes both what's due and the instalment to zero. Only NOTES.md says that the caller has to apply the limit.
5. **The return's lines may miss its fiscal profit.** With donations of 45,000,750.50, a profit of 9,954,999,249 and an adjustment of 45,000,750 stand beside a fiscal profit of 10,000,000,000. A form that adds those lines up gets one rupiah less. The `Sen dropped` line, which is the open question in NOTES.md, mends only the sum to the taxable income. It isn't rare on books with sen: 835 of the 1,200 generated years had it.
6. **A longer loss period carries on.** `new_loss_kind: "extended"` is copied into next year's books, so later losses get ten years until someone changes it.
7. **Oldest first can waste a loss.** Take a profit, an `extended` loss from 2018 and a `standard` loss from 2019, each of 1,000,000,000. The first loss is used, though it lasts through 2028, and the second expires. SPEC.md asks for this order.
8. **A damaged table that's still valid CSV is believed.** rates.csv cut off after its 2010 row gives a tax of 2,500,000,000. The new row of case 2 has no effect if its year is written `24`. Nor has it if its `basis` and an earlier row's are each a hand-typed ditto mark (`"`), since all between the two is then one cell.
