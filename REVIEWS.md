# Reviews

## 2027-01-07, after the return's figures were added

**No bug found.**

### What was tried

- 120 generated ten-year histories, each year starting from the last one's `--print next-year`, against a new model in exact fractions. They had sen, varied first months, disposals, both kinds of loss, foreign credits and changing rates. Every amount on the return, every month's instalment and the report's tax agreed.
- 500 books with amounts up to the largest that fits. Each was accepted by all four outputs or refused by all four, and none panicked.
- Odd books: thousands marks, exponents, nulls, repeated, escaped and unknown fields, deep nesting, a file cut short or given twice, and the outputs piped back in. Names with control characters, wide characters and JSON in them.
- Odd tables: other separators and line endings, a byte order mark, stray quotes, short and long rows, repeated headings, and a table pasted twice.
- Links, pipes, missing files and a full disk. A table that's a link to outside its folder is denied, with exit code 2.
- A 10 MB name, and 300,000 categories with an account each, took under a second apiece. test/large.sh passes.

### For the owner to decide

Each of these was run, and gave no warning. Unless it says otherwise, a case has the sample tables, the year 2024, the regime `resident`, sales of 60,000,000,000 and costs of 50,000,000,000. README.md or NOTES.md names all but the last.

1. **A missing disposal can go untaxed.** Two `group_1` assets, in service from 2023-01 at 400,000,000 each on the straight line, are sold at cost in 2024-01, with a book gain of 100,000,000 each. The tax is 2,244,000,000. With one disposal left out of the register, it's 2,200,000,000. With both left out and their category only `replaced`, it's 2,156,000,000. Books with no disposal are also accepted if a book gain and a book loss cancel out.
2. **A misspelled row leaves the old rule in force.** A new row of 20% from 2024 should give a tax of 2,000,000,000. Named `residnet`, it gives 2,200,000,000.
3. **An asset can deduct more than its cost over its life.** One of the assets in case 1, kept, confirmed and entered with `depreciated: 0` in each year from 2023 to 2026, deducts 700,000,000. The mark is carried from year to year, so it hides later slips too. Unconfirmed, and entered 1,000 short from 2024 on, the asset deducts 400,001,000.
4. **Foreign tax is credited with no Article 24 limit.** A `pph_24` of 3,000,000,000 takes both what's due and the instalment to zero. Only NOTES.md says that the caller has to apply the limit.
5. **The return's lines may miss its fiscal profit.** With donations of 45,000,750.50, a profit of 9,954,999,249 and an adjustment of 45,000,750 stand beside a fiscal profit of 10,000,000,000. A form that adds those lines up gets one rupiah less. The `Sen dropped` line, which is the open question in NOTES.md, mends only the sum to the taxable income. It isn't rare on books with sen: 835 of the 1,200 generated years had it.
6. **A longer loss period carries on.** `new_loss_kind: "extended"` is copied into next year's books, so later losses get ten years until someone changes it.
7. **Oldest first can waste a loss.** Take a profit, an `extended` loss from 2018 and a `standard` loss from 2019, each of 1,000,000,000. The first loss is used, though it lasts through 2028, and the second expires. SPEC.md asks for this order.
8. **A damaged table that's still valid CSV is believed.** rates.csv cut off after its 2010 row gives a tax of 2,500,000,000. The new row of case 2 has no effect if its year is written `24`. Nor has it if its `basis` and an earlier row's are each a hand-typed ditto mark (`"`), since all between the two is then one cell.
