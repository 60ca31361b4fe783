# From profit to company tax

This library works out an Indonesian company's income tax for one year. It takes the company's account balances, assets, earlier losses and prepaid tax, which together are its *books*. It returns the tax due, a reconciliation to the accounts, and the balances and monthly instalments for next year. The tax rules are five CSV tables that a specialist supplies. The library is in company_tax/, and src/ is a small command that drives it.

## A first example

Run `stet build` in this folder, which writes the command to tmp/main. Then give it the sample tables and some books:

```sh
tmp/main company_tax/sample_rules - <<'END'
{
  "year": 2024,
  "regime": "listed",
  "accounts": [
    {"name": "Sales", "category": "revenue", "credit": 60000000000},
    {"name": "Costs", "category": "deductible_expense", "debit": 50000000000},
    {"name": "Gifts", "category": "donations", "debit": 100000000}
  ],
  "prepayments": [{"kind": "pph_25", "amount": 600000000}]
}
END
```

It prints this report:

```text
Tax year 2024, in rupiah

Accounting profit             9,900,000,000.00
  Disallowed expense: Gifts     100,000,000.00  Art. 9(1)g
Fiscal profit                10,000,000,000.00
Taxable income               10,000,000,000.00

Tax at 19%                    1,900,000,000.00  Art. 17(2b)
Tax for the year              1,900,000,000.00
  Prepaid: pph_25              -600,000,000.00  Art. 25
Tax due                       1,300,000,000.00

No instalments were worked out for 2025, since the regime's row for next year has no return_month.
```

The gifts can't be deducted, so they're added back to give the *fiscal profit*. Any earlier losses come off that, and the rest is rounded down to give the *taxable income*. For a fuller example, with assets, losses and instalments, see [these books](example/books-2024.json) and [their report](example/report-2024.txt).

## Assessing a company

1. Copy company_tax/sample_rules, and have a tax specialist correct [the tables](#the-tables). No specialist has checked the samples.
2. Write the year's [books](#the-books) in a JSON file.
3. Run the command with the tables' folder and that file, or with `-` to read the books from standard input. For the fuller example, that's `tmp/main company_tax/sample_rules example/books-2024.json`.
4. Run it again with `--print return` for [the figures for the annual return](#the-figures-for-the-return), in whole rupiah, or with `--print json` for the whole result as JSON.
5. Save what `--print next-year` prints. Those are next year's books, with the assets, the losses and the [new instalment](#next-years-instalments) carried over, ready for that year's accounts.

The command exits with 1 if the books or the tables are refused, 2 for a wrong option or an unreadable file, and 3 if output was lost. Read [the limits](#limits) for the mistakes that it can't notice.

## Using the library

Run these in your own project, with the path of this folder in place of THIS_FOLDER:

    stet add THIS_FOLDER/company_tax tax/company_tax
    mkdir rules
    cp THIS_FOLDER/company_tax/sample_rules/*.csv rules

Put this program in src/main.stet. Then run `stet needs --fix`, which lets it read rules/, and `stet run`.

```stet
import io
import tax/company_tax { Account, Books, Loss, Rules }

fn main() {
  rules = Rules.read(title => io.read_text("rules/{title}.csv"))
  books = Books {
    year: 2024,
    regime: "resident",
    accounts: [Account { name: "Sales", category: "revenue", credit: 900_000_000 }],
    losses: [Loss { year: 2021, amount: 400_000_000 }],
  }

  Console.print("{books.assess(rules).settlement.due}")  // 55000000.00
}
```

The library only computes, so it needs no grants. company_tax/company_tax.stet lists its types and failures.

To read books from JSON, call `Books.read(bytes)`, as the command does. It fails with a `json.Error` that says where the mistake is.

## What's proved

The proofs cover the calculation, from books and tables that have been read to the assessment and the return's figures. Reading and printing are [only tested](#whats-only-tested). Nothing proves that the books are true and complete, or that the tables and NOTES.md follow the law.

The three rules of SPEC.md are proved for any books and tables:

1. The accounting profit plus the listed adjustments is exactly the taxable income.
2. Losses are used oldest first, never after the period that their rule gives, and never beyond the fiscal profit.
3. An asset's earlier depreciation, as the books give it, plus this year's never exceeds its cost.

So are these:

- **Finding a rule.** A table keeps every row that was read, and refuses two with the same name and year, or with names that differ only in case. The row in force is the latest of its name that has started. Accounts, rates and prepayments take the tax year's row, a loss that of the year it arose, and an asset that of the calendar year it went into service.
- **Refusals.** Books are refused if any entry has no rule, if the year is out of range, if `filed` is before the next book year, if an asset or a loss breaks a rule in NOTES.md, or if their `replaced_disposal` balances don't add up to zero and no asset has a disposal. The only other refusal is for a total that doesn't fit, which can't happen while the debits, credits, costs, proceeds and prepayments add up to 40 quadrillion rupiah or less. The library's own arithmetic never overflows.
- **The reconciliation.** The accounting profit and the turnover are the totals of their accounts, and each account has just the adjustment that its rule gives. The lines for accounts and assets come first, and reach the fiscal profit. The lines for losses, depreciation and disposals add up to the totals of their schedules. A fiscal profit below zero becomes a new loss of that size, and taxable income is rounded down to a multiple of `round_down_to`.
- **Losses.** Up to the fiscal profit, all that can be used is used. Each loss is wholly used, expired or carried into next year.
- **Assets.** The year's depreciation, and the gain or loss on a disposal, are what the rule gives, to the sen. A loss on a disposal is no more than the value that's left. Unless it's confirmed, the earlier depreciation is within 1,000 rupiah of the scheduled figure.
- **The tax** is the rule's rate less its relief, rounded as NOTES.md says, and is between zero and the taxable income.
- **Prepayments.** Each entry in their list is credited once, as its row says. A non-refundable one loses only what's over the tax that's left. What's due or overpaid is the tax less the credits, and an overpayment is no more than the refundable prepayments.
- **Instalments** follow the four steps and the schedule above. They're worked out whenever the tables have their columns, next year's row has a `return_month`, and the next book year ends by 9999. The new instalment is never negative, and twelve of them never exceed the projected tax. They're worked out from this year's figures, which that code can only read. Books are refused if a total for the instalments doesn't fit.
- **The projected tax** is exactly next year's tax if that year goes as projected. That means the same tables and regime, the losses that were carried, a fiscal profit equal to this year's regular profit, and the turnover of step 3.
- **Next year's books** keep the first month, the regime and the kind of new loss. They have each asset that wasn't disposed of, changed only by this year's depreciation, what's left of each unexpired loss, and no accounts, prepayments or `filed`. Their `last_instalment` is the new instalment, or none if there are no instalments. As they're carried, and under the same tables, they can be refused only for a total that doesn't fit or a year after 9998.
- **The return's figures** can be given for any books that are assessed. They're whole rupiah, worked out [as above](#the-figures-for-the-return). The accounting profit plus the lines before losses and rounding down is exactly the fiscal profit, and plus all the lines it's exactly the taxable income. Each `Sen dropped` line is there only if its total would be missed without it. The tax and the instalment are exactly the assessment's. What's due is never less than the assessment's, and what's overpaid is never more.

## What's checked at run time

Amounts can't be negative, percentages are from 0 to 100, an asset's earlier depreciation is within its cost, a rule's name has none of the invisible characters above, and a row of accounts.csv can't contradict itself. JSON or CSV that breaks one of these is refused. Stet code that builds such a value panics.

## What's only tested

These are tested, and not proved:

- A table's separator is found, its text is read into rows whatever a `basis` or note holds, and those go to the right table. Tables with only some of the columns for instalments are refused, and tables with none give the same figures for this year as those with all.
- Percent signs are read, and a percentage between 0 and 1 that has none is refused.
- The books are read from JSON. An account with no amount is refused, and so is a thousands mark, there or in a table.
- The assessment, the return's figures and next year's books are written as JSON, and those books can be read back in.
- A refusal gives the right reason and wording, and names the right account or scheduled figure. The right reason is given for having no instalments.
- Each asset's or loss's own line of the reconciliation, and so of the return, has the right amount, label and legal reference. Only those lines' totals are proved.
- The reconciliation's lines are in order on each side of the fiscal profit. The list of losses is in order, and has the right legal references.
- The command prints the library's answer. On generated books, its JSON is compared with that answer, its report and its return are added up as they're printed, and the tax in the two is compared.

The tests also have worked examples of Articles 6(2), 11 and 31E, generated twelve-year histories that are compared with a separate model, and books with 200,000 assets.

## Limits

The sample tables are only a starting point, and nothing checks that a table follows the law. These mistakes in a table go unnoticed too:

- A damaged table that's still valid CSV is believed. It may be cut off, have a `from_year` of `24`, or have a pair of ditto marks (`"`) that swallows a row.
- A misspelled name starts a rule of its own, so a row named `residnet` leaves the older `resident` row in force. So does a letter that only looks like another, such as a Cyrillic `е`.
- If a spreadsheet saves 100% as `1`, it's read as 1%.

These go unnoticed in the books:

- A repeated prepayment counts twice, as do assets whose ids differ only in case, spaces or invisible characters.
- Book depreciation isn't checked against the register of assets.
- If the books understate an asset's earlier depreciation, by up to 1,000 rupiah or with `is_depreciated_confirmed`, it can deduct more than its cost over its life. So start each year from the balances that the last one carried.
- A missing disposal isn't noticed if another asset has one, if the book results on disposals cancel out, or if its account's treatment is only `replaced`.
- `1500.000` is read as 1,500, since a thousands mark is only refused after a number from 1 to 999.
- Books with an empty list of accounts are assessed as a year with no income or costs, and their assets are still depreciated. So fill in next year's books before you assess them.
- `new_loss_kind` is carried from year to year, so change it by hand when a longer loss period ends.
- Only `Books.read` refuses thousands marks, misspelled fields and accounts with no amount, and `json.decode` would miss them. In an `Account` that Stet code builds, a side that's left out is 0.

The calculation has limits of its own:

- The caller applies the Article 24 limit on foreign tax, and enters the amount that may be credited. The library only keeps it from being refunded.
- There are no instalments from quarterly reports, no reduction of them on request, and no interest on a late return.
- Tax years run from 1 to 9998, and a total, including one for instalments, can be up to about 92 quadrillion rupiah.

## The books

See [the example](example/books-2024.json). Amounts are rupiah with at most two decimal places, and are never negative. They are exact JSON numbers, so read any above ten trillion as decimals and not as floats.

An amount that's written as a whole number from 1 to 999, a point and exactly three digits, such as `750.000`, is refused, in quotes or not, since the point may be a thousands mark. Write `750000` or `750.00`. Names and ids may look like that.

| Field | What it holds |
|-|-|
| `year`, `first_month` | The tax year, and the month in which its twelve months begin (1 if left out) |
| `regime` | A name in rates.csv |
| `accounts` | `name`, `category` (a name in accounts.csv), and `debit`, `credit` or both |
| `assets` | `id`, `class` (a name in assets.csv), `method` (`straight_line` or `declining_balance`), `in_service` (a month), `cost`, `depreciated` (the tax depreciation of earlier years), `is_depreciated_confirmed` (false if left out), and, if it's sold or scrapped this year, `disposal` with `month` and `proceeds` |
| `losses` | `year`, the unused `amount`, and `kind` (a name in losses.csv, `standard` if left out) |
| `new_loss_kind` | The kind of this year's loss, if there is one. It's a name in losses.csv even in a year with a profit (`standard` if left out) |
| `prepayments` | `kind` (a name in prepayments.csv) and `amount` |
| `filed` | The month in which this return is filed, such as `2025-03`. It's optional, and refused if it's before the next book year |
| `last_instalment` | The instalment for this year's last month. It's optional |

An account with neither `debit` nor `credit` is refused, whatever its category, and the refusal names it. A written 0 is an amount. An unknown field is refused too.

An asset's *scheduled figure* is the `depreciated` that would have been carried into this year, had it been assessed in each book year from its first, with these tables and this `first_month`. An asset that's more than 1,000 rupiah from that is refused, and the refusal gives the figure. If earlier returns really claimed differently, set `is_depreciated_confirmed`, which lifts this check and no other. The mark is carried into next year, and the report shows it. An accepted asset is depreciated from the figure given.

## The tables

The files are UTF-8. Every row has a `name`, a `from_year` and a `basis`, which is the legal reference to show beside the result. A row holds from its year until a later row with the same name replaces it. Other columns are ignored, but no two may have the same heading. The header alone decides whether a file is separated by commas, semicolons, tabs or bars, so a quoted `basis` or note can have any punctuation and line breaks. A file that's separated by semicolons has decimal commas. Numbers have no thousands marks, so an amount such as `1.000` or `1,000` is refused.

A percentage may have a percent sign straight after its number, so `22%` is the same as `22`. Other numbers take no percent sign. A percentage that's above 0 and below 1 is refused unless it has the sign, since a spreadsheet saves 22% as `0.22` once the percent format is taken off. Write `22%` or `0.22%`.

A table in which two names differ only in upper and lower case is refused. A name with an invisible character is refused too. These count as invisible:

- every space but the plain one, and every control, formatting, private-use or unassigned character
- what Unicode calls default ignorable, such as the Hangul filler U+3164 and the variation selectors
- six that are drawn blank: the blank braille cell U+2800, the object replacement character U+FFFC, the hieroglyphic blanks U+13441 and U+13442, the Khitan filler U+16FE4 and the null notehead U+1D159.

| File | Its other columns |
|-|-|
| accounts.csv | `treatment` is `ordinary`, `disallowed`, `separately_taxed`, `exempt`, `replaced` (book depreciation, which the asset register replaces), `replaced_disposal` (book results on disposals, which it replaces too) or `balance_sheet` (no part of profit). `percent` is how much is disallowed, separately taxed or exempt, and blank means all. `is_turnover` says whether it counts toward the relief's limits, and `is_irregular` whether instalments leave it out |
| assets.csv | `life_years`, `straight_line_percent` and `declining_balance_percent` (blank forbids that method), and `is_disposal_taxed_separately` |
| losses.csv | `carry_years`, the number of following years in which a loss can be used |
| rates.csv | `percent`, and `round_down_to` for taxable income. With turnover up to `relief_ceiling`, `relief_percent` comes off the tax on the share of income from the first `relief_turnover`. `return_month`, from 1 to 12, is the month of a book year by which last year's return is due, and blank means no instalments |
| prepayments.csv | `credit` is `refundable`, `non_refundable` or `not_creditable`. `lowers_instalment` says whether what's credited comes off next year's instalments |

The tables have all of `is_irregular`, `return_month` and `lowers_instalment`, or none. With none, no output mentions instalments. With only some, they're refused.

If the `replaced_disposal` balances don't add up to zero, and no asset has a disposal this year, the books are refused. The refusal names the first such account whose balance isn't zero.

## Next year's instalments

The monthly instalment (Article 25) takes four steps:

1. The *regular profit* is the fiscal profit less the irregular items. Those are each irregular account's credit less debit, plus its adjustment, and then each asset's taxed gain or loss on disposal. Items of zero aren't listed.
2. The losses that are carried into next year come off, including this year's own, but not below zero.
3. That income is rounded, and its *projected tax* is worked out, by the regime's row for **next** year. The turnover is this year's, without the irregular accounts.
4. What was credited this year for the prepayments that lower the instalment comes off, but not below zero. A twelfth of the rest, rounded down to whole rupiah, is the new instalment.

The schedule has the twelve months of the next book year. The new instalment starts in the month `filed`, or in the `return_month` if that's earlier or `filed` is left out. Earlier months are at `last_instalment`, and without it they're shown as not known.

The result's `instalments` has `irregular` (each with `subject` and `amount`), `regular_profit`, `losses` (as much as was taken off), `income` (rounded), `turnover`, `tax`, `credits` (their whole sum), `monthly`, and `months` (each with `month` and `amount`, null if not known). If the regime's row for next year has a blank `return_month`, as the sample `listed` does, it's left out and the report says so.

## The figures for the return

The annual return takes whole rupiah only. `--print return` prints its figures as JSON, and in the library they're `assessment.return_figures()`. For sales of 60,000,000,125.50 and costs of 50,000,000,000, they are:

```json
{
  "year": 2024,
  "turnover": 60000000125,
  "accounting_profit": 10000000125,
  "adjustments": [
    {
      "kind": "rounding",
      "subject": "",
      "basis": "",
      "amount": -125
    }
  ],
  "fiscal_profit": 10000000125,
  "taxable_income": 10000000000,
  "tax": 2200000000,
  "credited": 0,
  "due": 2200000000,
  "overpaid": 0,
  "instalment": 183333333
}
```

The sen are dropped and never rounded up, so 125.99 is 125 and -125.99 is -125. The tax is still worked out from the exact amounts, and the other outputs keep their sen.

- `adjustments` are the result's, in their order, less any that come to zero.
- `credited` is all that was credited for prepayments, added up before the sen are dropped. `due` and `overpaid` are the difference between `tax` and that.
- `instalment` is next year's new instalment, and is left out if there are no instalments.

The accounting profit plus the lines before losses and rounding down is always exactly the fiscal profit, and plus all the lines it's exactly the taxable income. Dropping the sen could break that, so there are up to two more lines, of kind `rounding` and subject `Sen dropped`. Each can be positive or negative, and is left out if it would be zero.

1. One comes after the lines for accounts and assets, and before any for losses or rounding down. It brings the total so far to the fiscal profit.
2. The other comes last, and brings the total to the taxable income.

