# Notes

## Open questions

SPEC.md is a short brief, so these were decided without the owner. A tax specialist should confirm them.

1. **Is "taxable income" before or after losses and rounding?** After. Losses used, a new loss and the rounding down to thousands are all listed as adjustments, so the reconciliation ends at the very amount that the rate is applied to. The subtotal before them is called the fiscal profit.
2. **Does "oldest first" hold when a younger loss expires sooner?** Yes, as the spec says, even if the younger one then expires unused. Among losses of one year, the one that expires first goes first.
3. **Is overpaid tax carried into next year?** No. It's reported as overpaid, since Indonesia refunds it. Only assets and losses are carried.
4. **Who applies the limit on credit for foreign tax (Article 24)?** The caller, who enters the amount that may be credited. The library only keeps it from being refunded.
5. **Which year's rule applies?** For accounts, rates and prepayments, the tax year's. For a loss, that of the year it arose. For an asset, that of the calendar year it went into service.

## Rules that must always hold

1. My accounting profit plus the listed adjustments is exactly my taxable income.
2. My losses are used oldest first, never after they expire and never beyond the year's profit.
3. No loss goes missing or counts twice: all of it is used, expired or carried into next year.
4. An asset's tax depreciation, over all its years, never exceeds its cost.
5. My tax is never negative or more than my taxable income, and no prepayment is credited twice.
6. Nothing is guessed: if the tables have no rule for an entry, I get a refusal and not a figure.
