# Notes

## Open questions

None.

## Rules that must always hold

1. My accounting profit plus the lines before losses and rounding down is exactly my fiscal profit, and plus all the listed adjustments it's exactly my taxable income. That holds on my return too.
2. My losses are used oldest first, never after they expire and never beyond the year's profit. None goes missing or counts twice: all of each is used, expired or carried into next year.
3. An asset's tax depreciation, over all its years, never exceeds its cost, if my books give the earlier years' figure truly. No asset is assessed from a figure that's more than 1,000 rupiah from its scheduled one, unless I've confirmed it.
4. My tax is never negative or more than my taxable income, and no entry in my list of prepayments is credited twice.
5. Nothing is guessed: if the tables have no rule for an entry, I get a refusal and not a figure.
6. Under the same tables, next year's books are never refused for a figure that this year carried.
7. A book result on disposals is never replaced when my register has no disposal. The result is the net of those accounts.
8. If next year's books, as carried, turn out to have my regular profit as their fiscal profit, and the turnover that was projected, their tax is exactly my projected tax.
9. My new instalment is never negative, and twelve of them never exceed my projected tax. This year's tax, and the assets and losses that I carry, don't depend on whether I have instalments.
10. Every amount on my return is a whole number of rupiah, and its tax is exactly the tax in my report.
11. A percentage above 0 and below 1 is never read from a table unless it has its percent sign.
12. The punctuation and line breaks in a properly quoted `basis` or note never get a table refused, or change a figure.

## Other rules

- A new loss is listed as an adjustment, which brings the taxable income up to zero.
- Both `Sen dropped` lines look alike. If a return lists no loss or rounding down, as when each is under a rupiah, only its fiscal profit shows which of the two a lone one is.
- Percentages, depreciation and each step of the relief are rounded to the nearest sen, with a half going away from zero. The tax is then rounded down to whole rupiah.
- An account's adjustment reverses its balance, whichever side it's on, so releasing a disallowed provision isn't taxed. Adjustments of zero aren't listed.
- A balance-sheet category can't be irregular or turnover, and such a row is refused.
- Lines of the trial balance may repeat a name, and just add up. It needn't balance.
- Names in the books must match the tables exactly, including case.
- Plain spaces around a table's cell are dropped.
- A book year that starts from January to July is named for the year it starts in, and any other for the year it ends in. Every year has twelve months.
- Depreciation counts the month an asset goes into service, and not the month of its disposal.
- Under either method, whatever value is left is written off in the year that the useful life ends, even if earlier years claimed too little. An asset that still has value after that year is refused.
- An asset's schedule is checked after its other faults. So a new asset with earlier depreciation, or an old one with value left after its life, is refused for that, however small the amount and even if it's confirmed.
- The JSON that's printed has `is_depreciated_confirmed` only where it's true.
- On a disposal, the proceeds less the tax value are taxed or deducted. If the class's disposals are taxed separately, neither happens.
- Land, and assets that earn only separately taxed income, are left out of the register. Their book depreciation is still reversed. In the sample tables, the result of selling land or an unregistered building goes under `land_sale_result`, and that of any other unregistered asset under `other_disposal_result`.
- These are refused: a repeated asset id, an asset that goes into service after the year, a new asset with earlier depreciation, and a disposal outside the year or before the asset's first month.
- A loss from this year or later is refused, and so are two losses of one year and kind. A loss that has already expired is accepted, and shown as expired. It still needs a row for its year, and so does an asset that's fully depreciated.
- Among losses of one year, the one that expires first goes first.
- What's unused of a loss at the end of its last year is shown as expired in that year, and isn't carried.
- Overpaid tax is reported and isn't carried into next year, since Indonesia refunds it.
- Non-refundable credits are set against the tax before refundable ones, in the order listed. What's over is lost.
- Turnover of zero or less gets the whole relief. In the sample tables, a gain on a disposal isn't turnover, though other income is.
- Each line of the trial balance is its own irregular item. An irregular account is left out of the projected turnover even if its item is zero, as an exempt one's is.
- A regular profit below zero is shown as it is. No losses come off it, and the projected income is zero.
- A `filed` before the next book year is refused even if there are no instalments.
- No month after 9999-12 can be written. So if the tax year is 9998 and `first_month` is from 2 to 7, the year is assessed with no instalments, and the report says so.
- The report wraps a label that's over 72 columns wide, and its figures go on the first line.
