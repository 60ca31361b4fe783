// Puts the steps together, from one year's books to the tax due and next year's balances.
import json { Json }
import time { Month, Year, YearMonth }
import ./accounts { Account, MissingDisposal }
import ./adjustment { Adjustment, Stage }
import ./assets { Asset, AssetYear, BadAsset, OffSchedule }
import ./books_json
import ./instalments { FiledTooEarly, Instalments, NoInstalments, ThisYear }
import ./losses { BadLoss, Loss, LossYear }
import ./money { Amount, Rupiah, TooLarge }
import ./prepayments { Prepayment, Settlement }
import ./rates { Charge }
import ./return_figures { ReturnFigures }
import ./rule_table { NoRule }
import ./rules as rule_set { Rules }

pub data YearOutOfRange {}

YearOutOfRange is Shown {
  fn text(self) -> Text { "the tax year must be from 1 to 9998" }
}

// One company's figures for one tax year.
pub data Books {
  year: Year,
  first_month: Month = 1,  // Of its twelve-month book year.
  regime: Text,            // A row of the rates table.
  // The row of the losses table, if this year ends in a loss.
  new_loss_kind: Text = losses.usual_kind,
  accounts: List<Account>,
  assets: List<Asset> = [],
  losses: List<Loss> = [],
  prepayments: List<Prepayment> = [],
  filed: YearMonth? = none,         // The month in which this year's return is filed.
  last_instalment: Amount? = none,  // The amount for this year's last month.
}

pub Books is Json

// Reads JSON that a person may have typed. Unlike `json.decode`, it refuses an amount such as
// 750.000, an account with no amount, and a field that it doesn't know, since each would change the
// tax in silence.
pub fn Books.read(source: [u8]) -> Books fails json.Error { books_json.read_books(source) }

pub data Assessment {
  year: Year,
  turnover: Rupiah,
  accounting_profit: Rupiah,
  adjustments: List<Adjustment>,
  fiscal_profit: Rupiah,  // The subtotal before losses and rounding. It's negative for a loss.
  taxable_income: Amount,
  charge: Charge,
  settlement: Settlement,
  assets: List<AssetYear>,
  losses: List<LossYear>,            // Oldest first, including this year's if there is one.
  instalments: Instalments? = none,  // Next year's, if the tables give its regime any.
  // This is none too if the tables have no columns for instalments.
  why_no_instalments: NoInstalments? = none,
  next_year: Books,  // Has the balances that are carried, and no accounts yet.
}

pub Assessment is Json { skip why_no_instalments }

// The figures for the annual return. This never fails for a result of `Books.assess`.
pub fn Assessment.return_figures(self) -> ReturnFigures fails TooLarge {
  return_figures.in_whole_rupiah(self)
}

pub fn Books.assess(self, rules: Rules) -> Assessment
    fails NoRule | BadAsset | OffSchedule | MissingDisposal | BadLoss | TooLarge | YearOutOfRange | FiledTooEarly {
  // SPEC.md's first rule: accounting profit plus the listed adjustments is the taxable income.
  claim if succeeds {
    result.accounting_profit + result.adjustments.sum(line => line.amount) == result.taxable_income
  }

  // Its second: losses are used oldest first, never after expiry and never beyond the profit.
  claim if succeeds {
    losses.is_lawful_relief(result.losses, @year, max(result.fiscal_profit, 0))
  }

  // Its third: an asset's total tax depreciation never exceeds its cost.
  claim if succeeds { result.assets.all(entry => assets.stays_within_cost(entry)) }

  // Nothing is guessed, and books that make sense are only refused for their size.
  claim if succeeds { can_be_assessed(self, rules) }
  claim if can_be_assessed(self, rules) { succeeds or fails TooLarge }
  claim if gross(self) <= money.safe_total { never fails TooLarge }

  // Each part of the result is what the books and the tables give.
  claim if succeeds { follows_the_accounts(result, self, rules) }
  claim if succeeds { follows_the_assets(result, self, rules) }
  claim if succeeds { follows_the_losses(result, self, rules) }
  claim if succeeds { adds_up(result) and lines_agree_with_the_figures(result) }
  claim if succeeds { follows_the_rate(result, self, rules) }
  claim if succeeds { follows_the_prepayments(result, self, rules) }
  claim if succeeds { has_its_instalments(result, self, rules) }
  claim if succeeds { result.year == @year and carries_what_is_left(result, self) }

  // Nobody is taxed more than their income, asked for more in advance than the tax that's expected,
  // or stuck with balances that the library wrote and then refuses.
  claim if succeeds { result.charge.tax <= result.taxable_income }
  claim if succeeds and result.instalments is some(plan) { 0 <= plan.monthly * 12 <= plan.tax }
  claim if succeeds and @year < 9998 { can_be_assessed(result.next_year, rules) }

  year = @year
  if not (1 <= year <= 9998) { fail YearOutOfRange {} }
  next_start = book_year_start(year + 1, @first_month)
  if @filed is some(month) and month < next_start { fail FiledTooEarly { earliest: next_start } }
  losses.check_brought_forward(@losses, year)
  rate = rules.rates.in_force(@regime, year)

  // This is checked even in a year with a profit, since it's carried into next year's books.
  _ = rules.losses.in_force(@new_loss_kind, year)

  summary = accounts.summarize(@accounts, rules.accounts, year)
  asset_years = assets.depreciate_all(@assets, rules.assets, book_year_start(year, @first_month))
  if @assets.all(asset => asset.disposal is none) {
    accounts.check_no_disposal_result(@accounts, rules.accounts, year)
  }

  asset_lines = assets.adjustments(asset_years)
  fiscal_profit = money.total(
    [summary.profit, net_amount(summary.adjustments), net_amount(asset_lines)],
    amount => amount,
  )

  profit = max(fiscal_profit, 0)
  new_loss = profit.checked_sub(fiscal_profit) else fail TooLarge {}
  loss_years = losses.relieve(@losses_with(new_loss), rules.losses, year, profit)
  income = profit - money.total(loss_years, entry => entry.used)
  rounded_off = rate.rounded_off(income)
  taxable_income = income - rounded_off

  loss_lines = losses.adjustments(loss_years)
  closing_lines =
    adjustment.unless_zero(:new_loss, new_loss) + adjustment.unless_zero(:rounding, -rounded_off)
  proof totals_come_from_their_own_parts(
    summary.adjustments, asset_lines, loss_lines, closing_lines,
  )
  proof adjustment.stages_are_found_again(
    summary.adjustments + asset_lines,
    loss_lines + closing_lines,
  )
  adjustments = summary.adjustments + asset_lines + loss_lines + closing_lines

  proof assets.carried_register_is_valid(
    asset_years,
    @assets,
    rules.assets,
    book_year_start(year, @first_month),
    next_start,
  )
  proof losses.carried_losses_are_valid(loss_years, @losses_with(new_loss), rules.losses, year)
  charge = rate.charge(taxable_income, summary.turnover)
  settlement = prepayments.settle(charge.tax, @prepayments, rules.prepayments, year)

  carried_losses = loss_years.filter_map(entry => entry.carried_forward())
  this_year = ThisYear {
    fiscal_profit,
    assets: asset_years,
    carried_losses,
    credits: settlement.credits,
  }

  (plan, why_no_instalments) = instalments.work_out(this_year, self, rules, next_start)

  next_year = Books {
    ..self,
    year: year + 1,
    accounts: [],
    assets: asset_years.filter_map(entry => entry.carried_forward()),
    losses: carried_losses,
    prepayments: [],
    filed: none,
    last_instalment: plan?.monthly,
  }

  Assessment {
    year,
    turnover: summary.turnover,
    accounting_profit: summary.profit,
    adjustments,
    fiscal_profit,
    taxable_income,
    charge,
    settlement,
    assets: asset_years,
    losses: loss_years,
    instalments: plan,
    why_no_instalments,
    next_year,
  }
}

fn net_amount(lines: [Adjustment]) -> Rupiah { money.total(lines, line => line.amount) }

// A book year is named for the calendar year that holds its first six months or its greater part.
fn book_year_start(year: Year, first_month: Month) -> YearMonth {
  require year >= 1
  claim result.month == first_month

  // It holds the July of the year that it's named for.
  claim 0 <= result.months_until(YearMonth { year, month: 7 }) < 12

  YearMonth { year: if first_month <= 7 { year } else { year - 1 }, month: first_month }
}

fn Books.losses_with(self, new_loss: Amount) -> List<Loss> {
  if new_loss == 0 { return @losses }
  @losses + [Loss { year: @year, kind: @new_loss_kind, amount: new_loss }]
}

// Every entry has a rule in force, and every asset and loss fits the year, as does its filing.
spec fn can_be_assessed(books: Books, rules: Rules) -> Bool {
  year = books.year
  1 <= year <= 9998
    and rules.rates.find(books.regime, year) is not none
    and rules.losses.find(books.new_loss_kind, year) is not none
    and accounts.have_rules(books.accounts, rules.accounts, year)
    and assets.is_valid_register(
      books.assets,
      rules.assets,
      book_year_start(year, books.first_month),
    )
    and has_its_disposal(books, rules)
    and losses.can_be_brought_forward(books.losses, year)
    and losses.have_rules(books.losses, rules.losses)
    and prepayments.have_rules(books.prepayments, rules.prepayments, year)
    and (if books.filed is some(month) {
      book_year_start(year, books.first_month).months_until(month) >= 12
    })
}

// A book result on disposals is never replaced when the register has no disposal.
spec fn has_its_disposal(books: Books, rules: Rules) -> Bool {
  accounts.disposal_result_of(books.accounts, rules.accounts, books.year) == 0
    or books.assets.any(asset => asset.disposal is not none)
}

// All the debits, credits, costs, proceeds and prepayments, with none set against another.
spec fn gross(books: Books) -> Rupiah {
  accounts.gross(books.accounts) + assets.gross(books.assets) + prepayments.gross(books.prepayments)
}

// No account is dropped or counted twice, and each is adjusted as the tax year's rule says.
spec fn follows_the_accounts(result: Assessment, books: Books, rules: Rules) -> Bool {
  result.accounting_profit == accounts.profit_of(books.accounts, rules.accounts, books.year)
    and result.turnover == accounts.turnover_of(books.accounts, rules.accounts, books.year)
    and result.adjustments.filter(line => line.is_for_an_account())
      == accounts.adjustments_of(books.accounts, rules.accounts, books.year)
}

// Each asset is listed once and depreciated by its own rule. None is assessed from earlier
// depreciation that's far from its schedule, unless it's confirmed.
spec fn follows_the_assets(result: Assessment, books: Books, rules: Rules) -> Bool {
  require books.year >= 1

  start = book_year_start(books.year, books.first_month)
  result.assets.map(entry => entry.asset) == books.assets
    and result.assets.all(entry => assets.follows_its_own_rule(entry, rules.assets, start))
    and books.assets.all(
      asset => asset.is_depreciated_confirmed
        or (rules.assets.find(asset.class, asset.in_service.year) is some(rule)
          and assets.is_near_schedule(asset, rule, start))
    )
}

// The losses are those that were brought forward and the year's own, each with its rule's period.
spec fn follows_the_losses(result: Assessment, books: Books, rules: Rules) -> Bool {
  own = Loss { year: books.year, kind: books.new_loss_kind, amount: max(-result.fiscal_profit, 0) }
  expected = books.losses + if own.amount > 0 { [own] } else { [] }
  is_permutation(result.losses.map(entry => entry.loss), expected)
    and result.losses.all(entry => losses.expires_by_its_rule(entry, rules.losses))
}

// The lines reach the fiscal profit first, and go on from there to the taxable income.
pub spec fn adds_up(result: Assessment) -> Bool {
  (first, second) = stages_of(result)
  adjustment.is_in_two_stages(result.adjustments) and first.adds_up() and second.adds_up()
}

pub spec fn stages_of(result: Assessment) -> (Stage, Stage) {
  lines = result.adjustments
  cut = adjustment.count_to_fiscal_profit(lines)
  (
    Stage { start: result.accounting_profit, lines: lines[..cut], end: result.fiscal_profit },
    Stage { start: result.fiscal_profit, lines: lines[cut..], end: result.taxable_income },
  )
}

// No line can hide an amount: each kind adds up to figures that the other claims are about.
spec fn lines_agree_with_the_figures(result: Assessment) -> Bool {
  lines = result.adjustments
  adjustment.total_of(lines, :loss_used) == -result.losses.sum(entry => entry.used)
    and adjustment.total_of(lines, :tax_depreciation)
      == -result.assets.sum(entry => entry.depreciation)
    and adjustment.total_of(lines, :tax_disposal) == result.assets.sum(entry => entry.taxed_gain)
    and adjustment.total_of(lines, :new_loss) == max(-result.fiscal_profit, 0)
    and adjustment.total_of(lines, :rounding) == result.taxable_income - income_after_losses(result)
    and result.fiscal_profit == result.accounting_profit + adjustment.total_to_fiscal_profit(lines)
}

// The taxable income is what the losses leave, rounded down, and it's taxed by the regime's rule.
spec fn follows_the_rate(result: Assessment, books: Books, rules: Rules) -> Bool {
  rules.rates.find(books.regime, books.year) is some(rule)
    and rates.rounds_down_to(rule, income_after_losses(result), result.taxable_income)
    and rates.is_charged_by_the_rule(result.charge, rule, result.taxable_income, result.turnover)
}

spec fn income_after_losses(result: Assessment) -> Rupiah {
  max(result.fiscal_profit, 0) - result.losses.sum(entry => entry.used)
}

// Each prepayment is credited once, as its row says, and what's due or overpaid is the rest.
spec fn follows_the_prepayments(result: Assessment, books: Books, rules: Rules) -> Bool {
  credits = result.settlement.credits
  prepayments.is_fair_settlement(result.settlement, result.charge.tax, books.prepayments)
    and credits.all(line => prepayments.follows_its_rule(line, rules.prepayments, books.year))
    and prepayments.wastes_no_credit(credits, result.charge.tax)
    and prepayments.total_fits(credits)
}

// They're worked out from the result's own figures, and next year's books have the new one.
spec fn has_its_instalments(result: Assessment, books: Books, rules: Rules) -> Bool {
  require books.year < 9999

  this_year = ThisYear {
    fiscal_profit: result.fiscal_profit,
    assets: result.assets,
    carried_losses: result.next_year.losses,
    credits: result.settlement.credits,
  }

  start = book_year_start(books.year + 1, books.first_month)
  instalments.follow_the_rules(result.instalments, this_year, books, rules, start)
    and result.next_year.last_instalment == result.instalments?.monthly
}

// Next year's books are the same company's. Nothing that belongs to this year is counted again.
spec fn carries_what_is_left(result: Assessment, books: Books) -> Bool {
  next = result.next_year
  next.year == books.year + 1
    and next.first_month == books.first_month
    and next.regime == books.regime
    and next.new_loss_kind == books.new_loss_kind
    and next.assets == result.assets.filter_map(entry => entry.carried_forward())
    and next.losses == result.losses.filter_map(entry => entry.carried_forward())
    and next.accounts.is_empty()
    and next.prepayments.is_empty()
    and next.filed is none
}

proof fn totals_come_from_their_own_parts(
  account_lines: [Adjustment],
  asset_lines: [Adjustment],
  loss_lines: [Adjustment],
  closing_lines: [Adjustment],
) {
  require account_lines.all(line => line.is_for_an_account())
  require asset_lines.all(line => line.kind is :tax_depreciation | :tax_disposal)
  require loss_lines.all(line => line.kind is :loss_used)
  require closing_lines.all(line => line.kind is :new_loss | :rounding)

  spec lines = account_lines + asset_lines + loss_lines + closing_lines
  claim lines.filter(line => line.is_for_an_account()) == account_lines
  claim adjustment.total_of(lines, :loss_used) == loss_lines.sum(line => line.amount)
  claim adjustment.total_of(lines, :tax_depreciation)
    == adjustment.total_of(asset_lines, :tax_depreciation)
  claim adjustment.total_of(lines, :tax_disposal) == adjustment.total_of(asset_lines, :tax_disposal)
  claim adjustment.total_of(lines, :new_loss) == adjustment.total_of(closing_lines, :new_loss)
  claim adjustment.total_of(lines, :rounding) == adjustment.total_of(closing_lines, :rounding)
  claim lines.sum(line => line.amount)
    == account_lines.sum(line => line.amount)
      + asset_lines.sum(line => line.amount)
      + loss_lines.sum(line => line.amount)
      + closing_lines.sum(line => line.amount)
  claim adjustment.total_to_fiscal_profit(lines)
    == (account_lines + asset_lines).sum(line => line.amount)
}
