// Runs a company through several years, beside a plain model that shares no code with the library.
// The model has the sample rules written into it, counts in sen and depreciates month by month.
import time { Month, YearMonth }
import ./accounts { MissingDisposal }
import ./assessment { Books }
import ./assets { Asset, Disposal, Method, OffSchedule }
import ./instalments { Instalments }
import ./money { Rupiah }
import ./prepayments { Prepayment }
import ./rules as rule_set { Rules }
import ./samples

// With `has_reforms`, the sample rules also change in ways that the real law hasn't.
data Company { first_month: Month, is_listed: Bool, has_reforms: Bool }

fn Company.rules(self) -> Rules {
  var rows: List<(Str, Str)> = [("rates", "listed,2010,20,1000,0,0,0,,")]
  if @has_reforms {
    rows.push(("losses", "standard,2017,2,"))
    rows.push(("assets", "group_1,2019,5,20,40,no,"))
    rows.push(("prepayments", "pph_24,2021,refundable,yes,"))
    rows.push(("prepayments", "pph_23,2018,refundable,no,"))
    rows.push(("accounts", "irregular_income,2024,ordinary,,yes,no,"))
    rows.push(("rates", "listed,2023,19,1000,0,0,0,6,"))
  }

  samples.rules_adding_rows(rows)
}

// Returns the calendar month that's at this position in a tax year.
fn Company.month(self, year: Int, position: Month) -> YearMonth {
  var month = YearMonth { year, month: 7 }
  while month.month != @first_month { month = month.plus_months(-1) else panic("it's recent") }
  month.plus_months(position - 1) else panic("it's recent")
}

// Up to about 65 billion rupiah, so that turnover falls on each side of the relief's limits.
data Figure { millions: u16, sen: u16 }

fn Figure.in_sen(self) -> Int { Int(@millions) * 100_000_000 + @sen }
fn Figure.rupiah(self) -> Rupiah { Rupiah.units(@in_sen()) }

type Class = group_1 | group_3
data Purchase { cost: Figure, position: Month, class: Class, method: Method }
data Sale { proceeds: Figure, book_gain: Figure, position: Month }
data Filing { position: Month, is_a_year_late: Bool }

data Events {
  revenue: Figure,
  costs: Figure,
  donations: Figure,
  phones: Figure,
  interest: Figure,
  book_depreciation: Figure,
  land_gain: Figure,
  prize: Figure,
  loss_on_shares: Figure,
  instalments: Figure,
  foreign_tax: Figure,
  withheld: u32,  // These two are in sen, and small enough to leave an instalment.
  withheld_on_prize: u32,
  purchase: Purchase?,
  sale: Sale?,  // Of the oldest asset from an earlier year, if there is one.
  is_loss_extended: Bool,
  filing: Filing?,
}

data ModelAsset { purchase: Purchase, value: Int, life_months: Int, months_used: Int }
data ModelLoss { last_year: Int, left: Int }
data Projection { regular_profit: Int, tax: Int, credits: Int, months: List<(YearMonth, Int?)> }

data Outcome {
  taxable: Int,
  tax: Int,
  balance: Int,
  asset_values: List<Int>,
  losses: List<Int>,
  projection: Projection?,
}

type Model {
  company: Company,
  assets: List<ModelAsset> = [],
  losses: List<ModelLoss> = [],
  instalment: Int? = none,  // What the company is paying each month.
}

fn nearest(numerator: i128, denominator: i128) -> Int {
  Int((2 * numerator + denominator) / (2 * denominator))
}

// Each month takes an equal share of the cost, or twice that share of the year's opening value.
fn ModelAsset.depreciate(edit self, months: Int) -> Int {
  var shares: i128 = 0
  for _ in 0..months {
    shares += if @purchase.method is :straight_line { @purchase.cost.in_sen() } else { 2 * @value }
    @months_used += 1
  }

  is_worn_out = @months_used >= @life_months
  amount = if is_worn_out { @value } else { min(@value, nearest(shares, @life_months)) }
  @value -= amount
  amount
}

fn Company.life_months(self, year: Int, purchase: Purchase) -> Int {
  if purchase.class is :group_3 { return 192 }
  if @has_reforms and @month(year, purchase.position).year >= 2019 { 60 } else { 48 }
}

// Returns the year's depreciation, and the gain on its sale.
fn Model.run_assets(edit self, year: Int, events: Events) -> (Int, Int) {
  var deductions = 0, gain = 0
  if events.sale is some(sale) and not @assets.is_empty() {
    var sold = @assets.remove(0)
    deductions += sold.depreciate(sale.position - 1)
    gain = sale.proceeds.in_sen() - sold.value
  }

  for edit asset in @assets { deductions += asset.depreciate(12) }
  if events.purchase is some(purchase) {
    life_months = @company.life_months(year, purchase)
    var asset = ModelAsset { purchase, value: purchase.cost.in_sen(), life_months, months_used: 0 }
    deductions += asset.depreciate(13 - purchase.position)
    @assets.push(asset)
  }

  (deductions, gain)
}

fn Company.tax(self, year: Int, taxable: Int, turnover: Int) -> Int {
  if @is_listed {
    return nearest(taxable * if year < 2020 { 20 } else { 19 }, 100) / 100 * 100
  }

  percent = if year < 2020 { 25 } else { 22 }
  var relieved = taxable
  if turnover > 480_000_000_000 {
    relieved = nearest(i128(taxable) * 480_000_000_000, turnover)
  }

  if turnover > 5_000_000_000_000 { relieved = 0 }
  (nearest(taxable * percent, 100) - nearest(nearest(relieved * percent, 100), 2)) / 100 * 100
}

// Goes through the months of the year that follows, once this one's losses have been carried.
fn Model.project(
  edit self,
  year: Int,
  events: Events,
  regular_profit: Int,
  turnover: Int,
  credits: Int,
) -> Projection? {
  if @company.is_listed and not (@company.has_reforms and year >= 2022) { return none }

  income = max(regular_profit - @losses.sum(loss => loss.left), 0) / 100_000 * 100_000
  tax = @company.tax(year + 1, income, turnover)
  var switch = if @company.is_listed { 6 } else { 4 }
  if events.filing is some(filing) and not filing.is_a_year_late {
    switch = min(switch, filing.position)
  }

  var months = List<(YearMonth, Int?)>()
  for position in 1..=12 {
    if position == switch { @instalment = max(tax - credits, 0) / 1_200 * 100 }
    months.push((@company.month(year + 1, position), @instalment))
  }

  Projection { regular_profit, tax, credits, months }
}

fn Model.run(edit self, year: Int, events: Events) -> Outcome {
  phones = events.phones.in_sen()
  deductible_phones = if year < 2022 { phones / 2 } else { phones }
  (depreciation, gain) = @run_assets(year, events)
  prize = events.prize.in_sen()
  one_off_prize = if @company.has_reforms and year >= 2024 { 0 } else { prize }
  regular_sales = events.revenue.in_sen() + prize - one_off_prize
  regular_turnover = regular_sales + events.interest.in_sen()
  regular_profit = regular_sales - events.costs.in_sen() - deductible_phones - depreciation

  var income = regular_profit + one_off_prize + gain - events.loss_on_shares.in_sen()
  if income < 0 {
    usual_years = if @company.has_reforms and year >= 2017 { 2 } else { 5 }
    @losses.push(ModelLoss {
      last_year: year + if events.is_loss_extended { 10 } else { usual_years },
      left: -income,
    })

    income = 0
  }

  for edit loss in @losses {
    used = min(loss.left, income)
    loss.left -= used
    income -= used
  }

  @losses.retain(loss => loss.left > 0 and loss.last_year > year)
  taxable = income / 100_000 * 100_000
  tax = @company.tax(year, taxable, regular_turnover + one_off_prize)
  var balance = tax - events.foreign_tax.in_sen()
  if not (@company.has_reforms and year >= 2021) { balance = max(balance, 0) }

  var credits = tax - balance
  if not (@company.has_reforms and year >= 2018) { credits += events.withheld }
  Outcome {
    taxable,
    tax,
    balance: balance - events.instalments.in_sen() - events.withheld - events.withheld_on_prize,
    asset_values: @assets.map(asset => asset.value),
    losses: @losses.map(loss => loss.left),
    projection: @project(year, events, regular_profit, regular_turnover, credits),
  }
}

fn projection_of(plan: Instalments) -> Projection {
  Projection {
    regular_profit: plan.regular_profit.units,
    tax: plan.tax.units,
    credits: plan.credits.units,
    months: plan.months.map(entry => (entry.month, entry.amount?.units)),
  }
}

fn enter(edit books: Books, company: Company, events: Events) {
  books.accounts = [
    samples.income("revenue", events.revenue.rupiah()),
    samples.income("deposit_interest", events.interest.rupiah()),
    samples.income("land_sale_result", events.land_gain.rupiah()),
    samples.income("irregular_income", events.prize.rupiah()),
    samples.expense("other_disposal_result", events.loss_on_shares.rupiah()),
    samples.expense("deductible_expense", events.costs.rupiah()),
    samples.expense("donations", events.donations.rupiah()),
    samples.expense("employee_phones", events.phones.rupiah()),
    samples.expense("book_depreciation", events.book_depreciation.rupiah()),
  ]
  books.prepayments = [
    Prepayment { kind: "pph_25", amount: events.instalments.rupiah() },
    Prepayment { kind: "pph_24", amount: events.foreign_tax.rupiah() },
    Prepayment { kind: "pph_23", amount: Rupiah.units(events.withheld) },
    Prepayment { kind: "pph_23_irregular", amount: Rupiah.units(events.withheld_on_prize) },
  ]
  books.new_loss_kind = if events.is_loss_extended { "extended" } else { "standard" }
  books.losses.reverse()  // Their order in the books mustn't matter.

  if events.filing is some(filing) {
    books.filed =
      company.month(books.year + if filing.is_a_year_late { 2 } else { 1 }, filing.position)
  }

  if events.sale is some(sale) and not books.assets.is_empty() {
    month = company.month(books.year, sale.position)
    books.assets[0].disposal = Disposal { month, proceeds: sale.proceeds.rupiah() }
    books.accounts.push(samples.income("book_disposal_result", sale.book_gain.rupiah()))
  }

  if events.purchase is some(purchase) {
    books.assets.push(Asset {
      id: "bought in {books.year}",
      class: purchase.class.name,
      method: purchase.method,
      in_service: company.month(books.year, purchase.position),
      cost: purchase.cost.rupiah(),
      depreciated: 0,
    })
  }
}

// Tries the year's books with the oldest asset's earlier depreciation left out, and then its sale.
fn Model.expect_slips_to_be_refused(self, books: Books, rules: Rules, events: Events) {
  oldest = @assets.first() else return
  earlier = oldest.purchase.cost.in_sen() - oldest.value
  if earlier > 100_000 and oldest.months_used < oldest.life_months {
    slipped = Books { ..books, assets: [Asset { ..books.assets[0], depreciated: 0 }] }
    expect slipped.assess(rules) fails OffSchedule { scheduled, .. } and scheduled.units == earlier
  }

  if events.sale is some(sale) and sale.book_gain.in_sen() > 0 {
    slipped = Books { ..books, assets: [Asset { ..books.assets[0], disposal: none }] }
    expect slipped.assess(rules) fails MissingDisposal { .. }
  }
}

// Twelve years are enough for any loss to expire, and they cross every change in the rules.
test "twelve years of a company agree with the model" (company: Company, history: [Events; 12]) {
  rules = company.rules()
  regime = if company.is_listed { "listed" } else { "resident" }
  var books = Books { year: 2014, first_month: company.first_month, regime, accounts: [] }
  var model = Model { company }
  for elapsed, events in history {
    enter(edit books, company, events)
    model.expect_slips_to_be_refused(books, rules, events)
    result = books.assess(rules)
    books = result.next_year
    actual = Outcome {
      taxable: result.taxable_income.units,
      tax: result.charge.tax.units,
      balance: result.settlement.due.units - result.settlement.overpaid.units,
      asset_values: books.assets.map(asset => asset.cost.units - asset.depreciated.units),
      losses: books.losses.map(loss => loss.amount.units),
      projection: result.instalments.map(projection_of),
    }

    expect actual == model.run(2014 + elapsed, events)
  }
}
