// Runs a company through several years, beside a plain model that shares no code with the library.
// The model has the sample rules written into it, counts in sen and depreciates month by month.
import time { Month, YearMonth }
import ./accounts { Account }
import ./assessment { Books }
import ./assets { Asset, Disposal, Method }
import ./money { Rupiah }
import ./prepayments { Prepayment }
import ./samples { sample_rules }

// Up to about 65 billion rupiah, so that turnover falls on each side of the relief's limits.
data Figure { millions: u16, sen: u16 }

fn Figure.in_sen(self) -> Int { Int(@millions) * 100_000_000 + @sen }
fn Figure.rupiah(self) -> Rupiah { Rupiah.units(@in_sen()) }

data Purchase { cost: Figure, month: Month, method: Method }
data Sale { proceeds: Figure, month: Month }

data Events {
  revenue: Figure,
  costs: Figure,
  donations: Figure,
  phones: Figure,
  interest: Figure,
  book_depreciation: Figure,
  installments: Figure,
  foreign_tax: Figure,
  purchase: Purchase?,
  sale: Sale?,  // Of the oldest asset from an earlier year, if there is one.
  is_loss_extended: Bool,
}

data ModelAsset { purchase: Purchase, value: Int, months_used: Int }
data ModelLoss { last_year: Int, left: Int }
data Outcome { taxable: Int, tax: Int, balance: Int, asset_values: List<Int>, losses: List<Int> }
type Model { assets: List<ModelAsset> = [], losses: List<ModelLoss> = [] }

fn nearest(numerator: i128, denominator: i128) -> Int {
  Int((2 * numerator + denominator) / (2 * denominator))
}

// Every asset is in group 1, which lasts four years, at 25% of its cost or 50% of its value.
fn ModelAsset.depreciate(edit self, months: Int) -> Int {
  var twelfths: i128 = 0
  for _ in 0..months {
    twelfths += if @purchase.method is :straight_line {
      25 * @purchase.cost.in_sen()
    } else {
      50 * @value
    }

    @months_used += 1
  }

  amount = if @months_used >= 48 { @value } else { min(@value, nearest(twelfths, 1_200)) }
  @value -= amount
  amount
}

fn Model.asset_deductions(edit self, events: Events) -> Int {
  var deductions = 0

  // All of a sold asset's value is deducted, however that's split between depreciation and the
  // sale.
  if events.sale is some(sale) and not @assets.is_empty() {
    deductions += @assets.remove(0).value - sale.proceeds.in_sen()
  }

  for edit asset in @assets { deductions += asset.depreciate(12) }
  if events.purchase is some(purchase) {
    var asset = ModelAsset { purchase, value: purchase.cost.in_sen(), months_used: 0 }
    deductions += asset.depreciate(13 - purchase.month)
    @assets.push(asset)
  }

  deductions
}

fn model_tax(year: Int, taxable: Int, turnover: Int) -> Int {
  percent = if year < 2020 { 25 } else { 22 }
  var relieved = taxable
  if turnover > 480_000_000_000 {
    relieved = nearest(i128(taxable) * 480_000_000_000, turnover)
  }

  if turnover > 5_000_000_000_000 { relieved = 0 }
  (nearest(taxable * percent, 100) - nearest(nearest(relieved * percent, 100), 2)) / 100 * 100
}

fn Model.run(edit self, year: Int, events: Events) -> Outcome {
  phones = events.phones.in_sen()
  deductible_phones = if year < 2022 { phones / 2 } else { phones }
  var income = events.revenue.in_sen() - events.costs.in_sen() - deductible_phones
  income -= @asset_deductions(events)
  if income < 0 {
    @losses.push(ModelLoss {
      last_year: year + if events.is_loss_extended { 10 } else { 5 },
      left: -income,
    })

    income = 0
  }

  for edit loss in @losses {
    used = min(loss.left, income)
    loss.left -= used
    income -= used
  }

  @losses.retain(loss => loss.left > 0 and loss.last_year > year)
  taxable = income / 100_000 * 100_000
  tax = model_tax(year, taxable, events.revenue.in_sen() + events.interest.in_sen())
  Outcome {
    taxable,
    tax,
    balance: max(tax - events.foreign_tax.in_sen(), 0) - events.installments.in_sen(),
    asset_values: @assets.map(asset => asset.value),
    losses: @losses.map(loss => loss.left),
  }
}

fn enter(edit books: Books, events: Events) {
  books.accounts = [
    samples.income("revenue", events.revenue.rupiah()),
    samples.income("deposit_interest", events.interest.rupiah()),
    samples.expense("deductible_expense", events.costs.rupiah()),
    samples.expense("donations", events.donations.rupiah()),
    samples.expense("employee_phones", events.phones.rupiah()),
    samples.expense("book_depreciation", events.book_depreciation.rupiah()),
  ]
  books.prepayments = [
    Prepayment { kind: "pph_25", amount: events.installments.rupiah() },
    Prepayment { kind: "pph_24", amount: events.foreign_tax.rupiah() },
  ]
  books.new_loss_kind = if events.is_loss_extended { "extended" } else { "standard" }
  books.losses.reverse()  // Their order in the books mustn't matter.

  if events.sale is some(sale) and not books.assets.is_empty() {
    month = YearMonth { year: books.year, month: sale.month }
    books.assets[0].disposal = Disposal { month, proceeds: sale.proceeds.rupiah() }
  }

  if events.purchase is some(purchase) {
    books.assets.push(Asset {
      id: "bought in {books.year}",
      class: "group_1",
      method: purchase.method,
      in_service: YearMonth { year: books.year, month: purchase.month },
      cost: purchase.cost.rupiah(),
      depreciated: 0,
    })
  }
}

// Twelve years are enough for any loss to expire, and they cross the changes of 2020 and 2022.
test "twelve years of a company agree with the model" (history: [Events; 12]) {
  rules = sample_rules()
  var books = Books { year: 2014, regime: "resident", accounts: [] }, model = Model {}
  for elapsed, events in history {
    enter(edit books, events)
    result = books.assess(rules)
    books = result.next_year
    actual = Outcome {
      taxable: result.taxable_income.units,
      tax: result.charge.tax.units,
      balance: result.settlement.due.units - result.settlement.overpaid.units,
      asset_values: books.assets.map(asset => asset.cost.units - asset.depreciated.units),
      losses: books.losses.map(loss => loss.amount.units),
    }

    expect actual == model.run(2014 + elapsed, events)
  }
}
