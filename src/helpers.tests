// What the tests of the command and of the report share. They can't see the library's own helpers.
import company_tax {
  Account, Amount, Assessment, Asset, Books, Disposal, Loss, Prepayment, Rules, Rupiah,
}
import time

pub fn books_of(take accounts: List<Account>) -> Books {
  Books { year: 2024, regime: "resident", accounts }
}

// With the sample rules, their tax is 2,200,000,000.
pub fn usual_books(sales: Amount = 60_000_000_000, costs: Amount = 50_000_000_000) -> Books {
  books_of([
    Account { name: "Sales", category: "revenue", credit: sales },
    Account { name: "Costs", category: "deductible_expense", debit: costs },
  ])
}

pub fn assess(books: Books) -> Assessment {
  files = Map.of(company_tax.sample_rule_files, ((name, bytes)) => (Text(name), bytes.utf8_lossy()))
  books.assess(Rules.read(title => files["{title}.csv"]))
}

// Between them, these make every kind of line that a report can have.
pub data Figures {
  first_month: time.Month,
  sales: u32,
  costs: u32,
  gifts: u32,
  interest: u32,
  dividends: u32,
  book_depreciation: u32,
  van_cost: u32,
  van_proceeds: u32?,
  old_loss: u32,
  recent_loss: u32,
  foreign_tax: u32,
  withheld: u32,
  instalments: u32,
  prize: u32,
  loss_on_shares: u32,
  last_instalment: u32?,
}

fn sen(units: u32) -> Amount { Rupiah.units(units) }

pub fn Figures.books(self) -> Books {
  month = time.YearMonth { year: 2024, month: 7 }
  van = Asset {
    id: "Van",
    class: "group_2",
    method: :declining_balance,
    in_service: time.YearMonth { year: 2022, month: 3 },
    cost: sen(@van_cost),
    depreciated: sen(@van_cost / 3),
    is_depreciated_confirmed: true,
    disposal: @van_proceeds.map(proceeds => Disposal { month, proceeds: sen(proceeds) }),
  }

  Books {
    year: 2024,
    first_month: @first_month,
    regime: "resident",
    new_loss_kind: "extended",
    accounts: [
      Account { name: "Sales", category: "revenue", credit: sen(@sales) },
      Account { name: "Costs", category: "deductible_expense", debit: sen(@costs) },
      Account { name: "Gifts", category: "donations", debit: sen(@gifts) },
      Account { name: "Interest", category: "deposit_interest", credit: sen(@interest) },
      Account { name: "Dividends", category: "exempt_dividends", credit: sen(@dividends) },
      Account { name: "Wear", category: "book_depreciation", debit: sen(@book_depreciation) },
      Account { name: "Prize", category: "irregular_income", credit: sen(@prize) },
      Account { name: "Shares", category: "other_disposal_result", debit: sen(@loss_on_shares) },
    ],
    assets: [van],
    losses: [
      Loss { year: 2019, amount: sen(@old_loss) },
      Loss { year: 2023, kind: "extended", amount: sen(@recent_loss) },
    ],
    prepayments: [
      Prepayment { kind: "pph_24", amount: sen(@foreign_tax) },
      Prepayment { kind: "pph_23", amount: sen(@withheld) },
      Prepayment { kind: "pph_25", amount: sen(@instalments) },
    ],
    last_instalment: @last_instalment.map(sen),
  }
}

// Returns the amounts in one line of a report, whose columns are at least two spaces apart.
pub fn amounts_in(line: Str) -> List<Rupiah> {
  line.split_text("  ").filter_map(cell => Rupiah.read(cell.trim().replace(",", "")))
}

pub fn amounts_beside(label: Str, printed: Str) -> List<Rupiah> {
  printed.lines().filter(line => line.starts_with(label)).flat_map(line => amounts_in(line))
}
