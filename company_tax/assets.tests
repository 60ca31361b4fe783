import ./rule_table { NoRule }
import ./table_csv { read_table }

const rules_text = """
  name,from_year,life_years,straight_line_percent,declining_balance_percent,is_disposal_taxed_separately,basis
  group_1,1995,4,25,50,no,Art. 11
  building,1995,20,5,,yes,Art. 11
  too_fast,1995,4,60,100,no,
  ancient,0,9999,0.01%,,no,
  revised,1995,4,25,,no,
  revised,2021,10,10,,no,
  """

fn month(year: time.Year, number: time.Month) -> YearMonth { YearMonth { year, month: number } }

fn machine(cost: Amount, in_service: YearMonth, method: Method = :straight_line) -> Asset {
  Asset { id: "machine", class: "group_1", method, in_service, cost, depreciated: 0 }
}

fn one_year(asset: Asset, start: YearMonth) -> AssetYear {
  depreciate_all([asset], read_table<AssetRule>("assets", rules_text).rules, start)[0]
}

// Returns each year's depreciation, carrying the asset from one year into the next.
fn schedule(take asset: Asset, start: YearMonth, years: Int) -> List<Rupiah> {
  var current = asset, amounts = List<Rupiah>()
  for elapsed in 0..years {
    year = one_year(current, month(start.year + elapsed, start.month))
    amounts.push(year.depreciation)
    current = year.carried_forward() else panic("it isn't disposed of")
  }

  amounts
}

test "declining balance follows the examples in the law's elucidation of Article 11" {
  expect schedule(machine(150_000_000, month(2009, 1), :declining_balance), month(2009, 1), 5)
    == [75_000_000, 37_500_000, 18_750_000, 18_750_000, 0]
  expect schedule(machine(100_000_000, month(2009, 7), :declining_balance), month(2009, 1), 6)
    == [25_000_000, 37_500_000, 18_750_000, 9_375_000, 9_375_000, 0]
}

test "straight line counts months, in a calendar year or any other" {
  asset = machine(4_800, month(2020, 12))
  expect schedule(asset, month(2020, 1), 6) == [100, 1_200, 1_200, 1_200, 1_100, 0]
  expect schedule(asset, month(2020, 4), 6) == [400, 1_200, 1_200, 1_200, 800, 0]
}

test "a rate that's too high for the life stops at the cost" {
  asset = Asset { ..machine(100, month(2020, 1)), class: "too_fast" }
  expect schedule(asset, month(2020, 1), 4) == [60, 40, 0, 0]
}

test "an asset keeps the rule of the calendar year in which it went into service" {
  older = Asset { ..machine(1_200, month(2020, 12)), class: "revised" }
  expect schedule(older, month(2020, 4), 6) == [100, 300, 300, 300, 200, 0]

  // This is in the same book year, which began under the old rule.
  newer = Asset { ..older, in_service: month(2021, 1) }
  expect schedule(newer, month(2020, 4), 3) == [30, 120, 120]
}

test "over its life, an asset is depreciated by exactly its cost" (
  cost: Amount,
  first: time.Month,
  method: Method,
) {
  expect schedule(machine(cost, month(2020, first), method), month(2020, 1), 7).sum() == cost
}

test "a disposal ends depreciation, and the value that's left is set against the proceeds" {
  used = Asset { ..machine(4_800, month(2020, 1)), depreciated: 1_200 }
  sold = Asset { ..used, disposal: Disposal { month: month(2021, 4), proceeds: 3_000 } }
  year = one_year(sold, month(2021, 1))
  expect adjustments([year]).map(line => (line.kind, line.amount))
    == [(:tax_depreciation, -300), (:tax_disposal, -300)]
  expect year.carried_forward() is none

  building = one_year(Asset { ..sold, class: "building" }, month(2021, 1))
  expect building.depreciation == 60 and building.taxed_gain == 0
}

test "an asset that can't be right is refused" {
  start = month(2021, 1)
  asset = machine(100, month(2021, 6))
  expect one_year(Asset { ..asset, class: "ship" }, start) fails NoRule { name: "ship", .. }
  expect one_year(
    Asset { ..asset, class: "building", method: :declining_balance },
    start,
  ) fails BadAsset { fault: :method_not_allowed, .. }
  expect one_year(machine(100, month(2022, 1)), start) fails BadAsset {
    fault: :not_yet_in_service,
    ..,
  }

  expect one_year(machine(100, month(2017, 1)), start) fails BadAsset { fault: :outlived, .. }
  expect one_year(Asset { ..asset, depreciated: 1 }, start) fails BadAsset {
    fault: :depreciated_too_early,
    ..,
  }

  expect depreciate_all(
    [asset, asset],
    read_table<AssetRule>("assets", rules_text).rules,
    start,
  ) fails BadAsset { fault: :listed_twice, .. }
}

test "only an asset from before the year's first month can have earlier depreciation" {
  start = month(2021, 4)
  used = Asset { ..machine(4_800, start), depreciated: 100 }
  expect one_year(used, start) fails BadAsset { fault: :depreciated_too_early, .. }
  expect one_year(Asset { ..used, in_service: month(2021, 3) }, start).value_left == 3_500
}

test "an asset is accepted in the last month of the year, and in the last month of its life" {
  start = month(2021, 4)
  expect one_year(machine(4_800, month(2022, 3)), start).depreciation == 100

  oldest = machine(4_800, month(2017, 5))
  expect one_year(Asset { ..oldest, depreciated: 4_700 }, start).depreciation == 100
  expect one_year(Asset { ..oldest, is_depreciated_confirmed: true }, start).depreciation == 4_800
}

fn sold_in(sale: YearMonth) -> AssetYear {
  asset = Asset { ..machine(100, month(2021, 6)), disposal: Disposal { month: sale, proceeds: 0 } }
  one_year(asset, month(2021, 1))
}

test "a disposal has to be in the year, and not before the asset's first month" {
  expect sold_in(month(2020, 12)) fails BadAsset { fault: :disposal_outside_year, .. }
  expect sold_in(month(2022, 1)) fails BadAsset { fault: :disposal_outside_year, .. }
  expect sold_in(month(2021, 5)) fails BadAsset { fault: :disposal_before_service, .. }
  expect sold_in(month(2021, 6)).taxed_gain == -100
  expect sold_in(month(2021, 12)).depreciation == 12.50
}

test "neither the mark nor the tolerance lifts any other check" {
  start = month(2024, 1)
  van = Asset {
    ..machine(800_000_000, month(2020, 1)),
    is_depreciated_confirmed: each(true, false),
  }

  outlived = Asset { ..van, depreciated: each(100_000_000, 799_999_999) }
  expect one_year(outlived, start) fails BadAsset { fault: :outlived, .. }

  new = Asset { ..van, in_service: start, depreciated: each(1, 100_000_000) }
  expect one_year(new, start) fails BadAsset { fault: :depreciated_too_early, .. }
}

type ShortLife = Int where 1 <= it <= 25
type Slip = Rupiah where -1_000 <= it <= 1_000

// An asset of 2020, with any rule and any first month for its book years.
data Life {
  cost: Amount,
  method: Method,
  years: ShortLife,
  percent: Percent,
  bought: time.Month,
  first_month: time.Month,
}

fn Life.new_asset(self) -> Asset { machine(@cost, month(2020, @bought), @method) }

// The start of each book year, from the asset's first until well after its last.
fn Life.starts(self) -> List<YearMonth> {
  first_year = if @first_month <= @bought { 2020 } else { 2019 }
  List.filled_by(@years + 3, elapsed => month(first_year + elapsed, @first_month))
}

fn Life.is_over(self, start: YearMonth) -> Bool { start >= month(2020 + @years, @bought) }

fn Life.carry(self, asset: Asset, start: YearMonth) -> Asset {
  rule = AssetRule {
    life_years: @years,
    straight_line_percent: @percent,
    declining_balance_percent: @percent,
    is_disposal_taxed_separately: false,
    basis: "",
  }

  depreciate(asset, rule, start).carried_forward() else panic("it isn't disposed of")
}

test "the scheduled figure is what assessing every year would have carried" (life: Life) {
  var asset = life.new_asset()
  for at, start in life.starts() {
    for slip in [Rupiah(-1_000.01), 1_000.01] {
      if not (-asset.depreciated <= slip <= asset.cost - asset.depreciated) { continue }
      slipped = Asset { ..asset, depreciated: asset.depreciated + slip }
      if at == 0 {
        expect life.carry(slipped, start) fails AssetFault(:depreciated_too_early)
      } else if life.is_over(start) {
        expect life.carry(slipped, start) fails AssetFault(:outlived)
      } else {
        expect life.carry(slipped, start) fails OffSchedule { id: "machine", scheduled }
          and scheduled == asset.depreciated
      }
    }

    asset = life.carry(asset, start)
  }
}

test "a figure that's accepted is never refused in a later year" (life: Life, drawn: Slip) {
  starts = life.starts()
  var asset = life.carry(life.new_asset(), starts[0])
  slip = each(drawn, -1_000, 1_000)

  // Once its life is over, only its whole cost is accepted.
  if not life.is_over(starts[1]) {
    asset.depreciated += max(-asset.depreciated, min(slip, asset.cost - asset.depreciated))
  }

  for start in starts[1..] { asset = life.carry(asset, start) }
  expect asset.depreciated == asset.cost
}

test "an asset that's sold has its earlier depreciation checked too" {
  sale = Disposal { month: month(2024, 7), proceeds: 0 }
  sold = Asset { ..machine(800_000_000, month(2021, 1)), disposal: sale }
  expect one_year(sold, month(2024, 1)) fails OffSchedule { scheduled, .. }
    and scheduled == 600_000_000
}

test "a schedule can begin before the calendar does, and run to its end" {
  oldest = Asset { ..machine(120_000_000, month(0, 1)), class: "ancient" }
  expect one_year(oldest, month(0, 8)) fails OffSchedule { scheduled, .. } and scheduled == 7_000
  expect one_year(Asset { ..oldest, depreciated: 119_982_000 }, month(9998, 7)).depreciation
    == 18_000
}
