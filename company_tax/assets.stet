// Tax depreciation, and gains and losses on disposal (Article 11 of the Income Tax Law).
import csv
import json { Json }
import time { YearMonth }
import ./adjustment { Adjustment }
import ./irregular_item { IrregularItem }
import ./money { Amount, Percent, Rupiah }
import ./rule_table { RuleTable }

pub type Method = straight_line | declining_balance

pub data Disposal { month: YearMonth, proceeds: Amount }

pub data Asset {
  id: Text,
  class: Text,  // A row of the assets table.
  method: Method,
  in_service: YearMonth,  // The first month that's depreciated.
  cost: Amount,
  // The tax depreciation of all earlier years. It has no default, since an old asset that was taken
  // for a new one would be depreciated twice.
  depreciated: Amount,
  is_depreciated_confirmed: Bool = false,  // Earlier returns claimed that, whatever the rule gives.
  disposal: Disposal? = none,
} where depreciated <= cost, "is depreciated by more than its cost"

pub Asset is Json { omits_defaults = true }

pub type LifeYears = Int where 1 <= it <= 9999

pub data AssetRule {
  life_years: LifeYears,
  straight_line_percent: Percent?,  // A blank rate means that the class can't use that method.
  declining_balance_percent: Percent?,
  is_disposal_taxed_separately: Bool,
  basis: Text,
}

pub AssetRule is csv.Csv

// What happened to one asset in the tax year.
pub data AssetYear {
  asset: Asset,  // As it was when the year began.
  depreciation: Amount,
  value_left: Amount,  // Its tax value when the year ended, or when it was disposed of.
  taxed_gain: Rupiah,  // On its disposal. A loss is negative.
  basis: Text,
} where depreciation <= asset.cost - asset.depreciated

pub AssetYear is Json

pub table AssetFault      | message: Str {
  listed_twice            | "is listed twice"
  method_not_allowed      | "has a method that its class doesn't allow"
  not_yet_in_service      | "goes into service after this tax year"
  depreciated_too_early   | "is new this year, so it can't have earlier depreciation"
  outlived                | "was past its useful life before this year, but isn't fully depreciated"
  disposal_outside_year   | "has a disposal outside this tax year"
  disposal_before_service | "has a disposal before it went into service"
}

pub data BadAsset { id: Text, fault: AssetFault }

BadAsset is Shown {
  fn text(self) -> Text { "asset \"{@id}\" {@fault.message}" }
}

// How far earlier depreciation may be from its scheduled figure, since returns round differently.
const tolerance = Rupiah(1_000)

// An asset's earlier depreciation isn't confirmed, and is too far from what its rule gives.
pub data OffSchedule { id: Text, scheduled: Amount }

OffSchedule is Shown {
  fn text(self) -> Text {
    limit = tolerance.text().without_trailing_zeros().with_commas()
    "asset \"{@id}\" has earlier depreciation that's more than {limit} rupiah from its scheduled "
      + "figure of {@scheduled.text().with_commas()}. Correct it, or set is_depreciated_confirmed"
  }
}

// Depreciates each asset for the twelve months that begin with `start`.
pub fn depreciate_all(
  assets: [Asset],
  rules: RuleTable<AssetRule>,
  start: YearMonth,
) -> List<AssetYear> {
  claim if succeeds {
    result.size == assets.size and every at in 0..assets.size {
      result[at].asset == assets[at] and stays_within_cost(result[at])
    }
  }

  claim if succeeds { result.all(year => follows_its_own_rule(year, rules, start)) }
  claim succeeds == is_valid_register(assets, rules, start)
  claim if succeeds {
    -gross(assets) <= result.sum(year => year.taxed_gain - year.depreciation) <= gross(assets)
  }

  claim if succeeds {
    -gross(assets) <= result.sum(year => year.taxed_gain) <= gross(assets)
  }

  var ids = Set<Str>(), years = List<AssetYear>()
  for at, asset in assets {
    invariant every id in ids {
      any i in 0..at { assets[i].id == id }
    }

    invariant every i in 0..at { ids.has(assets[i].id) }

    if ids.has(asset.id) { fail BadAsset { id: asset.id, fault: :listed_twice } }
    ids.add(asset.id)

    rule = rules.in_force(asset.class, asset.in_service.year)
    year = depreciate(asset, rule, start) catch AssetFault(fault) {
      fail BadAsset { id: asset.id, fault }
    }

    years.push(year)
  }

  years
}

pub spec fn gross(assets: [Asset]) -> Rupiah {
  assets.sum(asset => asset.cost + if asset.disposal is some(sale) { sale.proceeds } else { 0 })
}

pub spec fn is_valid_register(
  assets: [Asset],
  rules: RuleTable<AssetRule>,
  start: YearMonth,
) -> Bool {
  assets.all(
    asset => rules.find(asset.class, asset.in_service.year) is some(rule)
      and is_valid(asset, rule, start)
  ) and assets.all_distinct(asset => asset.id)
}

spec fn is_valid(asset: Asset, rule: AssetRule, start: YearMonth) -> Bool {
  // Months are numbered from 0, which is the tax year's first.
  first = start.months_until(asset.in_service)
  first < 12
    and percent_for(asset.method, rule) is not none
    and (if first >= 0 { asset.depreciated == 0 })
    and (if first + rule.life_years * 12 <= 0 { asset.depreciated == asset.cost })
    and (if asset.disposal is some(sale) { max(first, 0) <= start.months_until(sale.month) < 12 })
    and (asset.is_depreciated_confirmed or is_near_schedule(asset, rule, start))
}

// The cost is split between earlier depreciation, this year's and the value that's left, none of
// which is negative, and a disposal deducts no more than that value.
pub spec fn stays_within_cost(year: AssetYear) -> Bool {
  year.asset.depreciated + year.depreciation + year.value_left == year.asset.cost
    and year.depreciation >= 0
    and year.value_left >= 0
    and -year.taxed_gain <= (if year.asset.disposal is none { 0 } else { year.value_left })
}

// An asset keeps the rule of the calendar year in which it went into service.
pub spec fn follows_its_own_rule(
  year: AssetYear,
  rules: RuleTable<AssetRule>,
  start: YearMonth,
) -> Bool {
  rules.find(year.asset.class, year.asset.in_service.year) is some(rule)
    and follows_rule(year, rule, start)
}

spec fn follows_rule(year: AssetYear, rule: AssetRule, start: YearMonth) -> Bool {
  gain = if year.asset.disposal is some(sale) { sale.proceeds - year.value_left } else { 0 }
  year.depreciation == depreciation_of(year.asset, rule, start)
    and year.taxed_gain == (if rule.is_disposal_taxed_separately { 0 } else { gain })
    and year.basis == rule.basis
}

spec fn depreciation_of(asset: Asset, rule: AssetRule, start: YearMonth) -> Rupiah {
  first = start.months_until(asset.in_service)
  end = if asset.disposal is some(sale) { start.months_until(sale.month) } else { 12 }
  depreciation_from(asset.cost - asset.depreciated, asset.cost, asset.method, rule, first, end)
}

// Months are numbered from 0, which is the year's first. The asset is held from `first` until
// `end`.
spec fn depreciation_from(
  value: Rupiah,
  cost: Amount,
  method: Method,
  rule: AssetRule,
  first: Int,
  end: Int,
) -> Rupiah {
  if first + rule.life_years * 12 <= end { return value }

  base = if method is :straight_line { cost } else { value }
  percent = percent_for(method, rule) else return 0
  min(value, yearly_share(base, percent, end - max(first, 0)))
}

// What's carried into a book year that begins when the asset is `age` months old, if it was
// assessed in every book year from its first.
spec fn scheduled_at(age: Int, cost: Amount, method: Method, rule: AssetRule) -> Rupiah {
  claim result <= cost

  if age <= 0 { return 0 }
  earlier = scheduled_at(age - 12, cost, method, rule)
  earlier + depreciation_from(cost - earlier, cost, method, rule, 12 - age, 12)
}

pub spec fn is_near_schedule(asset: Asset, rule: AssetRule, start: YearMonth) -> Bool {
  scheduled = scheduled_at(asset.in_service.months_until(start), asset.cost, asset.method, rule)
  -1_000 <= asset.depreciated - scheduled <= 1_000
}

spec fn yearly_share(base: Rupiah, percent: Percent, months: Int) -> Rupiah {
  opaque
  money.nearest_sen(base.units * percent.units * months, 12 * 1_000_000)
}

spec fn percent_for(method: Method, rule: AssetRule) -> Percent? {
  match method {
    :straight_line => rule.straight_line_percent
    :declining_balance => rule.declining_balance_percent
  }
}

fn depreciate(asset: Asset, rule: AssetRule, start: YearMonth) -> AssetYear
    fails AssetFault | OffSchedule {
  claim if succeeds { result.asset == asset and stays_within_cost(result) }
  claim if succeeds { follows_rule(result, rule, start) }
  claim succeeds == is_valid(asset, rule, start)

  // Ages are in months. An asset that goes into service during the year starts at a negative age.
  life = rule.life_years * 12
  opening_age = asset.in_service.months_until(start)
  closing_age = asset.closing_age(start)
  opening_value = asset.cost - asset.depreciated
  if opening_age <= -12 { fail :not_yet_in_service }
  if closing_age < 0 { fail :disposal_before_service }
  if opening_age <= 0 and asset.depreciated > 0 { fail :depreciated_too_early }
  if opening_age >= life and opening_value > 0 { fail :outlived }

  depreciation = asset.depreciation_between(opening_age, closing_age, opening_value, rule)
  if not asset.is_depreciated_confirmed {
    scheduled = asset.scheduled_figure(opening_age, rule)
    if not (-tolerance <= asset.depreciated - scheduled <= tolerance) {
      fail OffSchedule { id: asset.id, scheduled }
    }
  }

  value_left = opening_value - depreciation
  taxed_gain = if asset.disposal is some(disposal) and not rule.is_disposal_taxed_separately {
    disposal.proceeds - value_left
  } else {
    0
  }

  AssetYear { asset, depreciation, value_left, taxed_gain, basis: rule.basis }
}

// Returns the depreciation of one book year, which it begins and ends at these ages.
fn Asset.depreciation_between(
  self,
  opening_age: Int,
  closing_age: Int,
  opening_value: Amount,
  rule: AssetRule,
) -> Amount fails AssetFault {
  require max(opening_age, 0) <= closing_age <= opening_age + 12

  (base, rate) = match @method {
    :straight_line => (@cost, rule.straight_line_percent)
    :declining_balance => (opening_value, rule.declining_balance_percent)
  }

  yearly_percent = rate else fail :method_not_allowed

  // Whatever is left is written off in the year that the useful life ends.
  if closing_age >= rule.life_years * 12 { return opening_value }
  min(for_months(base, yearly_percent, closing_age - max(opening_age, 0)), opening_value)
}

// Returns the depreciation of all the book years before the one that it begins at this age.
fn Asset.scheduled_figure(self, opening_age: Int, rule: AssetRule) -> Amount fails AssetFault {
  claim if succeeds { result == scheduled_at(opening_age, @cost, @method, rule) }
  claim if percent_for(@method, rule) is not none { succeeds }

  if opening_age <= 0 { return 0 }
  if opening_age >= rule.life_years * 12 { return @cost }

  // It began its first book year at an age from -11 to 0.
  var age = (opening_age - 1) % 12 - 11, value: Amount = @cost
  while age < opening_age {
    invariant age <= opening_age and (opening_age - age) % 12 == 0
    invariant @cost - value == scheduled_at(age, @cost, @method, rule)

    value -= @depreciation_between(age, age + 12, value, rule)
    age += 12
  }

  @cost - value
}

// Returns its age in months when the year ends, or when the month of its disposal begins.
fn Asset.closing_age(self, start: YearMonth) -> Int fails AssetFault {
  disposal = @disposal else return @in_service.months_until(start) + 12
  if not (0 <= start.months_until(disposal.month) < 12) { fail :disposal_outside_year }
  @in_service.months_until(disposal.month)
}

// Applies a yearly rate for part of a year, and rounds once, to the nearest sen.
fn for_months(base: Amount, yearly_percent: Percent, months: Int) -> Amount {
  require 0 <= months <= 12
  claim result == yearly_share(base, yearly_percent, months)

  base.mul_div(yearly_percent.units * months, Percent(100).units * 12, :half_up) else never
}

pub fn adjustments(years: [AssetYear]) -> List<Adjustment> {
  claim result.all(line => line.kind is :tax_depreciation | :tax_disposal)
  claim adjustment.total_of(result, :tax_depreciation) == -years.sum(year => year.depreciation)
  claim adjustment.total_of(result, :tax_disposal) == years.sum(year => year.taxed_gain)
  claim result.sum(line => line.amount) == years.sum(year => year.taxed_gain - year.depreciation)

  var lines = List<Adjustment>()
  for year in years {
    lines += adjustment.unless_zero(
      :tax_depreciation,
      -year.depreciation,
      year.asset.id,
      year.basis,
    )
    lines += adjustment.unless_zero(:tax_disposal, year.taxed_gain, year.asset.id, year.basis)
  }

  lines
}

// A taxed gain or loss on a disposal is always irregular.
pub fn irregular_items(years: [AssetYear]) -> List<IrregularItem> {
  claim result == irregular_items_of(years)
  claim result.sum(item => item.amount) == years.sum(year => year.taxed_gain)

  years.flat_map(year => irregular_item.unless_zero(year.asset.id, year.taxed_gain))
}

pub spec fn irregular_items_of(years: [AssetYear]) -> [IrregularItem] {
  years
    .filter(year => year.taxed_gain != 0)
    .map(year => IrregularItem { subject: year.asset.id, amount: year.taxed_gain })
}

// Returns the asset as next year begins, or none if it was disposed of.
pub fn AssetYear.carried_forward(self) -> Asset? {
  claim (result is none) == (@asset.disposal is not none)
  claim if result is some(next) {
    next.depreciated == @asset.depreciated + @depreciation
      and Asset { ..next, depreciated: @asset.depreciated } == @asset
  }

  if @asset.disposal is not none { return none }
  Asset { ..@asset, depreciated: @asset.depreciated + @depreciation }
}

pub proof fn carried_register_is_valid(
  years: [AssetYear],
  assets: [Asset],
  rules: RuleTable<AssetRule>,
  start: YearMonth,
  next_start: YearMonth,
) {
  require is_valid_register(assets, rules, start), years.map(year => year.asset) == assets
  require years.all(year => follows_its_own_rule(year, rules, start))
  require start.months_until(next_start) == 12
  claim is_valid_register(years.filter_map(year => year.carried_forward()), rules, next_start)

  carried_ids_are_distinct(years)
  prove every year in years {
    if year.carried_forward() is some(next) {
      rules.find(next.class, next.in_service.year) is some(rule)
        and is_valid(next, rule, next_start)
    }
  } by {
    if rules.find(year.asset.class, year.asset.in_service.year) is some(rule) {
      carried_asset_is_valid(year, rule, start, next_start)
    }
  }
}

proof fn carried_asset_is_valid(
  year: AssetYear,
  rule: AssetRule,
  start: YearMonth,
  next_start: YearMonth,
) {
  require is_valid(year.asset, rule, start), follows_rule(year, rule, start)
  require start.months_until(next_start) == 12
  claim if year.carried_forward() is some(next) { is_valid(next, rule, next_start) }

  asset = year.asset
  age = asset.in_service.months_until(start)
  given = asset.cost - asset.depreciated
  scheduled = asset.cost - scheduled_at(age, asset.cost, asset.method, rule)
  prove asset.in_service.months_until(next_start) == age + 12
  a_year_never_widens_a_gap(
    min(given, scheduled),
    max(given, scheduled),
    asset.cost,
    asset.method,
    rule,
    -age,
  )
}

// Two values of one asset are no further apart after a year, even by a sen of rounding. That's why
// a figure that's within the tolerance stays within it.
proof fn a_year_never_widens_a_gap(
  low: Rupiah,
  high: Rupiah,
  cost: Amount,
  method: Method,
  rule: AssetRule,
  first: Int,
) {
  require 0 <= low <= high, first < 12
  claim 0
    <= depreciation_from(high, cost, method, rule, first, 12)
      - depreciation_from(low, cost, method, rule, first, 12)
    <= high - low

  if percent_for(method, rule) is some(percent) {
    months = 12 - max(first, 0)
    shares_are_no_further_apart(low, high, percent, months)
  }
}

proof fn shares_are_no_further_apart(low: Rupiah, high: Rupiah, percent: Percent, months: Int) {
  require 0 <= low <= high, 0 <= months <= 12
  claim 0 <= yearly_share(high, percent, months) - yearly_share(low, percent, months) <= high - low

  rate = percent.units * months
  prove 0 <= rate <= 12 * 1_000_000
  mul_nonnegative(low.units, rate)
  mul_monotonic(low.units, high.units, rate)
  mul_monotonic(rate, 12 * 1_000_000, high.units - low.units)
}

proof fn carried_ids_are_distinct(years: [AssetYear]) {
  require years.all_distinct(year => year.asset.id)
  claim years.filter_map(year => year.carried_forward()).all_distinct(asset => asset.id)

  if years.last() is some(last) {
    earlier = years[..years.size - 1]
    carried_ids_are_distinct(earlier)
    prove earlier.filter_map(year => year.carried_forward()).all(asset => asset.id != last.asset.id)
  }
}
