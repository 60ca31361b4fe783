// Lays an assessment out for a person to read.
import company_tax { Adjustment, Assessment, Asset, Instalments, Rupiah }
import unicode
import unicode/wrapping

// Every line is padded to the widest label, so a label that's wider than this is wrapped.
const label_width = 72

pub fn render(assessment: Assessment) -> Text {
  sections = [
    "Tax year {assessment.year}, in rupiah\n",
    lay_out(reconciliation(assessment) + payment(assessment), [:left, :right]),
    asset_schedule(assessment),
    loss_schedule(assessment),
    next_instalments(assessment),
  ]

  sections.filter(section => not section.is_empty()).join("\n")
}

fn figure(amount: Rupiah) -> Text { amount.text().with_commas() }

fn total_row(label: Str, amount: Rupiah) -> List<Text> { [label, figure(amount)] }

fn detail_row(label: Str, amount: Rupiah, basis: Str = "") -> List<Text> {
  if basis.is_empty() {
    total_row("  {label}", amount)
  } else {
    ["  {label}", figure(amount), basis]
  }
}

fn adjustment_row(line: Adjustment) -> List<Text> {
  subject = if line.subject.is_empty() { "" } else { ": {line.subject}" }
  detail_row("{line.kind.title}{subject}", line.amount, line.basis)
}

fn reconciliation(assessment: Assessment) -> List<List<Text>> {
  var rows: List<List<Text>> = [total_row("Accounting profit", assessment.accounting_profit)]
  for line in assessment.adjustments {
    if not line.kind.is_after_fiscal_profit { rows.push(adjustment_row(line)) }
  }

  rows.push(total_row("Fiscal profit", assessment.fiscal_profit))
  for line in assessment.adjustments {
    if line.kind.is_after_fiscal_profit { rows.push(adjustment_row(line)) }
  }

  rows.push(total_row("Taxable income", assessment.taxable_income))
  rows
}

fn payment(assessment: Assessment) -> List<List<Text>> {
  charge = assessment.charge
  percent = charge.percent.text().without_trailing_zeros()
  var rows: List<List<Text>> = [
    [],
    ["Tax at {percent}%", figure(charge.at_full_rate), charge.basis],
  ]
  if charge.relief > 0 {
    rows.push(detail_row("Relief on turnover of {figure(assessment.turnover)}", -charge.relief))
  }

  rounding = charge.tax - (charge.at_full_rate - charge.relief)
  if rounding != 0 { rows.push(detail_row("Rounding down", rounding)) }
  rows.push(total_row("Tax for the year", charge.tax))

  settlement = assessment.settlement
  for line in settlement.credits {
    unused = line.prepayment.amount - line.credited
    remark = if unused == 0 { "" } else { " ({figure(unused)} not credited)" }
    rows.push(detail_row("Prepaid: {line.prepayment.kind}{remark}", -line.credited, line.basis))
  }

  rows.push(total_row("Tax due", settlement.due))
  if settlement.overpaid > 0 { rows.push(total_row("Overpaid", settlement.overpaid)) }
  rows
}

fn asset_schedule(assessment: Assessment) -> Text {
  rows = assessment.assets.map(entry => {
    amounts = [entry.asset.cost, entry.asset.depreciated, entry.depreciation, entry.value_left]
    schedule_row(asset_label(entry.asset), amounts)
  })

  schedule(["Asset", "Cost", "Earlier years", "This year", "Tax value left"], rows)
}

fn asset_label(asset: Asset) -> Text {
  confirmed = if asset.is_depreciated_confirmed { " (earlier years confirmed)" } else { "" }
  disposed = if asset.disposal is none { "" } else { " (disposed of)" }
  "{asset.id}{confirmed}{disposed}"
}

fn loss_schedule(assessment: Assessment) -> Text {
  rows = assessment.losses.map(entry => {
    amounts = [entry.loss.amount, entry.used, entry.expired, entry.carried]
    schedule_row("{entry.loss.year}, {entry.loss.kind}, usable through {entry.last_year}", amounts)
  })

  schedule(["Loss", "Amount", "Used", "Expired", "Carried"], rows)
}

// Returns nothing if the tables have no columns for instalments.
fn next_instalments(assessment: Assessment) -> Text {
  year = assessment.next_year.year
  if assessment.why_no_instalments is some(reason) {
    return "No instalments were worked out for {year}, since {reason.message}.\n"
  }

  plan = assessment.instalments else return ""
  steps = projected_income(assessment.fiscal_profit, plan) + new_instalment(plan)
  months: List<List<Text>> = plan.months.map(entry => [
    "{entry.month}",
    entry.amount.map(amount => figure(amount)) else "not known",
  ])

  sections = [
    "Instalments for tax year {year}\n",
    lay_out(steps, [:left, :right]),
    schedule(["Month", "Instalment"], months),
  ]

  sections.join("\n")
}

fn row_unless_zero(label: Str, amount: Rupiah) -> List<List<Text>> {
  if amount == 0 { [] } else { [detail_row(label, amount)] }
}

fn projected_income(fiscal_profit: Rupiah, plan: Instalments) -> List<List<Text>> {
  var rows: List<List<Text>> = [total_row("This year's fiscal profit", fiscal_profit)]
  for item in plan.irregular {
    kind = if item.amount < 0 { "loss" } else { "gain" }
    rows.push(detail_row("Irregular {kind} left out: {item.subject}", -item.amount))
  }

  profit = max(plan.regular_profit, 0)
  rows.push(total_row("Regular profit", plan.regular_profit))
  rows += row_unless_zero("Raised to zero", profit - plan.regular_profit)
  rows += row_unless_zero("Losses carried into next year", -plan.losses)
  rows += row_unless_zero("Rounding down", plan.income - (profit - plan.losses))
  rows.push(total_row("Projected income", plan.income))
  rows
}

fn new_instalment(plan: Instalments) -> List<List<Text>> {
  var rows: List<List<Text>> = [
    [],
    total_row("Projected tax, on turnover of {figure(plan.turnover)}", plan.tax),
  ]

  rest = max(plan.tax - plan.credits, 0)
  rows += row_unless_zero("This year's credits that lower the instalment", -plan.credits)
  rows += row_unless_zero("Raised to zero", rest - (plan.tax - plan.credits))
  rows += row_unless_zero("Rounding down", plan.monthly * 12 - rest)
  rows.push(total_row("Twelve instalments", plan.monthly * 12))
  rows.push(total_row("New instalment", plan.monthly))
  rows
}

fn schedule_row(label: Str, amounts: [company_tax.Amount]) -> List<Text> {
  var row: List<Text> = [label]
  for amount in amounts { row.push(figure(amount)) }
  row
}

// Returns nothing if there are no rows.
fn schedule(headings: List<Text>, rows: List<List<Text>>) -> Text {
  if rows.is_empty() { return "" }
  lay_out([headings] + rows, [:left, :right, :right, :right, :right])
}

// Each row begins with its label, and the rest of a long label goes below the row's figures.
fn lay_out(take rows: List<List<Text>>, alignments: [unicode.Align]) -> Text {
  var lines = List<List<Text>>()
  for row in take rows {
    if row.first() is some(label) and width_of(label) > label_width {
      indent = if label.starts_with("  ") { "  " } else { "" }
      for at, piece in wrap(label) {
        lines.push(if at == 0 { ["{indent}{piece}"] + row[1..] } else { ["    {piece}"] })
      }
    } else {
      lines.push(row)
    }
  }

  unicode.format_table(lines, alignments)
}

// Breaks a label at its spaces, and inside any word that's too wide. There's at least one piece.
fn wrap(label: Str) -> List<Text> {
  var pieces = List<Text>()
  for line in wrapping.at_spaces(label, F64(label_width), word => F64(width_of(word))) {
    var piece = "", width = 0
    for char in line.chars {
      if width + char_width(char) > label_width {
        pieces.push(replace(edit piece, ""))
        width = 0
      }

      piece.push_char(char)
      width += char_width(char)
    }

    pieces.push(piece)
  }

  if pieces.is_empty() { [""] } else { pieces }
}

fn width_of(text: Str) -> Int { text.char_list().sum(char_width) }

// In screen columns. It's at least one, since a control character is printed as U+FFFD.
fn char_width(char: Char) -> Int { max(unicode.char_width(char), 1) }
