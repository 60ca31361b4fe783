// Credits tax that was paid in advance (Articles 28, 28A and 29 of the Income Tax Law).
import csv
import json { Json }
import time { Year }
import ./money { Amount, Rupiah, TooLarge }
import ./rule_table { NoRule, RuleTable }

// Its kind names a row of the prepayments table.
pub data Prepayment { kind: Text, amount: Amount }
pub Prepayment is Json

pub type Creditability = refundable | non_refundable | not_creditable

pub data PrepaymentRule { credit: Creditability, lowers_instalment: Bool = false, basis: Text }
pub PrepaymentRule is csv.Csv

pub data Credit { prepayment: Prepayment, credit: Creditability, credited: Amount, basis: Text }
pub Credit is Json

pub data Settlement { credits: List<Credit>, due: Amount, overpaid: Amount }
pub Settlement is Json

// Credits that can't be refunded are set against the tax first, wherever they are in the list.
pub fn settle(
  tax: Amount,
  prepayments: [Prepayment],
  rules: RuleTable<PrepaymentRule>,
  year: Year,
) -> Settlement {
  claim if succeeds { is_fair_settlement(result, tax, prepayments) }
  claim if succeeds {
    result.credits.all(line => follows_its_rule(line, rules, year))
  }

  claim if succeeds { wastes_no_credit(result.credits, tax) }
  claim (fails NoRule) == not have_rules(prepayments, rules, year)
  claim if gross(prepayments) <= money.safe_total { never fails TooLarge }
  claim if succeeds { total_fits(result.credits) }

  var uncovered = tax, credits = List<Credit>()
  for at, prepayment in prepayments {
    invariant credits.size == at and every i in 0..at {
      credits[i].prepayment == prepayments[i] and is_fair_credit(credits[i])
    }

    invariant credited_total(credits) - refundable_total(credits) + uncovered == tax
    invariant credits.all(line => follows_its_rule(line, rules, year))
    invariant uncovered == max(tax - non_refundable_total(credits), 0)
    invariant wastes_no_credit(credits, tax)
    invariant 0 <= credited_total(credits) <= gross(prepayments[..at])

    rule = rules.in_force(prepayment.kind, year)
    credited: Amount = match rule.credit {
      :refundable => prepayment.amount
      :non_refundable => min(prepayment.amount, uncovered)
      :not_creditable => 0
    }

    if rule.credit is :non_refundable { uncovered -= credited }
    credits.push(Credit { prepayment, credit: rule.credit, credited, basis: rule.basis })
  }

  balance = tax - money.total(credits, line => line.credited)
  Settlement { credits, due: max(balance, 0), overpaid: max(-balance, 0) }
}

// Adds up what was credited for the prepayments that lower next year's instalments.
pub fn lowering_instalments(
  credits: [Credit],
  rules: RuleTable<PrepaymentRule>,
  year: Year,
) -> Amount {
  claim if succeeds { result == lowering_total(credits, rules, year) }
  claim if total_fits(credits) { succeeds }

  money.total(credits, line => {
    counts = rules.find(line.prepayment.kind, year)?.lowers_instalment == true
    if counts { line.credited } else { 0 }
  })
}

pub spec fn credited_total(credits: [Credit]) -> Rupiah { credits.sum(line => line.credited) }

// The credits can be added up in one Rupiah, as the instalments and the return need them to be.
pub spec fn total_fits(credits: [Credit]) -> Bool {
  credited_total(credits).units <= Int.max_value()
}

pub spec fn lowering_total(
  credits: [Credit],
  rules: RuleTable<PrepaymentRule>,
  year: Year,
) -> Rupiah {
  credits
    .filter(line => rules.find(line.prepayment.kind, year) is some(rule) and rule.lowers_instalment)
    .sum(line => line.credited)
}

// Each prepayment is credited once, and only a refundable one can come back as an overpayment.
// Nobody is asked for tax that their creditable prepayments cover.
pub spec fn is_fair_settlement(
  settlement: Settlement,
  tax: Rupiah,
  prepayments: [Prepayment],
) -> Bool {
  credits = settlement.credits
  credits.map(line => line.prepayment) == prepayments
    and credits.all(line => is_fair_credit(line))
    and settlement.due - settlement.overpaid == tax - credited_total(credits)
    and (settlement.due == 0 or settlement.overpaid == 0)
    and settlement.overpaid <= refundable_total(credits)
    and settlement.due == max(tax - refundable_total(credits) - non_refundable_total(credits), 0)
}

pub spec fn is_fair_credit(line: Credit) -> Bool {
  match line.credit {
    :refundable => line.credited == line.prepayment.amount
    :non_refundable => line.credited <= line.prepayment.amount
    :not_creditable => line.credited == 0
  }
}

pub spec fn gross(prepayments: [Prepayment]) -> Rupiah {
  prepayments.sum(prepayment => prepayment.amount)
}

pub spec fn have_rules(
  prepayments: [Prepayment],
  rules: RuleTable<PrepaymentRule>,
  year: Year,
) -> Bool {
  prepayments.all(prepayment => rules.find(prepayment.kind, year) is not none)
}

pub spec fn follows_its_rule(line: Credit, rules: RuleTable<PrepaymentRule>, year: Year) -> Bool {
  rules.find(line.prepayment.kind, year) is some(rule)
    and line.credit == rule.credit
    and line.basis == rule.basis
}

// A non-refundable prepayment loses only what's over the tax that those listed before it leave.
pub spec fn wastes_no_credit(credits: [Credit], tax: Rupiah) -> Bool {
  every at, line in credits {
    if line.credit is :non_refundable {
      line.credited
        == min(line.prepayment.amount, max(tax - non_refundable_total(credits[..at]), 0))
    }
  }
}

spec fn non_refundable_total(credits: [Credit]) -> Rupiah {
  credits.sum(line => if line.credit is :non_refundable { line.prepayment.amount } else { 0 })
}

pub spec fn refundable_total(credits: [Credit]) -> Rupiah {
  credits.sum(line => if line.credit is :refundable { line.prepayment.amount } else { 0 })
}
