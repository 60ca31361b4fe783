// Bridges an Indonesian company's accounting profit to the income tax that it owes.
//
//     rules = company_tax.Rules.read(title => io.read_text("{folder}/{title}.csv"))
//     books = company_tax.Books.read(io.read("books.json"))
//     assessment = books.assess(rules)

pub module

must only panic explicitly

import ./accounts
import ./adjustment
import ./assessment
import ./assets
import ./instalments
import ./irregular_item
import ./losses
import ./money
import ./prepayments
import ./rates
import ./return_figures
import ./rule_table
import ./rules

pub type Rupiah = money.Rupiah
pub type Amount = money.Amount
pub type Percentage = money.Percentage
pub type Percent = money.Percent

// What goes in.
pub type Rules = rules.Rules
pub type Books = assessment.Books
pub type Account = accounts.Account
pub type Asset = assets.Asset
pub type Method = assets.Method
pub type Disposal = assets.Disposal
pub type Loss = losses.Loss
pub type Prepayment = prepayments.Prepayment

// What comes out.
pub type Assessment = assessment.Assessment
pub type Adjustment = adjustment.Adjustment
pub type AdjustmentKind = adjustment.AdjustmentKind
pub type AssetYear = assets.AssetYear
pub type LossYear = losses.LossYear
pub type Charge = rates.Charge
pub type Settlement = prepayments.Settlement
pub type Credit = prepayments.Credit
pub type Creditability = prepayments.Creditability
pub type Instalments = instalments.Instalments
pub type Instalment = instalments.Instalment
pub type NoInstalments = instalments.NoInstalments
pub type IrregularItem = irregular_item.IrregularItem
pub type ReturnFigures = return_figures.ReturnFigures
pub type ReturnAdjustment = return_figures.ReturnAdjustment

// The failures. Each prints as a sentence for the user.
pub type BadTable = rule_table.BadTable
pub type NoRule = rule_table.NoRule
pub type BadAsset = assets.BadAsset
pub type AssetFault = assets.AssetFault
pub type OffSchedule = assets.OffSchedule
pub type MissingDisposal = accounts.MissingDisposal
pub type BadLoss = losses.BadLoss
pub type LossFault = losses.LossFault
pub type FiledTooEarly = instalments.FiledTooEarly
pub type TooLarge = money.TooLarge
pub type YearOutOfRange = assessment.YearOutOfRange
