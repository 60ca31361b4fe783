// A small table, with only a percentage, for the tests of what all tables have in common.
import csv
import ./money { Percent }
import ./rule_table { RuleTable }
import ./table_csv { read_table }

pub data Levy { percent: Percent }
pub Levy is csv.Csv

pub fn read_levies(text: Str) -> RuleTable<Levy> { read_table<Levy>("levies", text).rules }

pub fn refusal(text: Str) -> Text {
  _ = read_levies(text) catch e { return "{e}" }
  "accepted"
}
