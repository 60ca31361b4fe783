// For the tests of a program that uses the library: each sample table's file name and contents.
pub const sample_rule_files = embed "sample_rules/"
