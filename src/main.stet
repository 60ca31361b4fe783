// The command that drives the library. It reads the files, and prints the result.
import cli
import company_tax { Assessment, Books, Rules }
import io
import json
import system
import ./report

// Works out a company's income tax for one year.
data Options {
  rules: cli.File,           // the folder that has the five tables
  books: cli.FileOrDash,     // the year's books, in JSON
  output: Output = :report,  // what to print
}

Options is cli.Cli { rules as "RULES", books as "BOOKS", output as "--print" }

type Output = report | json | next_year | return_figures
Output is cli.Cli { return_figures as "return" }

fn assess_files(options: Options) -> Assessment {
  folder = options.rules.path()
  rules = Rules.read(title => io.read_text("{folder}/{title}.csv"))
  books = Books.read(io.reader_or_stdin(options.books.path()).read_all())
  books.assess(rules)
}

fn render(assessment: Assessment, output: Output) -> Text {
  match output {
    :report => report.render(assessment)
    :json => json.pretty(json.encode(assessment)) + "\n"
    :next_year => json.pretty(json.encode(assessment.next_year)) + "\n"
    :return_figures => json.pretty(json.encode(assessment.return_figures())) + "\n"
  }
}

fn report_error(exit_code: u8, message: Str) -> u8 {
  io.report(exit_code, "company-tax: {system.unquoted_line(message)}")
}

fn main() -> u8 {
  options = cli.read<Options>("company-tax") catch e { return cli.report(e) }
  printed = render(assess_files(options), options.output) catch e {
    return match e {
      io.Error(reason) => report_error(2, "{reason}")
      json.Error(reason) => report_error(1, "the books: {reason}")
      else => report_error(1, "{e}")
    }
  }

  io.write_stdout(printed) catch e { return report_error(3, "the output is incomplete: {e}") }

  0
}
