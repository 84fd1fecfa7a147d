// What the command has to print, for the tests that share a message.
import server/scenarios { CommandResult }
import ../fixtures { written_header }

pub const no_problems =
  "Checked from 2027-01-08 on, with calls of 60,1-3600 s and 7 days of notice.\n" + "No problems.\n"

pub fn first_price_warning(sheet: Str, prefixes: Str) -> Text {
  "ratecheck: notice wasn't checked for {prefixes} with no earlier price in {sheet}. "
    + "Add the rows that are in force, if there are any.\n"
}

pub fn undated_warning(sheet: Str, rows: Str, line: Int) -> Text {
  "ratecheck: {sheet} has {rows} whose notice couldn't be checked, starting at line {line}. "
    + "Fill in the announced column.\n"
}

pub fn unmatched_warning(sheet: Str) -> Text {
  "ratecheck: {sheet} has no row for any number that you sell and route to it. "
    + "Check how its prefixes are written.\n"
}

pub fn quotes_warning(sheet: Str, cells: Str, line: Int) -> Text {
  "ratecheck: {sheet} has {cells} of several lines, starting at line {line}. "
    + "Check that no row is hidden between quotes.\n"
}

pub fn refusal(messages: [Text]) -> CommandResult {
  CommandResult { exit_code: 2, stderr: messages.map(message => "ratecheck: {message}\n").join("") }
}

pub fn unsettled(first_row: Str) -> Text {
  "{first_row}: can't reprice until this conflict is settled"
}

pub fn too_many_decimals(line: Int) -> Text {
  "customer.csv:{line}: can't reprice, since this rate has more decimals than --decimals allows"
}

pub fn repriced(rows: Str, summary: Str, exit_code: u8) -> CommandResult {
  CommandResult {
    exit_code,
    stdout: "{written_header}{rows}\n",
    stderr: "ratecheck: repriced from {summary} left.\n",
  }
}
