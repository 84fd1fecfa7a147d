// The five warnings, which say what the check had to pass over. None changes the exit code. The
// searches behind them are in warnings/, but for the conflicts, which the check finds.
import time { Date }
import ./carrier { Carrier }
import ./findings { Settings }
import ./notice { NoticeRule }
import ./sheet { Sheet }
import ./tariff { Tariff }
import ./warnings/first_prices
import ./warnings/multiline { MultilineCells }
import ./warnings/undated
import ./warnings/unmatched

// A rate sheet, with the rule of notice that applies to it.
type RuledSheet { rates: read Sheet<Tariff>, rule: NoticeRule }

// The warnings about these sheets, in the order that they're printed.
pub fn messages(
  carrier: Carrier,
  multiline_cells: [MultilineCells],
  settings: Settings,
) -> List<Text> {
  sheets = ruled_sheets(carrier, settings)
  var found = sheets.filter_map(each => of_first_prices(each, settings.today))
  found.append(sheets.filter_map(each => of_undated_rows(each, settings)))
  if of_settled_conflicts(carrier, settings.today) is some(message) { found.push(message) }
  found.append(of_unmatched_suppliers(carrier, settings.today))
  found.append(multiline_cells.filter_map(of_multiline_cells))
  found
}

fn ruled_sheets(carrier: Carrier, settings: Settings) -> List<RuledSheet> {
  var sheets = List<RuledSheet>()
  sheets.push(RuledSheet { rates: carrier.customer, rule: settings.customer_notice() })
  for _, rates in carrier.suppliers { sheets.push(RuledSheet { rates, rule: settings.notice }) }
  sheets
}

fn of_first_prices(ruled: RuledSheet, today: Date) -> Text? {
  count = first_prices.unchecked_prefixes(ruled.rates, ruled.rule, today).size
  if count == 0 { return none }
  "notice wasn't checked for {count.with_noun("prefix", "prefixes")} with no earlier price in "
    + "{ruled.rates.name}. Add the rows that are in force, if there are any."
}

fn of_undated_rows(ruled: RuledSheet, settings: Settings) -> Text? {
  lines = undated.unchecked_lines(ruled.rates, ruled.rule, settings)
  first = try lines.keys().min()
  "{ruled.rates.name} has {lines.size.with_noun("undated row")} whose notice couldn't be checked, "
    + "starting at line {first}. Fill in the announced column."
}

// A rise is measured from the last of a conflict's rows, so even one that's settled can hide a
// rise.
fn of_settled_conflicts(carrier: Carrier, today: Date) -> Text? {
  settled = findings.settled_conflicts(carrier, today)
  earliest = try settled.map(finding => finding.spell.begins).min()
  "left out {settled.size.with_noun("conflict", "conflicts")} that later rows have settled. "
    + "An old price may come from one, and --date {earliest} shows them all."
}

fn of_unmatched_suppliers(carrier: Carrier, today: Date) -> List<Text> {
  unmatched.suppliers(carrier, today).map(supplier => {
    "{carrier.supplier_sheet(supplier).name} has no row for any number that you sell and route to "
      + "it. Check how its prefixes are written."
  })
}

fn of_multiline_cells(cells: MultilineCells) -> Text? {
  first = try cells.lines.first()
  "{cells.sheet} has {cells.lines.size.with_noun("cell")} of several lines, starting at line "
    + "{first}. Check that no row is hidden between quotes."
}
