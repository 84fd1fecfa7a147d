// Runs the real command on a simulated machine. Every test of the whole command sets up its sheets
// here.
import server/scenarios { CommandResult, run_command, write_file }
import ../main
import ../model { World }
import ../worlds { date_text, rate_rows, route_rows }

pub const header = "prefix,rate,increment,effective\n"
pub const dated_header = "prefix,rate,increment,effective,announced\n"
pub const routes_header = "prefix,suppliers,effective\n"
pub const all_to_alpha = routes_header + "*,alpha,2026-01-01"

// The text of each file. As they stand, these sheets have no problems.
pub data Sheets {
  customer: Text = header + "44,0.02,60/60,1990-01-01\n",
  alpha: Text = header + "44,0.01,60/60,1990-01-01\n",
  beta: Text? = none,
  routes: Text = routes_header + "4,alpha,1990-01-01\n",
  alpha_path: Text = "in/alpha.csv",
}

// Sheets with these rows, of which the first is line 2, and with every number routed. Their prices
// are so far apart that a test can change either without making a loss.
pub fn Sheets.of_rows(
  customer: [Str] = ["44,0.90,60/60,2026-01-01,"],
  alpha: [Str] = ["*,0.001,1/1,2026-01-01,"],
) -> Sheets {
  Sheets {
    customer: dated_header + customer.join("\n"),
    alpha: dated_header + alpha.join("\n"),
    routes: all_to_alpha,
  }
}

// The usual sheets, but for the one at this path.
pub fn Sheets.with_file(path: Str, text: Str) -> Sheets {
  match path {
    "customer.csv" => Sheets { customer: text }
    "in/alpha.csv" => Sheets { alpha: text }
    "routes.csv" => Sheets { routes: text }
    else => panic("it's one of the usual sheets")
  }
}

pub fn Sheets.of_world(world: World) -> Sheets {
  Sheets {
    customer: dated_header + rate_rows(world.customer),
    alpha: dated_header + rate_rows(world.alpha),
    beta: dated_header + rate_rows(world.beta),
    routes: routes_header + route_rows(world.routes),
    alpha_path: "alpha.csv",
  }
}

// The options that give a world's day, calls and notice.
pub fn world_options(world: World) -> Text {
  "--date {date_text(world.today)} --lengths 1-{model.longest_call} "
    + "--notice-days {world.notice_days}"
    + if world.cuts_need_notice { " --cuts-need-notice" } else { "" }
}

// The part of the command line that names the files.
pub fn Sheets.arguments(self) -> Text {
  beta = if @beta is none { "" } else { " beta.csv" }
  "customer.csv {@alpha_path}{beta} --routes routes.csv"
}

// Runs a scene on a new machine that has these sheets.
pub fn Sheets.on_a_machine(self, scene: fn()) {
  scenarios.run(main.main, autostart: false, () => {
    write_file("customer.csv", @customer)
    write_file(@alpha_path, @alpha)
    if @beta is some(text) { write_file("beta.csv", text) }
    write_file("routes.csv", @routes)
    scene()
  })
}

pub fn Sheets.run(self, options: Str) -> CommandResult {
  var result = CommandResult {}
  @on_a_machine(() => { result = run_command("{@arguments()} {options}".trim()) })
  result
}

// Runs the command with 2027-01-08 as the day of the check.
pub fn Sheets.check(self, options: Str = "") -> CommandResult {
  @run("--date 2027-01-08 {options}")
}
