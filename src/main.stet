// coverage [--night DATE] [--since DATE] [--plan FILE]
//
// Merges a night's coverage from a regression farm. SCHEDULER_URL and RESULTS_URL say where the
// farm's servers are.
import cli
import io
import json
import system
import time
import zone
import ./collect { Collector }
import ./farm
import ./json_report
import ./nights { Night }
import ./plans { Plan }
import ./reports { Report }
import ./text_report

// Merges a night's coverage counts, and reports what was lost since the night before.
data Options {
  night: time.Date?,    // the date on which the night began (default: yesterday)
  since: time.Date?,    // the night to compare with (default: the one before)
  plan: cli.File?,      // a JSON file of weights and exemptions
  depth: Size = 2,      // show the scores of N levels of groups
  as_json: Bool,        // print JSON, with every point's merged count
  wait: Duration = 0s,  // wait this long for runs and uploads to finish
  cache: cli.File?,     // keep downloaded counts in this folder, and reuse them
  jobs: Positive = 8,   // make up to N calls at once
}

Options is cli.Cli {
  night as "--night DATE", since as "--since DATE", as_json as "--json", cache as "--cache FOLDER"
}

type Positive = Int where it >= 1, "must be at least 1"

table Exit       | code: u8 {
  nothing_lost   | 0
  something_lost | 1
  bad_usage      | 2
  incomplete     | 3
  no_report      | 4
}

data Failure { exit: Exit, message: Text }

fn bad_usage(message: Str) -> Failure { Failure { exit: :bad_usage, message } }
fn no_report(message: Str) -> Failure { Failure { exit: :no_report, message } }

fn day_before(date: time.Date) -> time.Date {
  date.plus_days(-1) else fail bad_usage("there's no night before {date}")
}

fn today() -> time.Date {
  local = zone.local(system.time_zone()) catch e { fail bad_usage("{e}") }
  local.to_local(Clock.now()).date
}

fn read_plan(file: cli.File) -> Plan {
  json.decode_strict<Plan>(io.read(file.path())) catch e {
    fail bad_usage("can't read the plan: {e}")
  }
}

fn collect_night(collector: Collector, date: time.Date, patience: Duration) -> Night {
  collector.night(date, patience) catch e {
    match e {
      farm.Unavailable(outage) => fail no_report(outage.message)
      io.Error(problem) => fail no_report("can't use the cache: {problem}")
    }
  }
}

fn run(options: Options) -> Exit {
  date = options.night else day_before(today())
  since = options.since else day_before(date)
  if since >= date { fail bad_usage("--since has to be before {date}") }
  plan = if options.plan is some(file) { read_plan(file) } else { Plan {} }
  servers = farm.from_settings() catch e { fail bad_usage("{e}") }

  collector = Collector {
    farm: servers,
    max_calls: options.jobs,
    cache_folder: options.cache?.path(),
  }

  now = collect_night(collector, date, options.wait)
  if now.runs.is_empty() { fail no_report("the scheduler has no runs for {date}") }
  before = collect_night(collector, since, 0s)

  report = Report.new(before, now, plan)
  output = if options.as_json {
    json_report.render(report)
  } else {
    text_report.render(report, options.depth)
  }

  io.write_stdout(output) catch e { fail no_report("the report is incomplete: {e}") }

  if not report.findings.is_empty() { return :something_lost }
  if report.is_complete() { :nothing_lost } else { :incomplete }
}

fn main() -> u8 {
  options = cli.read<Options>("coverage") catch e { return cli.report(e) }
  exit = run(options) catch failure {
    return io.report(failure.exit.code, "coverage: {system.unquoted_line(failure.message)}")
  }

  exit.code
}
