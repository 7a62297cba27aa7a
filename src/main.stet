// coverage [--night DATE] [--since DATE] [--history N] [--plan FILE]
//
// Merges a night's coverage from a regression farm. SCHEDULER_URL and RESULTS_URL say where the
// farm's servers are.
import cli
import io
import json
import system
import time
import zone
import ./collect { Collector }
import ./farm
import ./history { Draft }
import ./json_report
import ./patience { Patience }
import ./plans { Plan, PlanFile }
import ./reports { Report, has_gap }
import ./text_report
import ./waiting { NoRuns, collect_nights, is_fresh, is_latest, was_collected, was_trimmed }

// Merges a night's coverage counts, and reports what was lost since the night before.
data Options {
  night: time.Date?,     // the date on which the night began (default: yesterday)
  since: time.Date?,     // the night to compare with (default: the one before)
  history: NightCount?,  // read N nights that end with that one, to find older losses and chance
  plan: cli.File?,       // a JSON file of weights, exemptions and slow tests
  depth: Size = 2,       // show the scores of N levels of groups
  as_json: Bool,         // print JSON, with every point's merged count
  wait: Duration = 0s,   // wait this long for runs, uploads and servers
  cache: cli.File?,      // keep downloaded counts in this folder, and reuse them
  jobs: Positive = 8,    // make up to N calls at once
}

Options is cli.Cli {
  night as "--night DATE", since as "--since DATE", as_json as "--json", cache as "--cache FOLDER"
}

type Positive = Int where it >= 1, "must be at least 1"
type NightCount = Int where 1 <= it <= 30, "must be from 1 to 30"

table Exit       | code: u8 {
  nothing_lost   | 0
  something_lost | 1
  bad_usage      | 2
  incomplete     | 3
  no_report      | 4
  only_chance    | 5
}

data Failure { exit: Exit, message: Text }

fn bad_usage(message: Str) -> Failure { Failure { exit: :bad_usage, message } }
fn no_report(message: Str) -> Failure { Failure { exit: :no_report, message } }

fn day_before(date: time.Date) -> time.Date {
  date.plus_days(-1) else fail bad_usage("there's no night before {date}")
}

// Returns the latest first.
fn days_before(date: time.Date, count: Size) -> List<time.Date> {
  claim if succeeds {
    result.size == count
      and every at, day in result { day.day_number() == date.day_number() - 1 - at }
  }

  var days = List<time.Date>()
  for _ in 0..count { days.push(day_before(days.last() else date)) }
  days
}

fn today() -> time.Date {
  local = zone.local(system.time_zone()) catch e { fail bad_usage("{e}") }
  local.to_local(Clock.now()).date
}

fn read_plan(file: cli.File) -> PlanFile {
  json.decode_strict<PlanFile>(io.read(file.path())) catch e {
    fail bad_usage("can't read the plan: {e}")
  }
}

// Report's own claims say which findings it has, and which of them are confirmed or chance.
spec fn is_right_code(code: u8, report: Report) -> Bool {
  if any finding in report.findings { finding.is_confirmed and not finding.is_chance } {
    return code == 1
  }

  if has_gap(report.history, report.now) { return code == 3 }
  if report.findings.is_empty() { return code == 0 }
  code == 5 and every finding in report.findings { finding.is_chance }
}

fn exit_for(report: Report) -> Exit {
  claim is_right_code(result.code, report)

  if report.findings.any(finding => finding.is_confirmed and not finding.is_chance) {
    return :something_lost
  }

  // A finding can only be unconfirmed if something is missing, so past here all are chance.
  if not report.is_complete() { return :incomplete }
  if report.findings.is_empty() { :nothing_lost } else { :only_chance }
}

// Whether the code is right for a report that has been printed.
spec fn sums_up_printed_report(code: u8) -> Bool {
  any Report.new(_, _, _) returned report {
    is_printed = any io.write_stdout(output) returned _ {
      any json_report.render(shown) returned text { identical(shown, report) and text == output }
        or any text_report.render(shown, _) returned text {
          identical(shown, report) and text == output
        }
    }

    is_printed and is_right_code(code, report)
  }
}

spec fn is_users_plan(plan: Plan, options: Options) -> Bool {
  if options.plan is none {
    plan.weights.is_empty() and plan.exemptions.is_empty() and plan.slow_tests.is_empty()
  } else {
    any read_plan(_) returned given {
      identical(given.weights, plan.weights)
        and given.exemptions == plan.exemptions
        and every name: Text { given.slow_tests.has(name) == plan.slow_tests.has(name) }
    }
  }
}

fn run(options: Options) -> Exit {
  claim if succeeds { sums_up_printed_report(result.code) }
  claim if fails Failure(failure) { failure.exit is :bad_usage | :no_report }

  // The nights are those that were collected, in the right order, and those that were asked for.
  claim before Report.new(history, now, _) {
    was_collected(history.earlier())
      and was_collected(now)
      and is_latest(now)
      and history.earlier().date < now.date
      and not now.runs.is_empty()
      and (options.night is none or options.night == now.date)
      and (options.since is none or options.since == history.earlier().date)
  }

  claim before Collector.night(_, listing, _) { is_fresh(listing) }

  // The history has each of the dates that end with the earlier night.
  claim before Report.new(history, now, _) {
    history.was_asked_for == (options.history is not none)
      and history.nights.size == (options.history else 1)
      and every age, night in history.nights {
        (age == 0 or was_trimmed(night, now))
          and night.date.day_number() == history.earlier().date.day_number() - age
      }
  }

  // The weights, the exemptions and the slow tests are just those of the user's plan.
  claim before Report.new(_, _, plan) { is_users_plan(plan, options) }
  claim before Draft.add(_, _, _, plan) { is_users_plan(plan, options) }

  patience = Patience.new(options.wait)
  date = options.night else day_before(today())
  since = options.since else day_before(date)
  if since >= date { fail bad_usage("--since has to be before {date}") }
  past_dates = [since] + days_before(since, (options.history else 1) - 1)
  plan = Plan(if options.plan is some(file) { read_plan(file) } else { PlanFile {} })
  servers = farm.from_settings() catch e { fail bad_usage("{e}") }

  collector = Collector {
    farm: servers,
    max_calls: options.jobs,
    cache_folder: options.cache?.path(),
  }

  has_history = options.history is not none
  (history, now) = collect_nights(
    collector, patience, date, past_dates, plan, has_history,
  ) catch e {
    match e {
      NoRuns(_) => fail no_report("the scheduler has no runs for {date}")
      farm.Unavailable(outage) => fail no_report(outage.message)
      io.Error(problem) => fail no_report("can't use the cache: {problem}")
    }
  }

  report = Report.new(history, now, plan)
  output = if options.as_json {
    json_report.render(report)
  } else {
    text_report.render(report, options.depth)
  }

  io.write_stdout(output) catch e { fail no_report("the report is incomplete: {e}") }
  exit_for(report)
}

fn main() -> u8 {
  // Once the options have been read, any code but 2 and 4 is the verdict of a printed report.
  claim cli.read failed _ or result is 2 | 4 or sums_up_printed_report(result)

  options = cli.read<Options>("coverage") catch e { return cli.report(e) }
  exit = run(options) catch failure {
    return io.report(failure.exit.code, "coverage: {system.unquoted_line(failure.message)}")
  }

  exit.code
}
