// coverage [--night DATE] [--since DATE] [--history N] [--plan FILE]
//
// Merges a night's coverage from a regression farm. SCHEDULER_URL and RESULTS_URL say where the
// farm's servers are.
import cli
import io
import json
import system
import time
import zone
import ./arrivals { Arrivals }
import ./collect { Collector, were_all_served }
import ./farm
import ./history { History }
import ./json_report
import ./nights { Night, is_trimmed, reaches_all }
import ./patience { Patience }
import ./plans { Plan, PlanFile }
import ./reports { Report, has_gap }
import ./text_report

// Merges a night's coverage counts, and reports what was lost since the night before.
data Options {
  night: time.Date?,     // the date on which the night began (default: yesterday)
  since: time.Date?,     // the night to compare with (default: the one before)
  history: NightCount?,  // read N nights that end with that one, to find older losses and chance
  plan: cli.File?,       // a JSON file of weights and exemptions
  depth: Size = 2,       // show the scores of N levels of groups
  as_json: Bool,         // print JSON, with every point's merged count
  wait: Duration = 0s,   // wait this long for runs, uploads and servers
  cache: cli.File?,      // keep downloaded counts in this folder, and reuse them
  jobs: Positive = 8,    // make up to N calls at once
}

Options is cli.Cli {
  night as "--night DATE", since as "--since DATE", as_json as "--json", cache as "--cache FOLDER"
}

type Positive = Int where it >= 1, "must be at least 1"
type NightCount = Int where 1 <= it <= 30, "must be from 1 to 30"

table Exit       | code: u8 {
  nothing_lost   | 0
  something_lost | 1
  bad_usage      | 2
  incomplete     | 3
  no_report      | 4
  only_chance    | 5
}

data Failure { exit: Exit, message: Text }

fn bad_usage(message: Str) -> Failure { Failure { exit: :bad_usage, message } }
fn no_report(message: Str) -> Failure { Failure { exit: :no_report, message } }

fn day_before(date: time.Date) -> time.Date {
  date.plus_days(-1) else fail bad_usage("there's no night before {date}")
}

// Returns the latest first.
fn days_before(date: time.Date, count: Size) -> List<time.Date> {
  claim if succeeds {
    result.size == count
      and every at, day in result { day.day_number() == date.day_number() - 1 - at }
  }

  var days = List<time.Date>()
  for _ in 0..count { days.push(day_before(days.last() else date)) }
  days
}

fn today() -> time.Date {
  local = zone.local(system.time_zone()) catch e { fail bad_usage("{e}") }
  local.to_local(Clock.now()).date
}

fn read_plan(file: cli.File) -> PlanFile {
  json.decode_strict<PlanFile>(io.read(file.path())) catch e {
    fail bad_usage("can't read the plan: {e}")
  }
}

// Returns the history of the `past_dates`, and the later night. The two are read together, since
// the later night is read again after any wait.
fn collect_nights(
  collector: Collector,
  date: time.Date,
  past_dates: [time.Date],
  plan: Plan,
  was_asked_for: Bool,
  edit patience: Patience,
) -> (History, Night) {
  claim if succeeds {
    (history, now) = result
    now.date == date
      and not now.runs.is_empty()
      and was_collected(now)
      and is_latest(now)
      and history.was_asked_for == was_asked_for
      and history.nights.size == past_dates.size
      and is_history_of(history, past_dates, now)
  }

  // A model that a night takes from an earlier round is one that the server gave under that id.
  claim before Collector.night(_, _, _, arrivals) { were_all_served(arrivals.models) }

  claim before History.new(_, used, _) { identical(used, plan) }
  claim before History.add_older(_, _, _, used) { identical(used, plan) }

  var later_arrivals = Arrivals.new(), past_arrivals = Arrivals.new()
  var now = collector.awaited_night(date, edit patience, edit later_arrivals)
  if patience.is_spent { later_arrivals = Arrivals.new() }  // Its models can take a lot of memory.

  var so_far: History? = none
  loop {
    invariant were_all_served(later_arrivals.models) and were_all_served(past_arrivals.models)
    invariant now.date == date and was_collected(now) and is_latest(now)
    invariant if so_far is some(history) {
      history.was_asked_for == was_asked_for and is_history_of(history, past_dates, now)
    }

    if now.runs.is_empty() { fail no_report("the scheduler has no runs for {date}") }
    if so_far is some(history) and history.nights.size == past_dates.size { return (history, now) }

    var no_patience = Patience.new(0s)  // A past night's runs and uploads aren't waited for.
    next_date = past_dates[so_far.map(history => history.nights.size) else 0]
    night = collector.night(
      next_date,
      edit no_patience,
      edit past_arrivals,
    ) catch farm.Unavailable(outage) {
      patience.wait_out(outage)
      again = collector.awaited_night(date, edit patience, edit later_arrivals)

      // The older nights have no counts of the points that `now` reached.
      if edit so_far is some(history) and not again.reaches_all_of(now) { history.forget_older() }
      now = again
      continue
    }

    past_arrivals = Arrivals.new()
    if edit so_far is some(history) {
      history.add_older(night, now, plan)
    } else {
      so_far = History.new(night, plan, was_asked_for)
    }
  }
}

// Report's own claims say which findings it has, and which of them are confirmed or chance.
spec fn is_right_code(code: u8, report: Report) -> Bool {
  if any finding in report.findings { finding.is_confirmed and not finding.is_chance } {
    return code == 1
  }

  if has_gap(report.history, report.now) { return code == 3 }
  if report.findings.is_empty() { return code == 0 }
  code == 5 and every finding in report.findings { finding.is_chance }
}

fn exit_for(report: Report) -> Exit {
  claim is_right_code(result.code, report)

  if report.findings.any(finding => finding.is_confirmed and not finding.is_chance) {
    return :something_lost
  }

  // A finding can only be unconfirmed if something is missing, so past here all are chance.
  if not report.is_complete() { return :incomplete }
  if report.findings.is_empty() { :nothing_lost } else { :only_chance }
}

// Whether the code is right for a report that has been printed.
spec fn sums_up_printed_report(code: u8) -> Bool {
  any Report.new(_, _, _) returned report {
    is_printed = any io.write_stdout(output) returned _ {
      any json_report.render(shown) returned text { identical(shown, report) and text == output }
        or any text_report.render(shown, _) returned text {
          identical(shown, report) and text == output
        }
    }

    is_printed and is_right_code(code, report)
  }
}

spec fn was_collected(night: Night) -> Bool {
  any Collector.night returned collected { identical(collected, night) }
}

// It may have been trimmed for an earlier reading of the later night, if that reached no more.
spec fn was_trimmed(night: Night, now: Night) -> Bool {
  any Collector.night returned collected {
    any Collector.night returned later {
      is_trimmed(night, collected, later) and reaches_all(now, later)
    }
  }
}

spec fn is_latest(now: Night) -> Bool {
  last Collector.awaited_night returned latest and identical(latest, now)
}

spec fn is_history_of(history: History, dates: [time.Date], now: Night) -> Bool {
  history.nights.size <= dates.size
    and was_collected(history.earlier())
    and every age, night in history.nights {
      night.date == dates[age] and (age == 0 or was_trimmed(night, now))
    }
}

spec fn is_users_plan(plan: Plan, options: Options) -> Bool {
  if options.plan is none {
    plan.weights.is_empty() and plan.exemptions.is_empty() and plan.slow_tests.is_empty()
  } else {
    any read_plan(_) returned given {
      identical(given.weights, plan.weights)
        and given.exemptions == plan.exemptions
        and every name: Text { given.slow_tests.has(name) == plan.slow_tests.has(name) }
    }
  }
}

fn run(options: Options) -> Exit {
  claim if succeeds { sums_up_printed_report(result.code) }
  claim if fails Failure(failure) { failure.exit is :bad_usage | :no_report }

  // The nights are those that were collected, in the right order, and those that were asked for.
  claim before Report.new(history, now, _) {
    was_collected(history.earlier())
      and was_collected(now)
      and is_latest(now)
      and history.earlier().date < now.date
      and not now.runs.is_empty()
      and (options.night is none or options.night == now.date)
      and (options.since is none or options.since == history.earlier().date)
  }

  // The history has each of the dates that end with the earlier night.
  claim before Report.new(history, now, _) {
    history.was_asked_for == (options.history is not none)
      and history.nights.size == (options.history else 1)
      and every age, night in history.nights {
        (age == 0 or was_trimmed(night, now))
          and night.date.day_number() == history.earlier().date.day_number() - age
      }
  }

  // The weights, the exemptions and the slow tests are just those of the user's plan.
  claim before Report.new(_, _, plan) { is_users_plan(plan, options) }
  claim before History.new(_, plan, _) { is_users_plan(plan, options) }
  claim before History.add_older(_, _, _, plan) { is_users_plan(plan, options) }

  var patience = Patience.new(options.wait)
  date = options.night else day_before(today())
  since = options.since else day_before(date)
  if since >= date { fail bad_usage("--since has to be before {date}") }
  past_dates = [since] + days_before(since, (options.history else 1) - 1)
  plan = Plan(if options.plan is some(file) { read_plan(file) } else { PlanFile {} })
  servers = farm.from_settings() catch e { fail bad_usage("{e}") }

  collector = Collector {
    farm: servers,
    max_calls: options.jobs,
    cache_folder: options.cache?.path(),
  }

  (history, now) = collect_nights(
    collector,
    date,
    past_dates,
    plan,
    options.history is not none,
    edit patience,
  ) catch e {
    match e {
      Failure(failure) => fail failure
      farm.Unavailable(outage) => fail no_report(outage.message)
      io.Error(problem) => fail no_report("can't use the cache: {problem}")
    }
  }

  report = Report.new(history, now, plan)
  output = if options.as_json {
    json_report.render(report)
  } else {
    text_report.render(report, options.depth)
  }

  io.write_stdout(output) catch e { fail no_report("the report is incomplete: {e}") }
  exit_for(report)
}

fn main() -> u8 {
  // Once the options have been read, any code but 2 and 4 is the verdict of a printed report.
  claim cli.read failed _ or result is 2 | 4 or sums_up_printed_report(result)

  options = cli.read<Options>("coverage") catch e { return cli.report(e) }
  exit = run(options) catch failure {
    return io.report(failure.exit.code, "coverage: {system.unquoted_line(failure.message)}")
  }

  exit.code
}
