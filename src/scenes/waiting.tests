// Scenes for --wait, in which the farm changes while the command runs.
import json
import tasks
import server/scenarios { CommandResult, Peers, checkpoint, run_command, set_peer }
import ../attempts { Status }
import ../fake_farm { Delivery, Entry, FakeFarm }
import ../main { run_timed, with_farm }
import ./generated_farms { Design, Slot, define_designs }
import ./reading { counts_in, findings_in, lost_only_test }
import ./sample_farms {
  Call, a_run, add_two_nights, b_run, html, pq_model, report_of_two_nights, seventh, usual_runs,
}

with scenarios
with Peers = FakeFarm {}

data CommandEnded {}

// Lets time pass for the farm, and fails if the command ends first.
fn pause(time: Duration) {
  if tasks.sleep(time) is not :woke { fail CommandEnded {} }
}

// Runs the command for the 7th, and also returns how long it took. `meanwhile` ends with it.
fn run_while(
  options: Str,
  meanwhile: concurrent fn() fails CommandEnded,
) -> (CommandResult, Duration) {
  tasks.cancel_when(
    () => run_timed("{seventh} {options}"),
    () => {
      meanwhile() catch _ { return }
      _ = tasks.sleep(forever)
    },
  )
}

// ## Runs and uploads that are outstanding

test "--wait ends once the stragglers have arrived, and doesn't wait for a run that failed" {
  late = Entry { ..b_run, delivery: :late }
  straggler = each(late, Entry { ..late, delivery: :partial }, Entry { ..late, status: :queued })
  failed = Entry { ..late, run: "c7", status: :failed }
  with_farm(pq_model, usual_runs(6) + [a_run, straggler, failed], () => {
    (result, took) = run_while("--wait 1h", () => {
      pause(100s)
      Peers.finish("b7")
    })

    expect result.exit_code == 0 and took < 131s
  })
}

test "--wait waits for counts that are listed before they can be fetched" {
  with_farm(pq_model, usual_runs(6) + [a_run, Entry { ..b_run, delivery: :vanished }], () => {
    (result, _) = run_while("--wait 1h", () => {
      pause(100s)
      Peers.finish()
    })

    expect result.exit_code == 0
  })
}

test "--wait doesn't wait for a model, and its runs' counts aren't asked for" {
  without_model = Entry { ..a_run, run: "c7", name: "c", model: "absent" }
  with_farm(pq_model, usual_runs(6) + usual_runs(7) + [without_model], () => {
    since = checkpoint()
    (result, took) = run_timed("{seventh} --wait 2m")
    expect result.exit_code == 3 and result.stdout.contains("  c7  c  without a model\n")
    expect took < 1s and since.outgoing_calls("GET /runs/c7").is_empty()
  })
}

test "--wait reports what there is when the time is up" {
  with_farm(() => {
    add_two_nights()
    (result, took) = run_timed("--wait 40s")
    expect result.stdout == report_of_two_nights and 40s <= took < 41s
  })
}

test "counts that were late are asked for once more if the time ran out during other downloads" {
  with_farm(pq_model, usual_runs(6) + [Entry { ..a_run, delivery: :vanished }, b_run], () => {
    // The 404 comes at 6 s, and b's counts at 8 s.
    set_peer("results", :slow(2s))
    (result, _) = run_while("--wait 7s --jobs 1", () => {
      pause(6.5s)
      Peers.finish("a7")
    })

    expect result.exit_code == 0
  })
}

type Conditions = List<(Status, Delivery)> where it.size <= 4

test "--wait gives up on no run early, ends on time, and downloads nothing twice" (
  conditions: Conditions,
  is_in_time: Bool,
) {
  with_farm(pq_model, usual_runs(6) + [a_run], () => {
    for at, (status, delivery) in conditions {
      Peers.add([Entry { ..b_run, run: "r{at}", status, delivery }])
    }

    since = checkpoint()
    (result, took) = run_while("--wait 100s --jobs 2 --json", () => {
      pause(50s)
      if is_in_time { Peers.finish() }
    })

    is_waiting = json.parse(result.stdout).at("night").at("left_out").items().any(run => {
      run.at("outcome").text() is "unfinished" | "late" | "partial"
    })

    expect if is_waiting { not is_in_time and 100s <= took < 101s } else { took < 61s }
    expect since.outgoing_calls("GET /runs/a7").size == 1
  })
}

// ## Retries, and uploads that are replaced

test "--wait sees another run's retry while it waits for counts" {
  (status, count, lost) = each((Status.failed, 0, 1), (Status.passed, 5, 0))
  with_farm(pq_model, usual_runs(6) + [Entry { ..a_run, delivery: :vanished }, b_run], () => {
    (result, _) = run_while("--wait 8s --json", () => {
      pause(2s)
      Peers.finish()
      Peers.add([Entry { ..b_run, attempt: 2, status, counts: `"q": 5` }])
    })

    expect result.exit_code == lost and counts_in(result).values() == [1, count]
    findings = findings_in(result)
    expect findings.size == lost
    for point, finding in findings {
      expect point == "q@v1" and finding.marked_kind() == "lost" and finding.only_test == "b"
      expect finding.is_chance is none and finding.last_reached is none
    }
  })
}

test "--wait stops waiting for an attempt that has been retried" {
  status: Status = each(:passed, :failed)
  with_farm(pq_model, usual_runs(6) + [Entry { ..a_run, delivery: :vanished }, b_run], () => {
    since = checkpoint()
    (result, took) = run_while("--wait 2m", () => {
      pause(2s)
      Peers.add([Entry { ..a_run, attempt: 2, status }])
    })

    expect 30s <= took < 31s and since.outgoing_calls("GET /runs/b7").size == 1
    expect result.exit_code == if status is :passed { 0 } else { 1 }
    expect result.stdout.contains("{lost_only_test} (1)\n  p  v1  a failed\n")
      == (status is :failed)
  })
}

test "a damaged upload is downloaded again if the list gives it another checksum" {
  cut_short = Entry { ..b_run, stray: copy `{"model":"m","cou`.bytes }
  with_farm(pq_model, usual_runs(6) + [Entry { ..a_run, delivery: :vanished }, cut_short], () => {
    since = checkpoint()
    (result, _) = run_while("--wait 8s --json", () => {
      pause(2s)
      Peers.finish("a7")
      Peers.replace(Entry { ..b_run, counts: `"q": 5` })
    })

    expect result.exit_code == 0 and counts_in(result).values() == [1, 5]
    expect since.outgoing_calls("GET /runs/b7").size == 2
  })
}

test "a damaged upload that the server mends counts only if it hadn't arrived by then" {
  damaged = Entry { ..b_run, delivery: each(:torn, :maintenance) }

  // Nothing is downloaded while a run is unfinished.
  (awaited, exit_code) =
    each((Entry { ..a_run, delivery: :vanished }, 3), (Entry { ..a_run, status: :running }, 0))
  with_farm(pq_model, usual_runs(6) + [awaited, damaged], () => {
    (result, took) = run_while("--wait 2m", () => {
      pause(2s)
      Peers.finish()
      Peers.replace(b_run)
    })

    expect result.exit_code == exit_code and 30s <= took < 31s
    expect Peers.downloads.count(path => path.starts_with("/runs/b7")) == 1
  })
}

// ## A farm that changes between polls

// A new attempt at the run in this slot, which may be its first. It counts all of its points.
data Try { slot: Slot, design: Design, trouble: (Status, Delivery)?, count: u8 }

type Event = attempt(Try) | finish(Slot) | upload_model
type Events = List<Event> where it.size <= 3

fn Event.happen(self, day: Int) {
  match self {
    :attempt(Try { slot, design, trouble, count }) => {
      (status, delivery) = trouble else (:passed, :complete)
      Peers.add([
        Entry {
          month: 1,
          day,
          run: "{slot.name}{day}",
          attempt: Peers.entries.size,
          name: slot.name,
          model: design.name,
          status,
          delivery,
          counts: design.members(_ => "{count}"),
        },
      ])
    }
    :finish(slot) => Peers.finish("{slot.name}{day}")
    :upload_model => Peers.define(Design.unknown.name, `"z": "v2"`)
  }
}

// Whether a last attempt of the 7th is unfinished, or has counts that are yet to come.
fn is_outstanding() -> Bool {
  Peers.entries.any(entry => {
    is_retried =
      Peers.entries.any(other => other.run == entry.run and other.attempt > entry.attempt)
    entry.day == 7 and not is_retried and match (entry.status, entry.delivery) {
      (:queued | :running, _) | (:passed, :late | :partial) => true
      (:passed, :vanished) => Peers.models.has(entry.model)
      else => false
    }
  })
}

test "after a wait, the report is the one that a new command would give, and it came on time" (
  earlier: Events,
  at_first: Events,
  between_polls: [Events; 3],
) {
  with_farm(() => {
    define_designs()
    for event in earlier { event.happen(6) }
    sound = Try { slot: :a, design: :core, trouble: none, count: 1 }
    awaited = Try { slot: :b, design: :revised, trouble: (:passed, :vanished), count: 2 }
    for event in [Event.attempt(sound), :attempt(awaited)] + at_first { event.happen(7) }

    (result, took) = run_while("--wait 100s --jobs 2 --json", () => {
      for poll, events in between_polls {
        pause(if poll == 0 { 15s } else { 30s })
        expect is_outstanding()
        for event in events { event.happen(7) }
      }
    })

    expect if is_outstanding() { 100s <= took < 101s } else { took < 91s }
    expect Set.of(Peers.downloads).size == Peers.downloads.size
    expect result == run_command("{seventh} --json")
  })
}

// ## Outages

test "--wait outlasts a restart of both servers, but not an outage that never ends" {
  does_recover = each(true, false)
  with_farm(pq_model, usual_runs(6) + [a_run, Entry { ..b_run, status: :running }], () => {
    (result, took) = run_while("--wait 2m", () => {
      pause(29s)
      Peers.override("/", 503)
      pause(10s)
      if does_recover { Peers.recover() }
      pause(6s)
      Peers.finish("b7")
    })

    expect result.stderr.contains("can't get the runs of 2027-01-07 from the scheduler")
    if does_recover {
      expect result.exit_code == 0 and 60s <= took < 67s
    } else {
      expect result.exit_code == 4 and result.stdout == "" and 120s <= took < 127s
    }
  })
}

test "ten seconds without counts end the command only if it has no --wait" {
  (options, exit_code) = each(("--wait 2m", 0), ("", 4))
  with_farm(pq_model, usual_runs(6) + [a_run, b_run], () => {
    prefixes = each(["/runs"][..], ["/runs/a6", "/runs/b6"], [])
    for prefix in prefixes { Peers.override(prefix, 503) }
    if prefixes.is_empty() { set_peer("results", :down) }
    (result, _) = run_while(options, () => {
      pause(10s)
      Peers.recover()
      set_peer("results", :ok)
    })

    expect result.exit_code == exit_code and result.stderr.contains("from the results server")
  })
}

test "a call that's refused ends the command at once, even with --wait" {
  with_farm(pq_model, usual_runs(6) + [a_run, b_run], () => {
    (status, body) = each((403, ""), (501, ""), (200, html))
    Peers.override(each(Call.all).prefix, status, body)
    (result, took) = run_timed("{seventh} --wait 2m")
    expect result.exit_code == 4 and result.stdout == "" and took < 1s
  })
}

type Day = Int where 4 <= it <= 7

// The calls that fail, and how.
type Outage = answers(Target, status: u8) | refuses(is_scheduler: Bool) | drops(is_scheduler: Bool)
type Target = attempts(Day) | uploads(Day) | model(Design) | counts(Slot, Day)

fn Outage.begin(self) {
  match self {
    :answers(target, status) => {
      prefix = match target {
        :attempts(day) => "/nights/2027-01-0{day}/attempts"
        :uploads(day) => "/nights/2027-01-0{day}/uploads"
        :model(design) => "/models/{design.name}"
        :counts(slot, day) => "/runs/{slot.name}{day}"
      }

      Peers.override(prefix, [408, 429, 500, 502, 503, 504][status % 6])
    }
    :refuses(is_scheduler) => set_peer(if is_scheduler { "scheduler" } else { "results" }, :down)
    :drops(is_scheduler) => set_peer(if is_scheduler { "scheduler" } else { "results" }, :drop)
  }
}

fn end_outage() {
  Peers.recover()
  for server in ["scheduler", "results"] { set_peer(server, :ok) }
}

test "after any outage that ends in time, the report is the one that a new command would give" (
  nights: [Events; 4],
  outage: Outage,
  meanwhile: Events,
  is_long: Bool,
) {
  with_farm(() => {
    define_designs()
    for at, events in nights {
      first = Try { slot: :a, design: :core, trouble: none, count: 1 }
      second = Try { ..first, slot: :b, design: :extra }
      for event in [Event.attempt(first), :attempt(second)] + events { event.happen(4 + at) }
    }

    outage.begin()
    (result, _) = run_while("--history 3 --wait 100s --json", () => {
      pause(15s)

      // A past night that has been read isn't read again for a model that comes later.
      is_model_past = Peers.entries.any(entry => entry.day < 7 and entry.model == "unknown")
      for event in meanwhile {
        if not (event is :upload_model and is_model_past) { event.happen(7) }
      }

      if is_long { pause(80s) }
      end_outage()
    })

    // A night before the 6th may be read again if the later one changes.
    once = Peers.downloads.filter(path => meanwhile.is_empty() or path[7] >= '6')
    expect Set.of(once).size == once.size

    end_outage()
    anew = run_command("{seventh} --history 3 --json")
    expect result.exit_code == anew.exit_code and result.stdout == anew.stdout
  })
}

test "a retry is seen during an outage that only touches the oldest night" {
  (status, exit_code, downloads) = each((Status.passed, 0, 1), (Status.failed, 1, 2))
  with_farm(pq_model, usual_runs(6) + usual_runs(4) + usual_runs(5) + usual_runs(7), () => {
    Peers.override("/runs/b4", 503)
    (result, _) = run_while("--history 3 --wait 2m", () => {
      pause(10s)
      Peers.add([Entry { ..b_run, attempt: 2, status }])
      Peers.recover()
    })

    // The 5th's counts of q weren't kept, since q had been reached on the 7th.
    expect Peers.downloads.count(path => path.starts_with("/runs/b5")) == downloads
    expect Peers.downloads.count(path => path.starts_with("/runs/a7")) == 1
    expect result.exit_code == exit_code
    expect result.stdout.contains("b failed  reached on 3 nights") == (status is :failed)
  })
}

test "a download that fails stops the others at once, and those that had arrived are kept" {
  runs = List.filled_by(9, at => Entry { ..a_run, run: "r{at}", counts: "\"p\": {at + 1}" })
  with_farm(pq_model, usual_runs(6) + runs + [b_run], () => {
    for at in 4..9 { Peers.override("/runs/r{at}", 503) }
    (result, took) = run_while("--wait 2m --jobs 2 " + each("", "--cache kept"), () => {
      pause(20s)
      Peers.recover()
    })

    expect result.exit_code == 0 and took < 37s and Peers.downloads.size == 12
    expect result.stderr.count("can't get") == 1 and result.stderr.contains("503")
  })
}

test "with --wait, calls that fail at random change nothing in the report" {
  with_farm(pq_model, usual_runs(6) + [a_run, Entry { ..b_run, status: :failed }], () => {
    usual = run_command(seventh)
    set_peer(each("scheduler", "results"), :flaky(60))
    result = simulate(only: [], () => run_command("{seventh} --wait 24h --cache kept"))
    expect result.exit_code == 1 and result.stdout == usual.stdout
  })
}
