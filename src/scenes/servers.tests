// Scenes for the calls to the servers, and for answers that aren't what was asked for.
import json
import server/scenarios { Peers, checkpoint, run_command, set_peer }
import ../fake_farm { Entry, FakeFarm }
import ../main { run_timed, with_farm }
import ./reading { expect_findings, expect_no_report, lost_only_test }
import ./sample_farms {
  Call, a_run, add_two_nights, b_run, html, pq_model, report_of_two_nights, seventh, usual_runs,
}

with scenarios
with Peers = FakeFarm {}

test "each token goes only to its own server" {
  with_farm(settings: ["SCHEDULER_TOKEN=for-scheduler", "RESULTS_TOKEN=for-results"], () => {
    since = checkpoint()
    _ = run_command("")
    [to_scheduler] = since.outgoing_calls("GET /nights/2027-02-28/attempts") else panic("one call")
    [to_results] = since.outgoing_calls("GET /nights/2027-02-28/uploads") else panic("one call")
    expect to_scheduler.contains("Bearer for-scheduler")
      and not to_scheduler.contains("for-results")
    expect to_results.contains("Bearer for-results") and not to_results.contains("for-scheduler")
  })
}

test "--jobs 0 is refused before any call is made" {
  with_farm(pq_model, usual_runs(6) + usual_runs(7), () => {
    since = checkpoint()
    expect run_command("{seventh} --jobs 0").exit_code == 2 and since.outgoing_calls("").is_empty()
  })
}

test "--jobs says how many calls are open at once" {
  more_runs = List.filled_by(10, at => Entry { ..a_run, run: "r{at}" })
  with_farm(pq_model, usual_runs(6) + usual_runs(7) + more_runs, () => {
    for server in ["scheduler", "results"] { set_peer(server, :slow(100ms)) }
    since = checkpoint()
    expect run_command("{seventh} --jobs 3").exit_code == 0

    starts_ms = since.outgoing_calls("").map(call => call.at)
    open_counts = starts_ms.map(now => starts_ms.count(start => start <= now < start + 100))
    expect open_counts.max() == 3
  })
}

test "one row that breaks the API gives no report, and isn't waited out" {
  (status, seed, checksum, exit_code) = each(
    ("passed", 1, b_run.checksum(), 0),
    ("cancelled", 1, b_run.checksum(), 4),
    ("passed", -1, b_run.checksum(), 4),
    ("passed", 1, b_run.checksum().upper_ascii(), 4),
  )
  runs = usual_runs(6) + [a_run, Entry { ..b_run, listed_checksums: [checksum] }]
  with_farm(pq_model, runs, () => {
    a_row = `{"run": "a7", "attempt": 1, "test": "a", "model": "m", "status": "passed"}`
    b_row = `{"run": "b7", "attempt": 1, "test": "b", "model": "m", `
      + "\"seed\": {seed}, \"status\": \"{status}\"}"
    Peers.override("/nights/2027-01-07/attempts", 200, `{"items": [` + "{a_row}, {b_row}]}")

    (result, took) = run_timed(seventh + each("", " --wait 2m"))
    expect result.exit_code == exit_code and took < 1s
    expect result.stdout.is_empty() == (exit_code == 4)
  })
}

test "a server that's down gives no report" {
  with_farm(() => {
    Peers.add([Entry { run: "a" }])
    server = each("scheduler", "results")
    set_peer(server, each(:down, :stall, :drop, :status(500), :status(401)))
    result = run_command("")
    expect result.exit_code == 4 and result.stdout == ""
    expect result.stderr.contains("of 2027-02-28 from the {server}")
  })
}

test "whichever calls fail, the report is right or there's none" {
  with_farm(() => {
    add_two_nights()
    set_peer(each("scheduler", "results"), :flaky(40))
    result = simulate(only: [], () => run_command(""))
    expect (result.exit_code == 1 and result.stdout == report_of_two_nights)
      or (result.exit_code == 4 and result.stdout == "")
  })
}

// ## Stray uploads

const xml = `<?xml version="1.0"?><UCIS><bin name="p" count="1"/></UCIS>`

// b fails, and a third run uploads these bytes.
fn runs_with_stray(upload: [u8]) -> List<Entry> {
  odd = Entry { ..a_run, run: "odd", name: "odd", stray: copy upload }
  usual_runs(6) + [a_run, Entry { ..b_run, status: :failed }, odd]
}

fn expect_only_odd_is_damaged(options: Str) {
  result = run_command("{seventh} {options}")
  expect result.exit_code == 1 and result.stdout.contains("Score 50.00%, was 100.00%.\n")
  expect result.stdout.contains("{lost_only_test} (1)\n  q  v1  b failed\n")
  expect result.stdout.contains("Runs missing from 2027-01-07 (1)\n  odd  odd  damaged: ")
}

test "an upload in XML or HTML is damaged, whether it's downloaded or in the cache" {
  with_farm(pq_model, runs_with_stray(each(xml, html)), () => {
    for options in ["", "--cache kept", "--cache kept"] { expect_only_odd_is_damaged(options) }
  })
}

test "an upload in XML leaves the reports incomplete while its night is in the history" {
  with_farm(pq_model, runs_with_stray(xml), () => {
    for day in 8..=15 {
      Peers.add(usual_runs(day))
      expect run_command("--night 2027-01-{day.zero_pad(2)} --history 7").exit_code
        == if day < 15 { 3 } else { 0 }
    }
  })
}

// Most stray files begin like one format or another.
table Opening | text: Str {
  nothing     | ""
  tag         | "<"
  marked_tag  | "\u{feff}\n<"
  object      | "\{"
  counts      | `{"model":"m","counts":{`
  count_name  | `{"model":"m","counts":{"`
  model_name  | `{"counts":{},"model":"`
}

test "nothing in an upload that matches its checksum can stop the report" (
  opening: Opening,
  middle: List<u8>,
  nesting: u8,
  is_closed: Bool,
) {
  ending = if not is_closed { "" } else if opening is :count_name { `?":1}}` } else { `?"}` }
  upload = concat([opening.text, middle, "[".repeat(nesting), ending])
  with_farm(pq_model, runs_with_stray(upload), () => {
    expect_only_odd_is_damaged("")
    as_json = json.parse(run_command("{seventh} --json").stdout)
    expect as_json.at("night").at("left_out").item(1).at("outcome").text() == "damaged"
  })
}

// ## Maintenance pages

test "a maintenance page with a byte order mark isn't blamed on the uploads or the model" {
  with_farm(pq_model, usual_runs(6) + [a_run, b_run], () => {
    page = "\u{feff}" + each("", "\n") + html
    for prefix in each(["/runs/a7", "/runs/b7"], ["/models/m"][..]) {
      Peers.override(prefix, 200, page)
    }

    expect_no_report(run_command(seventh), "it responded with a web page")
  })
}

test "a maintenance answer in plain text or JSON makes the runs damaged, or the model unreadable" {
  with_farm(pq_model, usual_runs(6) + [a_run, b_run], () => {
    answer = each("", "\u{feff}") + each("Down for maintenance", `{"error":"<down>"}`)
    for run in ["a7", "b7"] { Peers.override("/runs/{run}", 200, answer) }
    expect_findings(3, ["p@v1 lost?", "q@v1 lost?"], seventh)
    expect run_command(seventh).stdout.starts_with("Night of 2027-01-07: 2 runs, 2 damaged\n")

    Peers.override("/models/m", 200, answer)
    result = run_command(seventh)
    expect result.exit_code == 3 and result.stdout.contains("  m  it can't be read: ")
  })
}

// What may come before a page's first tag.
table Padding     | text: Str {
  mark            | "\u{feff}"
  space           | " "
  tab             | "\t"
  line_feed       | "\n"
  form_feed       | "\u{c}"
  carriage_return | "\r"
}

test "no web page looks like lost coverage, whichever call gets it" (
  call: Call,
  padding: List<Padding>,
  rest: Text,
) {
  with_farm(pq_model, usual_runs(6) + [a_run, b_run], () => {
    Peers.override(call.prefix, 200, padding.map(part => part.text).join("") + "<" + rest)
    expect_no_report(run_command(seventh), "it responded with a web page")
  })
}
