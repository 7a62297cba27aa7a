// Scenes for the scores, and for the plan's weights and exemptions.
import json
import server/scenarios { Peers, run_command, write_file }
import ../fake_farm { Entry, FakeFarm }
import ../main { with_farm }
import ./reading { expect_findings, score_rows }
import ./sample_farms {
  SampleModel, a_run, alu_model, earlier_run, later_run, pq_model, seventh, usual_runs,
}

with scenarios
with Peers = FakeFarm {}

test "--depth says how many levels of groups the text shows, and the JSON has them all" {
  model = SampleModel { id: "m", points: `"w/x/y/p": "v1", "w/x/y/q": "v1", "w/z": "v1"` }
  run = Entry { ..a_run, counts: `"w/x/y/p": 1, "w/z": 1` }
  rows: List<Text> = ["(all) 75.00%", "w 75.00%", "w/x 50.00%", "w/x/y 50.00%"]
  with_farm(model, [Entry { ..run, day: 6, run: "a6" }, run], () => {
    (options, row_count) = each(("--depth 1", 2), ("", 3), ("--depth 3", 4))
    result = run_command("{seventh} {options}")
    expect result.exit_code == 0 and score_rows(result.stdout) == rows[..row_count]

    groups = json.parse(run_command("{seventh} --depth 0 --json").stdout).at("groups").items()
    expect groups.map(group => Text(group.at("path").text())) == ["", "w", "w/x", "w/x/y"]
  })
}

test "an exempt point counts as reached if it was, and is otherwise left out of the score" {
  model = SampleModel { ..pq_model, points: pq_model.points + `, "r": "v1", "s": "v1"` }
  with_farm(model, usual_runs(6) + usual_runs(7), () => {
    write_file(
      "plan.json",
      `
        {"exemptions": [
          {"path": "q", "until": "2027-01-07", "reason": "later"},
          {"path": "r", "until": "2027-01-07", "reason": "later"}
        ]}
        `,
    )
    result = run_command("{seventh} --plan plan.json --json")
    report = json.parse(result.stdout)
    expect result.exit_code == 0 and report.at("night").at("score").json() == "66.67"
    states = report.at("points")
      .items()
      .map(point => { "{point.at("name").text()} {point.at("state").text()}" })

    expect states == ["p reached", "q reached", "r exempt", "s hole"]
  })
}

test "the plan shapes the scores, and failed or retried attempts add nothing" {
  with_farm(() => {
    Peers.add([
      Entry { run: "a", attempt: 2, seed: 5, counts: `"alu/add": 1` },
      Entry { run: "a", attempt: 1, seed: 5, counts: `"alu/carry": 1` },
      Entry { run: "b", status: :failed, counts: `"alu/carry": 1` },
    ])
    write_file(
      "plan.json",
      `
        {"weights": {"alu/add": 3, "lau": 2}, "exemptions": [
          {"path": "fpu", "until": "2027-02-28", "reason": "not built"},
          {"path": "alu/carry", "until": "2027-02-01", "reason": "bug 12"}
        ]}
        `,
    )
    expect run_command("--plan plan.json").stdout.contains("""
      Scores
        group   score  reached  holes  exempt
        (all)  75.00%        1      1       1
        alu    75.00%        1      1       0
        fpu         -        0      0       1

      Expired exemptions (1)
        alu/carry  until 2027-02-01  bug 12

      Paths in the plan that match no point (1)
        lau

      Short set that reaches every point reached (1)
        smoke  seed 5  model cpu  run a
      """)
    expect not run_command("--plan plan.json --depth 0").stdout.contains("fpu")
  })
}

test "a weight counts in the score of a night with a confirmed loss" {
  with_farm(alu_model, [earlier_run, Entry { ..later_run, counts: `"alu/add": 1` }], () => {
    write_file("plan.json", `{"weights": {"alu/carry": 3}}`)
    expect_findings(1, ["alu/carry@v1 lost"], "--plan plan.json")
    expect run_command("--plan plan.json").stdout.contains("Score 25.00%, was 100.00%.\n")
  })
}

test "a hole is reported on the first night after its exemption, and on no other" {
  with_farm(() => {
    for day in 25..=28 {
      Peers.add([Entry { day, run: "r{day}", counts: `"alu/add": 1, "alu/carry": 1` }])
    }

    write_file(
      "plan.json",
      `{"exemptions": [{"path": "fpu", "until": "2027-02-26", "reason": "r"}]}`,
    )
    expect run_command("--plan plan.json --night 2027-02-{each(26, 28)}").exit_code == 0
    result = run_command("--plan plan.json --night 2027-02-27")
    expect result.exit_code == 1
    expect result.stdout.contains("New holes (1)\n  fpu/nan  v1  its exemption expired\n")
  })
}

test "a block whose runs all failed still counts against the score" {
  with_farm(() => {
    Peers.define("dma", `"dma/burst": "v1"`)
    Peers.add([
      Entry { run: "a", status: :failed },
      Entry { run: "b", model: "dma", counts: `"dma/burst": 1` },
    ])
    expect run_command("").stdout.contains("(all)   33.33%")
  })
}

test "a plan that's missing or misspelled is refused" {
  with_farm(() => {
    write_file("misspelled.json", `{"exemption": []}`)
    result = run_command("--plan {each("missing", "misspelled")}.json")
    expect result.exit_code == 2 and result.stderr.starts_with("coverage: can't read the plan: ")
  })
}
