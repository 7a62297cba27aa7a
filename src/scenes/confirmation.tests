// Scenes for the findings that a missing result could explain.
import server/scenarios { Peers, run_command, write_file }
import ../fake_farm { Entry, FakeFarm }
import ../main { with_farm }
import ./reading { expect_findings }
import ./sample_farms { alu_model, earlier_run, later_run }

with scenarios
with Peers = FakeFarm {}

test "a loss is unconfirmed while its test's run is missing" {
  (missing, outcome) = each(
    (Entry { ..later_run, delivery: :maintenance }, "damaged"),
    (Entry { ..later_run, delivery: :late }, "late"),
    (Entry { ..later_run, delivery: :partial }, "partial"),
    (Entry { ..later_run, status: :running }, "unfinished"),
  )
  with_farm(alu_model, [earlier_run, missing], () => {
    expect_findings(3, ["alu/add@v1 lost?", "alu/carry@v1 lost?"])
    expect run_command("").stdout.starts_with("Night of 2027-02-28: 1 run, 1 {outcome}\n")
  })
}

test "a confirmed loss gives exit code 1, and is listed before an unconfirmed one" {
  entries = [
    Entry { ..earlier_run, counts: `"alu/add": 1` },
    Entry { ..earlier_run, run: "old u", name: "u", counts: `"alu/carry": 1` },
    Entry { ..later_run, status: :failed },
    Entry { ..later_run, run: "new u", name: "u", delivery: :late },
  ]
  with_farm(alu_model, entries, () => {
    expect_findings(1, ["alu/add@v1 lost", "alu/carry@v1 lost?"])
    expect run_command("").stdout.contains("""
      Some results are missing, so this may change.

      New holes that lost their only test (1)
        alu/add  v1  t failed

      Unconfirmed while results are missing (1)
        alu/carry  v1  u couldn't be counted (late)

      Scores
      """)
  })
}

test "a missing run leaves only its own model's points unconfirmed" {
  on_dma = Entry { ..earlier_run, run: "old dma", model: "dma", counts: `"dma/go": 1` }
  late_on_dma = Entry { ..on_dma, day: 28, run: "new dma", delivery: :late }
  runs = [earlier_run, on_dma, Entry { ..later_run, status: :failed }, late_on_dma]
  with_farm(alu_model, runs, () => {
    Peers.define("dma", `"dma/go": "v1"`)
    expect_findings(1, ["alu/add@v1 lost", "alu/carry@v1 lost", "dma/go@v1 lost?"])
  })
}

test "points that are in no model now are unconfirmed while a missing run's model is missing" {
  with_farm(alu_model, [earlier_run, Entry { ..later_run, model: "cpu2" }], () => {
    expect_findings(3, ["alu/add@v1 dropped?", "alu/carry@v1 dropped?"])
  })
}

test "the missing model of a run that failed leaves them confirmed" {
  with_farm(alu_model, [earlier_run, Entry { ..later_run, model: "cpu2", status: :failed }], () => {
    expect_findings(1, ["alu/add@v1 dropped", "alu/carry@v1 dropped"])
  })
}

test "a new point is unconfirmed while a model of the earlier night is missing" {
  entries = [Entry { ..earlier_run, model: "cpu1" }, Entry { ..later_run, counts: `"alu/add": 1` }]
  with_farm(alu_model, entries, () => expect_findings(3, ["alu/carry@v1 added?"]))
}

test "a hole whose exemption has expired is confirmed, whatever is missing" {
  entries = [
    Entry { ..earlier_run, counts: "" },
    Entry { ..earlier_run, run: "old cpu1", model: "cpu1" },
    Entry { ..later_run, delivery: :late },
    Entry { ..later_run, run: "new cpu2", model: "cpu2" },
  ]
  with_farm(alu_model, entries, () => {
    write_file(
      "plan.json",
      `{"exemptions": [{"path": "alu/add", "until": "2027-02-27", "reason": "r"}]}`,
    )
    expect_findings(1, ["alu/add@v1 exemption_expired"], "--plan plan.json")
  })
}

test "a loss is unconfirmed if only the second of a run's rows could have reached the point" {
  (first, kind) = each(
    (Entry { ..later_run, name: "u" }, "lost"),
    (Entry { ..later_run, model: "empty" }, "dropped"),
  )
  with_farm(alu_model, [earlier_run, first, later_run], () => {
    Peers.define("empty", "")
    expect_findings(3, ["alu/add@v1 {kind}?", "alu/carry@v1 {kind}?"])
  })
}
