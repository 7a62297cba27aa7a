// Scenes for the scores, and for the plan's weights and exemptions.
import server/scenarios { Peers, run_command, write_file }
import ../fake_farm { Entry, FakeFarm }
import ../main { with_farm }
import ./reading { expect_findings }
import ./sample_farms { alu_model, earlier_run, later_run }

with scenarios
with Peers = FakeFarm {}

test "the plan shapes the scores, and failed or retried attempts add nothing" {
  with_farm(() => {
    Peers.add([
      Entry { run: "a", attempt: 2, seed: 5, counts: `"alu/add": 1` },
      Entry { run: "a", attempt: 1, seed: 5, counts: `"alu/carry": 1` },
      Entry { run: "b", status: :failed, counts: `"alu/carry": 1` },
    ])
    write_file(
      "plan.json",
      `
        {"weights": {"alu/add": 3, "lau": 2}, "exemptions": [
          {"path": "fpu", "until": "2027-02-28", "reason": "not built"},
          {"path": "alu/carry", "until": "2027-02-01", "reason": "bug 12"}
        ]}
        `,
    )
    expect run_command("--plan plan.json").stdout.contains("""
      Scores
        group   score  reached  holes  exempt
        (all)  75.00%        1      1       1
        alu    75.00%        1      1       0
        fpu         -        0      0       1

      Expired exemptions (1)
        alu/carry  until 2027-02-01  bug 12

      Paths in the plan that match no point (1)
        lau

      Short set that reaches every point reached (1)
        smoke  seed 5  model cpu  run a
      """)
    expect not run_command("--plan plan.json --depth 0").stdout.contains("fpu")
  })
}

test "a weight counts in the score of a night with a confirmed loss" {
  with_farm(alu_model, [earlier_run, Entry { ..later_run, counts: `"alu/add": 1` }], () => {
    write_file("plan.json", `{"weights": {"alu/carry": 3}}`)
    expect_findings(1, ["alu/carry@v1 lost"], "--plan plan.json")
    expect run_command("--plan plan.json").stdout.contains("Score 25.00%, was 100.00%.\n")
  })
}

test "a hole is reported on the first night after its exemption, and on no other" {
  with_farm(() => {
    for day in 25..=28 {
      Peers.add([Entry { day, run: "r{day}", counts: `"alu/add": 1, "alu/carry": 1` }])
    }

    write_file(
      "plan.json",
      `{"exemptions": [{"path": "fpu", "until": "2027-02-26", "reason": "r"}]}`,
    )
    expect run_command("--plan plan.json --night 2027-02-{each(26, 28)}").exit_code == 0
    result = run_command("--plan plan.json --night 2027-02-27")
    expect result.exit_code == 1
    expect result.stdout.contains("New holes (1)\n  fpu/nan  v1  its exemption expired\n")
  })
}

test "a block whose runs all failed still counts against the score" {
  with_farm(() => {
    Peers.define("dma", `"dma/burst": "v1"`)
    Peers.add([
      Entry { run: "a", status: :failed },
      Entry { run: "b", model: "dma", counts: `"dma/burst": 1` },
    ])
    expect run_command("").stdout.contains("(all)   33.33%")
  })
}

test "a plan that's missing or misspelled is refused" {
  with_farm(() => {
    write_file("misspelled.json", `{"exemption": []}`)
    result = run_command("--plan {each("missing", "misspelled")}.json")
    expect result.exit_code == 2 and result.stderr.starts_with("coverage: can't read the plan: ")
  })
}
