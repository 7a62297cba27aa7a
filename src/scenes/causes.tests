// Scenes for the cause that's given for a loss.
import server/scenarios { Peers, run_command }
import ../fake_farm { Entry, FakeFarm }
import ../main { with_farm }
import ./reading { findings_in }

with scenarios
with Peers = FakeFarm {}

test "a loss is put down to a change if its tests passed as before" {
  with_farm(() => {
    for name in ["x", "y", "z"] {
      Peers.add([
        Entry { day: 27, run: "old {name}", name, counts: `"alu/add": 1` },
        Entry { run: "new {name}", name },
      ])
    }

    expect run_command("").stdout.contains(
      "  alu/add  v1  x and 2 more passed as before, so the test or the design has probably changed\n"
    )
  })
}

test "a loss isn't explained by tests of the same name in other blocks" {
  with_farm(() => {
    for model in ["alu", "dma", "usb"] {
      Peers.define(model, "\"{model}/x\": \"v1\"")
      entry = Entry { run: "new {model}", model, counts: "\"{model}/x\": 1" }
      Peers.add([
        Entry { ..entry, day: 27, run: "old {model}" },
        Entry { ..entry, status: if model == "dma" { :failed } else { :passed } },
      ])
    }

    expect run_command("").stdout.contains("  dma/x  v1  smoke failed\n")
  })
}

test "a test that has moved to a missing model is told from one whose model lacks the point" {
  with_farm(() => {
    Peers.define("dma", `"dma/x": "v1"`)
    Peers.add([Entry { day: 27, run: "a", model: "dma", counts: `"dma/x": 1` }, Entry { run: "b" }])
    expect run_command("").stdout.contains("  dma/x  v1  smoke only ran on other models\n")

    Peers.add([Entry { run: "c", model: "never built", status: :failed }])
    expect run_command("").stdout.contains("  dma/x  v1  smoke failed\n")
  })
}

// ## One test that runs on several models

// A `variant` has the point too, and never reaches it. A model that's rebuilt has a new id.
type Neighbor = block | rebuilt_block | variant
data Rerun { has_failed: Bool, has_new_seed: Bool }
type Neighbors = List<(Neighbor, Rerun)> where it.size <= 3

fn Rerun.entry(self, model: Str) -> Entry {
  Entry {
    run: "new {model}",
    model,
    seed: if @has_new_seed { 2 } else { 1 },
    status: if @has_failed { :failed } else { :passed },
  }
}

test "a cause is what became of the run that reached the point, whatever ran on other models" (
  own: Rerun?,
  is_rebuilt: Bool,
  neighbors: Neighbors,
) {
  with_farm(() => {
    for model in ["dma", "dma2"] { Peers.define(model, `"dma/x": "v1"`) }
    Peers.add([
      Entry { day: 27, run: "old", model: "dma", seed: 1, counts: `"dma/x": 1` },
      Entry { run: "unrelated", name: "unrelated" },
    ])
    if own is some(rerun) {
      Peers.add([rerun.entry(if is_rebuilt { "dma2" } else { "dma" })])
    }

    for at, (neighbor, rerun) in neighbors {
      old_model = "m{at}"
      new_model = if neighbor is :rebuilt_block { "rebuilt{at}" } else { old_model }
      points = if neighbor is :variant { `"dma/x": "v1"` } else { `"usb/x": "v1"` }
      for model in [old_model, new_model] { Peers.define(model, points) }
      Peers.add([
        Entry { day: 27, run: "old{at}", model: old_model, seed: 1 },
        rerun.entry(new_model),
      ])
    }

    expected = match own {
      none => if neighbors.is_empty() { "not_scheduled" } else { "ran_on_other_models" }
      some(rerun) if rerun.has_failed => "failed"
      some(rerun) => if rerun.has_new_seed { "passed_with_other_seeds" } else { "passed_again" }
    }

    findings = findings_in(run_command("--json"))
    expect findings["dma/x@v1"].causes[0].cause == expected
  })
}
