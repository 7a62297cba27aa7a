import json
import ./samples { january, sample_point }

fn is_within(name: Str, path: Str) -> Bool { paths_to(name).has(path) }

test is_within {
  "cpu/alu", "cpu/alu"  => true
  "cpu/alu/add", "cpu"  => true
  "cpu/alu2", "cpu/alu" => false
  "cpu", "cpu/alu"      => false
  "gpu/cpu", "cpu"      => false
}

test "an exemption holds through its last night, and no longer" {
  plan = Plan(PlanFile {
    exemptions: [Exemption { path: "fpu", until: january(7), reason: "not built" }],
  })

  expect plan.is_exempt("fpu/nan", january(each(1, 7)))
  expect not plan.is_exempt("fpu/nan", january(8))
  expect not plan.is_exempt("alu/add", january(7))
}

test "an expired exemption doesn't cancel one that still holds" {
  file = json.decode_strict<PlanFile>(`
    {"exemptions": [
      {"path": "fpu/nan", "until": "2026-12-31", "reason": "old"},
      {"path": "fpu", "until": "9999-12-31", "reason": "renewed"}
    ]}
    `)
  expect Plan(file).is_exempt("fpu/nan", january(7))
}

test "a plan can't have a negative weight, or an exemption with no end or no path" {
  text = each(
    `{"weights": {"cpu": -1}}`,
    `{"exemptions": [{"path": "fpu", "reason": "forever"}]}`,
    `{"exemptions": [{"path": "fpu", "until": "2027-02-30", "reason": "never"}]}`,
    `{"exemptions": [{"path": "", "until": "2027-01-07", "reason": "everything"}]}`,
  )
  expect json.decode_strict<PlanFile>(text) fails json.Error { .. }
}

test "each path that leads to no point is listed once, in the plan's order" {
  file = json.decode_strict<PlanFile>(`
    {"weights": {"cpu/al": 1, "cpu": 1, "cpu/alu/add": 1, "cpu/": 1}, "exemptions": [
      {"path": "alu", "until": "2027-01-07", "reason": "r"},
      {"path": "cpu/alu", "until": "2027-01-07", "reason": "r"},
      {"path": "cpu/al", "until": "2027-01-07", "reason": "r"}
    ]}
    `)
  expect Plan(file).unmatched_paths([sample_point("cpu/alu/add")]) == ["cpu/al", "cpu/", "alu"]
}
