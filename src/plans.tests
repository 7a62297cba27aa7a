import json
import ./samples { january }

test is_within {
  "cpu/alu", "cpu/alu"  => true
  "cpu/alu/add", "cpu"  => true
  "cpu/alu2", "cpu/alu" => false
  "cpu", "cpu/alu"      => false
  "gpu/cpu", "cpu"      => false
}

test "an exemption holds through its last night, and no longer" {
  plan = Plan { exemptions: [Exemption { path: "fpu", until: january(7), reason: "not built" }] }
  expect plan.is_exempt("fpu/nan", january(each(1, 7)))
  expect not plan.is_exempt("fpu/nan", january(8))
  expect not plan.is_exempt("alu/add", january(7))
}

test "an expired exemption doesn't cancel one that still holds" {
  plan = json.decode_strict<Plan>(`
    {"exemptions": [
      {"path": "fpu/nan", "until": "2026-12-31", "reason": "old"},
      {"path": "fpu", "until": "9999-12-31", "reason": "renewed"}
    ]}
    `)
  expect plan.is_exempt("fpu/nan", january(7))
}

test "a plan can't have a negative weight, or an exemption with no end or no path" {
  text = each(
    `{"weights": {"cpu": -1}}`,
    `{"exemptions": [{"path": "fpu", "reason": "forever"}]}`,
    `{"exemptions": [{"path": "fpu", "until": "2027-02-30", "reason": "never"}]}`,
    `{"exemptions": [{"path": "", "until": "2027-01-07", "reason": "everything"}]}`,
  )
  expect json.decode_strict<Plan>(text) fails json.Error { .. }
}
