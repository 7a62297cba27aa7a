#!/usr/bin/env python3
# Makes one part of a farm large at a time, and checks that what the built program, $PROGRAM, then
# costs stays in proportion. It compares processor time with a plain farm's, to suit any machine.
import json

from harness import NIGHTS, run_program, serve, start_farm

NIGHT, BEFORE = NIGHTS[:2]
NAMES = [f"top/block{i % 12}/unit{i % 120}/group{i % 2400}/bin{i:06}" for i in range(100_000)]
STALE_NAMES = [name + "_old" for name in NAMES[::10]]
POINTS = {name: "v1" for name in NAMES}


def measure(plan={}, definitions={}):
    """Returns the processor time and the size of the report, for a night that lost a quarter of
    its points."""
    serve("/models/m", {"points": {**POINTS, **definitions}})
    for night, reached in (BEFORE, NAMES[::2]), (NIGHT, NAMES[::4]):
        key = {"run": night, "attempt": 1}
        counts = {"model": "m", "counts": {name: 1 for name in reached}}
        checksum = serve(f"/runs/{night}/attempts/1/counts", counts)
        attempt = {**key, "test": "smoke", "model": "m", "status": "passed"}
        serve(f"/nights/{night}/attempts", {"items": [attempt]})
        serve(f"/nights/{night}/uploads", {"items": [{**key, "sha256": checksum}]})
    with open("plan.json", "w") as file:
        json.dump(plan, file)

    result = run_program(1, "--plan", "plan.json")
    return result.processor_seconds, len(result.output)


def exemptions(paths, until):
    return {"exemptions": [{"path": path, "until": until, "reason": "r"} for path in paths]}


start_farm()
plain_seconds, plain_size = measure()
print(f"plain: {plain_seconds:.1f} s, {plain_size:,} bytes")

CASES = {
    "an exemption for each of 10,000 holes": {"plan": exemptions(NAMES[1::10], NIGHT)},
    "10,000 exemptions that have expired": {"plan": exemptions(NAMES[1::10], "2026-01-01")},
    "10,000 exemptions that match no point": {"plan": exemptions(STALE_NAMES, NIGHT)},
    "a weight for each of 50,000 points": {"plan": {"weights": {name: 2 for name in NAMES[::2]}}},
    "10,000 weights that match no point": {"plan": {"weights": {name: 2 for name in STALE_NAMES}}},
    "10,000 slow tests that had no run": {"plan": {"slow_tests": STALE_NAMES}},
    "one definition that's 5 KB of source": {"definitions": {NAMES[2]: "bins b = {1}; " * 350}},
}
too_costly = []
for title, case in CASES.items():
    seconds, size = measure(**case)
    print(f"{title}: {seconds:.1f} s, {size:,} bytes")
    if seconds > 5 * plain_seconds + 1 or size > 2 * plain_size:
        too_costly.append(title)
assert not too_costly, too_costly
