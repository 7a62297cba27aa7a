#!/usr/bin/env python3
# Runs the built program, $PROGRAM, with --history against a farm of random tests on $PORT. One test
# broke three nights ago, and has to stand out from the rare points that come and go. For another
# size, pass RUNS, POINTS_PER_RUN and HISTORY.
import collections
import functools
import json
import random
import sys

from harness import NAMES, NIGHTS, run_program, serve, start_farm

RUNS, POINTS_PER_RUN, HISTORY = map(int, sys.argv[1:] or (3060, 200, 7))
SEEDS = 20
BROKEN, RARE, COMMON = NAMES[0], NAMES[1:3000], NAMES[3000:]
TESTS = [f"test{i}" for i in range(RUNS // SEEDS)]

rng = random.Random(1)
# Every run of a test reaches the same common points, and one of the test's own rare ones.
common = {test: "".join(f'"{name}": 7, ' for name in rng.sample(COMMON, POINTS_PER_RUN)) for test in TESTS}
rare = {test: RARE[i :: len(TESTS)] for i, test in enumerate(TESTS)}


def counts_body(test, name, count):
    return f'{{"model": "m", "counts": {{{common.get(test, "")}"{name}": {count}}}}}'.encode()


def add_night(night, is_broken):
    """Returns how many runs reached each rare point."""
    runs = [(test, rng.getrandbits(48), rng.choice(rare[test])) for test in TESTS for _ in range(SEEDS)]
    attempts, uploads = [], []
    for index, (test, seed, name) in enumerate(runs + [("directed", None, BROKEN)]):
        key = {"run": f"{night}.{index}", "attempt": 1}
        status = "failed" if name == BROKEN and is_broken else "passed"
        attempts.append({**key, "test": test, "seed": seed, "model": "m", "status": status})
        # No two are alike, so none is spared by the cache. Together they're too large to keep.
        make_body = functools.partial(counts_body, test, name, index + 1)
        uploads.append({**key, "sha256": serve(f"/runs/{key['run']}/attempts/1/counts", make_body)})
    serve(f"/nights/{night}/attempts", {"items": attempts})
    serve(f"/nights/{night}/uploads", {"items": uploads})
    return collections.Counter(name for _, _, name in runs)


def get_report(title, *options):
    result = run_program(1, "--cache", "kept", "--json", *options)
    print(f"{title}: {result.seconds:.1f} s")
    return json.loads(result.output)


serve("/models/m", {"points": {name: "v1" for name in NAMES}})
now, *past = [add_night(night, age < 3) for age, night in enumerate(NIGHTS[: HISTORY + 1])]
start_farm()
report = get_report("with an empty cache", "--history", str(HISTORY))
assert get_report("with a full cache", "--history", str(HISTORY)) == report
plain = get_report("with no history")

assert [night["date"] for night in report["history"]] == NIGHTS[2 : HISTORY + 1]
assert all(report[part] == plain[part] for part in ("night", "since", "points", "groups", "short_set"))

by_chance = {name: (True, NIGHTS[1], sum(name in night for night in past)) for name in past[0].keys() - now}
assert {
    entry["name"]: (entry["is_chance"], entry["last_reached"], entry["nights_reached"])
    for entry in report["findings"]
} == {**by_chance, BROKEN: (False, NIGHTS[3], HISTORY - 2)}
assert {entry["name"] for entry in plain["findings"]} == by_chance.keys()
print(f"one real loss, and {len(by_chance)} by chance")
