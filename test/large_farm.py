#!/usr/bin/env python3
# Runs the built program, $PROGRAM, against a made-up farm on $PORT, and checks its report against
# answers that are worked out here. For another size, pass RUNS and POINTS_PER_RUN.
import collections
import fractions
import json
import random
import sys

from harness import NAMES, NIGHTS, requested_paths, run_program, serve, start_farm

RUNS, POINTS_PER_RUN = map(int, sys.argv[1:] or (3000, 200))
NIGHT, BEFORE = NIGHTS[:2]
PAGE_SIZE = 500
MODELS = {
    "plain": {name: "v1" for name in NAMES},
    "wide": {name: "v2" if i % 7 == 0 else "v1" for i, name in enumerate(NAMES)},
}
WEIGHTS = {"block1": 5, "block2": 0, "block3/unit3": 9}
EXEMPT = "block1/unit1"

rng = random.Random(1)


def add_list(path, items):
    for start in range(0, len(items), PAGE_SIZE):
        end = start + PAGE_SIZE
        page = {"items": items[start:end], "next": str(end) if end < len(items) else None}
        serve(f"{path}?page={start}" if start else path, page)


def add_night(night):
    """Returns each run that should be accepted, with its test and its counts by point, and the
    models of each test's missing runs."""
    attempts, uploads, accepted, missing = [], [], {}, collections.defaultdict(set)
    for index in range(RUNS):
        run, test, model = f"{night}.{index}", f"test{index // 5}", rng.choice(list(MODELS))
        for number in range(1, rng.choice([1] * 9 + [2]) + 1):
            status = rng.choice(["passed"] * 15 + ["failed"])
            delivery = rng.choice(["complete"] * 98 + ["late", "partial"])
            # A few points are easy to reach, and most are rare.
            counts = {
                NAMES[int(len(NAMES) * rng.random() ** 3 * rng.random())]: rng.randrange(1, 1000)
                for _ in range(POINTS_PER_RUN)
            }
            checksum = serve(f"/runs/{run}/attempts/{number}/counts", {"model": model, "counts": counts})
            key = {"run": run, "attempt": number}
            attempts.append({**key, "test": test, "seed": index, "model": model, "status": status})
            if delivery != "late":
                uploads.append({**key, "sha256": checksum if delivery == "complete" else None})
        if status == "passed" and delivery == "complete":
            accepted[run] = test, {(name, MODELS[model][name]): n for name, n in counts.items()}
        elif status == "passed":
            missing[test].add(model)

    rng.shuffle(attempts)
    add_list(f"/nights/{night}/attempts", attempts)
    add_list(f"/nights/{night}/uploads", uploads)
    return accepted, missing


def get_report(**more_plan):
    with open("plan.json", "w") as plan:
        exemptions = [{"path": EXEMPT, "until": NIGHT, "reason": "r"}]
        json.dump({"weights": WEIGHTS, "exemptions": exemptions, **more_plan}, plan)
    result = run_program(1, "--plan", "plan.json", "--cache", "kept", "--json")
    print(f"the program took {result.seconds:.1f} s")
    return json.loads(result.output)


def exact_scores(path, points):
    """Returns one score for a group, or one for each definition of a point. Each of `points` is
    the names that lead to it from `path`, and whether it was reached."""
    if not points[0][0]:
        return [fractions.Fraction(is_reached) for _, is_reached in points]
    children = collections.defaultdict(list)
    for names, is_reached in points:
        children[names[0]].append((names[1:], is_reached))
    scores = [
        (WEIGHTS.get("/".join(path + [name]), 1), score)
        for name, inside in children.items()
        for score in exact_scores(path + [name], inside)
    ]
    return [sum(weight * score for weight, score in scores) / sum(weight for weight, _ in scores)]


def point_of(entry):
    return entry["name"], entry["definition"]


for model, points in MODELS.items():
    serve(f"/models/{model}", {"points": points})
(before, _), (now, missing) = add_night(BEFORE), add_night(NIGHT)

start_farm()
report = get_report()
assert get_report() == report
assert sum(path.endswith("/counts") for path in requested_paths) == len(before) + len(now)

totals = {point: 0 for model in MODELS.values() for point in model.items()}
for _, counts in now.values():
    for point, count in counts.items():
        totals[point] += count
assert {point_of(entry): int(entry["count"]) for entry in report["points"]} == totals

holes = {point for point, total in totals.items() if not total and not point[0].startswith(EXEMPT + "/")}
lost = collections.defaultdict(set)
for test, counts in before.values():
    for point in holes.intersection(counts):
        lost[point].add(test)
assert {point_of(entry): entry.get("only_test") for entry in report["findings"]} == {
    point: min(tests) if len(tests) == 1 else None for point, tests in lost.items()
}

unconfirmed = {
    (name, definition)
    for (name, definition), tests in lost.items()
    if any(MODELS[model][name] == definition for test in tests for model in missing[test])
}
assert {point_of(entry) for entry in report["findings"] if not entry["is_confirmed"]} == unconfirmed

reached = {point for point, total in totals.items() if total}
assert {point for entry in report["short_set"] for point in now[entry["run"]][1]} == reached

[score] = exact_scores([], [(point[0].split("/"), point in reached) for point in reached | holes])
assert report["night"]["score"] == float(round(score * 100, 2))
print(f"{len(lost)} points were lost, and {len(report['short_set'])} of {len(now)} runs reach the rest")

slow_tests = {f"test{i}" for i in range(0, RUNS // 5, 3)}
spared = get_report(slow_tests=sorted(slow_tests))
assert {**spared, "short_set": report["short_set"]} == report

chosen = [now[entry["run"]] for entry in spared["short_set"]]
reach_counts = collections.Counter(point for _, counts in chosen for point in counts)
assert reach_counts.keys() == reached
reached_quickly = {point for test, counts in now.values() if test not in slow_tests for point in counts}
for test, counts in chosen:
    needed_for = {point for point in counts if reach_counts[point] == 1}
    assert needed_for - reached_quickly if test in slow_tests else needed_for, test
print(f"with slow tests it takes {len(chosen)} runs, and {sum(test in slow_tests for test, _ in chosen)} are slow")
