#!/usr/bin/env python3
# Runs the built program, $PROGRAM, on nights that lost many points, and checks that how the farm's
# models are named or divided doesn't double its processor time. The farms are smaller than real
# ones unless you pass --full, as slow/bad_night.sh does.
import random
import sys

from harness import NAMES, NIGHTS, run_program, serve, start_farm

IS_FULL = sys.argv[1:] == ["--full"]

rng = random.Random(1)
too_slow = []


def serve_model(model, names):
    serve(f"/models/{model}", {"points": dict.fromkeys(names, "v1")})


def serve_runs(night, runs, status="passed"):
    """Each run is its test, its seed and its model."""
    items = [
        {"run": f"{night}.{i}", "attempt": 1, "test": test, "seed": seed, "model": model, "status": status}
        for i, (test, seed, model) in enumerate(runs)
    ]
    serve(f"/nights/{night}/attempts", {"items": items})


def serve_uploads(night, uploads):
    """Each upload is its model and the points that it reached."""
    items = []
    for i, (model, names) in enumerate(uploads):
        counts = {"model": model, "counts": dict.fromkeys(names, 1)}
        checksum = serve(f"/runs/{night}.{i}/attempts/1/counts", counts)
        items.append({"run": f"{night}.{i}", "attempt": 1, "sha256": checksum})
    serve(f"/nights/{night}/uploads", {"items": items})


def measure(exit_code, *options):
    """A short time is noisy, so this returns the better of two."""
    first = run_program(exit_code, *options)
    if first.processor_seconds > 2:
        return first
    return min(first, run_program(exit_code, *options), key=lambda result: result.processor_seconds)


def compare(title, plain, harder):
    print(f"{title}: {harder.processor_seconds:.1f} s, against {plain.processor_seconds:.1f} s", flush=True)
    assert harder.output == plain.output, f"{title}: the reports differ"
    if harder.processor_seconds > 2 * plain.processor_seconds:
        too_slow.append(title)


def rebuilt_models():
    """Nothing is accepted on the later night, whose models have new ids."""
    names = NAMES if IS_FULL else NAMES[:5000]
    points = [rng.sample(names, len(names) // 2) for _ in range(40)]
    for number, own in enumerate(points):
        serve_model(f"old{number}", own)
        serve_model(f"new{number}", own)
    serve_uploads(NIGHTS[1], ((f"old{i % 40}", rng.sample(points[i % 40], len(names) // 25)) for i in range(5000)))
    serve_uploads(NIGHTS[0], [])

    def runs(test_count, seeds, build):
        return [(f"t{i // 40 % test_count}", seed, f"{build}{i % 40}") for i, seed in enumerate(seeds)]

    # A run's cause is looked up by its test and its seed, so these vary.
    for test_count, old_seeds, new_seeds, title in [
        (2, range(5000), range(5000, 10_000), "2 tests with other seeds"),
        (1, [None] * 5000, [None] * 5000, "a test with no seeds"),
        (25, range(5000), range(5000), "25 tests with the same seeds"),
        (125, [1] * 5000, [1] * 5000, "125 tests with one seed"),
    ]:
        serve_runs(NIGHTS[1], runs(test_count, old_seeds, "old"))
        for status, exit_code in ("passed", 3), ("failed", 1):
            serve_runs(NIGHTS[0], runs(test_count, new_seeds, "old"), status)
            plain = measure(exit_code)
            serve_runs(NIGHTS[0], runs(test_count, new_seeds, "new"), status)
            compare(f"rebuilt models, {title}, {status}", plain, measure(exit_code))


def divided_models():
    """A random test loses points by chance, and idle tests' models each have half of the points."""
    history = 7 if IS_FULL else 1
    serve_model("m", NAMES)
    for age, night in enumerate(NIGHTS[: history + 1]):
        idle = [(f"idle{i}", None, f"own{i}") for i in range(20)]
        serve_runs(night, [("r", 10_000 * age + i, "m") for i in range(10_000)] + idle)
        reached = [("m", rng.sample(NAMES, 8)) for _ in range(10_000)]
        serve_uploads(night, reached + [(model, []) for _, _, model in idle])

    results = []
    for size in len(NAMES), len(NAMES) // 2:
        for i in range(20):
            serve_model(f"own{i}", rng.sample(NAMES, size))
        results.append(measure(5, "--history", str(history)))
    compare("models with half of the points", *results)


start_farm()
rebuilt_models()
divided_models()
assert not too_slow, too_slow
