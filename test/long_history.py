#!/usr/bin/env python3
# Runs the built program, $PROGRAM, with --history against a farm of random tests on $PORT. One test
# broke three nights ago, and has to stand out from the rare points that come and go. For another
# size, pass RUNS, POINTS_PER_RUN and HISTORY.
import collections
import datetime
import hashlib
import http.server
import json
import os
import random
import subprocess
import sys
import threading
import time

RUNS, POINTS_PER_RUN, HISTORY = map(int, sys.argv[1:] or (3060, 200, 7))
SEEDS = 20
NIGHTS = [str(datetime.date(2027, 1, 7) - datetime.timedelta(age)) for age in range(HISTORY + 1)]
NAMES = [f"block{i % 12}/unit{i % 120}/group{i % 2400}/bin{i}" for i in range(50_000)]
BROKEN, RARE, COMMON = NAMES[0], NAMES[1:3000], NAMES[3000:]
TESTS = [f"test{i}" for i in range(RUNS // SEEDS)]

rng = random.Random(1)
# Every run of a test reaches the same common points, and one of the test's own rare ones.
common = {test: "".join(f'"{name}": 7, ' for name in rng.sample(COMMON, POINTS_PER_RUN)) for test in TESTS}
rare = {test: RARE[i :: len(TESTS)] for i, test in enumerate(TESTS)}
pages = {"/models/m": {"points": {name: "v1" for name in NAMES}}}
uploaded = {}


def counts_body(test, name, count):
    return f'{{"model": "m", "counts": {{{common.get(test, "")}"{name}": {count}}}}}'.encode()


def add_night(night, is_broken):
    """Returns how many runs reached each rare point."""
    runs = [(test, rng.getrandbits(48), rng.choice(rare[test])) for test in TESTS for _ in range(SEEDS)]
    attempts, uploads = [], []
    for index, (test, seed, name) in enumerate(runs + [("directed", None, BROKEN)]):
        key = {"run": f"{night}.{index}", "attempt": 1}
        status = "failed" if name == BROKEN and is_broken else "passed"
        attempts.append({**key, "test": test, "seed": seed, "model": "m", "status": status})
        upload = test, name, index + 1  # No two are alike, so none is spared by the cache.
        uploads.append({**key, "sha256": hashlib.sha256(counts_body(*upload)).hexdigest()})
        uploaded[f"/runs/{key['run']}/attempts/1/counts"] = upload
    pages[f"/nights/{night}/attempts"] = {"items": attempts}
    pages[f"/nights/{night}/uploads"] = {"items": uploads}
    return collections.Counter(name for _, _, name in runs)


class Farm(http.server.BaseHTTPRequestHandler):
    protocol_version = "HTTP/1.1"
    disable_nagle_algorithm = True

    def do_GET(self):
        is_page = self.path in pages
        body = json.dumps(pages[self.path]).encode() if is_page else counts_body(*uploaded[self.path])
        self.send_response(200)
        self.send_header("Content-Length", str(len(body)))
        self.end_headers()
        self.wfile.write(body)

    def log_message(self, *_):
        pass


def run_program(title, *options):
    url = f"http://127.0.0.1:{os.environ['PORT']}"
    started = time.monotonic()
    result = subprocess.run(
        [os.environ["PROGRAM"], "--night", NIGHTS[0], "--cache", "kept", "--json", *options],
        env={**os.environ, "SCHEDULER_URL": url, "RESULTS_URL": url},
        stdout=subprocess.PIPE,
        timeout=900,
    )
    print(f"{title}: {time.monotonic() - started:.1f} s")
    assert result.returncode == 1, result.returncode
    return json.loads(result.stdout)


now, *past = [add_night(night, age < 3) for age, night in enumerate(NIGHTS)]
server = http.server.ThreadingHTTPServer(("127.0.0.1", int(os.environ["PORT"])), Farm)
threading.Thread(target=server.serve_forever, daemon=True).start()
report = run_program("with an empty cache", "--history", str(HISTORY))
assert run_program("with a full cache", "--history", str(HISTORY)) == report
plain = run_program("with no history")

assert [night["date"] for night in report["history"]] == NIGHTS[2:]
assert all(report[part] == plain[part] for part in ("night", "since", "points", "groups", "short_set"))

by_chance = {name: (True, NIGHTS[1], sum(name in night for night in past)) for name in past[0].keys() - now}
assert {
    entry["name"]: (entry["is_chance"], entry["last_reached"], entry["nights_reached"])
    for entry in report["findings"]
} == {**by_chance, BROKEN: (False, NIGHTS[3], HISTORY - 2)}
assert {entry["name"] for entry in plain["findings"]} == by_chance.keys()
print(f"one real loss, and {len(by_chance)} by chance")
