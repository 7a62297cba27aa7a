#!/usr/bin/env python3
# Makes one part of a farm large at a time, and checks that what the built program, $PROGRAM, then
# costs stays in proportion. It compares processor time with a plain farm's, to suit any machine.
import hashlib
import http.server
import json
import os
import resource
import subprocess
import threading

BEFORE, NIGHT = "2027-01-06", "2027-01-07"
NAMES = [f"top/block{i % 12}/unit{i % 120}/group{i % 2400}/bin{i:06}" for i in range(100_000)]
STALE_NAMES = [name + "_old" for name in NAMES[::10]]
POINTS = {name: "v1" for name in NAMES}
bodies = {}


class Farm(http.server.BaseHTTPRequestHandler):
    protocol_version = "HTTP/1.1"
    disable_nagle_algorithm = True

    def do_GET(self):
        self.send_response(200)
        self.send_header("Content-Length", str(len(bodies[self.path])))
        self.end_headers()
        self.wfile.write(bodies[self.path])

    def log_message(self, *_):
        pass


def serve(path, value):
    bodies[path] = json.dumps(value).encode()
    return hashlib.sha256(bodies[path]).hexdigest()


def measure(plan={}, definitions={}):
    """Returns the processor time and the size of the report, for a night that lost a quarter of
    its points."""
    serve("/models/m", {"points": {**POINTS, **definitions}})
    for night, reached in (BEFORE, NAMES[::2]), (NIGHT, NAMES[::4]):
        key = {"run": night, "attempt": 1}
        counts = {"model": "m", "counts": {name: 1 for name in reached}}
        checksum = serve(f"/runs/{night}/attempts/1/counts", counts)
        attempt = {**key, "test": "smoke", "model": "m", "status": "passed"}
        serve(f"/nights/{night}/attempts", {"items": [attempt]})
        serve(f"/nights/{night}/uploads", {"items": [{**key, "sha256": checksum}]})
    with open("plan.json", "w") as file:
        json.dump(plan, file)

    url = f"http://127.0.0.1:{os.environ['PORT']}"
    started = resource.getrusage(resource.RUSAGE_CHILDREN).ru_utime
    result = subprocess.run(
        [os.environ["PROGRAM"], "--night", NIGHT, "--plan", "plan.json"],
        env={**os.environ, "SCHEDULER_URL": url, "RESULTS_URL": url},
        stdout=subprocess.PIPE,
        timeout=300,
    )
    assert result.returncode == 1, result.returncode
    return resource.getrusage(resource.RUSAGE_CHILDREN).ru_utime - started, len(result.stdout)


def exemptions(paths, until):
    return {"exemptions": [{"path": path, "until": until, "reason": "r"} for path in paths]}


server = http.server.ThreadingHTTPServer(("127.0.0.1", int(os.environ["PORT"])), Farm)
threading.Thread(target=server.serve_forever, daemon=True).start()
plain_seconds, plain_size = measure()
print(f"plain: {plain_seconds:.1f} s, {plain_size:,} bytes")

CASES = {
    "an exemption for each of 10,000 holes": {"plan": exemptions(NAMES[1::10], NIGHT)},
    "10,000 exemptions that have expired": {"plan": exemptions(NAMES[1::10], "2026-01-01")},
    "10,000 exemptions that match no point": {"plan": exemptions(STALE_NAMES, NIGHT)},
    "a weight for each of 50,000 points": {"plan": {"weights": {name: 2 for name in NAMES[::2]}}},
    "10,000 weights that match no point": {"plan": {"weights": {name: 2 for name in STALE_NAMES}}},
    "10,000 slow tests that had no run": {"plan": {"slow_tests": STALE_NAMES}},
    "one definition that's 5 KB of source": {"definitions": {NAMES[2]: "bins b = {1}; " * 350}},
}
too_costly = []
for title, case in CASES.items():
    seconds, size = measure(**case)
    print(f"{title}: {seconds:.1f} s, {size:,} bytes")
    if seconds > 5 * plain_seconds + 1 or size > 2 * plain_size:
        too_costly.append(title)
assert not too_costly, too_costly
