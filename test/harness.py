# What the scripts in this folder share: a made-up farm on $PORT, and a way to run $PROGRAM on it.
import collections
import datetime
import hashlib
import http.server
import json
import os
import resource
import subprocess
import threading
import time

NAMES = [f"block{i % 12}/unit{i % 120}/group{i % 2400}/bin{i}" for i in range(50_000)]

# The later night is first, and each night's position is its age.
NIGHTS = [str(datetime.date(2027, 1, 7) - datetime.timedelta(age)) for age in range(31)]

# Each body is bytes, or a function that makes them when they're asked for.
bodies = {}
requested_paths = []

Result = collections.namedtuple("Result", "output seconds processor_seconds")


class Farm(http.server.BaseHTTPRequestHandler):
    """Both the scheduler and the results server."""

    protocol_version = "HTTP/1.1"
    disable_nagle_algorithm = True

    def do_GET(self):
        requested_paths.append(self.path)
        body = body_at(self.path)
        self.send_response(200)
        self.send_header("Content-Length", str(len(body)))
        self.end_headers()
        self.wfile.write(body)

    def log_message(self, *_):
        pass


def start_farm():
    server = http.server.ThreadingHTTPServer(("127.0.0.1", int(os.environ["PORT"])), Farm)
    threading.Thread(target=server.serve_forever, daemon=True).start()


def body_at(path):
    body = bodies[path]
    return body() if callable(body) else body


def serve(path, value):
    """Serves a value as JSON, or else what a function makes. Returns the body's checksum."""
    bodies[path] = value if callable(value) else json.dumps(value).encode()
    return hashlib.sha256(body_at(path)).hexdigest()


def run_program(exit_code, *options):
    """Runs the program for the later night, and checks its exit code."""
    url = f"http://127.0.0.1:{os.environ['PORT']}"
    started, processor_started = time.monotonic(), processor_time()
    result = subprocess.run(
        [os.environ["PROGRAM"], "--night", NIGHTS[0], *options],
        env={**os.environ, "SCHEDULER_URL": url, "RESULTS_URL": url},
        stdout=subprocess.PIPE,
        timeout=300,
    )
    assert result.returncode == exit_code, result.returncode
    return Result(result.stdout, time.monotonic() - started, processor_time() - processor_started)


def processor_time():
    return resource.getrusage(resource.RUSAGE_CHILDREN).ru_utime
