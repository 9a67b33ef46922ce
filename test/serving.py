"""Helpers for scripts that run the built server."""
import json
import os
import subprocess
import time
import urllib.error
import urllib.request
from concurrent.futures import ThreadPoolExecutor
from contextlib import contextmanager
from datetime import datetime, timedelta, timezone

TOKEN = "a token for the test scripts"
BATCH = 10_000


def exchange(method, path, body=None, more_headers=()):
    data = None if body is None else json.dumps(body, ensure_ascii=False).encode()
    headers = {"authorization": f"Bearer {TOKEN}", "content-type": "application/json"}
    headers.update(more_headers)
    request = urllib.request.Request(os.environ["URL"] + path, data, headers, method=method)
    try:
        reply = urllib.request.urlopen(request, timeout=300)
    except urllib.error.HTTPError as refusal:
        reply = refusal
    text = reply.read()
    return reply.status, json.loads(text) if text else None


def call(method, path, body=None, status=200):
    answered, reply = exchange(method, path, body)
    assert answered == status, (method, path, answered, str(reply)[:300])
    return reply


def send(name, records):
    batches = [records[i : i + BATCH] for i in range(0, len(records), BATCH)]
    with ThreadPoolExecutor(4) as senders:
        receipts = senders.map(lambda batch: call("POST", f"/{name}", {name: batch}), batches)
        assert sum(receipt["added"] for receipt in receipts) == len(records)


def sql(statements):
    """Writes straight to the database, for a history that would take too long to report."""
    subprocess.run(["psql", os.environ["DATABASE_URL"], "-qc", statements], check=True)


def timed(label, work):
    began = time.monotonic()
    result = work()
    print(f"{label}: {time.monotonic() - began:.1f} s", flush=True)
    return result


def at(step):
    moment = datetime(2020, 1, 1, tzinfo=timezone.utc) + timedelta(hours=step)
    return moment.strftime("%Y-%m-%dT%H:%M:%SZ")


def wait_for(server):
    for _ in range(600):
        assert server.poll() is None, "the server stopped"
        try:
            return urllib.request.urlopen(os.environ["URL"] + "/healthz")
        except OSError:
            time.sleep(0.1)
    raise TimeoutError("the server didn't start")


@contextmanager
def running_server(log=None):
    settings = {**os.environ, "ADMIN_TOKEN": TOKEN}
    server = subprocess.Popen([os.environ["PROGRAM"]], env=settings, stderr=log)
    try:
        wait_for(server)
        yield
    finally:
        server.terminate()
        server.wait()
