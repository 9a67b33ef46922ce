#!/usr/bin/env python3
"""Has several senders report the same records at once, each in an order of its own."""
import random
from concurrent.futures import ThreadPoolExecutor
from pathlib import Path

from serving import at, call, exchange, running_server

SENDERS = 6
WAFERS = [f"W{n}" for n in range(1000)]
rng = random.Random(1)


def send_at_once(path, name, records, **fields):
    reports = [{**fields, name: rng.sample(records, len(records))} for _ in range(SENDERS)]
    with ThreadPoolExecutor(SENDERS) as senders:
        replies = list(senders.map(lambda report: exchange("POST", path, report), reports))

    # Each deadlock costs a second before its retry, so enough of them use up a report's time.
    assert "deadlock" not in Path("server.log").read_text(), f"{path} deadlocked"
    return replies


def check_batch(name, records):
    replies = send_at_once(f"/{name}", name, records)
    assert [status for status, _ in replies] == [200] * SENDERS, replies
    assert sum(receipt["added"] for _, receipt in replies) == len(records), replies


def main():
    with open("server.log", "w") as log, running_server(log):
        call("POST", "/arrivals", {"at": at(0), "lot": "A", "wafers": WAFERS}, 204)
        check_batch("handlings", [
            {"lot": "A", "at": at(step), "kind": kind, "name": f"E{n}"}
            for step in range(25) for kind in ("carrier", "station") for n in range(100)
        ])
        check_batch("inspections", [
            {"wafer": wafer, "at": at(step), "result": result}
            for wafer in WAFERS for step in range(3) for result in ("clean", "scratched")
        ])

        replies = send_at_once("/departures", "wafers", WAFERS, at=at(30), lot="A")
        assert sorted(status for status, _ in replies) == [204] + [409] * (SENDERS - 1), replies


main()
