#!/usr/bin/env python3
"""Asks about, and ships, a rework lot that a year's wafers have passed through, one at a time.

It needs psql and an empty database, and takes a few minutes. After `stet build`, run:

    PROGRAM=tmp/main PORT=8080 URL=http://127.0.0.1:8080 DATA=$(mktemp -d) \\
      kit/bin/with-database slow/reused_lot.py
"""
import sys
from pathlib import Path

sys.path.append(str(Path(__file__).resolve().parent.parent / "test"))
from serving import at, call, running_server, sql, timed

WAFERS = 510_000

# Wafer n is in the lot for minute n, and is handled 20 times.
HISTORY = f"""
    create temporary view minute as
      select n, timestamptz '{at(0)}' + n * interval '1 minute' as at
      from generate_series(0, {WAFERS - 1}) n;
    insert into move select 'W' || n, 1, at, 'REWORK' from minute;
    insert into move select 'W' || n, 2, at + interval '1 minute', null from minute;
    insert into inspection select 'W' || n, at + interval '1 minute', 'clean' from minute;
    insert into handling select 'REWORK', at + step * interval '3 seconds', 'station', 'S' || step
      from minute, generate_series(0, 19) step;
    analyze move, handling, inspection
"""


def main():
    with running_server():
        sql(HISTORY)
        for hour in (0, 4000, 8000):
            path = f"/suspects?from={at(hour)}&to={at(hour + 1)}"
            counts = timed(f"hour {hour}", lambda: call("GET", path))["wafers"]
            assert counts["touched"] == counts["clean"] == 60, counts

            path = f"/exposure?kind=station&name=S0&from={at(hour)}&to={at(hour + 1)}"
            counts = timed("its exposure", lambda: call("GET", path))["wafers"]
            assert counts["touched"] == counts["cleared"] == 60, counts

        for n in (0, WAFERS - 1):
            journey = timed(f"wafer {n}", lambda: call("GET", f"/journey?wafer=W{n}"))
            assert [step["name"] for step in journey["handlings"]] == [f"S{i}" for i in range(20)]

        for hour in (0, 4000, 8000):
            report = {"at": at(hour), "lot": "REWORK", "whole_lot": True}
            refusal = timed(f"ship at {hour}", lambda: call("POST", "/departures", report, 409))
            assert refusal["code"] == "moved_later", refusal

        for hour in range(9000, 9010):
            wafers = [f"N{hour}-{n:03}" for n in range(1000)]
            call("POST", "/arrivals", {"at": at(hour), "lot": "REWORK", "wafers": wafers}, 204)
            report = {"at": at(hour), "lot": "REWORK", "whole_lot": True}
            taken = timed("shipping a refill", lambda: call("POST", "/departures", report))
            assert taken == {"wafers": wafers}


main()
