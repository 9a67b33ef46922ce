#!/usr/bin/env python3
"""Asks for the largest exposures: a million handling records, moves and inspections at once.

It needs psql and an empty database, and takes a few minutes. After `stet build`, run:

    PROGRAM=tmp/main PORT=8080 URL=http://127.0.0.1:8080 DATA=$(mktemp -d) \\
      kit/bin/with-database slow/largest_exposure.py
"""
import sys
from pathlib import Path

sys.path.append(str(Path(__file__).resolve().parent.parent / "test"))
from serving import at, call, running_server, sql, timed

WAFERS = 1_000_000


def fill(lot_size, result, inspected, wafers=WAFERS):
    """Station WET handles each lot as many times as it has wafers, a day apart."""
    sql(f"""
        truncate move, handling, inspection;
        create temporary view wafer as
          select 'W' || n as name, 'L' || n / {lot_size} as lot, n % {lot_size} as slot
          from generate_series(0, {wafers - 1}) n;
        insert into move select name, 1, '{at(0)}', lot from wafer;
        insert into handling
          select lot, timestamptz '{at(1)}' + slot * interval '24 hours', 'station', 'WET' from wafer;
        insert into inspection select name, '{inspected}', '{result}' from wafer
    """)


def exposure(label, status=200):
    return timed(label, lambda: call("GET", "/exposure?kind=station&name=WET", status=status))


def main():
    with running_server():
        for lot_size in (25, 1):
            fill(lot_size, "clean", at(0))
            answer = exposure(f"all at risk, in lots of {lot_size}")
            assert [(len(each["wafers"]), each["size"]) for each in answer["hold"]] == [
                (lot_size, lot_size)
            ] * (WAFERS // lot_size)
            assert [day["wafers"]["uninspected"] for day in answer["days"]] == [WAFERS] * lot_size
            sql("analyze move, handling, inspection")
            assert exposure("the same, once Postgres has statistics") == answer

        fill(25, "scratched", at(2))
        assert sum(each["implicated"] for each in exposure("all damaged")["damaged"]) == WAFERS

        call("POST", "/departures", {"at": at(1000), "lot": "L0", "wafers": ["W0"]}, 204)
        assert exposure("one move too many", status=422)["code"] == "period_too_long"

        # Half as many wafers have a million moves once they've all left.
        fill(25, "scratched", at(2), WAFERS // 2)
        sql(f"insert into move select wafer, 2, '{at(1000)}', null from move")
        damaged = exposure("all damaged and shipped")["damaged"]
        assert len(damaged) == WAFERS // 2
        left = at(1000).replace("Z", ".000Z")
        for each in damaged:
            assert each["departure"] == {"lot": f"L{int(each['wafer'][1:]) // 25}", "left": left}, each


main()
