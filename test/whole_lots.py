#!/usr/bin/env python3
"""Has the built server take the largest whole lots, and many small ones at once."""
from concurrent.futures import ThreadPoolExecutor
from pathlib import Path

from serving import at, call, exchange, running_server, timed

SENDERS = 6


def arrive(lot, wafers, step=0):
    call("POST", "/arrivals", {"at": at(step), "lot": lot, "wafers": wafers}, 204)


def whole(step, **lots):
    return {"at": at(step), "whole_lot": True, **lots}


def check_largest(lot, letter):
    """A retry only gets the first reply if that was small enough to keep."""
    wafers = [letter * 97 + "".join(chr(0x1F600 + int(d)) for d in f"{n:03}") for n in range(1000)]
    arrive(lot, wafers[::-1])
    arrive(lot, ["extra"], step=2)
    assert call("POST", "/departures", whole(2, lot=lot), 409)["code"] == "lot_too_large"

    for label in ("the largest lot", "its retry"):
        key = {"idempotency-key": f"k{ord(letter)}"}
        reply = timed(label, lambda: exchange("POST", "/departures", whole(1, lot=lot), key))
        assert reply == (200, {"wafers": wafers}), str(reply)[:300]
    assert call("POST", "/departures", whole(1, lot=lot), 409)["code"] == "already_made"
    call("DELETE", f"/moves?wafer=extra&at={at(2)}&to={lot}", status=204)


def check_one_lot_at_once():
    wafers = [f"W{n:03}" for n in range(1000)]
    arrive("A", wafers)
    with ThreadPoolExecutor(SENDERS) as senders:
        reports = [whole(1, to=f"A.{n}", **{"from": "A"}) for n in range(SENDERS)]
        replies = list(senders.map(lambda report: exchange("POST", "/moves", report), reports))

    assert replies.count((200, {"wafers": wafers})) == 1, str(replies)[:300]
    codes = [reply["code"] for status, reply in replies if status != 200]
    assert codes == ["empty_lot"] * (SENDERS - 1), codes


def pass_through(n):
    wafers = [f"L{n}-{i:02}" for i in range(25)]
    arrive(f"L{n}", wafers)
    assert call("POST", "/moves", whole(1, to=f"M{n}", **{"from": f"L{n}"})) == {"wafers": wafers}
    assert call("POST", "/departures", whole(2, lot=f"M{n}")) == {"wafers": wafers}


def main():
    with open("server.log", "w") as log, running_server(log):
        with ThreadPoolExecutor(SENDERS) as senders:
            timed("300 lots", lambda: list(senders.map(pass_through, range(300))))
        check_one_lot_at_once()

        # One has the most bytes, and the other needs an escape.
        for lot, letter in (("BIG1", "\U0001F600"), ("BIG2", '"')):
            check_largest(lot, letter)
        assert "deadlock" not in Path("server.log").read_text()


main()
