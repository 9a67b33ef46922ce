#!/usr/bin/env python3
"""Asks the built server about two stations' wafers, in a factory that's too large to rank whole."""
from serving import at, call, running_server, send, timed

LOTS = {f"L{n:03}": [f"W{n:03}-{i:02}" for i in range(25)] for n in range(1000)}


def handling(lot, step, name):
    return {"lot": lot, "at": at(step), "kind": "station", "name": name}


def exposure(name, status=200):
    return call("GET", f"/exposure?kind=station&name={name}", status=status)


def start_small():
    """CMP-2 has lot A on two days, and leaves a1 to hold and a4 to recall."""
    call("POST", "/arrivals", {"at": at(8), "lot": "A", "wafers": ["a1", "a2", "a3", "a4"]}, 204)
    call("POST", "/arrivals", {"at": at(8), "lot": "B", "wafers": ["b1", "b2", "b3"]}, 204)
    send("handlings", [handling("A", step, "CMP-2") for step in (9, 33)])
    looks = [("a1", 10, "clean"), ("a2", 10, "clean"), ("a3", 33, "clean"), ("a2", 34, "scratched")]
    send("inspections", [{"wafer": w, "at": at(step), "result": r} for w, step, r in looks])
    call("POST", "/moves", {"at": at(35), "from": "A", "to": "B", "wafers": ["a1"]}, 204)
    call("POST", "/departures", {"at": at(36), "lot": "A", "wafers": ["a4"]}, 204)


def grow():
    """WET-1 has each new lot once, and DRY-1 has them a million times in all."""
    for lot, wafers in LOTS.items():
        call("POST", "/arrivals", {"at": at(48), "lot": lot, "wafers": wafers}, 204)
    send("handlings", [handling(lot, 49, "WET-1") for lot in LOTS])
    send("handlings", [handling(lot, step, "DRY-1") for step in range(72, 1072) for lot in LOTS])


def check_all_are_held(name, days):
    answer = timed(name, lambda: exposure(name))
    assert answer["wafers"] == {"touched": 25_000, "damaged": 0, "cleared": 0, "at_risk": 25_000}
    assert answer["hold"] == [{"lot": lot, "size": 25, "wafers": LOTS[lot]} for lot in LOTS]
    assert answer["recall"] == answer["damaged"] == []
    assert [day["wafers"]["uninspected"] for day in answer["days"]] == [25_000] * days


def main():
    with running_server():
        start_small()
        small = exposure("CMP-2")
        assert small["wafers"] == {"touched": 4, "damaged": 1, "cleared": 1, "at_risk": 2}

        # Postgres may keep a plan once it has run a statement a few times on these tiny tables.
        for _ in range(50):
            assert exposure("CMP-2") == small

        timed("a million handling records", grow)
        assert call("GET", "/suspects", status=422)["code"] == "period_too_long"
        assert timed("CMP-2", lambda: exposure("CMP-2")) == small
        check_all_are_held("WET-1", days=1)
        check_all_are_held("DRY-1", days=42)

        send("handlings", [handling("L000", 1072, "DRY-1")])
        assert exposure("DRY-1", status=422)["code"] == "period_too_long"


main()
