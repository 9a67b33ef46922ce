#!/usr/bin/env python3
"""Runs the built server on a factory as large as one analysis allows, with one bad carrier."""
import random
from collections import Counter

from serving import BATCH, at, call, running_server, send, timed

LOTS, WAFERS_PER_LOT, STEPS = 1000, 25, 500  # Each step has a carrier and a station.
BAD_CARRIER, BAD_STEPS = "C7", range(200, 220)


def run_factory():
    """Reports a factory's history, and returns what each wafer met and what inspectors saw."""
    rng = random.Random(1)
    lots = {f"L{n}": [f"W{n}-{i}" for i in range(WAFERS_PER_LOT)] for n in range(LOTS)}
    met = {wafer: set() for wafers in lots.values() for wafer in wafers}
    scratched, handlings = set(), []
    recent = {lot: set() for lot in lots}

    def mark_wafers(lot):
        for wafer in lots[lot]:
            met[wafer] |= recent[lot]
        recent[lot].clear()

    for lot, wafers in lots.items():
        call("POST", "/arrivals", {"at": at(0), "lot": lot, "wafers": wafers}, 204)

    for step in range(STEPS):
        when = at(step)
        for _ in range(2):
            source, target = rng.sample(list(lots), 2)
            mark_wafers(source)
            mark_wafers(target)
            moved, lots[source] = lots[source][:5], lots[source][5:]
            lots[target] += moved
            if moved:
                move = {"at": when, "from": source, "to": target, "wafers": moved}
                call("POST", "/moves", move, 204)

        for lot, wafers in lots.items():
            carrier = f"C{rng.randrange(2000)}"
            if step in BAD_STEPS and rng.random() < 0.002:
                carrier = BAD_CARRIER
            station = f"S{step % 100}-{rng.randrange(4)}"
            handlings.append({"lot": lot, "at": when, "kind": "carrier", "name": carrier})
            handlings.append({"lot": lot, "at": when, "kind": "station", "name": station})
            recent[lot].update((carrier, station))
            if carrier == BAD_CARRIER and step in BAD_STEPS:
                scratched.update(wafer for wafer in wafers if rng.random() < 0.5)

    for lot in lots:
        mark_wafers(lot)

    seen = {w: "scratched" if w in scratched else "clean" for w in rng.sample(list(met), 5000)}
    timed("a million handling records", lambda: send("handlings", handlings))
    send("inspections", [{"wafer": w, "at": at(STEPS), "result": r} for w, r in seen.items()])
    return met, seen


def check_answer(answer, met, seen):
    first, second = (suspect["name"] for suspect in answer["suspects"][:2])
    assert first == BAD_CARRIER, first
    for suspect in answer["suspects"][:50]:
        results = Counter(seen.get(wafer) for wafer in met if suspect["name"] in met[wafer])
        assert suspect["wafers"] == {
            "touched": sum(results.values()),
            "damaged": results["scratched"],
            "clean": results["clean"],
            "uninspected": results[None],
            "implicated": results["scratched"],
        }, suspect

    useful = {w for w in met if w not in seen and (first in met[w]) != (second in met[w])}
    suggested = [each["wafer"] for each in answer["inspect_next"]]
    assert len(set(suggested)) == len(suggested) == min(len(useful), 10_000) > 0
    assert set(suggested) <= useful


def check_period(steps, met):
    path = f"/suspects?from={at(steps.start)}&to={at(steps.stop)}&limit=10000"
    answer = timed(f"a period of {len(steps)} steps", lambda: call("GET", path))
    first, second = (suspect["name"] for suspect in answer["suspects"][:2])
    assert first == BAD_CARRIER, first
    assert answer["inspect_next"]
    for each in answer["inspect_next"]:
        assert met[each["wafer"]] & {first, second} == {each["tests"]["name"]}, each


def send_the_longest_reports():
    def name(n):
        return "\U0001d54e" * 95 + f"{n:05}"

    wafers, when = [name(n) for n in range(1000)], at(STEPS + 1)
    call("POST", "/arrivals", {"at": when, "lot": name(0), "wafers": wafers}, 204)
    call("POST", "/moves", {"at": when, "from": name(0), "to": name(1), "wafers": wafers}, 204)
    call("POST", "/departures", {"at": when, "lot": name(1), "wafers": wafers}, 204)
    record = {"lot": name(0), "at": when, "kind": "station"}
    send("handlings", [{**record, "name": name(n)} for n in range(BATCH)])
    times = [at(STEPS + n) for n in range(10)]
    send("inspections", [{"wafer": w, "at": t, "result": "clean"} for w in wafers for t in times])


def main():
    with running_server():
        met, seen = timed("the whole history", run_factory)
        answer = timed("the analysis", lambda: call("GET", "/suspects?limit=10000"))
        check_answer(answer, met, seen)
        journey = call("GET", "/journey?wafer=W0-0")
        assert {step["name"] for step in journey["handlings"]} == met["W0-0"]

        timed("the longest reports", send_the_longest_reports)
        assert call("GET", "/suspects", status=422)["code"] == "period_too_long"
        check_period(BAD_STEPS, met)
        check_period(range(150, 300), met)  # It has thousands of wafers to look up.


main()
