#!/usr/bin/env python3
"""Checks that no screen grows faster than the log, however one member heaps up their entries.

Each heap is made in two equal halves. The second half may double a reply, but no more.
"""
import json, time
from concurrent.futures import ThreadPoolExecutor
from lab_server import hand_in, hours, new_lab, train

HALF = 2_000
MOST_SECONDS = 2  # Each read takes under a tenth of that.


def replace(rig_id, trainee, supervisor, day, minutes):
    earlier_id = hand_in(rig_id, trainee, supervisor, day, minutes)
    trainee.call("entries/correct", id=earlier_id, hours=hours(rig_id, supervisor, day, minutes))
    return earlier_id


def reads(lab, rig_id, trainee, supervisor, entry_id):
    yield supervisor, "reading/to_sign", {}
    yield trainee, "logbook/mine", {}
    yield lab.head, "logbook/of", {"person_id": trainee.id}
    yield lab.head, "reading/entry", {"id": entry_id}
    yield lab.head, "striking/preview", {"id": entry_id}
    yield lab.head, "rigs/one", {"id": rig_id}
    yield lab.head, "rigs/list", {}


def size_of(client, route, arguments):
    for _ in range(3):  # A busy machine may hold up any one try.
        began = time.monotonic()
        reply = client.call(route, **arguments)
        if time.monotonic() - began < MOST_SECONDS:
            return len(json.dumps(reply))
    raise AssertionError(f"{route} is too slow")


def check(add_entry, day_count):
    print(f"{add_entry.__name__}, over {day_count} days")
    with new_lab() as lab, ThreadPoolExecutor(8) as pool:
        trainee, supervisor = lab.invite_everyone(["Bo", "Ann"])
        rig_id = lab.add_rig("Force balance", 10, supervisor)

        def add_half():
            ids = list(pool.map(lambda n: add_entry(rig_id, trainee, supervisor, n % day_count, 1), range(HALF)))
            return {read[1]: size_of(*read) for read in reads(lab, rig_id, trainee, supervisor, ids[0])}

        first, second = add_half(), add_half()
        for route in first:
            assert second[route] <= 2.1 * first[route] + 2_000, (route, first[route], second[route])
        assert len(supervisor.call("reading/to_sign")) == (0 if add_entry is train else 2 * HALF)


check(hand_in, day_count=3)  # These days are nearly full.
check(hand_in, day_count=200)
check(replace, day_count=200)
check(train, day_count=3)
