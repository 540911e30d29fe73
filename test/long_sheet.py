#!/usr/bin/env python3
"""Downloads a spreadsheet of 5,000 signed entries, each with a note that's as long as it can be.

Then it does so again with a suspension over every one of them, whose reason is as long.
"""
import time
from lab_server import day_text, hours, new_lab

ENTRIES, MOST_SECONDS = 5_000, 10
WIDE_LETTER = "\U00020000"


def longest_text(start):
    return f'{start}, a "quote"\nand a line break '.ljust(1000, WIDE_LETTER)


def timed_sheet(client, rig_id):
    began = time.monotonic()
    rows = client.sheet(rig_id)
    seconds = time.monotonic() - began
    print(f"{len(rows)} rows: {seconds * 1000:.0f} ms")
    assert seconds < MOST_SECONDS
    return [(row["Status"], bool(row["Signed"]), row["Note"], row["Why"]) for row in rows]


with new_lab() as lab:
    head = lab.head
    ann, bo, cy = lab.invite_everyone(["Ann", "Bo", "Cy"])
    rig_id = lab.add_rig("Balance", 10, ann)
    notes = [longest_text(f"Run {n}") for n in range(ENTRIES)]
    for n, note in enumerate(notes):
        entry_id = bo.call("entries/hand_in", hours=hours(rig_id, ann, n // 5, 60) | {"note": note})
        ann.call("entries/sign", id=entry_id)
    assert timed_sheet(head, rig_id) == [("Counts", True, note, "") for note in notes]

    reason = longest_text("The guard was off")
    lab.suspend(rig_id, ann, day_text(0), {"through": day_text(ENTRIES)}, reason=reason)
    why = f"Ann was suspended: {reason}"
    assert timed_sheet(head, rig_id) == [("Doesn't count", True, note, why) for note in notes]
    assert timed_sheet(cy, rig_id) == [("Doesn't count", False, "", "Ann was suspended")] * ENTRIES
