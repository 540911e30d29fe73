#!/usr/bin/env python3
"""Checks that the lab head can make each kind of correction, when a whole long log rests on it.

A decision sends its preview back, so every name is as long as it can be, in the widest letters.
"""
from concurrent.futures import ThreadPoolExecutor
from lab_server import day_text, new_lab, train

ENTRIES, TRAINEES = 10_000, 58
WIDE_LETTER = "\U00020000"


def decide(head, route, preview, **arguments):
    assert len(preview["impact"]["flipped"]) >= ENTRIES and len(preview["impact"]["shifts"]) > TRAINEES
    return head.call(route, seen=preview, **arguments)


def count_qualified(head):
    return sum(1 for it in head.call("rigs/list")[0]["standings"] if it.get("qualified_from"))


with new_lab() as lab:
    head = lab.head
    founder, teacher, *trainees = lab.invite_everyone([f"{n}".ljust(100, WIDE_LETTER) for n in range(TRAINEES + 2)])
    rig_id = lab.add_rig(WIDE_LETTER * 60, 10, founder)
    first_id = train(rig_id, teacher, founder, 1, 600)
    with ThreadPoolExecutor(8) as pool:
        list(pool.map(lambda n: train(rig_id, trainees[n % TRAINEES], teacher, 2 + n // TRAINEES, 60), range(ENTRIES)))

    for route, qualified in [("striking/strike", 1), ("striking/reinstate", TRAINEES + 2)]:
        decide(head, route, head.call("striking/preview", id=first_id), reason=WIDE_LETTER * 1000)
        assert count_qualified(head) == qualified

    # The teacher is suspended, that's moved to after all of the work and back, and then it's cancelled.
    suspension_id = None
    for first_day, qualified in [(2, 1), (1000, TRAINEES + 2), (2, 1), (None, TRAINEES + 2)]:
        terms = first_day and {"first_day": day_text(first_day), "lasting": {"refresher": 5000}}
        preview = head.call("suspensions/preview", rig_id=rig_id, suspension_id=suspension_id, person_id=teacher.id, terms=terms)
        suspension_id = decide(head, "suspensions/set", preview, reason=WIDE_LETTER * 1000)
        assert count_qualified(head) == qualified

    # The founder is taken off, named again, and moved to after the teacher's training.
    for since, qualified in [(None, 0), (day_text(0), TRAINEES + 2), (day_text(2), 1)]:
        decide(head, "founders/set", head.call("founders/preview", rig_id=rig_id, person_id=founder.id, since=since))
        assert count_qualified(head) == qualified
