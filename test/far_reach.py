#!/usr/bin/env python3
"""Checks that the lab head can make each kind of correction, when a whole long log rests on it.

A decision sends its preview back, so every name is as long as it can be, in the widest letters.
"""
from concurrent.futures import ThreadPoolExecutor
from lab_server import day_text, new_lab, train

ENTRIES, TRAINEES = 10_000, 58
WIDE_LETTER = "\U00020000"
REASON = WIDE_LETTER * 1000


def check_reach(head, impact, qualified):
    assert len(impact["flipped"]) >= ENTRIES and len(impact["shifts"]) > TRAINEES
    assert sum(1 for it in head.call("rigs/list")[0]["standings"] if it.get("qualified_from")) == qualified


with new_lab() as lab:
    head = lab.head
    founder, teacher, *trainees = lab.invite_everyone([f"{n}".ljust(100, WIDE_LETTER) for n in range(TRAINEES + 2)])
    rig_id = lab.add_rig(WIDE_LETTER * 60, 10, founder)
    first_id = train(rig_id, teacher, founder, 1, 600)
    with ThreadPoolExecutor(8) as pool:
        list(pool.map(lambda n: train(rig_id, trainees[n % TRAINEES], teacher, 2 + n // TRAINEES, 60), range(ENTRIES)))

    for route, qualified in [("striking/strike", 1), ("striking/reinstate", TRAINEES + 2)]:
        preview = head.call("striking/preview", id=first_id)
        head.call(route, seen=preview, reason=REASON)
        check_reach(head, preview["impact"], qualified)

    # The teacher is suspended, that's moved to after all of the work and back, and then it's cancelled.
    suspension_id = None
    for first_day, qualified in [(day_text(2), 1), (day_text(1000), TRAINEES + 2), (day_text(2), 1), (None, TRAINEES + 2)]:
        impact, suspension_id = lab.suspend(rig_id, teacher, first_day, {"refresher": 5000}, REASON, suspension_id)
        check_reach(head, impact, qualified)

    # The founder is taken off, named again, and moved to after the teacher's training.
    for since, qualified in [(None, 0), (day_text(0), TRAINEES + 2), (day_text(2), 1)]:
        check_reach(head, lab.set_founder(rig_id, founder, since), qualified)
