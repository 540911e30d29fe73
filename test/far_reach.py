#!/usr/bin/env python3
"""Strikes an early entry on which thousands of later ones rest."""
from concurrent.futures import ThreadPoolExecutor
from lab_server import new_lab, train

ENTRIES = 7_000

with new_lab() as lab:
    founder, teacher, *trainees = lab.invite_everyone([f"Camille Tremblay {number}" for number in range(40)])
    rig_id = lab.add_rig("Force balance", 10, founder)
    first_id = train(rig_id, teacher, founder, 1, 600)
    with ThreadPoolExecutor(8) as pool:
        list(pool.map(lambda n: train(rig_id, trainees[n % 38], teacher, 2 + n // 38, 60), range(ENTRIES)))

    preview = lab.head.call("striking/preview", id=first_id)
    assert len(preview["impact"]["flipped"]) == ENTRIES
    lab.head.call("striking/strike", seen=preview, reason="The tunnel was down.")
