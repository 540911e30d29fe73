#!/usr/bin/env python3
"""A trainee hands in a day's work a minute at a time, and their supervisor opens the queue."""
from lab_server import hand_in, new_lab

with new_lab() as lab:
    trainee, supervisor = lab.invite_everyone(["Bo", "Ann"])
    rig_id = lab.add_rig("Force balance", 10, supervisor)
    for _ in range(1_000):
        hand_in(rig_id, trainee, supervisor, 1, 1)
    assert len(supervisor.call("reading/to_sign")) == 1_000
