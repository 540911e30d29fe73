#!/usr/bin/env python3
"""Fills the built server with years of a busy lab, through its real routes, and strikes an entry.
Then it adds suspensions, and previews reinstating it.

It compares every qualification, before and after, with a plain day-by-day count of its own, and
checks that the preview said what then happened. It prints how long the heaviest screens take.
"""
import random, time
from concurrent.futures import ThreadPoolExecutor
from lab_server import day_text, new_lab, train

PEOPLE, ENTRIES, SUSPENSIONS, DAYS, REQUIRED_HOURS = 40, 5000, 200, 1500, 120


def made_up_work(people):
    """People arrive one after another, and mostly train under those who came a little earlier."""
    chance = random.Random(1)
    for _ in range(ENTRIES):
        trainee = chance.randrange(1, PEOPLE)
        supervisor = max(0, trainee - chance.randint(1, 6))
        day = trainee * DAYS // PEOPLE + chance.randrange(200)
        yield people[trainee], people[supervisor], day, chance.randint(30, 200)


def expected_days(founder, work):
    first_days, minutes_so_far = {founder.id: day_text(0)}, {}
    for day in range(DAYS + 200):
        qualified = set(first_days)
        for trainee, supervisor, worked, minutes in work:
            if worked == day and supervisor.id in qualified:
                minutes_so_far[trainee.id] = minutes_so_far.get(trainee.id, 0) + minutes
                if minutes_so_far[trainee.id] >= REQUIRED_HOURS * 60:
                    first_days.setdefault(trainee.id, day_text(day + 1))
    return first_days


def made_up_suspensions(people):
    """Each is a person, a first day, and either a last day or a refresher's hours."""
    chance = random.Random(2)
    for _ in range(SUSPENSIONS):
        person = chance.randrange(1, PEOPLE)
        first = person * DAYS // PEOPLE + chance.randrange(190)
        yield people[person], first, *chance.choice([(first + chance.randrange(5), None), (None, chance.randint(1, 4))])


def expected_spans(people, work, suspensions):
    spans, counted = {it.id: [] for it in people}, {it.id: [] for it in people}
    work_by_day = {}
    for item in work:
        work_by_day.setdefault(item[2], []).append(item)

    def is_in_force(day, person, first, last, hours):
        if day < first or last is not None:
            return first <= day and day <= last
        return sum(minutes for worked, minutes in counted[person.id] if worked > first) < hours * 60

    yesterday = set()
    for day in range(DAYS + 201):
        today = {id for id in counted if id == people[0].id or sum(it[1] for it in counted[id]) >= REQUIRED_HOURS * 60}
        today -= {it[0].id for it in suspensions if is_in_force(day, *it)}
        for id in today - yesterday:
            spans[id].append({"first": day_text(day)})
        for id in yesterday - today:
            spans[id][-1]["last"] = day_text(day - 1)
        for trainee, supervisor, _, minutes in work_by_day.get(day, []):
            if supervisor.id in today:
                counted[trainee.id].append((day, minutes))
        yesterday = today
    return spans


def timed(client, route, **arguments):
    began = time.monotonic()
    result = client.call(route, **arguments)
    print(f"{route}: {(time.monotonic() - began) * 1000:.0f} ms")
    return result


def shown_days(client, rig_id):
    standings = timed(client, "rigs/one", id=rig_id)["rig"]["standings"]
    return {it["person"]["id"]: it["qualified_from"] for it in standings if it.get("qualified_from")}


def check(lab):
    head, people = lab.head, lab.invite_everyone([f"Person {number}" for number in range(PEOPLE)])
    rig_id = lab.add_rig("Balance", REQUIRED_HOURS, founder=people[0])

    mistake = (people[1], people[0], 10, 24 * 60)
    work = [mistake, *made_up_work(people)]
    with ThreadPoolExecutor(8) as pool:
        ids = list(pool.map(lambda item: train(rig_id, *item), work))
    before = expected_days(people[0], work)
    assert len(before) > PEOPLE / 2 and shown_days(people[9], rig_id) == before

    preview = timed(head, "striking/preview", id=ids[0])
    head.call("striking/strike", seen=preview, reason="The tunnel was down.")
    after = expected_days(people[0], work[1:])
    assert shown_days(people[9], rig_id) == after

    moved = {id: [{"first": after[id]}] if id in after else [] for id in before if before[id] != after.get(id)}
    print(f"{len(before)} qualified, and the strike moved {len(moved)}")
    assert len(moved) > 1 and moved == {it["person"]["id"]: it["becomes"] for it in preview["impact"]["shifts"]}
    timed(people[9], "logbook/mine")
    timed(people[9], "rigs/list")

    suspensions = list(made_up_suspensions(people))
    for person, first, last, hours in suspensions:
        lab.suspend(rig_id, person, day_text(first), {"refresher": hours} if hours else {"through": day_text(last)})
    was, becomes = expected_spans(people, work[1:], suspensions), expected_spans(people, work, suspensions)
    assert shown_days(people[9], rig_id) == {id: spans[0]["first"] for id, spans in was.items() if spans}

    shifts = timed(head, "striking/preview", id=ids[0])["impact"]["shifts"]
    moved = {id: (was[id], becomes[id]) for id in was if was[id] != becomes[id]}
    print(f"with suspensions, {sum(map(len, was.values()))} spans of days, and reinstating would change {len(moved)}")
    assert len(moved) > 1 and moved == {it["person"]["id"]: (it["was"], it["becomes"]) for it in shifts}
    timed(people[9], "logbook/mine")


with new_lab() as lab:
    check(lab)
