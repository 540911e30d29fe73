#!/usr/bin/env python3
"""Fills the built server with years of a busy lab, through its real routes, and strikes an entry.

It compares every qualification, before and after, with a plain day-by-day count of its own, and
checks that the preview said what then happened. It prints how long the heaviest screens take.
"""
import datetime, http.client, json, os, random, re, socket, subprocess, sys, tempfile, time, uuid
from concurrent.futures import ThreadPoolExecutor

PEOPLE, ENTRIES, DAYS, REQUIRED_HOURS = 40, 5000, 1500, 120
FIRST_DAY = datetime.date(2020, 1, 1)
PASSWORD = "a-long-test-password"


class Client:
    def __init__(self, port):
        self.port, self.cookie = port, ""

    def call(self, route, **arguments):
        connection = http.client.HTTPConnection("127.0.0.1", self.port, timeout=60)
        headers = {"content-type": "application/json", "cookie": self.cookie, "idempotency-key": str(uuid.uuid4())}
        connection.request("POST", f"/_calls/{route}", json.dumps(arguments), headers)
        reply = connection.getresponse()
        body = reply.read()
        connection.close()
        assert reply.status == 200, (route, reply.status, body)
        self.cookie = (reply.getheader("set-cookie") or self.cookie).split(";")[0]
        return json.loads(body)

    def sign_in(self, email):
        self.call("account/sign_in", email=email, password=PASSWORD)
        self.id = self.call("account/me")["id"]
        return self


def wait_for(find):
    for _ in range(600):
        if found := find():
            return found
        time.sleep(0.05)
    sys.exit("the server didn't answer in time")


def is_listening(port):
    with socket.socket() as probe:
        return probe.connect_ex(("127.0.0.1", port)) == 0


def invite_everyone(head, log):
    for number in range(PEOPLE):
        head.call("people/invite", name=f"Person {number}", email=f"p{number}@example.com", role="member")

    def all_codes():
        codes = set(re.findall(r"/reset#([0-9a-z-]+)", open(log).read()))
        return codes if len(codes) == PEOPLE else None

    for code in wait_for(all_codes):
        Client(head.port).call("reset/set_password", code=code, password=PASSWORD)
    return [Client(head.port).sign_in(f"p{number}@example.com") for number in range(PEOPLE)]


def made_up_work(people):
    """People arrive one after another, and mostly train under those who came a little earlier."""
    chance = random.Random(1)
    for _ in range(ENTRIES):
        trainee = chance.randrange(1, PEOPLE)
        supervisor = max(0, trainee - chance.randint(1, 6))
        day = trainee * DAYS // PEOPLE + chance.randrange(200)
        yield people[trainee], people[supervisor], day, chance.randint(30, 200)


def day_text(day):
    return str(FIRST_DAY + datetime.timedelta(day))


def expected_days(founder, work):
    first_days, minutes_so_far = {founder.id: day_text(0)}, {}
    for day in range(DAYS + 200):
        qualified = set(first_days)
        for trainee, supervisor, worked, minutes in work:
            if worked == day and supervisor.id in qualified:
                minutes_so_far[trainee.id] = minutes_so_far.get(trainee.id, 0) + minutes
                if minutes_so_far[trainee.id] >= REQUIRED_HOURS * 60:
                    first_days.setdefault(trainee.id, day_text(day + 1))
    return first_days


def timed(client, route, **arguments):
    began = time.monotonic()
    result = client.call(route, **arguments)
    print(f"{route}: {(time.monotonic() - began) * 1000:.0f} ms")
    return result


def shown_days(client, rig_id):
    standings = timed(client, "rigs/one", id=rig_id)["rig"]["standings"]
    return {it["person"]["id"]: it["qualified_from"] for it in standings if it.get("qualified_from")}


def check(port, log):
    head = Client(port).sign_in("head@example.com")
    people = invite_everyone(head, log)
    rig_id = head.call("rigs/add", details={"name": "Balance", "description": "", "required_hours": REQUIRED_HOURS})
    head.call("founders/set", seen=head.call("founders/preview", rig_id=rig_id, person_id=people[0].id, since=day_text(0)))

    def hand_in_and_sign(item):
        trainee, supervisor, day, minutes = item
        hours = {"rig_id": rig_id, "day": day_text(day), "minutes": minutes, "supervisor_id": supervisor.id, "note": ""}
        entry_id = trainee.call("entries/hand_in", hours=hours)
        supervisor.call("entries/sign", id=entry_id)
        return entry_id

    mistake = (people[1], people[0], 10, 24 * 60)
    work = [mistake, *made_up_work(people)]
    with ThreadPoolExecutor(8) as pool:
        ids = list(pool.map(hand_in_and_sign, work))
    before = expected_days(people[0], work)
    assert len(before) > PEOPLE / 2 and shown_days(people[9], rig_id) == before

    preview = timed(head, "striking/preview", id=ids[0])
    head.call("striking/strike", seen=preview, reason="The tunnel was down.")
    after = expected_days(people[0], work[1:])
    assert shown_days(people[9], rig_id) == after

    moved = {id: after.get(id) for id in before if before[id] != after.get(id)}
    print(f"{len(before)} qualified, and the strike moved {len(moved)}")
    assert len(moved) > 1 and moved == {it["person"]["id"]: it.get("becomes") for it in preview["impact"]["shifts"]}
    timed(people[9], "logbook/mine")
    timed(people[9], "rigs/list")


def main():
    port = int(os.environ["PORT"])
    with tempfile.TemporaryDirectory() as folder, open(f"{folder}/log", "w") as log:
        settings = {"SMTP": "log", "DATA": f"{folder}/data", "ADMIN_EMAIL": "head@example.com", "ADMIN_PASSWORD": PASSWORD}
        server = subprocess.Popen([os.environ["PROGRAM"]], env=os.environ | settings, stdout=log, stderr=log)
        try:
            wait_for(lambda: is_listening(port))
            check(port, log.name)
        finally:
            server.terminate()
            server.wait()


main()
