"""What the scripts share: the built server, and people who call its real routes."""
import contextlib, csv, datetime, http.client, io, json, os, re, shutil, socket, subprocess, sys, tempfile, time, uuid

FIRST_DAY = datetime.date(2020, 1, 1)
PASSWORD = "a-long-test-password"


def day_text(day):
    return str(FIRST_DAY + datetime.timedelta(day))


class Client:
    def __init__(self, port):
        self.port, self.cookie = port, ""

    def call(self, route, **arguments):
        connection = http.client.HTTPConnection("127.0.0.1", self.port, timeout=60)
        headers = {"content-type": "application/json", "cookie": self.cookie, "idempotency-key": str(uuid.uuid4())}
        sent = json.dumps(arguments, ensure_ascii=False, separators=(",", ":"))  # as a browser writes it
        connection.request("POST", f"/_calls/{route}", sent.encode(), headers)
        reply = connection.getresponse()
        body = reply.read()
        connection.close()
        assert reply.status == 200, (route, reply.status, body)
        self.cookie = (reply.getheader("set-cookie") or self.cookie).split(";")[0]
        return json.loads(body)

    def sheet(self, rig_id):
        """The rows of a rig's spreadsheet, each by its headings."""
        with contextlib.closing(http.client.HTTPConnection("127.0.0.1", self.port, timeout=60)) as connection:
            connection.request("GET", f"/logs/{rig_id}", headers={"cookie": self.cookie})
            reply = connection.getresponse()
            body = reply.read()
        assert reply.status == 200, (reply.status, body)
        return list(csv.DictReader(io.StringIO(body.decode("utf-8-sig"), newline=""), strict=True))

    def sign_in(self, email):
        self.call("account/sign_in", email=email, password=PASSWORD)
        self.id = self.call("account/me")["id"]
        return self


class Lab:
    def __init__(self, port, log):
        self.port, self.log = port, log
        self.head = Client(port).sign_in("head@example.com")

    def invite_everyone(self, names):
        for number, name in enumerate(names):
            self.head.call("people/invite", name=name, email=f"p{number}@example.com", role="member")

        def all_codes():
            codes = set(re.findall(r"/reset#([0-9a-z-]+)", open(self.log).read()))
            return codes if len(codes) == len(names) else None

        for code in wait_for(all_codes):
            Client(self.port).call("reset/set_password", code=code, password=PASSWORD)
        return [Client(self.port).sign_in(f"p{number}@example.com") for number in range(len(names))]

    def add_rig(self, name, required_hours, founder):
        rig_id = self.head.call("rigs/add", details={"name": name, "description": "", "required_hours": required_hours})
        self.set_founder(rig_id, founder, day_text(0))
        return rig_id

    def set_founder(self, rig_id, person, since):
        """Returns the impact that its preview showed."""
        preview = self.head.call("founders/preview", rig_id=rig_id, person_id=person.id, since=since)
        self.head.call("founders/set", seen=preview)
        return preview["impact"]

    def suspend(self, rig_id, person, first_day, lasting, reason="The guard was off.", suspension_id=None):
        """Returns the impact that its preview showed, and the suspension's id.

        Given an id, it changes that suspension, or with no first day cancels it.
        """
        terms = first_day and {"first_day": first_day, "lasting": lasting}
        preview = self.head.call("suspensions/preview", rig_id=rig_id, suspension_id=suspension_id, person_id=person.id, terms=terms)
        return preview["impact"], self.head.call("suspensions/set", seen=preview, reason=reason)


def hours(rig_id, supervisor, day, minutes):
    return {"rig_id": rig_id, "day": day_text(day), "minutes": minutes, "supervisor_id": supervisor.id, "note": ""}


def hand_in(rig_id, trainee, supervisor, day, minutes):
    return trainee.call("entries/hand_in", hours=hours(rig_id, supervisor, day, minutes))


def train(rig_id, trainee, supervisor, day, minutes):
    entry_id = hand_in(rig_id, trainee, supervisor, day, minutes)
    supervisor.call("entries/sign", id=entry_id)
    return entry_id


def wait_for(find):
    for _ in range(600):
        if found := find():
            return found
        time.sleep(0.05)
    sys.exit("the server didn't answer in time")


def is_listening(port):
    with socket.socket() as probe:
        return probe.connect_ex(("127.0.0.1", port)) == 0


@contextlib.contextmanager
def new_lab(saved_zip=None):
    port = int(os.environ["PORT"])
    with tempfile.TemporaryDirectory() as folder, open(f"{folder}/log", "w") as log:
        if saved_zip:
            shutil.unpack_archive(saved_zip, f"{folder}/data")
        settings = {"SMTP": "log", "DATA": f"{folder}/data", "ADMIN_EMAIL": "head@example.com", "ADMIN_PASSWORD": PASSWORD}
        server = subprocess.Popen([os.environ["PROGRAM"]], env=os.environ | settings, stdout=log, stderr=log)
        try:
            wait_for(lambda: is_listening(port))
            yield Lab(port, log.name)
        finally:
            server.terminate()
            server.wait()
