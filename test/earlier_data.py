#!/usr/bin/env python3
"""Opens data from before renamings, days of retirement and suspensions were recorded.

That release saved earlier_data.zip, with these in it:
- Ann founded Balance and Probe on 2026-01-01, and has been renamed from Anne.
- On Balance, Bo has 10 hours signed, and Cy has a minute waiting for 2026-02-03. It's retired.
- On Probe, Bo has 5 hours signed. They were struck while its requirement went from 10 hours to 5.
"""
import pathlib
from lab_server import Client, new_lab


def first_days(rig):
    return {it["person"]["name"]: it.get("qualified_from") for it in rig["standings"]}


def corrections(client, rig):
    """Each one's kind, and whose days it changed, from what and to what."""
    listed = client.call("rigs/one", id=rig["id"])["corrections"]
    return [(*it["change"], [(s["person"]["name"], s["was"], s["becomes"]) for s in it["shifts"]]) for it in listed]


def refusal(call):
    try:
        call()
    except AssertionError as error:
        _, status, body = error.args[0]
        assert status == 400, (status, body)
        return body.decode()
    raise AssertionError("it wasn't refused")


with new_lab(pathlib.Path(__file__).with_suffix(".zip")) as lab:
    ann, cy = Client(lab.port).sign_in("p0@example.com"), Client(lab.port).sign_in("p2@example.com")
    probe, balance = cy.call("rigs/list")
    assert first_days(balance) == {"Ann": "2026-01-01", "Bo": "2026-02-02", "Cy": None}
    assert first_days(probe) == {"Ann": "2026-01-01", "Bo": "2026-02-03"}
    assert cy.call("renamings/list") == []

    # That release kept only first days, which are read as days with no end.
    founding = ("founding", [("Ann", [], [{"first": "2026-01-01"}])])
    assert corrections(cy, balance) == [founding]
    assert corrections(cy, probe) == [("reinstated", [("Bo", [], [{"first": "2026-02-03"}])]), ("struck", []), founding]
    [named] = [it["change"]["founding"] for it in cy.call("rigs/one", id=balance["id"])["corrections"]]
    assert (named["person"]["id"], named.get("was"), named["becomes"]) == (ann.id, None, "2026-01-01")

    # An edit doesn't give the rig a day of retirement.
    details = balance["details"]
    lab.head.call("rigs/update", id=balance["id"], change={"was": details, "now": details | {"description": "Sold"}})
    assert cy.call("rigs/one", id=balance["id"])["rig"].get("retired_on") is None

    def correct(entry_id, day, minutes):
        hours = {"rig_id": balance["id"], "day": day, "minutes": minutes, "supervisor_id": ann.id, "note": ""}
        return cy.call("entries/correct", id=entry_id, hours=hours)

    [waiting] = [it["row"]["id"] for it in ann.call("reading/to_sign")]
    lab.head.call("people/rename", id=ann.id, name={"was": "Ann", "now": "Annie"})
    assert [(it["was"], it["becomes"]) for it in cy.call("renamings/of_entry", entry_id=waiting)] == [("Ann", "Annie")]

    assert "February 3, 2026" in refusal(lambda: correct(waiting, "2026-02-04", 1))
    earlier = correct(correct(waiting, "2026-02-03", 180), "2026-02-02", 180)
    assert "February 2, 2026" in refusal(lambda: correct(earlier, "2026-02-03", 180))

    # A new kind of correction is listed beside the old ones.
    lab.suspend(balance["id"], ann, "2026-02-01", {"through": "2026-02-01"}, reason="She was away.")
    assert first_days(cy.call("rigs/one", id=balance["id"])["rig"]) == {"Annie": "2026-01-01", "Bo": None, "Cy": None}
    assert [it[0] for it in corrections(cy, balance)] == ["ruling", "founding"]

    # The spreadsheet reads the history that that release saved.
    assert [list(row.values()) for row in lab.head.sheet(probe["id"])] == [
        ["Probe", "2026-02-02", "Bo", "Annie", "300", "Counts", "2027-01-08 19:41", "", ""]
    ]
    assert lab.head.sheet(balance["id"])[0]["Why"] == "Annie was suspended: She was away."
