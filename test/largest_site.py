#!/usr/bin/env python3
"""Fills the built server with the largest site that it allows, and opens each screen's queries."""
import csv
import datetime
import io
import json
import os
import re
import subprocess
import time
import urllib.error
import urllib.request
import uuid

URL = os.environ["URL"]
PASSWORD = "a-long-test-password"
ZONES, FINDS, LISTED, NOTES, DAYS_AHEAD = 100, 1000, 20, 4000, 5 * 365
SECONDS_ALLOWED = 5  # Each takes a small part of this, which leaves room for a busy machine.


def wait_for(attempt):
    for _ in range(300):
        try:
            if result := attempt():
                return result
        except urllib.error.URLError:
            pass
        time.sleep(0.1)
    raise TimeoutError("the server took too long")


class Client:
    def __init__(self):
        self.opener = urllib.request.build_opener(
            urllib.request.HTTPCookieProcessor(), urllib.request.ProxyHandler({})
        )

    def call(self, export, **arguments):
        headers = {"Content-Type": "application/json", "Idempotency-Key": str(uuid.uuid4()), "Origin": URL}
        request = urllib.request.Request(f"{URL}/_calls/{export}", json.dumps(arguments).encode(), headers)
        with self.opener.open(request, timeout=60) as reply:
            return json.load(reply)

    def timed(self, export, **arguments):
        began = time.monotonic()
        result = self.call(export, **arguments)
        seconds = time.monotonic() - began
        print(f"{export}: {seconds:.2f} s")
        assert seconds < SECONDS_ALLOWED, f"{export} is too slow"
        return result

    def refusal(self, export, **arguments):
        try:
            self.call(export, **arguments)
        except urllib.error.HTTPError as error:
            return json.load(error)["message"]


def signed_in(name):
    client = Client()
    client.call("account/sign_in", email=f"{name}@example.com", password=PASSWORD)
    return client


def mailed_codes():
    with open("server.log") as log:
        return re.findall(r"/reset#([\w.-]+)", log.read())


def invited(admin, role):
    earlier = len(mailed_codes())
    admin.call("people/invite", name=role, email=f"{role}@example.com", role=role)
    code = wait_for(lambda: mailed_codes()[earlier:])[0]
    Client().call("reset/set_password", code=code, password=PASSWORD)
    return signed_in(role)


def notes_of(number):
    """As long as they may be, and mostly of characters that take four bytes."""
    return f'Find {number}, the "big" one\r\nprès du fossé\n'.ljust(NOTES, "🦴")


def fill(manager, leader):
    """The dates go as far ahead as they may, and there's about half as much time as work."""
    today = datetime.date.fromisoformat(leader.call("plan/current")["today"])

    def zone(number):
        arrival = today + datetime.timedelta(days=DAYS_AHEAD * (number % ZONES + 1) // ZONES)
        return {"name": f"Zone {number}", "arrival": arrival.isoformat()}

    zone_ids = [manager.call("zones/add", details=zone(number)) for number in range(ZONES)]
    assert manager.refusal("zones/add", details=zone(ZONES)) == "A site can have up to 100 zones."

    def find(number):
        zone_id = zone_ids[number * 37 % ZONES]
        days = 1 + number % 7 // 2
        return {"name": f"Find {number}", "kind": "bone", "zone_id": zone_id, "days": days, "notes": notes_of(number)}

    for number in range(FINDS):
        leader.call("finds/add", details=find(number))
    assert leader.refusal("finds/add", details=find(FINDS)) == "A site can have up to 1,000 finds."
    return zone_ids


def offered(plan, choice):
    [terms] = [offer["terms"] for offer in plan["offers"] if offer["terms"]["choice"] == choice]
    return terms


def check(manager, leader, zone_ids):
    plan = leader.timed("plan/current")
    assert len(plan["queue"]) == FINDS
    difference = offered(plan, "best")["difference"]
    promised = plan["tally"]["in_time"] + len(difference["gained"]) - len(difference["given_up"])
    leader.timed("plan/adopt", seen=offered(plan, "best"))
    assert leader.timed("plan/current")["tally"]["in_time"] == promised

    assert len(leader.timed("finds/list")["finds"]) == FINDS
    assert len(leader.timed("zones/list")["zones"]) == ZONES
    assert leader.timed("delays/tips")

    delay = leader.timed("delays/explore", zone_id=zone_ids[-1], days=21)["delay"]
    assert manager.timed("delays/impact", zone_id=zone_ids[-1], arrival=plan["today"])["at_best"]["given_up"]
    leader.timed("requests/ask", seen=delay, reason="")
    [request] = manager.timed("requests/list")["open"]
    given = manager.timed("delays/preview", zone_id=zone_ids[-1], days=21)
    manager.timed("requests/grant", seen=request, given=given, note="")
    assert manager.call("requests/list")["settled"][0]["until"] == delay["until"]

    for member, export, arguments in [(manager, "decline", {"note": ""}), (leader, "withdraw", {})]:
        leader.call("requests/ask", seen=leader.call("delays/explore", zone_id=zone_ids[0], days=21)["delay"], reason="")
        member.timed(f"requests/{export}", seen=member.call("requests/list")["open"][0], **arguments)

    today = plan["today"]
    steps = {"start": {"day": today}, "finish": {"day": today}, "put_back": {"days": 1}}
    for step, arguments in (steps | {"record_lift": {"first": today, "last": today}}).items():
        find = leader.call("finds/one", id=plan["queue"][0]["id"])["find"]
        seen = {field: find[field] for field in ("id", "zone_id", "arrival", "days", "stage")}
        leader.timed(f"work/{step}", seen=seen, today=today, **arguments)
    assert leader.call("plan/current")["tally"]["saved"] == 1


def spreadsheet_rows(member):
    text = member.timed("spreadsheet/of_finds")["text"].encode().decode("utf-8-sig")
    return list(csv.DictReader(io.StringIO(text, newline=""), strict=True))


def check_spreadsheet(manager, leader):
    rows = spreadsheet_rows(leader)
    assert [(row["Find"], row["Field notes"]) for row in rows] == [(f"Find {n}", notes_of(n)) for n in range(FINDS)]
    assert spreadsheet_rows(manager) == [row | {"Field notes": ""} for row in rows]

    by_name = {row["Find"]: row for row in rows}
    for find in leader.call("plan/current")["queue"]:
        row, work = by_name[find["name"]], find.get("work")
        planned = (work["first"], work["last"], "On course") if work else ("", "", "Too late")
        assert (row["First day"], row["Last day"], row["Outlook"]) == planned


def list_finds(leader, zone_ids, estimates):
    """Fills the list with new finds, in these zones, in place of the last in the queue."""
    for listed in leader.call("plan/current")["must_save"]:
        leader.call("must_save/remove", id=listed["find"]["id"])
    for find in leader.call("plan/current")["queue"][-LISTED:]:
        leader.call("finds/remove", seen=leader.call("finds/one", id=find["id"])["record"])

    ids = []
    for number, days in enumerate(estimates):
        details = {"name": f"Skeleton {number}", "kind": "bone", "zone_id": zone_ids[number], "notes": ""}
        ids.append(leader.call("finds/add", details=details | {"days": days}))
        leader.call("must_save/add", id=ids[-1])
    leader.timed("must_save/move", id=ids[-1], before=ids[0])


def check_list(manager, leader, zone_ids):
    """The zones are about 13 working days apart."""
    print("With 20 kept finds:")
    list_finds(leader, zone_ids, [10] * LISTED)
    plan = leader.timed("plan/current")
    assert [listed["standing"] for listed in plan["must_save"]] == ["kept"] * LISTED
    leader.timed("plan/adopt", seen=offered(plan, "best"))
    plan = leader.timed("plan/current")
    assert [listed["find"]["verdict"] for listed in plan["must_save"]] == ["in_time"] * LISTED
    leader.timed("plan/adopt", seen=offered(plan, "second"))
    assert leader.timed("delays/tips")
    leader.timed("delays/explore", zone_id=zone_ids[LISTED - 1], days=21)

    print("With 20 finds that no order can save, but a delay would:")
    too_long = [min(250, 13 * number + 16) for number in range(LISTED - 1)]  # No find takes over 250.
    list_finds(leader, zone_ids[:1] + zone_ids, too_long[:1] + too_long)
    tips = leader.timed("delays/tips")
    assert all(tip["rescue"] for tip in tips[: LISTED - 2])
    delay = leader.timed("delays/explore", zone_id=tips[0]["zone_id"], days=21)["delay"]
    assert manager.timed("delays/impact", zone_id=delay["zone_id"], arrival=delay["until"])
    leader.timed("requests/ask", seen=delay, reason="")
    [request] = manager.timed("requests/list")["open"]
    given = manager.timed("delays/preview", zone_id=delay["zone_id"], days=21)
    manager.timed("requests/grant", seen=request, given=given, note="")
    assert manager.call("requests/list")["settled"][0]["rescues_listed"]


def main():
    settings = {"ADMIN_EMAIL": "admin@example.com", "ADMIN_PASSWORD": PASSWORD, "SMTP": "log"}
    with open("server.log", "w") as log:
        server = subprocess.Popen([os.environ["PROGRAM"]], env=os.environ | settings, stdout=log, stderr=log)
    try:
        wait_for(lambda: Client().opener.open(f"{URL}/healthz"))
        admin = signed_in("admin")
        manager, leader = invited(admin, "manager"), invited(admin, "leader")
        zone_ids = fill(manager, leader)
        check(manager, leader, zone_ids)
        check_spreadsheet(manager, leader)
        check_list(manager, leader, zone_ids)
    finally:
        server.terminate()
        server.wait()


main()
