#!/usr/bin/env python3
"""Plans the largest trip on the built server: 60 days, and 30 friends who offer for every visit."""
import datetime
import json
import os
import re
import subprocess
import time
import urllib.request
import uuid

URL = os.environ["URL"]
FIRST_DAY = datetime.date.today() + datetime.timedelta(days=7)


def days_from(first_day):
    return [str(first_day + datetime.timedelta(days=n)) for n in range(60)]


def eventually(attempt):
    for _ in range(300):
        try:
            return attempt()
        except (OSError, IndexError):
            time.sleep(0.1)
    return attempt()


def logged(text):
    with open("server.log") as log:
        return [line for line in log if text in line]


class Person:
    def __init__(self, number):
        self.number, self.cookie = number, ""
        account = {"name": f"Person {number}", "email": f"p{number}@example.com", "password": "a-password"}
        self.call("account/join", **account)
        self.call("account/join", **account, code=eventually(self.mailed_code))

    def mailed_code(self):
        with open("server.log") as log:
            mails = log.read().split(f'to "p{self.number}@example.com"')
        return re.findall(r"mail: +(\S+)\n", mails[1])[0]

    def call(self, export, **arguments):
        headers = {
            "content-type": "application/json",
            "idempotency-key": str(uuid.uuid4()),
            "origin": URL,
            "cookie": self.cookie,
        }
        body = json.dumps(arguments).encode()
        request = urllib.request.Request(f"{URL}/_calls/{export}", body, headers)
        with urllib.request.urlopen(request, timeout=60) as reply:
            self.cookie = reply.headers.get("set-cookie", self.cookie).split(";")[0]
            return json.loads(reply.read() or "null")


def post_trip(owner, first_day, zone):
    details = {
        "cat": "Biscuit",
        "care_notes": "Half a tin, 2 units." * 100,
        "last_visit_date": str(first_day - datetime.timedelta(days=1)),
        "last_visit_time": "19:00",
        "final_date": days_from(first_day)[-1],
        "shortest_gap": 11,
        "longest_gap": 13,
    }
    return owner.call("trips/post", details=details, zone=zone, entry="Side door")


def offer_everything(friend, trip_id, first_day):
    for part, start, end in [("morning", "06:00", "09:00"), ("evening", "18:00", "21:00")]:
        window = {"from": start, "until": end}
        friend.call("offers/make", trip_id=trip_id, part=part, dates=days_from(first_day), **window)


def confirm_trip(owner, friends, first_day, zone):
    trip_id = post_trip(owner, first_day, zone)
    code = owner.call("friends/circle", trip_id=trip_id)["invite_code"]
    for friend in friends:
        friend.call("friends/accept", code=code)
        offer_everything(friend, trip_id, first_day)

    for i, row in enumerate(owner.call("board/show", trip_id=trip_id)["rows"]):
        friend_id = row["offers"][i % 30]["friend_id"]
        owner.call("plans/pick", trip_id=trip_id, slot=row["slot"], friend_id=friend_id)

    changes = owner.call("board/show", trip_id=trip_id)["proposal"]["changes"]
    owner.call("plans/confirm", trip_id=trip_id, seen=changes)
    return trip_id


def plan_largest_trip(owner, friends):
    trip_id, friend = confirm_trip(owner, friends, FIRST_DAY, "Europe/London"), friends[-1]
    started = time.monotonic()
    rows = friend.call("board/show", trip_id=trip_id)["rows"]
    print(f"The board took {time.monotonic() - started:.3f} s.")
    assert [row["status"] for row in rows] == ["covered"] * 120
    assert all(660 <= row["gap"] <= 780 for row in rows)
    assert friend.call("entry/instructions", trip_id=trip_id) == "Side door"
    assert not any("email" in offer for row in rows for offer in row["offers"])
    assert [card["standing"] for card in friend.call("home/trips")] == ["covered"]

    owner.call("plans/reopen", trip_id=trip_id)
    eventually(lambda: logged("Please don't come on:")[29])


def make_first_visit_early(owner, friends):
    # In this zone it's now between 6 and 7 AM, so the first visit, at 7:00, has its reminder at
    # once, and can be ticked off.
    now = datetime.datetime.now(datetime.timezone.utc)
    hours_ahead = (6 - now.hour + 12) % 24 - 12
    ahead = datetime.timedelta(hours=hours_ahead)
    today = (now + ahead).date()
    trip_id = confirm_trip(owner, friends, today, f"Etc/GMT{-hours_ahead:+d}")
    first = owner.call("board/show", trip_id=trip_id)["rows"][0]
    [helper] = [friend for friend in friends if f"Person {friend.number}" == first["helper"]]
    reminder = eventually(lambda: logged("Reminder: Biscuit at 7:")[0])
    assert f"p{helper.number}@example.com" in reminder
    local_now = datetime.datetime.now(datetime.timezone(ahead))
    early, corrected = ({"date": str(today), "time": at} for at in ["05:00", f"{local_now:%H:%M}"])

    started = time.monotonic()
    helper.call("diary/tick_off", trip_id=trip_id, slot=first["slot"], arrival=early, note="")
    print(f"Ticking off took {time.monotonic() - started:.3f} s.")
    rows = owner.call("board/show", trip_id=trip_id)["rows"]
    assert [row["status"] for row in rows] == ["done", "off_schedule"] + ["covered"] * 118
    eventually(lambda: logged("Off schedule, going by")[1])

    started = time.monotonic()
    change = {"was": early, "now": corrected}
    owner.call("diary/correct", trip_id=trip_id, slot=first["slot"], change=change)
    print(f"Correcting took {time.monotonic() - started:.3f} s.")
    eventually(lambda: logged("Back within the vet's limits")[1])
    assert not logged("Ask the vet now")

    change = {"was": corrected, "now": {**early, "time": "04:59"}}
    helper.call("diary/correct", trip_id=trip_id, slot=first["slot"], change=change)
    eventually(lambda: logged("Ask the vet now")[0])
    assert owner.call("board/show", trip_id=trip_id)["warnings"]["double_dose"] == first["slot"]
    assert len(logged("Reminder:")) == 1 and not logged("Side door")


with open("server.log", "w") as log:
    settings = {**os.environ, "SMTP": "log"}
    server = subprocess.Popen([os.environ["PROGRAM"]], env=settings, stdout=log, stderr=log)
try:
    eventually(lambda: urllib.request.urlopen(f"{URL}/healthz").close())
    everyone = [Person(number) for number in range(31)]
    plan_largest_trip(everyone[0], everyone[1:])
    make_first_visit_early(everyone[0], everyone[1:])
finally:
    server.terminate()
    server.wait()
