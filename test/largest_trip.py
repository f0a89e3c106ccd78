#!/usr/bin/env python3
"""Plans the largest trip on the built server: 60 days, and 30 friends who offer for every visit."""
import datetime
import json
import os
import re
import subprocess
import time
import urllib.request
import uuid

URL = os.environ["URL"]
FIRST_DAY = datetime.date.today() + datetime.timedelta(days=7)
DAYS = [str(FIRST_DAY + datetime.timedelta(days=n)) for n in range(60)]


def eventually(attempt):
    for _ in range(300):
        try:
            return attempt()
        except (OSError, IndexError):
            time.sleep(0.1)
    return attempt()


def logged(text):
    with open("server.log") as log:
        return [line for line in log if text in line]


class Person:
    def __init__(self, number):
        self.number, self.cookie = number, ""
        account = {"name": f"Person {number}", "email": f"p{number}@example.com", "password": "a-password"}
        self.call("account/join", **account)
        self.call("account/join", **account, code=eventually(self.mailed_code))

    def mailed_code(self):
        with open("server.log") as log:
            mails = log.read().split(f'to "p{self.number}@example.com"')
        return re.findall(r"mail: +(\S+)\n", mails[1])[0]

    def call(self, export, **arguments):
        headers = {
            "content-type": "application/json",
            "idempotency-key": str(uuid.uuid4()),
            "origin": URL,
            "cookie": self.cookie,
        }
        body = json.dumps(arguments).encode()
        request = urllib.request.Request(f"{URL}/_calls/{export}", body, headers)
        with urllib.request.urlopen(request, timeout=60) as reply:
            self.cookie = reply.headers.get("set-cookie", self.cookie).split(";")[0]
            return json.loads(reply.read() or "null")


def post_trip(owner):
    details = {
        "cat": "Biscuit",
        "last_visit_date": str(FIRST_DAY - datetime.timedelta(days=1)),
        "last_visit_time": "19:00",
        "final_date": DAYS[-1],
        "shortest_gap": 11,
        "longest_gap": 13,
    }
    return owner.call("trips/post", details=details, zone="Europe/London", entry="Side door")


def offer_everything(friend, trip_id):
    for part, start, end in [("morning", "06:00", "09:00"), ("evening", "18:00", "21:00")]:
        window = {"from": start, "until": end}
        friend.call("offers/make", trip_id=trip_id, part=part, dates=DAYS, **window)


def plan_largest_trip():
    owner = Person(0)
    trip_id = post_trip(owner)
    code = owner.call("friends/circle", trip_id=trip_id)["invite_code"]
    for number in range(1, 31):
        friend = Person(number)
        friend.call("friends/accept", code=code)
        offer_everything(friend, trip_id)

    for i, row in enumerate(owner.call("board/show", trip_id=trip_id)["rows"]):
        friend_id = row["offers"][i % 30]["friend_id"]
        owner.call("plans/pick", trip_id=trip_id, slot=row["slot"], friend_id=friend_id)

    changes = owner.call("board/show", trip_id=trip_id)["proposal"]["changes"]
    owner.call("plans/confirm", trip_id=trip_id, seen=changes)

    started = time.monotonic()
    rows = friend.call("board/show", trip_id=trip_id)["rows"]
    print(f"The board took {time.monotonic() - started:.3f} s.")
    assert [row["status"] for row in rows] == ["covered"] * 120
    assert all(660 <= row["gap"] <= 780 for row in rows)
    assert friend.call("entry/instructions", trip_id=trip_id) == "Side door"
    assert not any("email" in offer for row in rows for offer in row["offers"])
    assert [card["standing"] for card in friend.call("home/trips")] == ["covered"]

    owner.call("plans/reopen", trip_id=trip_id)
    eventually(lambda: logged("Please don't come on:")[29])


with open("server.log", "w") as log:
    settings = {**os.environ, "SMTP": "log"}
    server = subprocess.Popen([os.environ["PROGRAM"]], env=settings, stdout=log, stderr=log)
try:
    eventually(lambda: urllib.request.urlopen(f"{URL}/healthz").close())
    plan_largest_trip()
finally:
    server.terminate()
    server.wait()
