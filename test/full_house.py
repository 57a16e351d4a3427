#!/usr/bin/env python3
"""Runs the largest lunch that's allowed, 50 people and 20 places, through the built server."""
import itertools
import json
import os
import random
import re
import subprocess
import tempfile
import time
import urllib.request
import uuid
from concurrent.futures import ThreadPoolExecutor
from pathlib import Path

URL = os.environ["URL"].rstrip("/")


def wait_for(find):
    deadline = time.monotonic() + 30
    while not (found := find()):
        assert time.monotonic() < deadline, "timed out"
        time.sleep(0.05)
    return found


def is_up():
    try:
        return urllib.request.urlopen(f"{URL}/healthz").status == 200
    except OSError:
        return False


class Person:
    def __init__(self, name, log):
        """Makes an account. With SMTP=log, the server prints the code to its log."""
        self.name = name
        self.browser = urllib.request.build_opener(urllib.request.HTTPCookieProcessor())
        account = dict(name=name, email=f"{name}@example.com", password="a-long-password")
        self.call("account/join", **account)
        mail = rf"{name}@example\.com.*?mail: +([\w-]+)\n"
        code = wait_for(lambda: re.search(mail, log.read_text(), re.DOTALL))[1]
        self.call("account/join", **account, code=code)

    def call(self, export, **arguments):
        headers = {"Content-Type": "application/json", "Idempotency-Key": str(uuid.uuid4())}
        body = json.dumps(arguments).encode()
        request = urllib.request.Request(f"{URL}/_calls/{export}", body, headers)
        return json.loads(self.browser.open(request, timeout=30).read() or "null")


def have_lunch(people, log):
    host = people[0]
    # It's near noon in this zone, so the day can't end during the test.
    group = host.call("groups/start", zone=f"Etc/GMT{time.gmtime().tm_hour - 12:+d}", name="All")
    code = host.call("invitations/code", group=group)
    for number in range(20):
        host.call("places/add", group=group, details={"name": f"Place {number} ".ljust(40, "İ")})
    places = [
        {"id": place["id"], "name": place["details"]["name"]}
        for place in host.call("places/list", group=group)
    ]
    day = host.call("today/overview", group=group)["plan"]["day"]
    dice = random.Random(1)
    ticks = {person.name: dice.sample(places, 12) for person in people}

    def answer(person):
        person.call("invitations/accept", group=group, code=code)
        picks = {"ticks": ticks[person.name], "favorite": ticks[person.name][0]["id"]}
        person.call("answers/go_out", group=group, day=day, picks=picks)

    started = time.monotonic()
    answer(host)
    with ThreadPoolExecutor(8) as pool:
        list(pool.map(answer, people[1:]))
    print(f"{len(people)} people joined and answered in {time.monotonic() - started:.2f} s")

    plan = host.call("today/overview", group=group)["plan"]
    host.call("hosting/confirm", group=group, day=day, revision=plan["revision"], note="")
    most = max(
        sum(first in ticked or second in ticked for ticked in ticks.values())
        for first, second in itertools.combinations(places, 2)
    )
    assert sum(len(party["guests"]) for party in plan["parties"]) == most
    assert len(plan["left_out"]) == len(people) - most
    host.call("hosting/reopen", group=group, day=day, revision=plan["revision"])
    seat_one_more(people, places, group, day)
    mail_everyone(people, group, day, log)
    confirm_by_link(people[-1], group, day, log)


def seat_one_more(people, places, group, day):
    """Whoever is left out takes over, and gets a seat by reopening after a dropout."""
    dropout, host = people[-2:]
    ticks = [places[2:]] * 24 + [places[:2]] * 24 + [[places[0]], [places[1]]]
    for person, ticked in zip(people, ticks):
        picks = {"ticks": ticked, "favorite": ticked[0]["id"]}
        person.call("answers/go_out", group=group, day=day, picks=picks)

    plan = host.call("today/overview", group=group)["plan"]
    host.call("hosting/hand_over", group=group, day=day, new_host=plan["left_out"][0]["id"])
    host.call("hosting/confirm", group=group, day=day, revision=plan["revision"], note="")
    dropout.call("answers/stay_in", group=group, day=day)
    lunch = host.call("today/overview", group=group)
    assert lunch["shortfall"] == {"seated": 48, "would_seat": 49, "going": 49}
    host.call("hosting/reopen", group=group, day=day, revision=lunch["plan"]["revision"])
    assert host.call("today/overview", group=group)["plan"]["left_out"] == []


def mail_everyone(people, group, day, log):
    """49 are going. All but the host and one who has mail off hear of a plan, and of its end."""
    host = people[-1]
    schedule = dict(days=[*range(1, 8)], ask_at="10:30", answer_by="10:45", leave_at="23:00")
    people[0].call("scheduling/update", group=group, change={"was": None, "now": schedule})
    people[1].call("mail_switch/set", group=group, is_wanted=False)
    plan = dict(group=group, day=day)
    plan["revision"] = host.call("today/overview", group=group)["plan"]["revision"]

    started = time.monotonic()
    host.call("hosting/confirm", **plan, note="Lobby", leave_at="23:00")
    wait_for(lambda: log.read_text().count("Leaving at 23:00.") == 47)
    print(f"47 people were mailed in {time.monotonic() - started:.2f} s")

    since = len(log.read_text())
    host.call("hosting/reopen", **plan)
    wait_for(lambda: log.read_text()[since:].count(f"{host.name} is the host.") == 47)


def confirm_by_link(host, group, day, log):
    """Every place is removed and comes back. Then the link confirms, and the same 47 hear of it."""
    link = dict(group=group, day=day)
    link["revision"] = host.call("today/overview", group=group)["plan"]["revision"]
    since = len(log.read_text())
    places = host.call("places/list", group=group)
    for place in places:
        host.call("places/remove", group=group, seen=place)
    assert "have been removed" in host.call("confirm_link/offer", **link)["refusal"]
    for place in places:
        respelled = place["details"]["name"].replace("İ", "ı")
        host.call("places/add", group=group, details={"name": respelled})

    leave_at = host.call("confirm_link/offer", **link)["button"]
    host.call("confirm_link/confirm", **link, leave_at=leave_at)
    wait_for(lambda: log.read_text()[since:].count("Leaving at 23:00.") == 47)
    assert host.call("confirm_link/offer", **link) == {"refusal": "The plan is already confirmed."}


def run(scene):
    """Starts the server, and gives the scene 50 people and the log."""
    with tempfile.TemporaryDirectory() as folder:
        log = Path(folder, "log")
        with log.open("w") as output:
            server = subprocess.Popen(
                os.environ["PROGRAM"],
                env={**os.environ, "SMTP": "log"},
                cwd=folder,
                stdout=output,
                stderr=output,
            )
        try:
            wait_for(is_up)
            scene([Person(f"diner{number}", log) for number in range(50)], log)
        except Exception:
            print(log.read_text()[-2000:])
            raise
        finally:
            server.terminate()
            server.wait()


if __name__ == "__main__":
    run(have_lunch)
