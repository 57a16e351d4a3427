#!/usr/bin/env python3
"""Has each of 50 people take over twice after "Answer by", which takes a real minute to come.

    stet build && PROGRAM=$PWD/tmp/main PORT=8095 URL=http://127.0.0.1:8095 slow/every_host.py
"""
import sys
import time
from concurrent.futures import ThreadPoolExecutor
from pathlib import Path

sys.dont_write_bytecode = True
sys.path.insert(0, str(Path(__file__).parent.parent / "test"))
from full_house import run, wait_for


def ask_everyone(people, log):
    founder, started = people[0], time.time()
    # It's between 12:00 and 13:00 in this zone.
    offset = time.gmtime(started).tm_hour - 12
    group = founder.call("groups/start", zone=f"Etc/GMT{offset:+d}", name="All")
    code = founder.call("invitations/code", group=group)
    for number in range(20):
        founder.call("places/add", group=group, details={"name": f"Place {number}"})
    listed = founder.call("places/list", group=group)
    ticks = [{"id": place["id"], "name": place["details"]["name"]} for place in listed]
    today = dict(group=group, day=founder.call("today/overview", group=group)["plan"]["day"])
    for person in people:
        person.call("invitations/accept", group=group, code=code)
        person.call("answers/go_out", **today, picks={"ticks": ticks, "favorite": ticks[0]["id"]})
    ids = {it["name"]: it["id"] for it in founder.call("today/overview", group=group)["going"]}

    due = (time.time() + 65) // 60 * 60
    answer_by = time.strftime("%H:%M", time.gmtime(due - offset * 3600))
    schedule = dict(days=[*range(1, 8)], ask_at="10:30", answer_by=answer_by, leave_at="23:00")
    founder.call("scheduling/update", group=group, change={"was": None, "now": schedule})
    time.sleep(due - time.time())

    def take_over(person):
        person.call("hosting/hand_over", **today, new_host=ids[person.name])

    def requests():
        return log.read_text().count("Confirm this plan:")

    started = time.monotonic()
    for count, person in enumerate(people, 1):
        take_over(person)
        wait_for(lambda: requests() == count)
    print(f"{len(people)} hosts were asked in {time.monotonic() - started:.2f} s")

    with ThreadPoolExecutor(8) as pool:
        list(pool.map(take_over, people))
    time.sleep(3)
    assert requests() == len(people)


run(ask_everyone)
