#!/usr/bin/env python3
"""Loads the built server with a large crew, and checks the chasing list against plain arithmetic."""
import http.cookiejar
import json
import os
import subprocess
import time
import urllib.error
import urllib.request
from datetime import date, timedelta

URL = os.environ["URL"]
WORKERS = 400
COURSES = [1, 1, 1, 2, 2, 3, 3, 5, 7, 10, 15, 90]
WEEKDAYS = ["monday", "tuesday", "wednesday", "thursday", "friday", "saturday", "sunday"]
EPOCH = date(1970, 1, 1)
browser = urllib.request.build_opener(
    urllib.request.ProxyHandler({}), urllib.request.HTTPCookieProcessor(http.cookiejar.CookieJar())
)


def call(export, **arguments):
    headers = {"content-type": "application/json", "origin": URL}
    request = urllib.request.Request(f"{URL}/_calls/{export}", json.dumps(arguments).encode(), headers)
    try:
        return json.load(browser.open(request, timeout=30))
    except urllib.error.HTTPError as refusal:
        raise SystemExit(f"{export}: {refusal.code} {refusal.read().decode()}")


def wait_for_server():
    for _ in range(300):
        try:
            return browser.open(f"{URL}/healthz", timeout=5)
        except OSError:
            time.sleep(0.1)
    raise SystemExit("The server didn't start.")


def enter_rotation(person_id, start, weeks):
    turns = [{"weeks_offshore": weeks, "weeks_ashore": weeks}]
    rotation = {"starts_on": str(start), "turns": turns}
    posting = {"position": "Rigger", "installation": "Juniper", "rotation": rotation}
    call("crew/save", id=person_id, change={"was": None, "now": posting})


def hire_crew():
    """Returns each worker's first day and weeks, by id. The admin is on the crew too."""
    for number in range(WORKERS - 1):
        call("people/invite", name=f"Worker {number}", email=f"w{number}@example.com", role="worker")
    crew = {}
    for number, person in enumerate(call("people/list")):
        crew[person["id"]] = (date.today() - timedelta(60 + number), 1 + number % 4)
        enter_rotation(person["id"], *crew[person["id"]])
    return crew


def certificate(number):
    """Every other one has all the published days that it may."""
    published = [date.today() + timedelta(number + 3 * i) for i in range(100 * (number % 2))]
    return {
        "name": f"C{number}",
        "course_days": COURSES[number],
        "weekdays": WEEKDAYS[number % 7 :],
        "published": [str(day) for day in published],
        "paperwork_days": [0, 2, 30][number % 3],
    }


def starts_on(listed, day):
    if listed["published"] and str(day) <= listed["published"][-1]:
        return str(day) in listed["published"]
    return WEEKDAYS[day.weekday()] in listed["weekdays"]


def check(chases, crew, certificates):
    assert len(chases) == WORKERS * len(COURSES), len(chases)
    order, taken = [], set()
    for chase in chases:
        paper, (start, weeks) = chase["paper"], crew[chase["worker_id"]]
        listed, renewal = certificates[paper["certificate_id"]], paper["plan"].get("renewal")
        order.append(renewal["leave"]["first"] if renewal else 0)
        if not paper.get("suggestion"):
            assert not renewal, chase
            continue
        course = paper["suggestion"]["course"]
        assert starts_on(listed, EPOCH + timedelta(course["first"])), f"no course starts then: {chase}"
        is_in_time = course["last"] + listed["paperwork_days"] < paper["plan"]["hitch"]["first"]
        assert is_in_time == bool(renewal), chase
        for day in range(course["first"], course["last"] + 1):
            days_in = day - (start - EPOCH).days
            assert days_in % (14 * weeks) >= 7 * weeks, f"a course overlaps a hitch: {chase}"
            assert (chase["worker_id"], day) not in taken, f"a course overlaps another: {chase}"
            taken.add((chase["worker_id"], day))
    assert order == sorted(order) and order[-1] > 0


def undo_slips():
    """The admin slips on each of their dates, and takes that back."""
    for paper in call("papers/mine")["papers"]:
        slip = {"was": "2099-12-31", "now": "2000-01-01"}
        call("declarations/declare", certificate_id=paper["certificate_id"], change=slip)
    for paper in call("papers/mine")["papers"]:
        call("declarations/undo", certificate_id=paper["certificate_id"], seen=paper["undo"])
    dates = [paper["declared"]["expires_on"] for paper in call("papers/mine")["papers"]]
    assert dates == ["2099-12-31"] * len(COURSES), dates


def main():
    wait_for_server()
    call("account/sign_in", email="admin@example.com", password="a-long-password")
    crew, certificates = hire_crew(), {}
    for number in range(len(COURSES)):
        added = call("certificates/add", certificate=certificate(number))
        certificates[added] = certificate(number)
        # The furthest date makes the longest search.
        call("declarations/declare", certificate_id=added, change={"was": None, "now": "2099-12-31"})
    undo_slips()

    # The best of three, since other scripts run beside this one.
    seconds = []
    for _ in range(3):
        began = time.monotonic()
        chases = call("chasing/list", horizon="unlimited")["chases"]
        seconds.append(time.monotonic() - began)
    print(f"{len(chases)} lines in {min(seconds):.2f} s")
    assert min(seconds) < 1
    check(chases, crew, certificates)


settings = {
    "ADMIN_EMAIL": "admin@example.com",
    "ADMIN_PASSWORD": "a-long-password",
    "DATA": "data",
    "SMTP": "log",
}
with open("server.log", "w") as log:
    server = subprocess.Popen([os.environ["PROGRAM"]], env=os.environ | settings, stdout=log, stderr=log)
    try:
        main()
    finally:
        server.terminate()
        server.wait()
