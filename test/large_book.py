#!/usr/bin/env python3
"""Fills the built server with a large book, checks the forecast, and prints each query's time.

It then makes the book larger than the memory that one request may use, and hands all of it over.
"""
import http.client
import json
import os
import re
import subprocess
import time
import uuid
from concurrent.futures import ThreadPoolExecutor
from contextlib import contextmanager
from pathlib import Path

PROJECTS = int(os.environ.get("PROJECTS", "200"))
HEAVY_PROJECTS = 2200
UNDER_WAY = ("bidding", "awarded")
RIVALS = int(os.environ.get("RIVALS", "50"))
FIRST_ADMIN, SECOND_ADMIN = "first@example.com", "second@example.com"
PASSWORD = "a-long-password"


def post(name, arguments, cookie=""):
    connection = http.client.HTTPConnection("127.0.0.1", int(os.environ["PORT"]), timeout=60)
    headers = {
        "Content-Type": "application/json",
        "Origin": os.environ["URL"],
        "Idempotency-Key": str(uuid.uuid4()),
        "Cookie": cookie,
    }
    sent = json.dumps(arguments, ensure_ascii=False).encode()
    connection.request("POST", f"/_calls/{name}", sent, headers)
    reply = connection.getresponse()
    body = reply.read()
    connection.close()
    assert reply.status == 200, (name, reply.status, body)
    return json.loads(body), reply.getheader("Set-Cookie")


def sign_in(email):
    for _ in range(600):
        try:
            return post("account/sign_in", {"email": email, "password": PASSWORD})[1].split(";")[0]
        except ConnectionRefusedError:
            time.sleep(0.1)
    raise SystemExit("the server didn't start")


def check_large_book(cookie):
    def call(export, **arguments):
        return post(export, arguments, cookie)[0]

    bidders = [call("contractors/add", details={"name": f"Bidder {i}"}) for i in range(5)]

    # The bidders pay $1 to $5 for each part. The first project's quotes are as long as is allowed.
    def add_project(number):
        project = call("projects/add", details={"name": f"Job {number}", "bid_date": "2027-03-01"})
        for price, bidder in enumerate(bidders, 1):
            lines = [
                {"id": i, "part": f"P-{i + number % 300}", "quantity": 1, "unit_price": price}
                for i in range(200 if number == 0 else 10)
            ]
            call("quotes/add", project_id=project, contractor_id=bidder, offer={"lines": lines})

    with ThreadPoolExecutor(4) as pool:
        list(pool.map(add_project, range(PROJECTS)))

    parts = 200 + 10 * (PROJECTS - 1)
    assert call("forecast/whole_book")["range"] == {"low": parts, "high": 5 * parts}
    assert len(call("follow_ups/list")) == PROJECTS


# The addendum and the quotes are as large as is allowed, and it replaces every part. It's then undone.
def check_largest_addendum(cookie):
    def call(export, **arguments):
        return post(export, arguments, cookie)[0]

    line = {"description": "🔥" * 120, "quantity": 1, "unit_price": 1}
    lines = [{**line, "id": i, "part": "🔥" * 37 + str(i)} for i in range(200)]
    project = call("projects/add", details={"name": "Amended job", "bid_date": "2027-03-01"})
    for i in range(RIVALS):
        bidder = call("contractors/add", details={"name": f"Rival {i}"})
        call("quotes/add", project_id=project, contractor_id=bidder, offer={"lines": lines})

    def substituting(i):
        new = {"part": "🧯" * 37 + str(i), "description": "🧯" * 120, "unit_price": 2}
        return {"id": i, "part": lines[i]["part"], "kind": {"substitute": new}}

    addendum = {"reason": "🔥" * 1000, "changes": [substituting(i) for i in range(200)]}
    start = time.monotonic()
    shown = call("addenda/preview", project_id=project, addendum=addendum)
    call("addenda/issue", seen=shown["standing"], addendum=addendum)
    print(f"the largest addendum, shown and saved: {1000 * (time.monotonic() - start):.0f} ms")
    assert call("projects/one", id=project)["range"] == shown["after"] == {"low": 400, "high": 400}
    original = call("revisions/one", id=project, contractor_id=bidder, revision=0)
    assert original["offer"]["lines"] == lines

    start = time.monotonic()
    seen = {**shown["standing"], "revision": RIVALS + 1}
    call("undoing/undo_addendum", seen=seen, number=1, reason=addendum["reason"])
    print(f"the largest addendum, undone: {1000 * (time.monotonic() - start):.0f} ms")
    bids = call("projects/one", id=project)["bids"]
    assert [bid["offer"]["lines"] for bid in bids] == [lines] * RIVALS

    # The largest copy is then saved by someone who knows of the undo, and found by its number.
    copied = {"number": bids[-1]["number"], "was_marked": False, "times_missed": 0}
    known = {"count": 1, "is_latest_undone": True}
    offer = {"lines": lines, "terms": "🔥" * 1000, "known_addenda": known, "copied": copied}
    bidder = call("contractors/add", details={"name": "Late rival"})
    call("quotes/add", project_id=project, contractor_id=bidder, offer=offer)
    found = call("quotes/by_number", quote_number=copied["number"] + 1)
    assert found["contractor_id"] == bidder and found["offer"]["lines"] == lines
    seen = {**seen, "revision": RIVALS + 3}
    call("decisions/record_loss", seen=seen, reason="canceled", note="")


# Each of these quotes is as large as is allowed, about 130 KB, and a request may use 256 MB.
def check_heavy_book(cookie):
    def call(export, **arguments):
        return post(export, arguments, cookie)[0]

    def add_project(name):
        return call("projects/add", details={"name": name, "bid_date": "2027-03-01"})

    def add_quote(project):
        call("quotes/add", project_id=project, contractor_id=bidder, offer={"lines": lines})

    line = {"description": "🔥" * 120, "quantity": 1, "unit_price": 1}
    lines = [{**line, "id": i, "part": "🔥" * 37 + str(i)} for i in range(200)]
    bidder = call("contractors/add", details={"name": "Heavy bidder"})
    low = call("forecast/whole_book")["range"]["low"]
    with ThreadPoolExecutor(4) as pool:
        projects = list(pool.map(add_project, [f"Heavy job {i}" for i in range(HEAVY_PROJECTS)]))
        list(pool.map(add_quote, projects))

    assert call("forecast/whole_book")["range"]["low"] == low + 200 * HEAVY_PROJECTS
    assert len(call("follow_ups/list")) == PROJECTS + HEAVY_PROJECTS

    # These are the mutations that look through the book, for a contractor's quotes or for another
    # entry of the same building.
    renaming = {"was": {"name": "Heavy bidder"}, "now": {"name": "Heavier bidder"}}
    call("contractors/update", id=bidder, change=renaming)
    assert len(call("projects/history", id=projects[-1])) == 3
    project = add_project("One more")
    was = call("projects/one", id=project)["details"]
    call("projects/update", id=project, change={"was": was, "now": {**was, "name": "The last"}})
    standing = {"project_id": project, "revision": 0}
    call("decisions/record_loss", seen=standing, reason="canceled", note="")
    call("decisions/take_back", seen={**standing, "revision": 1}, why="A slip")
    add_quote(project)
    today = time.strftime("%Y-%m-%d")
    winner = {"contractor_id": bidder, "next_call": today}
    call("decisions/name_winner", seen={**standing, "revision": 3}, **winner)
    order = {"po_number": "PO-1", "amount": 1, "date": today}
    call("decisions/record_order", seen={**standing, "revision": 4}, order=order)
    twins = call("duplicates/ordered_twins", project_id=projects[0], name="the last", location="")
    assert [twin["id"] for twin in twins] == [project]


# It finds the queries in the source, so one that's added later is tried too.
def time_every_query(cookie):
    project = post("projects/list", {}, cookie)[0][0]["id"]
    bid = post("projects/one", {"id": project}, cookie)[0]["bids"][0]
    samples = {"id": project, "day": "2027-03-01", "typed": "P-1", "name": "Job", "location": ""}
    samples |= {"contractor_id": bid["contractor_id"], "revision": 0, "project_id": project}
    samples["number"] = 1
    samples["quote_number"] = 0  # No quote has it, so the whole book is searched.
    samples["addendum"] = {"reason": "Timing", "changes": [{"id": 0, "part": "P-9", "kind": "remove"}]}
    change = {"was": bid["offer"], "now": {**bid["offer"], "terms": str(uuid.uuid4())}}
    revising = {"project_id": project, "contractor_id": bid["contractor_id"], "change": change}
    post("quotes/revise", revising, cookie)
    for path in sorted(Path(__file__).parent.parent.glob("src/*.stet")):
        for query, parameters in re.findall(r"export query (\w+)\((.*?)\)", path.read_text(), re.S):
            names = set(re.findall(r"(\w+):", parameters)) - {"user", "_user", "staff", "db", "now"}
            start = time.monotonic()
            post(f"{path.stem}/{query}", {name: samples[name] for name in names}, cookie)
            print(f"{path.stem}/{query}: {1000 * (time.monotonic() - start):.0f} ms")


# The first admin chases every project, and all of them pass to the second in one change.
def check_handover(cookie):
    people = post("people/list", {}, cookie)[0]
    leaver = next(person["id"] for person in people if person["email"] == FIRST_ADMIN)
    under_way = [it for it in post("projects/list", {}, cookie)[0] if it["stage"] in UNDER_WAY]
    passed = post("people/set_disabled", {"id": leaver, "is_disabled": True}, cookie)[0]
    assert passed == len(under_way) > HEAVY_PROJECTS


# Starts the server, which adds this admin if they're new, and gives their cookie.
@contextmanager
def serving(email):
    settings = {**os.environ, "ADMIN_EMAIL": email, "ADMIN_PASSWORD": PASSWORD}
    with open("server.log", "a") as log:
        server = subprocess.Popen([os.environ["PROGRAM"]], env=settings, stdout=log, stderr=log)
        try:
            yield sign_in(email)
        finally:
            server.terminate()
            server.wait()


with serving(FIRST_ADMIN) as cookie:
    check_large_book(cookie)
    time_every_query(cookie)
    check_largest_addendum(cookie)
    check_heavy_book(cookie)
    time_every_query(cookie)
with serving(SECOND_ADMIN) as cookie:
    check_handover(cookie)
with serving(SECOND_ADMIN) as cookie:
    assert all(due["is_mine"] for due in post("follow_ups/list", {}, cookie)[0])
