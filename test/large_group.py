#!/usr/bin/env python3
"""Runs the built server with a large group: 30 libraries, 500 journals and 3,000 requests.

It checks the totals, the largest allowed paste and the longest history, and prints how long each
screen's query takes.
"""
import http.client
import json
import os
import subprocess
import time

LIBRARIES, JOURNALS, REQUESTS = 30, 500, 3000
EMAIL, PASSWORD = "admin@example.com", "a-long-password"
headers = {"content-type": "application/json", "origin": os.environ["URL"]}
connection = http.client.HTTPConnection("127.0.0.1", int(os.environ["PORT"]), timeout=60)


def call(export, **arguments):
    body = json.dumps(arguments, ensure_ascii=False).encode()
    connection.request("POST", f"/_calls/{export}", body, headers)
    reply = connection.getresponse()
    text = reply.read()
    assert reply.status == 200, (export, reply.status, text)
    if cookie := reply.getheader("set-cookie"):
        headers["cookie"] = cookie.split(";")[0]
    return json.loads(text)


def sign_in():
    for _ in range(300):
        try:
            return call("account/sign_in", email=EMAIL, password=PASSWORD)
        except ConnectionError:
            connection.close()
            time.sleep(0.1)
    raise TimeoutError("the server didn't start")


def work_at(library_id):
    me = call("people/list")[0]
    call("people/set_library", id=me["id"], change={"was": me.get("library_id"), "now": library_id})


def add_library(number):
    library_id = call("libraries/add", details={"name": f"Library {number}", "address": ""})
    work_at(library_id)

    # Each title and note is as long as it may be.
    note = ",".join(str(volume) for volume in range(1, 176, 2)).ljust(300)
    rows = (f"{journal:03} {'誌' * 196}\t{note}" for journal in range(JOURNALS))
    pasted = "\n".join(rows)
    for _ in range(2 if number == 0 else 1):  # The second preview also has what it replaces.
        call("pasting/save", library_id=library_id, seen=call("pasting/preview", pasted=pasted))
    return library_id


def place_requests(library_ids):
    journals = call("journals/list")[: REQUESTS // LIBRARIES]
    for library_id in library_ids:
        work_at(library_id)
        for journal in journals:
            wanted = {"borrower_id": library_id, "journal_id": journal["id"], "volume": 5}
            call("borrowing/place", wanted=wanted)

    # Every balance is still 0, so the first library has been offered all but its own requests.
    work_at(library_ids[0])
    assert call("account/offer_count") == REQUESTS - len(journals)


def make_longest_history(library_ids):
    """Each library in request 1's line accepts, changes the date 20 times, and is skipped."""
    for library_id in library_ids[1:]:
        work_at(library_id)
        take_step("accept", due="2999-01-31")
        for day in range(1, 21):
            take_step("renew", due=f"2999-01-{day:02}")
        assert "renew" not in call("requests/one", number=1)["summary"]["steps"]
        take_step("skip")


def take_step(step, **arguments):
    seen = call("requests/one", number=1)["summary"]["version"]
    call("progress/take_step", seen=seen, step=step, remark="誌" * 500, **arguments)


def timed(export, **arguments):
    start = time.monotonic()
    result = call(export, **arguments)
    print(f"{export}: {(time.monotonic() - start) * 1000:.0f} ms")
    return result


def check_screens():
    assert len(timed("libraries/list")) == LIBRARIES
    assert [row["holder_count"] for row in timed("journals/list")] == [LIBRARIES] * JOURNALS
    assert timed("requests/list", query={})["total"] == REQUESTS
    assert len(timed("desk/to_follow_up")) == REQUESTS - 1
    longest = timed("requests/one", number=1)
    assert longest["summary"]["stage"] == "unfilled"
    assert len(longest["history"]) == 2 + 23 * (LIBRARIES - 1)


settings = {**os.environ, "ADMIN_EMAIL": EMAIL, "ADMIN_PASSWORD": PASSWORD}
with open("server.log", "w") as log:
    server = subprocess.Popen([os.environ["PROGRAM"]], env=settings, stdout=log, stderr=log)
try:
    sign_in()
    libraries = [add_library(number) for number in range(LIBRARIES)]
    place_requests(libraries)
    make_longest_history(libraries)
    check_screens()
finally:
    connection.close()
    server.terminate()
    server.wait()
