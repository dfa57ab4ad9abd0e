#!/usr/bin/env python3
"""Runs the built server with a large group: 30 libraries, 500 journals and 3,000 requests.

600 of those then become loans, and 600 more requests wait for 29 copies each. It checks the
totals, the largest allowed paste and a history with every change of date that's allowed, and prints
how long each screen's query takes. Last, a library is skipped on 3,000 offers at once.
"""
import time

from built_server import running_server

LIBRARIES, JOURNALS, REQUESTS, WAITING, PILE = 30, 500, 3000, 600, 3000


def work_at(library_id):
    me = admin.call("people/list")[0]
    admin.call("people/set_library", id=me["id"], change={"was": me.get("library_id"), "now": library_id})


def add_library(number):
    library_id = admin.call("libraries/add", details={"name": f"Library {number}", "address": ""})
    work_at(library_id)

    for _ in range(2 if number == 0 else 1):  # The second preview also has what it replaces.
        admin.call("pasting/save", library_id=library_id, seen=preview(range(1, 176, 2)))
    return library_id


def preview(volumes):
    """Each title and note is as long as it may be."""
    note = ",".join(str(volume) for volume in volumes).ljust(300)
    rows = (f"{journal:03} {'誌' * 196}\t{note}" for journal in range(JOURNALS))
    return admin.call("pasting/preview", pasted="\n".join(rows))


def place(library_id, journal, volume=5):
    wanted = {"borrower_id": library_id, "journal_id": journal["id"], "volume": volume}
    return admin.call("borrowing/place", wanted=wanted)


def place_requests(library_ids, journals):
    """Returns each library's new requests."""
    numbers = {}
    for library_id in library_ids:
        work_at(library_id)
        numbers[library_id] = [place(library_id, journal) for journal in journals]
    return numbers


def make_waits(library_ids, numbers, journals):
    """Every copy of these journals is lent and sent back, and then each library asks again."""
    # The libraries were offered each other's requests in pairs.
    for i, library_id in enumerate(library_ids):
        work_at(library_id)
        assert admin.call("account/offer_count") == REQUESTS // LIBRARIES
        for number in numbers[library_ids[i ^ 1]][: len(journals)]:
            take_step(number, "accept", due="2999-01-31")
    for library_id in library_ids:
        work_at(library_id)
        for number in numbers[library_id][: len(journals)]:
            take_step(number, "receive")
            take_step(number, "send_back")
    place_requests(library_ids, journals)


def make_longest_history(library_ids):
    """Each library in request 1's line accepts, changes the date 20 times, and is skipped."""
    work_at(library_ids[0])
    assert place(library_ids[0], admin.call("journals/list")[0]) == 1
    for library_id in library_ids[1:]:
        work_at(library_id)
        take_step(1, "accept", due="2999-01-31")
        for day in range(1, 21):
            take_step(1, "renew", due=f"2999-01-{day:02}")
        assert "renew" not in admin.call("requests/one", number=1)["summary"]["steps"]
        take_step(1, "skip")


def take_step(number, step, **arguments):
    """Request 1's notes are as long as they may be."""
    admin.take_step(number, step, remark="誌" * 500 if number == 1 else "", **arguments)


def timed(export, **arguments):
    start = time.monotonic()
    result = admin.call(export, **arguments)
    print(f"{export}: {(time.monotonic() - start) * 1000:.0f} ms")
    return result


def check_screens(journal):
    assert len(timed("libraries/list")) == LIBRARIES
    assert [row["holder_count"] for row in timed("journals/list")] == [LIBRARIES] * JOURNALS
    assert timed("requests/list", query={})["total"] == 1 + REQUESTS + WAITING
    lists = {name: len(rows) for name, rows in timed("desk/to_follow_up").items() if rows}
    assert lists == {"waiting": WAITING, "recently_offered": REQUESTS - WAITING}, lists
    assert count_waiting() == WAITING
    assert len(timed("desk/mine")["requests"]) == (2 * REQUESTS + WAITING) // LIBRARIES
    assert len(timed("holdings/of_journal", journal_id=journal["id"])["absent"]) == LIBRARIES
    prospects = timed("borrowing/prospects", journal_id=journal["id"], volume=5)
    assert prospects["would_wait"] and prospects["waiting_count"] == LIBRARIES
    longest = timed("requests/one", number=1)
    assert longest["summary"]["stage"] == "unfilled"
    assert len(longest["history"]) == 2 + 23 * (LIBRARIES - 1)


def count_waiting():
    return admin.call("requests/list", query={"filter": "stage:waiting"})["total"]


def free_copies(library_ids, numbers):
    """The first library checks in one loan, loses another, and then gives up every volume 5."""
    work_at(library_ids[0])
    for number, step in zip(numbers[library_ids[1]], ["check_in", "write_off"]):
        timed("progress/take_step", seen=admin.version_of(number), step=step)
    assert count_waiting() == WAITING - 1
    timed("pasting/save", library_id=library_ids[0], seen=preview(range(7, 176, 2)))
    assert admin.call("account/offer_count") == 0
    assert count_waiting() == WAITING + (REQUESTS - WAITING) // LIBRARIES


def skip_a_pile(library_ids):
    """One library is offered every volume of a journal, and a second request waits for each."""
    quiet, *borrowers = library_ids
    work_at(quiet)
    admin.call("pasting/save", library_id=quiet, seen=admin.call("pasting/preview", pasted="Pile\t1-"))
    journal = next(row for row in admin.call("journals/list") if row["title"] == "Pile")
    for library_id in borrowers:
        work_at(library_id)
        numbers = [place(library_id, journal, volume) for volume in range(1, PILE + 1)]

    offers = timed("desk/backlogs")[0]["offers"]
    assert timed("progress/skip_all", library_id=quiet, seen=offers, remark="誌" * 500) == PILE
    assert [offer["number"] for offer in admin.call("desk/backlogs")[0]["offers"]] == numbers


with running_server() as admin:
    libraries = [add_library(number) for number in range(LIBRARIES)]
    make_longest_history(libraries)
    journals = admin.call("journals/list")[: REQUESTS // LIBRARIES]
    requests = place_requests(libraries, journals)
    make_waits(libraries, requests, journals[: WAITING // LIBRARIES])
    check_screens(journals[0])
    free_copies(libraries, requests)
    skip_a_pile(libraries[:3])
