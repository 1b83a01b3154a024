#!/usr/bin/env -S python3 -B
"""Fills a matter to its limit with the longest texts, and times each route that works on all of it.

Run it in an empty folder, with the built server's path in PROGRAM and a free port in PORT.
"""
import os
import sys
import time

sys.path.insert(0, os.path.join(os.path.dirname(os.path.abspath(__file__)), "..", "test"))
from service import Client, Matter, Server, in_parallel

DOCUMENTS, UPLOADERS = 50_000, 10
TEXTS = {"name": "n" * 251 + ".pdf", "source": "s" * 1000, "pages": 3}
LONGEST_DETAILS = {"company": "c" * 255, "prefix": "P" * 12}


def timed(label, work):
    started = time.time()
    result = work()
    print(f"{time.time() - started:7.2f} s  {label}", flush=True)
    return result


def upload_in_shares(matter, count, upload):
    """Calls `upload(matter, name)` that many times, with a different name each time. Returns the results."""

    def upload_share(uploader):
        connected = matter.on_one_connection()
        return [upload(connected, f"{uploader} {number}") for number in range(count // UPLOADERS)]

    return sum(in_parallel(upload_share, range(UPLOADERS)), [])


def upload_letter_with_logo(matter, name):
    """Returns the logo, which is the same for every letter."""
    letter = matter.upload(f"letter {name}".encode(), **TEXTS)
    return matter.upload(b"logo", parent=letter["id"], **TEXTS)


def collapse_duplicates(matter, attachments):
    """Numbers one family, and then closes a full set of its duplicates."""

    def upload_family(_):
        connected = matter.on_one_connection()
        letter = connected.upload(b"letter", **TEXTS)
        for number in range(attachments):
            connected.upload(f"page {number}".encode(), parent=letter["id"], **TEXTS)

    upload_family(0)
    assert matter.close_set()["originals"] == attachments + 1
    in_parallel(upload_family, range(5_000 // (attachments + 1)))
    closed = timed(f"collapse families of {attachments + 1}", matter.close_set)
    assert (closed["duplicates"], closed["pages"]) == (5_000, 0)


def pass_over_incomplete(matter):
    """Fills the matter with letters that have attachments due, and then a full set of complete ones."""
    for count, due in [(DOCUMENTS - 5_000, 1_000), (5_000, 0)]:
        upload_in_shares(matter, count, lambda it, name: it.upload(f"letter {name}".encode(), attachments=due, **TEXTS))
    matter.correct(**LONGEST_DETAILS)
    assert timed("pass over 45,000 families", matter.close_set)["originals"] == 5_000
    assert timed("find none complete", lambda: matter.close_set(409))["error"] == "families_incomplete"


def correct_shared_reason(matter):
    """Fills the matter with withheld copies, of which only the last two share the reason that's corrected."""
    copies = upload_in_shares(matter, DOCUMENTS, lambda it, _: it.upload(b"logo", **TEXTS))
    *_, twin, last = sorted(copies, key=lambda it: it["id"])
    shared, corrected, other = ("r" * 499 + letter for letter in "abc")
    matter.withhold_all_copies(last, "r" * 500)
    for document in twin, last:
        matter.mark(document, shared, all_copies=False)
    timed("find a shared reason", lambda: matter.mark(last, corrected, 409))
    matter.mark(twin, other, all_copies=False)
    timed("find no shared reason", lambda: matter.mark(last, corrected))


def hand_over_everything(matter, name):
    """Returns the path of a new recipient's handover."""
    recipient = matter.add_recipient(name)
    handover = timed("issue a handover", lambda: matter.hand_over(recipient))
    assert handover["files"] + handover["placeholders"] == DOCUMENTS
    assert timed("find nothing new", lambda: matter.hand_over(recipient, 409))["error"] == "nothing_new"
    timed("the team's index", lambda: matter.client().download(f"{recipient['path']}/handovers/1"))
    return f"{recipient['link']}/1"


def fetch(folder):
    outsider = Client()
    for name in ["index.html", "index.csv"]:
        timed(name, lambda: outsider.download(f"{folder}/{name}"))
    entries = timed("the index as JSON", lambda: outsider.get(folder))["entries"]
    pages = [entry["first_reference"] for entry in entries]
    assert pages == [f"ACME-{3 * number + 1:06}" for number in range(DOCUMENTS)]
    timed("every file", lambda: [outsider.download(f"{folder}/{entry['file']}") for entry in entries])
    return entries


def hand_over_redacted(matter, logo, rounds):
    """Gives one recipient a new redacted copy of every logo, that many times."""
    recipient = matter.add_recipient("Revenue")
    for number in range(1, rounds + 1):
        matter.redact(logo, f"XXXX {number}".encode(), name=TEXTS["name"], pages=TEXTS["pages"])
        handover = timed(f"hand over redacted copy {number}", lambda: matter.hand_over(recipient))
        assert handover["redacted"] == DOCUMENTS // 2

    outsider, folder = Client(), f"{recipient['link']}/{rounds}"
    for name in ["index.html", "index.csv"]:
        timed(name, lambda: outsider.download(f"{folder}/{name}"))
    assert all(entry["status"] == "redacted" for entry in outsider.get(folder)["entries"])
    timed("list 1,000 documents", lambda: matter.get("withheld?limit=1000"))
    timed("change every logo's reason", lambda: matter.withhold_all_copies(logo, "R" * 500))
    timed("withdraw the copy", lambda: matter.withdraw(logo))
    assert all(entry["status"] == "recalled" for entry in outsider.get(folder)["entries"])


def main(server):
    matter = Matter.open()
    *_, logo = timed("upload", lambda: upload_in_shares(matter, DOCUMENTS // 2, upload_letter_with_logo))
    assert matter.upload(b"x", 409, **TEXTS)["error"] == "too_many_documents"

    for _ in range(10):
        assert timed("close a set", matter.close_set)["originals"] == 5_000
    assert all(entry["status"] == "released" for entry in fetch(hand_over_everything(matter, "Bank")))

    # `fetch` goes on expecting the references that were issued.
    timed("correct the matter", lambda: matter.correct(**LONGEST_DETAILS))
    timed("withhold every logo", lambda: matter.withhold_all_copies(logo, "r" * 500))
    assert timed("list conflicts", lambda: matter.get("conflicts"))["items"] == []
    folder = hand_over_everything(matter, "Court")

    timed("restart", server.restart)
    assert sum(entry["status"] == "withheld" for entry in fetch(folder)) == DOCUMENTS // 2
    hand_over_redacted(matter, logo, 20)

    for attachments in [0, 1, 999]:
        collapse_duplicates(Matter.open_as(matter.token, "Twins Ltd", "TWIN"), attachments)
    pass_over_incomplete(Matter.open_as(matter.token, "Late Ltd", "LATE"))
    correct_shared_reason(Matter.open_as(matter.token, "Same Ltd", "SAME"))


with Server() as running:
    main(running)
