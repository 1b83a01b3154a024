#!/usr/bin/env python3
"""Fills a matter to its limit with the longest texts, and times each route that works on all of it.

Run it in an empty folder, with the built server's path in PROGRAM and a free port in PORT.
"""
import os
import sys
import time
from concurrent.futures import ThreadPoolExecutor

sys.dont_write_bytecode = True
sys.path.insert(0, os.path.join(os.path.dirname(os.path.abspath(__file__)), "..", "test"))
from service import Client, open_matter, start

DOCUMENTS, UPLOADERS = 50_000, 10
TEXTS = {"name": "n" * 251 + ".pdf", "source": "s" * 1000, "pages": 3}
LONGEST_DETAILS = {"company": "c" * 255, "prefix": "P" * 12}


def timed(label, work):
    started = time.time()
    result = work()
    print(f"{time.time() - started:7.2f} s  {label}", flush=True)
    return result


def upload_share(uploader):
    """Uploads distinct letters that all have the same logo. Returns the id of one of the logos."""
    client = Client(token)
    for number in range(DOCUMENTS // UPLOADERS // 2):
        letter = client.upload(matter, f"letter {uploader} {number}".encode(), **TEXTS)
        logo = client.upload(matter, b"logo", parent=letter["id"], **TEXTS)
    return logo["id"]


def collapse_duplicates(attachments):
    """Numbers one family in a new matter, and then closes a full set of its duplicates."""
    client = Client(token)
    path = f"/matters/{client.post('/matters', {'company': 'Twins Ltd', 'prefix': 'TWIN'})['id']}"

    def upload_family(_):
        uploader = Client(token)
        letter = uploader.upload(path, b"letter", **TEXTS)
        for number in range(attachments):
            uploader.upload(path, f"page {number}".encode(), parent=letter["id"], **TEXTS)

    upload_family(0)
    assert Client(token).post(f"{path}/sets")["originals"] == attachments + 1
    with ThreadPoolExecutor(UPLOADERS) as pool:
        list(pool.map(upload_family, range(5_000 // (attachments + 1))))
    closed = timed(f"collapse families of {attachments + 1}", lambda: Client(token).post(f"{path}/sets"))
    assert (closed["duplicates"], closed["pages"]) == (5_000, 0)


def pass_over_incomplete():
    """Fills a new matter with letters that have attachments due, and then a full set of complete ones."""
    path = f"/matters/{Client(token).post('/matters', {'company': 'Late Ltd', 'prefix': 'LATE'})['id']}"

    def upload_letters(uploader, count, attachments):
        client = Client(token)
        for number in range(count // UPLOADERS):
            client.upload(path, f"letter {uploader} {number}".encode(), attachments=attachments, **TEXTS)

    with ThreadPoolExecutor(UPLOADERS) as pool:
        for count, attachments in [(DOCUMENTS - 5_000, 1_000), (5_000, 0)]:
            list(pool.map(lambda uploader: upload_letters(uploader, count, attachments), range(UPLOADERS)))
    client = Client(token)
    client.call("PUT", path, LONGEST_DETAILS)
    assert timed("pass over 45,000 families", lambda: client.post(f"{path}/sets"))["originals"] == 5_000
    refusal = timed("find none complete", lambda: client.post(f"{path}/sets", status=409))
    assert refusal["error"] == "families_incomplete"


def correct_shared_reason():
    """Fills a new matter with withheld copies, of which only the last two share the reason that's corrected."""
    path = f"/matters/{Client(token).post('/matters', {'company': 'Same Ltd', 'prefix': 'SAME'})['id']}"

    def upload_copies(_):
        client = Client(token)
        return [client.upload(path, b"logo", **TEXTS)["id"] for _ in range(DOCUMENTS // UPLOADERS)]

    def mark(document, letter, status=200, **fields):
        body = {"withheld": True, "reason": "r" * 499 + letter, **fields}
        Client(token).call("PUT", f"{path}/documents/{document}/mark", body, status)

    with ThreadPoolExecutor(UPLOADERS) as pool:
        *_, twin, last = sorted(sum(pool.map(upload_copies, range(UPLOADERS)), []))
    Client(token).withhold(path, last, "r" * 500)
    for document in twin, last:
        mark(document, "a", all_copies=False)
    timed("find a shared reason", lambda: mark(last, "b", 409))
    mark(twin, "c", all_copies=False)
    timed("find no shared reason", lambda: mark(last, "b"))


def hand_over(name):
    recipient = ann.post(f"{matter}/recipients", {"name": name})
    path = f"{matter}/recipients/{recipient['id']}/handovers"
    handover = timed("issue a handover", lambda: ann.post(path))
    assert handover["files"] + handover["placeholders"] == DOCUMENTS
    assert timed("find nothing new", lambda: ann.post(path, status=409))["error"] == "nothing_new"
    timed("the team's index", lambda: ann.download(f"{path}/1"))
    return f"{recipient['link']}/1"


def fetch(folder):
    outsider = Client()
    for name in ["index.html", "index.csv"]:
        timed(name, lambda: outsider.download(f"{folder}/{name}"))
    entries = timed("the index as JSON", lambda: outsider.get(folder))["entries"]
    pages = [entry["first_reference"] for entry in entries]
    assert pages == [f"ACME-{3 * number + 1:06}" for number in range(DOCUMENTS)]
    timed("every file", lambda: [outsider.download(f"{folder}/{entry['file']}") for entry in entries])
    return entries


def hand_over_redacted(rounds):
    """Gives one recipient a new redacted copy of every logo, that many times."""
    client, original = Client(token), f"{matter}/documents/{logo}"
    recipient = client.post(f"{matter}/recipients", {"name": "Revenue"})
    path = f"{matter}/recipients/{recipient['id']}/handovers"
    for number in range(1, rounds + 1):
        client.redact(original, f"XXXX {number}".encode(), name=TEXTS["name"], pages=TEXTS["pages"])
        handover = timed(f"hand over redacted copy {number}", lambda: client.post(path))
        assert handover["redacted"] == DOCUMENTS // 2

    folder = f"{recipient['link']}/{rounds}"
    for name in ["index.html", "index.csv"]:
        timed(name, lambda: client.download(f"{folder}/{name}"))
    assert all(entry["status"] == "redacted" for entry in client.get(folder)["entries"])
    timed("list 1,000 documents", lambda: client.get(f"{matter}/withheld?limit=1000"))
    timed("change every logo's reason", lambda: client.withhold(matter, logo, "R" * 500))
    timed("withdraw the copy", lambda: client.call("DELETE", f"{original}/redacted", status=204))
    assert all(entry["status"] == "recalled" for entry in client.get(folder)["entries"])


server = start()
try:
    token, matter = open_matter()
    with ThreadPoolExecutor(UPLOADERS) as pool:
        logo, *_ = timed("upload", lambda: list(pool.map(upload_share, range(UPLOADERS))))
    assert Client(token).upload(matter, b"x", 409, **TEXTS)["error"] == "too_many_documents"

    ann = Client(token)
    for _ in range(10):
        assert timed("close a set", lambda: ann.post(f"{matter}/sets"))["originals"] == 5_000
    assert all(entry["status"] == "released" for entry in fetch(hand_over("Bank")))

    # `fetch` goes on expecting the references that were issued.
    timed("correct the matter", lambda: ann.call("PUT", matter, LONGEST_DETAILS))
    timed("withhold every logo", lambda: ann.withhold(matter, logo, "r" * 500))
    assert timed("list conflicts", lambda: ann.get(f"{matter}/conflicts"))["items"] == []
    folder = hand_over("Court")

    server.kill()
    server.wait()
    server = timed("restart", start)
    assert sum(entry["status"] == "withheld" for entry in fetch(folder)) == DOCUMENTS // 2
    hand_over_redacted(20)

    for attachments in [0, 1, 999]:
        collapse_duplicates(attachments)
    pass_over_incomplete()
    correct_shared_reason()
finally:
    server.kill()
