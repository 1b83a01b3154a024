#!/usr/bin/env python3
"""Withholds all the copies of files that have been handed over, with the server's memory full.

While the reserve lasts, the mark has to recall the file. Each repeat has to mark more of the copies, or
get 507 once there's no room for one.
"""
import itertools
import json
import os
import sys
import uuid
from concurrent.futures import ThreadPoolExecutor

sys.dont_write_bytecode = True
from service import Client, fill, open_matter, sign_up, start

# The number of copies, the reason, and whether the mark has an idempotency key.
CASES = list(itertools.product([20, 2], ["Legal advice", "r" * 200, "r" * 500], [False, True]))

# Enough to use up the reserve, which takes up to about 5,000 marks, or 10,000 in a quick test's build.
MOST_COPIES = 12_000


def upload_copies(count, name="a.txt", source="jo"):
    """Uploads a new file that many times, and returns the documents' paths."""
    contents = uuid.uuid4().bytes

    def upload(_):
        return Client(token).upload(matter, contents, name=name, source=source, pages=1)["id"]

    with ThreadPoolExecutor(10) as pool:
        return [f"{matter}/documents/{id}" for id in sorted(pool.map(upload, range(count)))]


def send_mark(document, reason, all_copies, key):
    fill(*stranger)
    mark = {"withheld": True, "reason": reason, "all_copies": all_copies}
    return Client(token, key).send("PUT", f"{document}/mark", mark)


def withhold(document, reason, all_copies, key=None):
    """Returns the reply's body, or None for a 507."""
    reply = send_mark(document, reason, all_copies, key)
    assert reply.status in (200, 507), reply.read()
    return json.load(reply) if reply.status == 200 else None


def count_releasable(copies):
    lead = Client(token)
    return sum(lead.get(document)["withheld"] is None for document in copies)


def is_on_offer(document):
    reference = Client(token).get(document)["first_reference"]
    return {200: True, 404: False}[Client().send("GET", f"{bank['link']}/1/{reference}.txt").status]


def check_case(lone, copies, reason, has_key):
    def new_key():
        return str(uuid.uuid4()) if has_key else None

    assert withhold(lone, reason, False, new_key())
    left = len(copies)
    while left and (reply := withhold(copies[0], reason, True, key := new_key())):
        assert reply["copies_left"] < left and reply["document"]["withheld"]["reason"] == reason
        if key:
            retry = json.load(send_mark(copies[0], reason, True, key))
            was_too_long_to_keep = len(reason) == 500 and retry.get("error") == "already_done"
            assert retry == reply or was_too_long_to_keep, "a retry was done again"
        left = reply["copies_left"]
        assert left == count_releasable(copies) and not is_on_offer(copies[0])

    assert left == count_releasable(copies), "a refused mark was saved"
    assert left == 0, f"507 with {left} of {len(copies)} copies left, and room for one"


def check_end_of_reserve(copies):
    reason = "r" * 500
    assert withhold(copies[0], reason, True)["copies_left"] == count_releasable(copies) < len(copies)
    assert not all(withhold(document, reason, False) for document in copies), "the reserve lasted"

    left = count_releasable(copies)
    while reply := withhold(copies[0], reason, True):
        assert reply["copies_left"] < left, "a script would loop forever"
        left = reply["copies_left"]


os.environ["STET_MEMORY"] = "64M"
server = start()
try:
    token, matter = open_matter()
    cases = [(upload_copies(1)[0], upload_copies(count), *mark) for count, *mark in CASES]
    ann = Client(token)
    ann.post(f"{matter}/sets")
    bank = ann.post(f"{matter}/recipients", {"name": "Bank"})
    ann.post(f"{matter}/recipients/{bank['id']}/handovers")
    bo = sign_up("bo")
    ann.call("PUT", f"{matter}/team/{bo['id']}", {"role": "accountant"})
    court = Client(bo["token"], "a-key").post(f"{matter}/recipients", {"name": "Court"})
    most = upload_copies(MOST_COPIES, "n" * 255, "s" * 1000)

    stranger = open_matter("eve")
    for case in cases:
        check_case(*case)
    check_end_of_reserve(most)

    # A link can still be revoked, so a member has to be dismissed too.
    Client(token).call("DELETE", f"{matter}/recipients/{bank['id']}/link", status=204)
    Client(token).call("DELETE", f"{matter}/team/{bo['id']}", status=204)
    Client().call("GET", court["link"], status=404)
finally:
    server.kill()
