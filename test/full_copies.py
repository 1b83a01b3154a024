#!/usr/bin/env -S python3 -B
"""Withholds all the copies of files that have been handed over, with the server's memory full.

While the reserve lasts, the mark has to recall the file. Each repeat has to mark more of the copies, or
get 507 once there's no room for one.
"""
import itertools
import json
import uuid

from service import Client, Matter, Server, in_parallel

# The number of copies, the reason, and whether the mark has an idempotency key.
CASES = list(itertools.product([20, 2], ["Legal advice", "r" * 200, "r" * 500], [False, True]))

# Enough to use up the reserve, which takes up to about 5,000 marks, or 10,000 in a quick test's build.
MOST_COPIES = 12_000


def upload_copies(matter, count, **texts):
    """Uploads a new file that many times, and returns the documents in order."""
    contents = uuid.uuid4().bytes
    return sorted(in_parallel(lambda _: matter.upload(contents, **texts), range(count)), key=lambda it: it["id"])


def count_releasable(matter, copies):
    reader = matter.on_one_connection()
    return sum(reader.reread(document)["withheld"] is None for document in copies)


def is_on_offer(matter, recipient, document):
    reference = matter.reread(document)["first_reference"]
    return {200: True, 404: False}[Client().send("GET", f"{recipient['link']}/1/{reference}.txt").status]


def send_when_full(matter, stranger, document, reason, all_copies, key):
    stranger.fill_server()
    return matter.with_key(key).send_mark(document, reason, all_copies=all_copies)


def withhold_when_full(matter, stranger, document, reason, all_copies, key=None):
    """Returns the reply's body, or None for a 507."""
    reply = send_when_full(matter, stranger, document, reason, all_copies, key)
    assert reply.status in (200, 507), reply.read()
    return json.load(reply) if reply.status == 200 else None


def check_case(matter, stranger, recipient, lone, copies, reason, has_key):
    def new_key():
        return str(uuid.uuid4()) if has_key else None

    assert withhold_when_full(matter, stranger, lone, reason, False, new_key())
    left = len(copies)
    while left and (reply := withhold_when_full(matter, stranger, copies[0], reason, True, key := new_key())):
        assert reply["copies_left"] < left and reply["document"]["withheld"]["reason"] == reason
        if key:
            retry = json.load(send_when_full(matter, stranger, copies[0], reason, True, key))
            was_too_long_to_keep = len(reason) == 500 and retry.get("error") == "already_done"
            assert retry == reply or was_too_long_to_keep, "a retry was done again"
        left = reply["copies_left"]
        assert left == count_releasable(matter, copies) and not is_on_offer(matter, recipient, copies[0])

    assert left == count_releasable(matter, copies), "a refused mark was saved"
    assert left == 0, f"507 with {left} of {len(copies)} copies left, and room for one"


def check_end_of_reserve(matter, stranger, copies):
    def withhold(document, all_copies):
        return withhold_when_full(matter, stranger, document, "r" * 500, all_copies)

    assert withhold(copies[0], True)["copies_left"] == count_releasable(matter, copies) < len(copies)
    assert not all(withhold(document, False) for document in copies), "the reserve lasted"

    left = count_releasable(matter, copies)
    while reply := withhold(copies[0], True):
        assert reply["copies_left"] < left, "a script would loop forever"
        left = reply["copies_left"]


def main():
    matter = Matter.open()
    cases = [(upload_copies(matter, 1)[0], upload_copies(matter, count), *mark) for count, *mark in CASES]
    matter.close_set()
    bank = matter.hand_over_to_new()
    bo = matter.add_member("bo", "accountant")
    court = matter.as_member(bo).with_key("a-key").add_recipient("Court")
    most = upload_copies(matter, MOST_COPIES, name="n" * 255, source="s" * 1000)

    stranger = Matter.open("eve")
    for case in cases:
        check_case(matter, stranger, bank, *case)
    check_end_of_reserve(matter, stranger, most)

    # A link can still be revoked, so a member has to be dismissed too.
    matter.revoke_link(bank)
    matter.dismiss(bo)
    Client().call("GET", court["link"], status=404)


with Server(STET_MEMORY="64M"):
    main()
