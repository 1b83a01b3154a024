#!/usr/bin/env python3
"""Takes a caller's access away, in each way, while they're slowly reading each kind of long reply.

Their replies have to break off, and everyone else's have to arrive whole.
"""
import sys
import time
from concurrent.futures import ThreadPoolExecutor

sys.dont_write_bytecode = True
from service import Client, arrives_whole, open_matter, sign_up, start


def upload_copy(number):
    """Each copy adds 2 KB or more to one entry of the index, so that it outgrows a socket's buffers."""
    Client(token).upload(matter, b"circular", name="a.txt", source=f"{number:04}" + '"' * 996, pages=1)


def set_role(member, role):
    ann.call("PUT", f"{matter}/team/{member['id']}", {"role": role})


def add_member(name):
    member = sign_up(name)
    set_role(member, "accountant")
    return member


def add_recipient(by):
    recipient = by.post(f"{matter}/recipients", {"name": "Bank"})
    recipient["path"] = f"{matter}/recipients/{recipient['id']}"
    by.post(f"{recipient['path']}/handovers")
    return recipient


def begin_as_member(member):
    paths = [f"{matter}/documents/{scan['id']}/file", f"{advice_path}/redacted", f"{kept['path']}/handovers/1"]
    return [(path, Client(member["token"]).open("GET", path)) for path in paths]


def begin_as_recipient(recipient):
    paths = ["1", "1/index.html", "1/index.csv", "1/ACME-000001.pdf", "1/ACME-000002-redacted.pdf"]
    return [(path, Client().open("GET", f"{recipient['link']}/{path}")) for path in paths]


server = start()
try:
    token, matter = open_matter()
    scan = Client(token).upload(matter, bytes(64 << 20), name="scan.pdf", source="jo", pages=1)
    advice = Client(token).upload(matter, b"advice", name="advice.pdf", source="jo", pages=1)
    advice_path = f"{matter}/documents/{advice['id']}"
    Client(token).withhold(matter, advice["id"], "Legal advice")
    Client(token).redact(advice_path, b"X" * (64 << 20), name="minutes.pdf", pages=1)
    with ThreadPoolExecutor(10) as pool:
        list(pool.map(upload_copy, range(8_000)))

    ann = Client(token)
    for _ in range(2):
        ann.post(f"{matter}/sets")

    leaver, stayer = add_member("bo"), add_member("cy")
    kept, revoked, replaced = (add_recipient(ann) for _ in range(3))
    orphaned = add_recipient(Client(leaver["token"]))
    cases = [
        ("a dismissed member", begin_as_member(leaver), False),
        ("a member with a new role", begin_as_member(stayer), True),
        ("a revoked link", begin_as_recipient(revoked), False),
        ("a replaced link", begin_as_recipient(replaced), False),
        ("a dismissed member's link", begin_as_recipient(orphaned), False),
        ("a link that was left alone", begin_as_recipient(kept), True),
    ]

    ann.call("DELETE", f"{matter}/team/{leaver['id']}", status=204)
    set_role(stayer, "reviewer")
    ann.call("DELETE", f"{revoked['path']}/link", status=204)
    ann.post(f"{replaced['path']}/link")
    time.sleep(3)

    wrong = [
        f"{who}: {path} {'broke off' if has_access else 'arrived whole'}"
        for who, replies, has_access in cases
        for path, reply in replies
        if arrives_whole(reply) != has_access
    ]
    assert not wrong, "\n".join(wrong)
finally:
    server.kill()
