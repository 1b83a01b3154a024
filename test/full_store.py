#!/usr/bin/env python3
"""Has a stranger fill the server's memory. Each write that takes access away still has to work."""
import os
import sys
import uuid

sys.dont_write_bytecode = True
from service import Client, fill, open_matter, sign_up, start


def upload(contents, name, source):
    document = ann.upload(matter, contents, name=name, source=source, pages=1)
    return f"{matter}/documents/{document['id']}"


def add_recipient():
    recipient = ann.post(f"{matter}/recipients", {"name": "Bank"})
    path = f"{matter}/recipients/{recipient['id']}"
    ann.post(f"{path}/handovers")
    return path, recipient["link"]


def write_when_full(method, path, body=None, has_key=True):
    """A write with an idempotency key needs room for its reply too."""
    fill(*stranger)
    lead = Client(token)
    if has_key:
        lead.headers["idempotency-key"] = str(uuid.uuid4())
    if (status := lead.send(method, path, body).status) >= 300:
        wrong.append(f"{method} {path} got {status}")


def expect_refusal(caller, method, path, refusal):
    if (status := Client(caller).send(method, path).status) != refusal:
        wrong.append(f"{method} {path} got {status} and not {refusal}")


os.environ["STET_MEMORY"] = "64M"
server = start()
try:
    token, matter = open_matter()
    ann, bo = Client(token), sign_up("bo")
    seat = f"{matter}/team/{bo['id']}"
    ann.call("PUT", seat, {"role": "reviewer"})
    advice, opinion = upload(b"advice", "n" * 255, "s" * 1000), upload(b"opinion", "a.txt", "jo")
    minutes, report = upload(b"minutes", "a.txt", "jo"), upload(b"report", "n" * 255, "s" * 1000)
    ann.post(f"{matter}/sets")
    (bank, bank_link), (court, court_link) = add_recipient(), add_recipient()

    # Two originals are recalled, and go out again as redacted copies. One is then released.
    for document in minutes, report:
        ann.call("PUT", f"{document}/mark", {"withheld": True, "reason": "Legal advice"})
        ann.redact(document, b"XXXX", name="a.pdf", pages=1)
    ann.post(f"{bank}/handovers")
    ann.call("PUT", f"{report}/mark", {"withheld": False})
    assert Client().get(f"{bank_link}/1")["entries"][2]["status"] == "recalled"
    minutes_copy, report_copy = (f"{bank_link}/2/ACME-00000{page}-redacted.pdf" for page in (3, 4))
    assert Client().download(minutes_copy) == Client().download(report_copy) == b"XXXX"
    stranger, wrong = open_matter("eve"), []

    longest_mark = {"withheld": True, "reason": "r" * 500, "all_copies": True}
    write_when_full("PUT", f"{advice}/mark", longest_mark, has_key=False)
    expect_refusal(None, "GET", f"{bank_link}/1/ACME-000001", 404)
    write_when_full("PUT", f"{opinion}/mark", {"withheld": True, "reason": "r" * 100})
    expect_refusal(None, "GET", f"{bank_link}/1/ACME-000002.txt", 404)

    write_when_full("DELETE", f"{minutes}/redacted")
    expect_refusal(None, "GET", minutes_copy, 404)
    write_when_full("PUT", f"{report}/mark", longest_mark, has_key=False)
    expect_refusal(None, "GET", report_copy, 404)

    write_when_full("POST", f"{bank}/link")
    expect_refusal(None, "GET", bank_link, 404)
    write_when_full("DELETE", f"{court}/link")
    expect_refusal(None, "GET", court_link, 404)

    write_when_full("PUT", seat, {"role": "accountant"})
    expect_refusal(bo["token"], "POST", f"{matter}/sets", 403)
    write_when_full("DELETE", seat)
    expect_refusal(bo["token"], "GET", matter, 404)

    assert not wrong, "\n".join(wrong)
finally:
    server.kill()
