#!/usr/bin/env python3
"""Takes the largest redacted copy to a recipient, and changes others while they're being sent."""
import hashlib
import sys
import time

sys.dont_write_bytecode = True
from service import Client, arrives_whole, open_matter, start

MEBIBYTE = 1 << 20


def mark(document, reason):
    Client(token).call("PUT", f"{document}/mark", {"withheld": reason is not None, "reason": reason})


def upload_withheld(contents):
    document = Client(token).upload(matter, contents, name="a.txt", source="jo", pages=1)
    path = f"{matter}/documents/{document['id']}"
    mark(path, "Legal advice")
    return path


def redact(document, contents, status=200, name="minutes.pdf"):
    return Client(token).redact(document, contents, status, name=name, pages=1)


def hand_over(original, redacted):
    """Returns the paths of the new original, and of its redacted copy in the new handover."""
    document = upload_withheld(original)
    redact(document, redacted)
    ann = Client(token)
    reference = ann.post(f"{matter}/sets")["first_reference"]
    number = ann.post(f"{matter}/recipients/{bank['id']}/handovers")["number"]
    return document, f"{bank['link']}/{number}/{reference}-redacted.pdf"


def check_largest():
    chunks = [bytes([number]) * MEBIBYTE for number in range(4)] * 256
    document, offered = hand_over(b"largest", chunks)
    download, digest = Client().open("GET", offered), hashlib.sha256()
    for chunk in chunks:
        assert download.read(MEBIBYTE) == chunk
        digest.update(chunk)
    assert not download.read()

    too_large = Client(token)
    too_large.headers["content-length"] = str(1024 * MEBIBYTE + 1)
    too_large.redact(document, None, 413, name="minutes.pdf", pages=1)
    assert Client(token).get(document)["redacted"]["sha256"] == digest.hexdigest()


def check_downloads():
    def contents(case):
        return case.encode().ljust(64 * MEBIBYTE)

    stays_on_offer = {"replaced": False, "withdrawn": False, "withheld": False, "released": True, "renamed": True}
    paths = {case: hand_over(case.encode(), contents(case)) for case in stays_on_offer}
    documents = {case: document for case, (document, _) in paths.items()}
    replies = {case: Client().open("GET", offered) for case, (_, offered) in paths.items()}

    redact(documents["replaced"], b"XXXX")
    Client(token).call("DELETE", f"{documents['withdrawn']}/redacted", status=204)
    upload_withheld(contents("withheld"))
    mark(documents["released"], None)
    redact(documents["renamed"], contents("renamed"), name="board.docx")
    time.sleep(3)

    arrived = {case: arrives_whole(reply) for case, reply in replies.items()}
    assert arrived == stays_on_offer, arrived


def check_release_during_upload():
    document = upload_withheld(b"advice")

    def body():
        yield bytes(64 * MEBIBYTE)
        mark(document, None)
        yield b"the end"

    assert redact(document, body(), 409)["error"] == "not_withheld"
    assert Client(token).get(document)["redacted"] is None


server = start()
try:
    token, matter = open_matter()
    bank = Client(token).post(f"{matter}/recipients", {"name": "Bank"})
    check_largest()
    check_downloads()
    check_release_during_upload()
finally:
    server.kill()
