#!/usr/bin/env -S python3 -B
"""Takes the largest redacted copy to a recipient, and changes others while they're being sent."""
import hashlib
import time

from service import MEBIBYTE, Client, Matter, Server, arrives_whole


def upload_withheld(matter, contents):
    document = matter.upload(contents)
    matter.mark(document, "Legal advice")
    return document


def hand_over_redacted(matter, recipient, original, redacted):
    """Returns the new original, and the path of its redacted copy in the new handover."""
    document = upload_withheld(matter, original)
    matter.redact(document, redacted)
    reference = matter.close_set()["first_reference"]
    number = matter.hand_over(recipient)["number"]
    return document, f"{recipient['link']}/{number}/{reference}-redacted.pdf"


def check_largest(matter, recipient):
    chunks = [bytes([number]) * MEBIBYTE for number in range(4)] * 256
    document, offered = hand_over_redacted(matter, recipient, b"largest", chunks)
    download, digest = Client().open("GET", offered), hashlib.sha256()
    for chunk in chunks:
        assert download.read(MEBIBYTE) == chunk
        digest.update(chunk)
    assert not download.read()

    matter.announcing(1024 * MEBIBYTE + 1).redact(document, None, 413)
    assert matter.reread(document)["redacted"]["sha256"] == digest.hexdigest()


def check_downloads(matter, recipient):
    def contents(case):
        return case.encode().ljust(64 * MEBIBYTE)

    stays_on_offer = {"replaced": False, "withdrawn": False, "withheld": False, "released": True, "renamed": True}
    handed = {case: hand_over_redacted(matter, recipient, case.encode(), contents(case)) for case in stays_on_offer}
    documents = {case: document for case, (document, _) in handed.items()}
    replies = {case: Client().open("GET", offered) for case, (_, offered) in handed.items()}

    matter.redact(documents["replaced"], b"XXXX")
    matter.withdraw(documents["withdrawn"])
    upload_withheld(matter, contents("withheld"))
    matter.mark(documents["released"], None)
    matter.redact(documents["renamed"], contents("renamed"), name="board.docx")
    time.sleep(3)

    arrived = {case: arrives_whole(reply) for case, reply in replies.items()}
    assert arrived == stays_on_offer, arrived


def check_release_during_upload(matter):
    document = upload_withheld(matter, b"advice")

    def body():
        yield bytes(64 * MEBIBYTE)
        matter.mark(document, None)
        yield b"the end"

    assert matter.redact(document, body(), 409)["error"] == "not_withheld"
    assert matter.reread(document)["redacted"] is None


def main():
    matter = Matter.open()
    bank = matter.add_recipient()
    check_largest(matter, bank)
    check_downloads(matter, bank)
    check_release_during_upload(matter)


with Server():
    main()
