#!/usr/bin/env -S python3 -B
"""Takes the largest file through the built server, from its upload to a recipient, across a kill."""
import hashlib
import time

from service import MEBIBYTE, Client, Matter, Server, arrives_whole


def largest_file():
    for number in range(1024):
        yield bytes([number % 251]) * MEBIBYTE


def hash_of(chunks):
    digest = hashlib.sha256()
    for chunk in chunks:
        digest.update(chunk)
    return digest.hexdigest()


def main(server):
    matter = Matter.open()
    matter.announcing(1024 * MEBIBYTE + 1).upload(None, 413, name="scan.pdf")

    scan = matter.upload(largest_file(), name="scan.pdf", pages=1_000_000)
    advice = matter.upload(b"advice", name="advice.txt", pages=2, parent=scan["id"])
    matter.withhold_all_copies(advice, "Legal advice")
    matter.close_set()
    bank = matter.hand_over_to_new()
    server.restart()

    outsider, folder = Client(), f"{bank['link']}/1"
    released, withheld = outsider.get(folder)["entries"]
    assert withheld["last_reference"] == "ACME-1000002"
    assert b"Reason: Legal advice" in outsider.download(f"{folder}/{withheld['file']}")
    download = outsider.open("GET", f"{folder}/{released['file']}")
    received = hash_of(iter(lambda: download.read(MEBIBYTE), b""))
    assert received == released["sha256"] == hash_of(largest_file())

    # A download that's under way is cut off once its bytes are withheld.
    download = outsider.open("GET", f"{folder}/{released['file']}")
    matter.withhold_all_copies(scan, "Sent by mistake")
    time.sleep(3)
    assert not arrives_whole(download), "a recalled file was sent whole"

    server.process.terminate()
    assert server.process.wait(30) == 0, "the server didn't stop cleanly"
    assert bank["link"].split("/")[-1] not in open("server.log").read(), "a link was logged"


with Server() as running:
    main(running)
