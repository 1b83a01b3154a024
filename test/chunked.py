#!/usr/bin/env -S python3 -B
"""Sends bodies in chunks, so that no header says whether they're empty."""
from service import Matter, Server


def main():
    matter = Matter.open()
    advice = matter.upload(b"advice")
    matter.withhold_all_copies(advice, "Legal advice")
    matter.redact(advice, iter([b"go", b"od"]))

    assert matter.redact(advice, iter([]), 400)["error"] == "empty_file"
    matter.withdraw(advice, iter([b'{"dry":', b"true}"]), 400)
    assert matter.client().download(f"{advice['path']}/redacted") == b"good"
    matter.withdraw(advice, iter([]))


with Server():
    main()
