#!/usr/bin/env python3
"""Sends bodies in chunks, so that no header says whether they're empty."""
import sys

sys.dont_write_bytecode = True
from service import Client, open_matter, start

server = start()
try:
    token, matter = open_matter()
    ann = Client(token)
    advice = ann.upload(matter, b"advice", name="a.txt", source="jo", pages=1)["id"]
    original = f"{matter}/documents/{advice}"
    ann.withhold(matter, advice, "Legal advice")
    ann.redact(original, iter([b"go", b"od"]), name="r.pdf", pages=1)

    assert ann.redact(original, iter([]), 400, name="r.pdf", pages=1)["error"] == "empty_file"
    ann.call("DELETE", f"{original}/redacted", iter([b'{"dry":', b"true}"]), 400)
    assert ann.download(f"{original}/redacted") == b"good"
    ann.call("DELETE", f"{original}/redacted", iter([]), 204)
finally:
    server.kill()
