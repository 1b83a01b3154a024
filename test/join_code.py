#!/usr/bin/env python3
"""Tries what a scene can't: an empty JOIN_CODE, and codes that aren't UTF-8 or are sent twice."""
import os
import subprocess
import sys

sys.dont_write_bytecode = True
from service import Client, start

CODE = b"a-long-code-for-the-firm"


def join(*codes):
    body, connection = b'{"name":"bo","password":"a long password"}', Client().connection
    connection.putrequest("POST", "/join")
    connection.putheader("content-type", "application/json")
    connection.putheader("content-length", len(body))
    for code in codes:
        connection.putheader("join-code", code)
    connection.endheaders(body)
    return connection.getresponse().status


for short in [b"", b"\xff" * 15]:
    os.environb[b"JOIN_CODE"] = short
    assert subprocess.run([os.environ["PROGRAM"]], capture_output=True, timeout=30).returncode == 2
    assert not os.path.exists("data"), "the data was opened"

os.environb[b"JOIN_CODE"] = CODE
server = start()
try:
    assert [join(CODE + b"\xff"), join(b"wrong", CODE), join(CODE)] == [403, 403, 200]
finally:
    server.kill()
