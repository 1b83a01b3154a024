#!/usr/bin/env -S python3 -B
"""Tries what a scene can't: an empty JOIN_CODE, and codes that aren't UTF-8 or are sent twice."""
import os
import subprocess

from service import Client, Server

CODE = b"a-long-code-for-the-firm"


def join(*codes):
    body, connection = b'{"name":"bo","password":"a long password"}', Client().connection
    connection.putrequest("POST", "/join")
    connection.putheader("content-type", "application/json")
    connection.putheader("content-length", len(body))
    for code in codes:
        connection.putheader("join-code", code)
    connection.endheaders(body)
    return connection.getresponse().status


def check_wont_start(code):
    environment = {**os.environ, "JOIN_CODE": code}
    assert subprocess.run([os.environ["PROGRAM"]], env=environment, capture_output=True, timeout=30).returncode == 2
    assert not os.path.exists("data"), "the data was opened"


check_wont_start(b"")
check_wont_start(b"\xff" * 15)
with Server(JOIN_CODE=CODE):
    assert [join(CODE + b"\xff"), join(b"wrong", CODE), join(CODE)] == [403, 403, 200]
