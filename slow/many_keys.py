#!/usr/bin/env python3
"""Uses all of a lead's idempotency keys for a day. Each write that takes access away still has to work.

Run it in an empty folder, with the built server's path in PROGRAM and a free port in PORT.
"""
import json
import os
import sys
from concurrent.futures import ThreadPoolExecutor

sys.dont_write_bytecode = True
sys.path.insert(0, os.path.join(os.path.dirname(os.path.abspath(__file__)), "..", "test"))
from service import Client, start
from taking_access import LONGEST_MARK, Scene

server = start()
try:
    scene = Scene("ann")
    marks = [f"{scene.upload(b'logo', 'a.txt', 'jo')}/mark" for _ in range(3)]
    first_answer = Client(scene.token, "first").call("PUT", marks[0], LONGEST_MARK)
    Client(scene.token).call("PUT", marks[0], {"withheld": False, "all_copies": True})
    with ThreadPoolExecutor(9) as pool:
        list(pool.map(scene.use_keys, [11_111] * 9))  # With the first, that makes 100,000.

    wrong = list(scene.take_access_away(has_keys=True))
    assert not wrong, "\n".join(wrong)
    assert scene.try_adding_member() == 429
    Client(scene.token, "release").call("PUT", marks[0], {"withheld": False}, status=429)
    assert Client(scene.token, "first").call("PUT", marks[0], LONGEST_MARK) == first_answer

    # There's memory to spare, so all the copies are marked at once.
    assert json.loads(Client(scene.token, "last").call("PUT", marks[0], LONGEST_MARK))["copies_left"] == 0
finally:
    server.kill()
