#!/usr/bin/env -S python3 -B
"""Uses all of a lead's idempotency keys for a day. Each write that takes access away still has to work.

Run it in an empty folder, with the built server's path in PROGRAM and a free port in PORT.
"""
import json
import os
import sys

sys.path.insert(0, os.path.join(os.path.dirname(os.path.abspath(__file__)), "..", "test"))
from service import Server, in_parallel
from taking_access import LONGEST_REASON, Scene


def main():
    scene = Scene("ann")
    matter = scene.matter
    logo, *_ = [matter.upload(b"logo") for _ in range(3)]

    def withhold_logos(key):
        return matter.with_key(key).mark(logo, LONGEST_REASON, all_copies=True)

    first_answer = withhold_logos("first")
    matter.mark(logo, None, all_copies=True)
    in_parallel(scene.use_keys, [11_111] * 9)  # With the first, that makes 100,000.

    wrong = list(scene.take_access_away(has_keys=True))
    assert not wrong, "\n".join(wrong)
    scene.expect_new_member_refused(429)
    matter.with_key("release").mark(logo, None, 429)
    assert withhold_logos("first") == first_answer

    # There's memory to spare, so all the copies are marked at once.
    assert json.loads(withhold_logos("last"))["copies_left"] == 0


with Server():
    main()
