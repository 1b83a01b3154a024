#!/usr/bin/env python3
"""Has a stranger fill the server's memory. Each write that takes access away still has to work."""
import os
import sys

sys.dont_write_bytecode = True
from service import fill, open_matter, start
from taking_access import Scene


def top_up():
    fill(*stranger)


os.environ["STET_MEMORY"] = "64M"
server = start()
try:
    keyless, keyed, busy = Scene("ann"), Scene("bo"), Scene("cy")
    busy.use_keys(1_000)  # A full store remembers no more than this for one member.
    stranger = open_matter("eve")
    wrong = [
        *keyless.take_access_away(has_keys=False, before_each=top_up),
        *keyed.take_access_away(has_keys=True, keeps_keys=True, before_each=top_up),
        *busy.take_access_away(has_keys=True, before_each=top_up),
    ]
    assert not wrong, "\n".join(wrong)
    assert busy.try_adding_member() == 507
finally:
    server.kill()
