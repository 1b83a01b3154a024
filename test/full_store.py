#!/usr/bin/env -S python3 -B
"""Has a stranger fill the server's memory. Each write that takes access away still has to work."""
from service import Matter, Server
from taking_access import Scene


def main():
    keyless, keyed, busy = Scene("ann"), Scene("bo"), Scene("cy")
    busy.use_keys(1_000)  # A full store remembers no more than this for one member.
    top_up = Matter.open("eve").fill_server
    wrong = [
        *keyless.take_access_away(has_keys=False, before_each=top_up),
        *keyed.take_access_away(has_keys=True, keeps_keys=True, before_each=top_up),
        *busy.take_access_away(has_keys=True, before_each=top_up),
    ]
    assert not wrong, "\n".join(wrong)
    busy.expect_new_member_refused(507)


with Server(STET_MEMORY="64M"):
    main()
