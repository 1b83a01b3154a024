#!/usr/bin/env -S python3 -B
"""Takes a caller's access away, in each way, while they're slowly reading each kind of long reply.

Their replies have to break off, and everyone else's have to arrive whole.
"""
import time

from service import MEBIBYTE, Client, Matter, Server, arrives_whole, in_parallel


def add_long_replies(matter):
    """Numbers a file, a redacted copy and an index that outgrow a socket's buffers. Returns the first two's paths."""
    scan = matter.upload(bytes(64 * MEBIBYTE), name="scan.pdf")
    advice = matter.upload(b"advice", name="advice.pdf")
    matter.withhold_all_copies(advice, "Legal advice")
    matter.redact(advice, b"X" * (64 * MEBIBYTE))

    # Each copy adds 2 KB or more to one entry of the index.
    in_parallel(lambda number: matter.upload(b"circular", source=f"{number:04}" + '"' * 996), range(8_000))
    for _ in range(2):
        matter.close_set()
    return [f"{scan['path']}/file", f"{advice['path']}/redacted"]


def begin_as_member(member, paths):
    return [(path, Client(member["token"]).open("GET", path)) for path in paths]


def begin_as_recipient(recipient):
    paths = ["1", "1/index.html", "1/index.csv", "1/ACME-000001.pdf", "1/ACME-000002-redacted.pdf"]
    return [(path, Client().open("GET", f"{recipient['link']}/{path}")) for path in paths]


def main():
    matter = Matter.open()
    files = add_long_replies(matter)
    leaver, stayer = matter.add_member("bo", "accountant"), matter.add_member("cy", "accountant")
    kept, revoked, replaced = (matter.hand_over_to_new() for _ in range(3))
    orphaned = matter.as_member(leaver).hand_over_to_new()
    team_paths = [*files, f"{kept['path']}/handovers/1"]
    cases = [
        ("a dismissed member", begin_as_member(leaver, team_paths), False),
        ("a member with a new role", begin_as_member(stayer, team_paths), True),
        ("a revoked link", begin_as_recipient(revoked), False),
        ("a replaced link", begin_as_recipient(replaced), False),
        ("a dismissed member's link", begin_as_recipient(orphaned), False),
        ("a link that was left alone", begin_as_recipient(kept), True),
    ]

    matter.dismiss(leaver)
    matter.set_role(stayer, "reviewer")
    matter.revoke_link(revoked)
    matter.replace_link(replaced)
    time.sleep(3)

    wrong = [
        f"{who}: {path} {'broke off' if has_access else 'arrived whole'}"
        for who, replies, has_access in cases
        for path, reply in replies
        if arrives_whole(reply) != has_access
    ]
    assert not wrong, "\n".join(wrong)


with Server():
    main()
