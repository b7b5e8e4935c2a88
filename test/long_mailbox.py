#!/usr/bin/env python3
"""Opens a mailbox that has more messages than a session sees, in 512 MB.

By hand, set MESSAGES to 1500000, which is more than would fit in the server's memory.
"""
import os
import poplib

from harness import ACCEPTED, PLENTY, TRACE_SIZE, delete_oldest, flood, server, sign_in

MESSAGES = int(os.environ.get("MESSAGES", 250_002))
LISTED = 250_000
SIZE = TRACE_SIZE + len(b"Hi\r\n")


def check_listing(held):
    """Returns a session and its ids, after checking that it sees as many as it should."""
    client = sign_in("ann")
    count = min(held, LISTED)
    assert client.stat() == (count, count * SIZE), client.stat()
    assert client.list()[1] == [b"%d %d" % (number, SIZE) for number in range(1, count + 1)]
    ids = [line.split()[1] for line in client.uidl()[1]]
    assert len(ids) == count
    try:
        client.retr(count + 1)
    except poplib.error_proto as refusal:
        assert refusal.args == (b"-ERR No such message",)
        return client, ids
    raise AssertionError("a message past the listing was sent")


with server({"ann": PLENTY}):
    assert flood("", "ann", MESSAGES) == {ACCEPTED: MESSAGES}
    client, first_ids = check_listing(MESSAGES)
    delete_oldest(client, 3)

    # Enough sessions collect all the rest, oldest first.
    deleted = first_ids[:3]
    while len(deleted) < MESSAGES:
        client, ids = check_listing(MESSAGES - len(deleted))
        assert client.retr(len(ids))[1][2:] == [b"Hi"]
        delete_oldest(client, len(ids))
        deleted += ids
    assert deleted[:LISTED] == first_ids and deleted == sorted(set(deleted))
    check_listing(0)
