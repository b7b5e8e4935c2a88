#!/usr/bin/env python3
"""Runs the built server against Python's own SMTP and POP3 clients, at real sizes."""
from harness import (
    LARGEST, PLENTY, STAFF, at_once, begin_message, delete_oldest, folder_size, noise, post, server,
    sign_in,
)

QUOTAS = {**dict.fromkeys(["ann", "bob", "heavy", *STAFF], PLENTY), "full": 0}
ALIASES = {"all": ["staff", "full", "user0"], "staff": [*STAFF, "all"]}


def post_with_bare_lfs(recipient, message):
    """Returns the reply's code. After a bare LF, a dot is doubled only where it has to be."""
    text = message.removesuffix(b"\r\n").replace(b"\r\n", b"\n").replace(b"\n..", b"\n...")
    if text.startswith(b"."):
        text = b"." + text
    with begin_message("", recipient) as client:
        client.send(text + b"\r\n.\r\n")
        return client.getreply()[0]


def collect(mailbox):
    """Returns a mailbox's messages, less the server's two lines, and deletes them."""
    client = sign_in(mailbox)
    messages = []
    for line in client.list()[1]:
        number, size = map(int, line.split())
        _, lines, received = client.retr(number)
        assert received == size
        messages.append(b"\r\n".join(lines[2:]) + b"\r\n")
        client.dele(number)
    client.quit()
    return messages


largest = noise()
with server(QUOTAS, "data", aliases=ALIASES):
    # The largest message goes to 2,000 people, and is stored once.
    post("ann@corp.test", "all@corp.test", largest)
    assert folder_size("data") < 5 * LARGEST

    # Ten such messages at once would use up the memory, if they didn't take turns.
    at_once(lambda _: post("", "heavy", largest), range(10))
    delete_oldest(sign_in("heavy"), 10)
    assert collect("heavy") == []

    # With bare LFs, the largest message keeps its dots, and they count toward the limit.
    assert post_with_bare_lfs("heavy", b"x" + largest) == 552
    assert post_with_bare_lfs("heavy", largest) == 250
    assert collect("heavy") == [largest]

    # Twenty tools send to one mailbox at once.
    batches = [[b"%d of %d\r\n" % (i, tool) for i in range(60)] for tool in range(20)]
    at_once(lambda batch: post("", "bob", *batch), batches)

    # The server is killed here, while this session is open.
    unfinished = sign_in("user0")
    unfinished.dele(1)

# Neither that session nor the kill has lost anything.
with server(QUOTAS, "data", aliases=ALIASES) as process:
    assert collect("user0") == [largest] and collect("user0") == []
    assert collect("user1999") == [largest]
    assert sorted(collect("bob")) == sorted(sum(batches, [])) and collect("bob") == []
    [notice] = collect("ann")
    assert b"\r\n  full@corp.test\r\n" in notice

    process.terminate()
    assert process.wait(30) == 0
