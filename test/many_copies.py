#!/usr/bin/env python3
"""Stores more copies than fit in the server's memory, all well within their quotas.

The memory is an eighth of what README.md asks for, to keep this quick.
"""
from harness import ACCEPTED, STAFF, delete_oldest, flood, server, sign_in

COPIES = 400_000


def fill_and_empty(people):
    messages = COPIES // len(people)
    with server(dict.fromkeys(people, 100_000_000), memory="64M", aliases={"all": people}):
        replies = flood("", "all", messages, tools=10)
        assert replies == {ACCEPTED: messages}, replies
        client = sign_in(people[0])
        assert client.stat()[0] == messages
        delete_oldest(client, messages)


# A few long mailboxes, and many short ones.
fill_and_empty(STAFF[:25])
fill_and_empty(STAFF)
