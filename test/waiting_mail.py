#!/usr/bin/env python3
"""Lets very many messages wait for one mailbox, and the largest wait for very many, in 512 MB."""
import os
import re
import time

from harness import (
    ACCEPTED, LARGEST, PLENTY, STAFF, TRACE_SIZE, delete_oldest, flood, folder_size, noise, post,
    server, sign_in,
)

MESSAGES = int(os.environ.get("MESSAGES", 100_000))


def server_with_waiting(quotas, seconds=3600, **options):
    """The alias `all` is everyone."""
    waiting = {"seconds": seconds, "max_bytes": PLENTY}
    return server(quotas, aliases={"all": list(quotas)}, waiting=waiting, **options)


def waits_for(count):
    return f"{ACCEPTED}, but {count} of the mailboxes had no room; waiting for {count}"


def fill(recipient, size):
    assert post("", recipient, b"x" * (size - TRACE_SIZE - 2) + b"\r\n") == [ACCEPTED]


def stat(mailbox):
    client = sign_in(mailbox)
    totals = client.stat()
    client.quit()
    return totals


def many_messages_arrive():
    with server_with_waiting({"dan": 100 * MESSAGES}):
        fill("dan", 100 * MESSAGES)
        assert flood("", "dan", MESSAGES) == {waits_for(1): MESSAGES}
        delete_oldest(sign_in("dan"), 1)
        assert stat("dan") == (MESSAGES, 88 * MESSAGES)


def many_messages_run_out():
    count = MESSAGES // 5
    with server_with_waiting({"ann": PLENTY, "dan": 1000}, seconds=2):
        fill("dan", 1000)
        assert flood("ann", "dan", count) == {waits_for(1): count}
        time.sleep(2 + 5)
        assert stat("ann")[0] == 2 * count
        delete_oldest(sign_in("dan"), 1)
        assert stat("dan") == (0, 0)


def the_largest_waits_for_everyone():
    largest = noise()
    with server_with_waiting(dict.fromkeys(STAFF, 40_000_000), data="large"):
        fill("all", 10_000_000)
        assert post("", "all", largest) == [waits_for(2000)]
        assert folder_size("large") < 5 * LARGEST
        delete_oldest(sign_in(STAFF[-1]), 1)
        assert sign_in(STAFF[-1]).retr(1)[1][2:] == largest.splitlines()

    with server_with_waiting(dict.fromkeys(STAFF, 50_000_000), data="large"):
        assert stat(STAFF[0]) == stat(STAFF[-2]) == (2, 10_000_000 + TRACE_SIZE + LARGEST)
        assert stat(STAFF[-1]) == (1, TRACE_SIZE + LARGEST)


def everyone_who_is_missed_is_logged():
    quotas = dict.fromkeys(STAFF, 1000)
    with open("log", "w") as log, server_with_waiting(quotas, seconds=1, log=log):
        fill("all", 1000)
        assert post("", "all", b"Hi\r\n") == [waits_for(2000)]
        time.sleep(1 + 5)
    with open("log") as log:
        assert sorted(re.findall(r"user\d+", log.read())) == sorted(STAFF)


def the_subject_comes_last_in_the_most_headers():
    subject = "Subject: Café".encode()
    message = b"A:\r\n" * (LARGEST // 4 - 4) + subject + b"\r\n"
    with server_with_waiting({"ann": PLENTY, "dan": 40_000_000}, seconds=1):
        fill("dan", 10_000_000)
        assert post("ann", "dan", message) == [waits_for(1)]
        time.sleep(1 + 5)
        client = sign_in("ann")
        for number in [1, 2]:
            notice = client.retr(number)[1]
            assert notice[notice.index(b"Its headers began:") + 3:][:2] == [subject, b"A:"]


many_messages_arrive()
many_messages_run_out()
the_largest_waits_for_everyone()
everyone_who_is_missed_is_logged()
the_subject_comes_last_in_the_most_headers()
