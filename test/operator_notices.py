#!/usr/bin/env python3
"""Tells the operator of very many messages, and of very many who miss the largest, in 512 MB."""
import time

from harness import ACCEPTED, PLENTY, STAFF, flood, noise, post, server, sign_in


def server_with_operator(quotas):
    """Olga is the operator, `all` is everyone else, and mail waits for two seconds."""
    return server({"olga": PLENTY, **quotas}, aliases={"all": list(quotas)}, operator="olga",
                  waiting={"seconds": 2, "max_bytes": PLENTY})


def sign_in_once_time_is_up():
    time.sleep(2 + 5)
    return sign_in("olga")


def many_messages_are_lost():
    count = 10_000
    with server_with_operator({"cat": 0, "dan": 1000}):
        post("", "all", b"x" * 900 + b"\r\n")
        assert flood("ci", "all", count) == {
            f"{ACCEPTED}, but 2 of the mailboxes had no room; waiting for 1": count
        }
        assert sign_in_once_time_is_up().stat()[0] == 2 * count


def everyone_misses_the_largest():
    too_small, full = STAFF[:1000], STAFF[1000:]
    quotas = {**dict.fromkeys(too_small, 20_000_000), **dict.fromkeys(full, 40_000_000)}
    with server_with_operator(quotas):
        post("", "all", b"x" * 10_000_000 + b"\r\n")
        assert post("ci", "all", noise()) == [
            f"{ACCEPTED}, but 2000 of the mailboxes had no room; waiting for 1000"
        ]
        client = sign_in_once_time_is_up()
        assert client.stat()[0] == 2
        for number, names in [(1, too_small), (2, full)]:
            listed = [line.decode() for line in client.retr(number)[1][9:]]
            assert listed == [f"  {name}@corp.test" for name in sorted(names)]


many_messages_are_lost()
everyone_misses_the_largest()
