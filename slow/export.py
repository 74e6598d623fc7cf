#!/usr/bin/env python3
"""Exports 50,000 certificates with the longest names, in chains of 100, on one core that's also
sweeping and mailing.

It takes a few minutes. Run it in an empty folder, with PROGRAM and PORT set.
"""
import os
import time

from helpers import call, in_days, new_key, register_rows, restart, row, start

SOON, LATER = in_days(19), in_days(900)


def name(text):
    return text.rjust(512, '"')


def issuer(subject, above):
    """Nothing names its issuer's key, so that each link takes a search."""
    return row(name(subject), name(above), SOON, subject, key_id="f" * 128)


def leaf(number, above):
    return row(name(f"leaf{number}"), name(above), LATER, "ann", kind="leaf")


def issuers(length):
    return [issuer(f"ca{level}", f"ca{min(level + 1, length - 1)}") for level in range(length)]


def one_issuer():
    return issuers(99), [leaf(number, "ca0") for number in range(49_901)]


def check(shape):
    os.environ["DATA"] = shape.__name__
    above, leaves = shape()
    server = start("24h")
    try:
        key = new_key()
        register_rows(key, above)
        register_rows(key, leaves)
        server = restart(server, "10s", one_core=True)
        for _ in range(4):
            began = time.monotonic()
            assert call("GET", "/leaves.csv", token=key).count("\n") == len(leaves) + 1
            print(f"{shape.__name__}: {time.monotonic() - began:.1f} s", flush=True)
    finally:
        server.kill()
        server.wait()


check(one_issuer)
