#!/usr/bin/env python3
"""Exports 50,000 certificates with the longest names, in chains of 100, on one core that's also
sweeping and mailing. It tries chains of each shape, and the other route that has to judge them all.

It takes about fifteen minutes. Run it in an empty folder, with PROGRAM and PORT set.
"""
import os
import time

from helpers import call, in_days, long_name, new_deploy_token, register_rows, restart, row, start

SOON, LATER = in_days(19), in_days(900)


def issuer(subject, above, owner=None):
    """Nothing names its issuer's key, so that each link takes a search."""
    return row(long_name(subject), long_name(above), SOON, owner or subject, key_id="f" * 128)


def leaf(number, above):
    return row(long_name(f"leaf{number}"), long_name(above), LATER, "ann", kind="leaf")


def issuers(length):
    return [issuer(f"ca{level}", f"ca{min(level + 1, length - 1)}") for level in range(length)]


def one_issuer():
    return issuers(99), [leaf(number, "ca0") for number in range(49_901)]


def an_issuer_each():
    own = [issuer(f"own{number}", "ca0", owner="pat") for number in range(24_951)]
    return issuers(98) + own, [leaf(number, f"own{number}") for number in range(len(own))]


def missing_root():
    return issuers(100)[:-1], one_issuer()[1]


def loop():
    ring = [issuer(f"ca{level}", f"ca{(level + 1) % 99}") for level in range(99)]
    return ring, [leaf(number, f"ca{number % 99}") for number in range(49_901)]


def check(shape):
    os.environ["DATA"] = shape.__name__
    above, leaves = shape()
    server = start("24h")
    try:
        token = new_deploy_token()
        register_rows(token, above)
        register_rows(token, leaves)
        server = restart(server, "10s", one_core=True)
        times = []
        while len(times) < 4 or sum(times) < 100:  # long enough to meet a sweep and its mail
            began = time.monotonic()
            assert call("GET", "/leaves.csv", token=token).count("\n") == len(leaves) + 1
            times.append(time.monotonic() - began)
            call("GET", "/certificates?only=broken", token=token)
        print(f"{shape.__name__}: the slowest of {len(times)} took {max(times):.1f} s", flush=True)
    finally:
        server.kill()
        server.wait()


for shape in [one_issuer, an_issuer_each, missing_root, loop]:
    check(shape)
