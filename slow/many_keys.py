#!/usr/bin/env python3
"""Checks that mail takes seconds when one subject has 4,000 keys, with 45,000 leaves below them.

Run it in an empty folder, with PROGRAM and PORT set.
"""
import os
import time

from helpers import count, in_days, new_key, register_rows, restart, row, start

KEYS, LEAVES = 4_000, 45_000


def spread_out(number):
    return in_days(10 + 15 * number / KEYS)


def check(name, mails):
    os.environ["DATA"] = name
    later = in_days(300)
    issuers = [row("int", "root", spread_out(n), "pat", key_id=f"{n:x}") for n in range(KEYS)]
    leaves = [
        row(f"leaf{n}", "int", later, "ann", kind="leaf", issuer_key_id=f"{n % KEYS:x}")
        for n in range(LEAVES)
    ]

    server = start("24h")
    try:
        key = new_key()
        for rows in [[row("root", "root", in_days(3_000), "pat")], issuers, leaves]:
            register_rows(key, rows)

        server = restart(server, "5s")
        began = time.monotonic()
        while (sent := count(key, "notices", "status=sent")) != mails:
            assert time.monotonic() - began < 60, f"{name}: {sent} of {mails} mails in a minute"
            time.sleep(1)
        print(f"{name}: {mails} mails in {time.monotonic() - began:.1f} s", flush=True)
    finally:
        server.kill()
        server.wait()


check("two_owners", mails=2 * KEYS)
