#!/usr/bin/env python3
"""Checks that mail takes seconds when one subject has 4,000 keys, with 45,000 leaves below them.
The keys expire apart or together, and they and the leaves have one owner or thousands.

It takes about five minutes. Run it in an empty folder, with PROGRAM and PORT set.
"""
import itertools
import os
import time

from helpers import count, in_days, new_deploy_token, register_rows, restart, row, start

KEYS, LEAVES = 4_000, 45_000


def check(dates, key_owners, leaf_owners):
    """The keys have this many different expiries, and the keys and leaves this many owners."""
    name = os.environ["DATA"] = f"{dates}-{key_owners}-{leaf_owners}"
    expiries, later = [in_days(10 + 15 * n / dates) for n in range(dates)], in_days(300)
    issuers = [
        row("int", "root", expiries[n % dates], f"pat{n % key_owners}", key_id=f"{n:x}")
        for n in range(KEYS)
    ]
    leaves = [
        row(f"leaf{n}", "int", later, f"ann{n % leaf_owners}", issuer_key_id=f"{n % KEYS:x}")
        for n in range(LEAVES)
    ]
    owed = {(each["owner"], n % KEYS % dates) for n, each in enumerate(issuers + leaves)}
    mails = len(owed)

    server = start("24h")
    try:
        token = new_deploy_token()
        for rows in [[row("root", "root", in_days(3_000), "pat")], issuers, leaves]:
            register_rows(token, rows)

        server = restart(server, "5s")
        began = time.monotonic()
        while (sent := count(token, "notices", "status=sent")) != mails:
            assert time.monotonic() - began < 60, f"{name}: {sent} of {mails} mails in a minute"
            time.sleep(1)
        print(f"{name}: {mails} mails in {time.monotonic() - began:.1f} s", flush=True)
    finally:
        server.kill()
        server.wait()


for shape in itertools.product([KEYS, 2, 1], [1, KEYS], [1, LEAVES]):
    check(*shape)
