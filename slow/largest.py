#!/usr/bin/env python3
"""Runs the built server at its limits: 50,000 certificates with the longest names and addresses, in
chains of 100.

All the leaves hang from one intermediate that's about to expire. Half of them have one owner, for
the longest mail, and the rest are spread over more owners than one sweep can serve. Then each
issuer is replaced by one that has the longest key and an owner of its own, and all are about to expire.
Last, every leaf is renewed to expire first and marked, and is then unmarked, which brings no mail.

It takes about fifteen minutes. Run it in an empty folder, with PROGRAM and PORT set.
"""
import csv
import io
import json
import time
from concurrent.futures import ThreadPoolExecutor
from urllib.parse import quote

from helpers import (
    call, count, in_days, long_name, new_deploy_token, register, register_rows, restart, row, start
)

CERTIFICATES, CHAIN_LENGTH, SMALL_OWNERS = 50_000, 100, 2_500
LEAVES = CERTIFICATES - (CHAIN_LENGTH - 1)
SOONEST, SOONER, SOON, LATER = in_days(15), in_days(19), in_days(20), in_days(900)
KEY_ID = "f" * 128
LONG_DOMAIN = ".".join(["x" * 61] * 3) + ".com"


def long_row(subject, issuer, expiry=LATER, owner="pki", **others):
    mailbox = owner.rjust(64, "x")
    return row(long_name(subject), long_name(issuer), expiry, mailbox, LONG_DOMAIN, **others)


def naming(subject):
    return f"subject={quote(long_name(subject))}"


def leaves(expiry=LATER, **others):
    owners = ["big" if n % 2 else f"small{n // 2 % SMALL_OWNERS}" for n in range(LEAVES)]
    return [long_row(f"leaf{n}", "ca1", expiry, owner, **others) for n, owner in enumerate(owners)]


def register_all(token):
    register_rows(token, leaves(), check=lambda reply: reply["missing_issuer"] == long_name("ca1"))

    # These come last, so that each has every leaf below it.
    root = CHAIN_LENGTH - 1
    for level in range(1, root + 1):
        expiry = SOON if level == 50 else LATER
        register(token, long_row(f"ca{level}", f"ca{min(level + 1, root)}", expiry))


def set_kinds(token):
    """Each of these replies has a whole chain to follow."""
    register_rows(token, leaves(kind="leaf"), 200, lambda reply: reply["effective_expiry"] == SOON)


def rotate(token):
    """No certificate names its issuer's key, so that each link takes a search."""
    call("DELETE", f"/certificates?{naming('leaf0')}", token=token, status=204)
    root = CHAIN_LENGTH - 1
    for level in range(1, root + 1):
        subject, issuer = f"ca{level}", f"ca{min(level + 1, root)}"
        register(token, long_row(subject, issuer, SOONER, owner=subject, key_id=KEY_ID))
        call("DELETE", f"/certificates?{naming(subject)}", token=token, status=204)

    reply = register(token, long_row("leaf0", "ca1", owner="small0", issuer_key_id=KEY_ID))
    assert (reply["limited_by"], reply["limited_by_key_id"]) == (long_name(f"ca{root}"), KEY_ID)


def set_marks(token, is_marked):
    """One leaf also gets a new owner, whose mail shows that a sweep has looked at them all."""
    rows = leaves(SOONEST, auto_renew=is_marked)
    register_rows(token, rows, 200, lambda reply: reply["auto_renew"] == is_marked)
    new_owner = f"new{is_marked:d}"
    register(token, long_row("leaf0", "ca1", SOONEST, new_owner, auto_renew=is_marked), 200)


def check_reports(token, expiry):
    rows = list(csv.DictReader(io.StringIO(call("GET", "/leaves.csv", token=token))))
    assert len(rows) == LEAVES and all(row["effective_expiry"] == expiry for row in rows)

    assert count(token, "certificates", "only=broken") == 0
    chain = json.loads(call("GET", f"/chain?{naming('leaf0')}", token=token))["chain"]
    assert len(chain) == CHAIN_LENGTH


def check_pages(token):
    """A full page takes about a request's CPU limit, so this reads many, to land on each side."""
    with ThreadPoolExecutor(4) as readers:
        counts = readers.map(lambda _: count(token, "certificates", "only=leaves"), range(12))
        assert set(counts) == {LEAVES}


def check_below(token):
    query = f"{naming(f'ca{CHAIN_LENGTH - 1}')}&key_id={KEY_ID}"
    assert json.loads(call("GET", f"/below?{query}", token=token))["total"] == LEAVES
    assert count(token, "below", query) == LEAVES


def check_mail(token, total):
    deadline = time.monotonic() + 400
    while count(token, "notices", "status=sent") != total:
        assert time.monotonic() < deadline, "the mail wasn't sent"
        time.sleep(0.5)


def timed(check, *arguments):
    began = time.monotonic()
    check(*arguments)
    print(f"{check.__name__}: {time.monotonic() - began:.1f} s", flush=True)


def print_peak_memory(server):
    print(*[line for line in open(f"/proc/{server.pid}/status") if "VmHWM" in line], end="")


server = start(check_every="24h")
try:
    token = new_deploy_token()
    timed(register_all, token)
    timed(set_kinds, token)
    register(token, long_row("one too many", "ca1"), status=409)
    register(token, long_row("leaf0", "leaf1"), status=409)  # too long a chain

    server = restart(server, check_every="10s")
    leaf_owners = SMALL_OWNERS + 1
    timed(check_mail, token, leaf_owners + 1)
    timed(check_reports, token, SOON)
    timed(check_pages, token)
    print_peak_memory(server)

    server = restart(server, check_every="24h")
    timed(rotate, token)
    server = restart(server, check_every="10s")
    mails = leaf_owners + 1 + leaf_owners + CHAIN_LENGTH - 1
    timed(check_mail, token, mails)
    timed(check_reports, token, SOONER)
    timed(check_below, token)
    print_peak_memory(server)

    for is_marked in [True, False]:
        server = restart(server, check_every="24h")
        timed(set_marks, token, is_marked)
        server = restart(server, check_every="10s")
        mails += 1
        timed(check_mail, token, mails)
        assert count(token, "notices", "") == mails
        print_peak_memory(server)

    server.terminate()
    assert server.wait(60) == 0, "the server didn't stop cleanly"
finally:
    server.kill()
