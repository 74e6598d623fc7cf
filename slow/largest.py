#!/usr/bin/env python3
"""Runs the built server at its limits: 50,000 certificates with the longest names and addresses, in
chains of 100.

All the leaves hang from one intermediate that's about to expire. Half of them have one owner, for
the longest mail, and the rest are spread over more owners than one sweep can serve. Then each
issuer is replaced by one that has the longest key and an owner of its own, and all are about to expire.
Last, every leaf is renewed to expire first and marked, and is then unmarked, which brings no mail.

It takes about fifteen minutes. Run it in an empty folder, with PROGRAM and PORT set.
"""
import csv
import io
import json
import time
from concurrent.futures import ThreadPoolExecutor
from urllib.parse import quote

from helpers import SCRIPTS, call, connect, count, in_days, new_key, restart, start

CERTIFICATES, CHAIN_LENGTH, SMALL_OWNERS = 50_000, 100, 2_500
LEAVES = CERTIFICATES - (CHAIN_LENGTH - 1)


def name(text):
    """Quotes take the most room, since CSV and JSON write each as two bytes."""
    return text.rjust(512, '"')


def address(owner):
    domain = ".".join(["x" * 61] * 3)
    return f"{owner.rjust(64, 'x')}@{domain}.com"


SOONEST, SOONER, SOON, LATER = in_days(15), in_days(19), in_days(20), in_days(900)
KEY_ID = "f" * 128


def register(key, subject, issuer, expiry=LATER, owner="pki", kind=None, keys={}, **options):
    body = {
        "subject": name(subject),
        "issuer": name(issuer),
        "expires_at": expiry,
        "owner": address(owner),
        "kind": kind,
    }
    return json.loads(call("POST", "/certificates", body | keys, key, **{"status": 201} | options))


def register_leaves(key, check, **options):
    def register_share(script):
        connection = connect()
        for leaf in range(script, LEAVES, SCRIPTS):
            owner = "big" if leaf % 2 else f"small{leaf // 2 % SMALL_OWNERS}"
            subject = f"leaf{leaf}"
            reply = register(key, subject, "ca1", owner=owner, connection=connection, **options)
            assert check(reply), reply

    with ThreadPoolExecutor(SCRIPTS) as scripts:
        list(scripts.map(register_share, range(SCRIPTS)))


def register_all(key):
    register_leaves(key, lambda reply: reply["missing_issuer"] == name("ca1"))

    # These come last, so that each has every leaf below it.
    root = CHAIN_LENGTH - 1
    for level in range(1, root + 1):
        register(key, f"ca{level}", f"ca{min(level + 1, root)}", SOON if level == 50 else LATER)


def set_kinds(key):
    """Each of these replies has a whole chain to follow."""
    register_leaves(key, lambda reply: reply["effective_expiry"] == SOON, kind="leaf", status=200)


def rotate(key):
    """No certificate names its issuer's key, so that each link takes a search."""
    call("DELETE", f"/certificates?subject={quote(name('leaf0'))}", token=key, status=204)
    root = CHAIN_LENGTH - 1
    for level in range(1, root + 1):
        subject, issuer = f"ca{level}", f"ca{min(level + 1, root)}"
        register(key, subject, issuer, SOONER, owner=subject, keys={"key_id": KEY_ID})
        call("DELETE", f"/certificates?subject={quote(name(subject))}", token=key, status=204)

    reply = register(key, "leaf0", "ca1", owner="small0", keys={"issuer_key_id": KEY_ID})
    assert (reply["limited_by"], reply["limited_by_key_id"]) == (name(f"ca{root}"), KEY_ID)


def set_marks(key, is_marked):
    """One leaf also gets a new owner, whose mail shows that a sweep has looked at them all."""
    options = {"expiry": SOONEST, "keys": {"auto_renew": is_marked}, "status": 200}
    register_leaves(key, lambda reply: reply["auto_renew"] == is_marked, **options)
    register(key, "leaf0", "ca1", owner=f"new{is_marked:d}", **options)


def check_reports(key, expiry):
    rows = list(csv.DictReader(io.StringIO(call("GET", "/leaves.csv", token=key))))
    assert len(rows) == LEAVES and all(row["effective_expiry"] == expiry for row in rows)

    assert count(key, "certificates", "only=broken") == 0
    chain = json.loads(call("GET", f"/chain?subject={quote(name('leaf0'))}", token=key))["chain"]
    assert len(chain) == CHAIN_LENGTH


def check_pages(key):
    """A full page takes about a request's CPU limit, so this reads many, to land on each side."""
    with ThreadPoolExecutor(4) as readers:
        counts = readers.map(lambda _: count(key, "certificates", "only=leaves"), range(12))
        assert set(counts) == {LEAVES}


def check_below(key):
    query = f"subject={quote(name(f'ca{CHAIN_LENGTH - 1}'))}&key_id={KEY_ID}"
    assert json.loads(call("GET", f"/below?{query}", token=key))["total"] == LEAVES
    assert count(key, "below", query) == LEAVES


def check_mail(key, total):
    deadline = time.monotonic() + 400
    while count(key, "notices", "status=sent") != total:
        assert time.monotonic() < deadline, "the mail wasn't sent"
        time.sleep(0.5)


def timed(check, *arguments):
    began = time.monotonic()
    check(*arguments)
    print(f"{check.__name__}: {time.monotonic() - began:.1f} s", flush=True)


def print_peak_memory(server):
    print(*[line for line in open(f"/proc/{server.pid}/status") if "VmHWM" in line], end="")


server = start(check_every="24h")
try:
    key = new_key()
    timed(register_all, key)
    timed(set_kinds, key)
    register(key, "one too many", "ca1", status=409)
    register(key, "leaf0", "leaf1", status=409)  # too long a chain

    server = restart(server, check_every="10s")
    leaf_owners = SMALL_OWNERS + 1
    timed(check_mail, key, leaf_owners + 1)
    timed(check_reports, key, SOON)
    timed(check_pages, key)
    print_peak_memory(server)

    server = restart(server, check_every="24h")
    timed(rotate, key)
    server = restart(server, check_every="10s")
    mails = leaf_owners + 1 + leaf_owners + CHAIN_LENGTH - 1
    timed(check_mail, key, mails)
    timed(check_reports, key, SOONER)
    timed(check_below, key)
    print_peak_memory(server)

    for is_marked in [True, False]:
        server = restart(server, check_every="24h")
        timed(set_marks, key, is_marked)
        server = restart(server, check_every="10s")
        mails += 1
        timed(check_mail, key, mails)
        assert count(key, "notices", "") == mails
        print_peak_memory(server)

    server.terminate()
    assert server.wait(60) == 0, "the server didn't stop cleanly"
finally:
    server.kill()
