"""What the scripts here use to start, fill and call the built server."""
import datetime
import http.client
import json
import os
import subprocess
from concurrent.futures import ThreadPoolExecutor

PASSWORD, SCRIPTS = "a long password", 32


def connect():
    return http.client.HTTPConnection("127.0.0.1", int(os.environ["PORT"]), timeout=120)


def call(method, path, body=None, token=None, status=200, connection=None):
    connection = connection or connect()
    headers = {"content-type": "application/json"}
    if token:
        headers["authorization"] = f"Bearer {token}"
    connection.request(method, path, body and json.dumps(body), headers)
    reply = connection.getresponse()
    text = reply.read().decode("utf-8-sig")
    assert reply.status == status, (method, path[:50], reply.status, text[:200])
    return text


def start(check_every, one_core=False):
    core = min(os.sched_getaffinity(0))
    settings = {
        "ADMIN_NAME": "admin",
        "ADMIN_PASSWORD": PASSWORD,
        "MAIL_FROM": "certs@example.com",
        "SMTP": "log",
        "CHECK_EVERY": check_every,
    }
    server = subprocess.Popen(
        [os.environ["PROGRAM"]],
        env=os.environ | settings,
        stdout=subprocess.PIPE,
        stderr=open("server.log", "a"),
        preexec_fn=(lambda: os.sched_setaffinity(0, {core})) if one_core else None,
    )
    assert server.stdout.readline(), "the server didn't start"
    return server


def restart(server, check_every, one_core=False):
    server.kill()
    server.wait()
    return start(check_every, one_core)


def in_days(days):
    moment = datetime.datetime.now(datetime.timezone.utc) + datetime.timedelta(days=days)
    return moment.strftime("%Y-%m-%dT%H:%M:%S.000Z")


def count(token, route, query):
    total, cursor = 0, ""
    while cursor is not None:
        page = json.loads(call("GET", f"/{route}?{query}&limit=1000&from={cursor}", token=token))
        rows = page["notices" if route == "notices" else "certificates"]
        total, cursor = total + len(rows), page["next"]
    return total


def new_deploy_token():
    admin = json.loads(call("POST", "/login", {"name": "admin", "password": PASSWORD}))["token"]
    return json.loads(call("POST", "/teams/pay/keys", {"label": "ci"}, admin, 201))["key"]


def long_name(text):
    """Quotes take the most room, since CSV and JSON write each as two bytes."""
    return text.rjust(512, '"')


def row(subject, issuer, expires_at, owner, domain="example.com", **others):
    named = {"subject": subject, "issuer": issuer, "expires_at": expires_at}
    return named | {"owner": f"{owner}@{domain}"} | others


def register(token, body, status=201, connection=None):
    return json.loads(call("POST", "/certificates", body, token, status, connection))


def register_rows(token, rows, status=201, check=lambda reply: True):
    """Many scripts send the rows at once. Each reply has to have the status, and pass the check."""

    def register_share(script):
        connection = connect()
        for body in rows[script::SCRIPTS]:
            reply = register(token, body, status, connection)
            assert check(reply), reply

    with ThreadPoolExecutor(SCRIPTS) as scripts:
        list(scripts.map(register_share, range(SCRIPTS)))
