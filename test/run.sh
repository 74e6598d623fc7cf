#!/bin/sh
# Takes the built server from its first start to a mail, on real sockets and files.
set -e

export ADMIN_NAME=admin ADMIN_PASSWORD='a long password'
export MAIL_FROM=certs@example.com SMTP=log

# Waits up to a minute for a command to succeed.
eventually() {
  for _ in $(seq 300); do
    if "$@" >/dev/null 2>&1; then return; fi
    sleep 0.2
  done
  echo "never true: $*" >&2
  cat server.log >&2
  exit 1
}

start() {
  CHECK_EVERY=$1 "$PROGRAM" >>server.log 2>&1 &
  server=$!
  eventually curl -fs "$URL/healthz"
}

call() {
  path=$1
  shift
  curl -fsS -H "Authorization: Bearer $token" "$URL$path" "$@"
}

post() { call "$1" -H 'Content-Type: application/json' -d "$2"; }
field() { sed "s/.*\"$1\":\"\([^\"]*\)\".*/\1/"; }

register() {
  post /certificates \
    "{\"subject\":\"$1\",\"issuer\":\"$2\",\"expires_at\":\"$3-01-01T00:00:00Z\",\"owner\":\"$4\"}"
}

is_sent() { call '/notices?status=sent' | grep -q ann@example.com; }

for setting in WARN_DAYS=soon CHECK_EVERY=0s MAIL_FROM=nobody; do
  status=0
  env "$setting" "$PROGRAM" 2>/dev/null || status=$?
  [ "$status" = 2 ]
done
[ ! -e data ]

trap 'kill -9 $server 2>/dev/null || true' EXIT
start 24h
token=$(curl -fsS "$URL/login" -d "name=admin&password=a+long+password" | field token)
token=$(post /teams/pay/keys '{"label":"ci"}' | field key)
register root root 2999 pki@example.com
register api issuing 2990 ann@example.com
register issuing root 2020 pki@example.com

kill -9 $server
wait $server || true
start 1s
call /leaves.csv | tr -d '"' |
  grep -q '^api,issuing,ann@example.com,2990-01-01T.*,2020-01-01T.*,issuing,,'
eventually is_sent

kill $server
wait $server
[ "$(grep -c 'Certificate expired on 2020-01-01: issuing' server.log)" = 1 ]
