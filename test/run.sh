#!/bin/sh
# Takes the built server from its first start to a mail, on real sockets and files.
set -e
. "$(dirname "$0")/helpers/server.sh"

export ADMIN_NAME=admin ADMIN_PASSWORD='a long password'

for setting in WARN_DAYS=soon CHECK_EVERY=0s MAIL_FROM=nobody; do
  status=0
  env "$setting" "$PROGRAM" 2>/dev/null || status=$?
  [ "$status" = 2 ]
done
[ ! -e data ]

start 24h
log_in
token=$(post /teams/pay/keys '{"label":"ci"}' | field key)
register root root 2999 pki@example.com
register api issuing 2990 ann@example.com
register issuing root 2020 pki@example.com

crash
start 1s
call /leaves.csv | tr -d '"' |
  grep -q '^api,issuing,ann@example.com,2990-01-01T.*,2020-01-01T.*,issuing,,'
eventually is_sent ann@example.com
eventually is_sent pki@example.com

stop
for owner in ann pki; do
  [ "$(grep -c "to \"$owner@.*Certificate expired on 2020-01-01: issuing" server.log)" = 1 ]
done
