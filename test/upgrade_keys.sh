#!/bin/sh
# Starts the built server on data from before certificates had keys.
#
# data/before-keys.tar.gz has the data folder and the export of commit 134c42a. It was given Pat's
# `root`, Pat's `int` below that with five days left, and Ann's leaf `a`, and it mailed Ann. `int` is
# past its last threshold, so this holds on any later date.
set -e
. "$(dirname "$0")/helpers/server.sh"

tar xzf "$(dirname "$0")/data/before-keys.tar.gz"
trap 'kill -9 $server 2>/dev/null || true' EXIT
start 1s
log_in

for field in key_id issuer_key_id limited_by_key_id missing_key_id; do
  [ "$(call /certificates | grep -o "\"$field\":null" | wc -l)" = 3 ]
done
call /leaves.csv | cmp - leaves.csv
eventually is_sent pat@example.com

post /certificates '{"subject": "int", "key_id": "bb02", "issuer": "root",
  "expires_at": "2995-01-01T00:00:00Z", "owner": "pat@example.com"}'
post /certificates '{"subject": "a", "issuer": "int", "issuer_key_id": "bb02",
  "expires_at": "2990-01-01T00:00:00Z", "owner": "ann@example.com"}'
[ "$(call /leaves.csv | tr -d '"' | tail -n +2 | cut -d, -f1,6)" = a,a ]

# Once a new owner has been mailed, a sweep has looked at the rest too.
register own own 2020 gus@example.com
eventually is_sent gus@example.com
[ "$(call /notices | grep -o '"owner"' | wc -l)" = 3 ]
is_sent ann@example.com

kill $server
wait $server
[ "$(grep -o 'mail: not sent, to "[a-z]*' server.log | cut -d'"' -f2 | tr '\n' ,)" = pat,gus, ]
[ "$(grep -c 'only 7-day notice' server.log)" = 2 ]
