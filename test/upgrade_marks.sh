#!/bin/sh
# Starts the built server on data from before `auto_renew`.
#
# data/before-marks.tar.gz has the data folder and the export of commit c7d231a. It was given Pat's
# `root` and Ann's leaf `a` with a day left, and it mailed Ann. `a` is past its last threshold, so
# this holds on any later date.
set -e
. "$(dirname "$0")/helpers/server.sh"

tar xzf "$(dirname "$0")/data/before-marks.tar.gz"
trap 'kill -9 $server 2>/dev/null || true' EXIT
start 1s
log_in

[ "$(call /certificates | grep -o '"auto_renew":false' | wc -l)" = 2 ]
call /leaves.csv | cmp - leaves.csv

# Once a new owner has been mailed, a sweep has looked at `a` too.
register one one 2020 gus@example.com
eventually is_sent gus@example.com

soon=$(date -u -d '+2 days' +%FT%TZ)
post /certificates '{"subject": "a", "issuer": "root", "expires_at": "'"$soon"'",
  "owner": "ann@example.com", "auto_renew": true}' | grep -q '"auto_renew":true'
register two two 2020 hal@example.com
eventually is_sent hal@example.com
[ "$(call /notices | grep -o ann@example.com | wc -l)" = 1 ]

kill $server
wait $server
[ "$(grep -o 'mail: not sent, to "[a-z]*' server.log | cut -d'"' -f2 | tr '\n' ,)" = gus,hal, ]
