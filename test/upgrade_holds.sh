#!/bin/sh
# Starts the built server on data from before a change of mark recorded the leaf's issuer.
#
# data/before-holds.tar.gz has the data folder and the export of commit 5c4a829. It was given Pat's
# `root` and `int`, and Ann's leaf `a` below them, and it mailed Pat about `int` and Ann about `a`.
# Then `a` was marked. Both had expired, `a` first, so this holds on any later date.
set -e
. "$(dirname "$0")/helpers/server.sh"

tar xzf "$(dirname "$0")/data/before-holds.tar.gz"
trap 'kill -9 $server 2>/dev/null || true' EXIT
start 1s
log_in
call /leaves.csv | cmp - leaves.csv

# Once a new owner has been mailed, a sweep has looked at `a` too.
register one one 2020 gus@example.com
eventually is_sent gus@example.com
ann_has() { [ "$(call "/notices?status=$2" | grep -o ann@example.com | wc -l)" = "$1" ]; }
ann_has 1

# A second start mustn't take the renewed `int` for the one that `a` was marked below.
kill $server
wait $server
start 24h
register int root 2022 pat@example.com
kill -9 $server
wait $server || true
start 1s
eventually ann_has 2 sent

kill $server
wait $server
[ "$(grep -c 'to "ann@' server.log)" = 1 ]
grep -q 'to "ann@.*Certificate expired on 2022-01-01: int' server.log
