#!/bin/sh
# Starts the built server on data from before certificates had keys.
#
# data/before-keys.tar.gz has the data folder and the export of commit 134c42a. It was given Pat's
# `root`, Pat's `int` below that with five days left, and Ann's leaf `a`, and it mailed Ann. `int` is
# past its last threshold, so this holds on any later date.
set -e
. "$(dirname "$0")/helpers/server.sh"

tar xzf "$(dirname "$0")/data/before-keys.tar.gz"
trap 'kill -9 $server 2>/dev/null || true' EXIT
start 1s
log_in

call /leaves.csv | cmp - leaves.csv

# Once a new owner has been mailed, a sweep has looked at Ann's leaf too.
register own own 2020 gus@example.com
eventually is_sent gus@example.com
is_sent ann@example.com

kill $server
wait $server
[ "$(grep -c 'mail: not sent, to' server.log)" = 1 ]
