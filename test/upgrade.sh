#!/bin/sh
# Starts the built server on data from before certificates had kinds.
#
# data/before-kinds.tar.gz has the data folder and the export of commit 3ec99b3. It was given
# `root`, `int` below that with five days left, and Fay's leaf `a`. It mailed Fay, and was then
# given her leaf `b`. `int` is past its last threshold, so this holds on any later date.
set -e
. "$(dirname "$0")/helpers/server.sh"

tar xzf "$(dirname "$0")/data/before-kinds.tar.gz"
trap 'kill -9 $server 2>/dev/null || true' EXIT
start 1s
log_in

[ "$(call /certificates | grep -o '"kind":[^,]*' | grep -c null)" = 4 ]
call /leaves.csv | cmp - leaves.csv

# Once a new owner has been mailed, a sweep has looked at Fay's leaves too.
register c int 2990 gus@example.com
eventually is_sent gus@example.com
eventually is_sent pki@example.com
[ "$(call /notices | grep -o fay@example.com | wc -l)" = 1 ]
is_sent fay@example.com

kill $server
wait $server
[ "$(grep -c 'mail: not sent, to' server.log)" = 2 ]
