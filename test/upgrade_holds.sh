#!/bin/sh
# Starts the built server on data from before a change of mark recorded the leaf's issuer.
#
# data/before-holds.tar.gz has the data folder and the export of commit 5c4a829. It was given Pat's
# `root` and `int`, and Ann's leaf `a` below them, and it mailed Pat about `int` and Ann about `a`.
# Then `a` was marked. Both had expired, `a` first, so this holds on any later date.
set -e
. "$(dirname "$0")/helpers/server.sh"

start_on_old_data before-holds.tar.gz

sweep_and_mail gus
ann_has() { [ "$(count_in "/notices?status=$2" ann@example.com)" = "$1" ]; }
ann_has 1

# A second start mustn't take the renewed `int` for the one that `a` was marked below.
stop
start 24h
register int root 2022 pat@example.com
crash
start 1s
eventually ann_has 2 sent

stop
[ "$(grep -c 'to "ann@' server.log)" = 1 ]
grep -q 'to "ann@.*Certificate expired on 2022-01-01: int' server.log
