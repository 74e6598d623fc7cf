#!/bin/sh
# Starts the built server on data that has each change of mark in three fields of its certificate.
#
# data/before-mark-change.tar.gz has the data folder and the export of commit 954c41a. It was given
# Pat's `root`, Ann's leaf `a` below Pat's `int`, and Bo's leaf `b` below Pat's `other`. It mailed
# Ann and Bo about their leaves, and Pat about both issuers. Then both leaves were marked, and
# `other` was renewed just before it stopped. All but `root` had expired, the leaves first, so this
# holds on any later date.
set -e
. "$(dirname "$0")/helpers/server.sh"

start_on_old_data before-mark-change.tar.gz

# Ann's notice about `int` is still held back, and Bo's about the renewed `other` isn't.
has_second_mail() { [ "$(count_in '/notices?status=sent' "$1")" = 2 ]; }
eventually has_second_mail bo@example.com
[ "$(count_in /notices ann@example.com)" = 1 ]

register int root 2022 pat@example.com
eventually has_second_mail ann@example.com

stop
[ "$(grep -c -e 'to "ann@' -e 'to "bo@' server.log)" = 2 ]
grep -q 'to "ann@.*Certificate expired on 2022-01-01: int' server.log
grep -q 'to "bo@.*Certificate expired on 2022-01-01: other' server.log
