#!/bin/sh
# Starts the built server on data from before certificates had kinds.
#
# data/before-kinds.tar.gz has the data folder and the export of commit 3ec99b3. It was given
# `root`, `int` below that with five days left, and Fay's leaf `a`. It mailed Fay, and was then
# given her leaf `b`. `int` is past its last threshold, so this holds on any later date.
set -e
. "$(dirname "$0")/helpers/server.sh"

start_on_old_data before-kinds.tar.gz
[ "$(count_in /certificates '"kind":null')" = 4 ]

# Once a new owner has been mailed, a sweep has looked at Fay's leaves too.
register c int 2990 gus@example.com
eventually is_sent gus@example.com
eventually is_sent pki@example.com
[ "$(count_in /notices fay@example.com)" = 1 ]
is_sent fay@example.com

stop
[ "$(grep -c 'mail: not sent, to' server.log)" = 2 ]
