#!/bin/sh
# Starts the built server on data from before certificates had keys.
#
# data/before-keys.tar.gz has the data folder and the export of commit 134c42a. It was given Pat's
# `root`, Pat's `int` below that with five days left, and Ann's leaf `a`, and it mailed Ann. `int` is
# past its last threshold, so this holds on any later date.
set -e
. "$(dirname "$0")/helpers/server.sh"

start_on_old_data before-keys.tar.gz
for field in key_id issuer_key_id limited_by_key_id missing_key_id; do
  [ "$(count_in /certificates "\"$field\":null")" = 3 ]
done
eventually is_sent pat@example.com

post /certificates '{"subject": "int", "key_id": "bb02", "issuer": "root",
  "expires_at": "2995-01-01T00:00:00Z", "owner": "pat@example.com"}'
post /certificates '{"subject": "a", "issuer": "int", "issuer_key_id": "bb02",
  "expires_at": "2990-01-01T00:00:00Z", "owner": "ann@example.com"}'
[ "$(call /leaves.csv | tr -d '"' | tail -n +2 | cut -d, -f1,6)" = a,a ]

sweep_and_mail gus
[ "$(count_in /notices '"owner"')" = 3 ]
is_sent ann@example.com

stop
[ "$(recipients)" = pat,gus ]
[ "$(grep -c 'only 7-day notice' server.log)" = 2 ]
