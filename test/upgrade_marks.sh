#!/bin/sh
# Starts the built server on data from before `auto_renew`.
#
# data/before-marks.tar.gz has the data folder and the export of commit c7d231a. It was given Pat's
# `root` and Ann's leaf `a` with a day left, and it mailed Ann. `a` is past its last threshold, so
# this holds on any later date.
set -e
. "$(dirname "$0")/helpers/server.sh"

start_on_old_data before-marks.tar.gz
[ "$(count_in /certificates '"auto_renew":false')" = 2 ]

sweep_and_mail gus

soon=$(date -u -d '+2 days' +%FT%TZ)
post /certificates '{"subject": "a", "issuer": "root", "expires_at": "'"$soon"'",
  "owner": "ann@example.com", "auto_renew": true}' | grep -q '"auto_renew":true'
sweep_and_mail hal
[ "$(count_in /notices ann@example.com)" = 1 ]

stop
[ "$(recipients)" = gus,hal ]
