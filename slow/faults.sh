#!/bin/sh
# Runs the mail simulation with all of its single faults, and then with up to three at once, which
# the gate doesn't try. It takes three minutes, or the time that's passed, as in `faults.sh 10m`.
set -e
cd "$(dirname "$0")/.."

report=$(stet test src/scenes/delivery.tests --only 'whatever fails' --for "${1:-3m}" --json) ||
  { echo "$report"; exit 1; }

echo "$report" | python3 -c '
import json, sys
counts = json.load(sys.stdin)["counts"]
print("{faults_tried} of {faults} single faults, in {runs} runs".format(**counts))
assert 0 < counts["faults"] == counts["faults_tried"], "some were left out, so give it longer"
'
