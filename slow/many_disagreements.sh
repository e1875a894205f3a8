#!/bin/sh
# Checks that the list of disagreements comes within a second with 10,000 cases. Recording them can
# take over a minute, so the gate runs the same script with fewer.
set -e
cd "$(dirname "$0")/.."
stet build
DATA=$(mktemp -d)
trap 'rm -rf "$DATA"' EXIT
export DATA PROGRAM="$PWD/tmp/main" PORT="${PORT:-8099}"
URL="http://127.0.0.1:$PORT" node test/many_disagreements.mjs 10000
