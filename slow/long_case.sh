#!/bin/sh
# Buries a case in 40,000 of the largest notes, which is more than one request's memory can hold.
# It needs about 1 GB each of memory and disk, so the gate runs the same script with fewer.
set -e
cd "$(dirname "$0")/.."
stet build
DATA=$(mktemp -d)
trap 'rm -rf "$DATA"' EXIT
export DATA PROGRAM="$PWD/tmp/main" PORT="${PORT:-8099}"
URL="http://127.0.0.1:$PORT" node test/large_book.mjs 100 40000
