#!/bin/sh
# Opens a book that was saved by the last release before exceptions. It builds that from git's
# history, so the gate doesn't run it.
set -e
cd "$(dirname "$0")/.."
work=$(mktemp -d)
trap 'rm -rf "$work"' EXIT
mkdir "$work/old" "$work/data"
git archive 0159ca9 | tar -x -C "$work/old"
(cd "$work/old" && stet build)
stet build
export DATA="$work/data" OLD_PROGRAM="$work/old/tmp/main" PROGRAM="$PWD/tmp/main" PORT="${PORT:-8099}"
URL="http://127.0.0.1:$PORT" node slow/upgrade.mjs
