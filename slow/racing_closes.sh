#!/bin/sh
# Runs test/racing_closes.py with all 31 days polled, which is 8.9 million reports. It takes some
# minutes. Run it from the project's top, after `stet build`, with DATABASE_URL unset or naming an
# empty database.
set -eu
DATA=$(mktemp -d)
trap 'rm -rf "$DATA"' EXIT
export DATA POLLED_DAYS=31 PROGRAM="$PWD/tmp/main" PORT="${PORT:-8080}"
kit/bin/with-database test/racing_closes.py
