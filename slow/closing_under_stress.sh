#!/bin/sh
# Runs test/closing_under_stress.py for all 31 days, which is 13.4 million stretches, or just the
# cases that are named. It takes some minutes. Run it from the project's top, after `stet build`,
# with DATABASE_URL unset or naming an empty database.
set -eu
DATA=$(mktemp -d)
trap 'rm -rf "$DATA"' EXIT
export DATA FLAPPING_DAYS=31 PROGRAM="$PWD/tmp/main" PORT="${PORT:-8080}"
kit/bin/with-database test/closing_under_stress.py "$@"
