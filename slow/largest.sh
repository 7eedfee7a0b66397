#!/bin/sh
# A million past logs and 100 premiums. Run it in an empty folder, with PROGRAM set.
set -e
LOGS=1000000 PREMIUMS=100 sh "$(dirname "$0")/../test/large.sh"
LOGS=1000000 SECONDS_ALLOWED=300 sh "$(dirname "$0")/../test/together.sh"
