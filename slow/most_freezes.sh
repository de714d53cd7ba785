#!/bin/sh
# Fills the longest term with 1,260 one-day freezes, which is the largest membership there can be.
# It needs PROGRAM, PORT and an empty database in DATABASE_URL, as the scripts in test/ do.
set -e
FREEZE_DAYS=1 exec "$(dirname "$0")/../test/two_servers.py"
