#!/bin/sh
# Fills the longest first term, and then one with 120 renewals, with 1,260 one-day freezes each. A
# membership can only grow past that as the years go by.
# It needs PROGRAM, PORT and an empty database in DATABASE_URL, as the scripts in test/ do.
set -e
FREEZE_DAYS=1 exec "$(dirname "$0")/../test/two_servers.py"
