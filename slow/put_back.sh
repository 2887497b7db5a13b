#!/bin/sh
# Runs test/largest.py with pins that wait on nearly all of a floor's 200 revisions, which takes over
# a minute. It needs the same PROGRAM, PORT and URL, and an empty folder to start in.
PLANS=199 exec python3 "$(dirname "$0")/../test/largest.py"
