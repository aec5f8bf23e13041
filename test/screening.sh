#!/bin/sh
# Runs src/check_screening. That's a program and not a script, so that it's optimized.
exec "$BIN/check_screening"
