#!/bin/sh
# Runs test/bad_night.py at full size, which takes minutes. It needs PROGRAM and a free PORT.
exec python3 "$(dirname "$0")/../test/bad_night.py" --full
