#!/bin/sh
# test/crowded.py at four times the size. Run it as fullest.py says.
exec "$(dirname "$0")/../test/crowded.py" 96 256M
