#!/bin/sh
# test/gifts_do_not_fill_memory.py at four times the size.
# Run it as a_full_world_fits_in_256_mb.py says.
exec "$(dirname "$0")/../test/gifts_do_not_fill_memory.py" 96 256M
