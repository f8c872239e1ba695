#!/bin/sh
# This scene takes most of a minute, so it runs beside the others and not after them.
exec "$(dirname "$0")/lab_day.py" the_largest_determination
