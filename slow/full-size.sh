#!/bin/sh
# Runs test/large.py with 4,060 products, 100,000 terms and the modular equation of level 37.
# $PROGRAM has to be an optimized build.
set -e
python3 "$(dirname "$0")/../test/large.py" 27 100000 37
