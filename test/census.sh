#!/bin/sh
# The other tests run vector code a lane at a time. This runs the real instructions, at both widths.
set -e
mkdir -p tmp
stet build checks/census.stet -o tmp/census
tmp/census
stet build checks/census.stet --no-avx512 -o tmp/census-avx2
tmp/census-avx2
