#!/bin/sh
# Times small batches of heavy rows against those of light ones, which only a built program shows.
set -e
mkdir -p tmp
stet build checks/batches.stet -o tmp/batches
tmp/batches
