#!/bin/sh
# Loads texts of 20 MB. They take seconds, and anything quadratic would take far over the limit.
set -e
mkdir -p tmp
stet build checks/archive.stet -o tmp/archive
timeout 120 tmp/archive 20
