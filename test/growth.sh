#!/bin/sh
# A .stet script isn't optimized, and would take ten times as long.
set -e
mkdir -p tmp
stet build bench/growth.stet -o tmp/growth
tmp/growth
