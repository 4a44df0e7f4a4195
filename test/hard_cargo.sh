#!/bin/sh
# A .stet script isn't optimized, and would take ten times as long.
set -e
mkdir -p tmp
stet build bench/hard_cargo.stet -o tmp/hard_cargo
tmp/hard_cargo
