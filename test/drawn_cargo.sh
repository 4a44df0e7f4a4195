#!/bin/sh
# A .stet script isn't optimized, and would take ten times as long.
set -e
mkdir -p tmp
stet build bench/drawn_cargo.stet -o tmp/drawn_cargo
tmp/drawn_cargo
