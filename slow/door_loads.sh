#!/bin/sh
# This is too slow for the gate, so run it by hand, from the project's top.
exec test/checks.sh door_loads
