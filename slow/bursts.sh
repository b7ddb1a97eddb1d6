#!/bin/sh
# Checks that locating bursts stays quick. With test/speed.sh it takes over a minute, and the two
# can't be timed side by side, so the gate doesn't run it. Run it from the project's top.
set -e
stet build bench/bursts.stet -o tmp/bursts
tmp/bursts
