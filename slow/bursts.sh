#!/bin/sh
# The same as test/speed.sh's check on locating along links, at the size that README.md gives times
# for. The gate doesn't run it. Run it from the project's top.
set -e
stet build bench/bursts.stet -o tmp/bursts
tmp/bursts 10000
