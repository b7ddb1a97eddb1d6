#!/bin/sh
# The same as test/speed.sh's check on mains with many branches, at a real town's size. It takes a
# few minutes and 3.2 GB, so the gate doesn't run it. Run it from the project's top.
set -e
stet build bench/branches.stet -o tmp/branches
tmp/branches 20000
