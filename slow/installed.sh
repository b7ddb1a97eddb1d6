#!/bin/sh
# Checks that building on installed sensors stays about as quick as placing them from nothing. It
# takes a few minutes, so the gate doesn't run it. Run it from the project's top.
set -e
stet build bench/installed.stet -o tmp/installed
tmp/installed
