#!/bin/sh
# Checks that placing sensors and locating along links stay quick. Each check is built first, since
# tests aren't optimized. They share one script because scripts run side by side, which would upset
# their times.
set -e
stet build bench/passes.stet -o tmp/passes
stet build bench/branches.stet -o tmp/branches
stet build bench/bursts.stet -o tmp/bursts
tmp/passes
tmp/branches 5000
tmp/bursts 4000
