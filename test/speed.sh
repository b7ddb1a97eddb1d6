#!/bin/sh
# Checks that placing sensors stays quick. Each check is built first, since tests aren't optimized.
# They share one script because scripts run side by side, which would upset their times.
set -e
stet build bench/passes.stet -o tmp/passes
stet build bench/branches.stet -o tmp/branches
tmp/passes
tmp/branches 5000
