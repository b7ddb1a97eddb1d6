#!/bin/sh
# Checks that placing sensors stays quick. It's built first, since tests aren't optimized.
set -e
stet build bench/passes.stet -o tmp/passes
tmp/passes
