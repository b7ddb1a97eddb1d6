#!/bin/sh
# Checks that placing sensors and locating bursts stay quick. They're built first, since tests aren't
# optimized, and share one script so that they aren't timed side by side.
set -e
stet build bench/passes.stet -o tmp/passes
tmp/passes
stet build bench/bursts.stet -o tmp/bursts
tmp/bursts
