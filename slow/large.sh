#!/bin/sh
# Runs test/large.stet with all of its cases, in about two minutes.
set -e
cd "$(dirname "$0")/.."
stet build test/large.stet -o tmp/large
tmp/large all
