#!/bin/sh
# Runs depth.stet optimized, since that can take more stack than the development build does.
set -eu

stet build test/depth.stet -o tmp/depth
tmp/depth
