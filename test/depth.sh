#!/bin/sh
# Checks README.md's safe depths. The native build is optimized, since that can take more stack than
# the development build does.
set -eu

stet build test/depth.stet -o tmp/depth
tmp/depth
stet run test/depth.stet --js -- 1000
stet run test/depth.stet --wasm -- 500
