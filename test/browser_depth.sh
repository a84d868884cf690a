#!/bin/sh
# Tests the depth that README.md gives for each of the two builds for browsers.
set -eu

stet test tests/depth.tests --js
stet test tests/depth.tests --wasm
