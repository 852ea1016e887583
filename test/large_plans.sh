#!/bin/sh
# Runs bench/large_plans.stet, whose time limits are for an optimized build. A .stet script here
# wouldn't get one.
set -eu

folder=$(mktemp -d)
trap 'rm -rf "$folder"' EXIT
stet build bench/large_plans.stet -o "$folder/large_plans"
"$folder/large_plans"
