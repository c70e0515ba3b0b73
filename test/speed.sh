#!/bin/sh
# Runs speed/main.stet, whose time limit is for an optimized build.
set -eu

scratch=$(mktemp -d)
trap 'rm -rf "$scratch"' EXIT

stet build "$(dirname "$0")/speed/main.stet" -o "$scratch/speed"
"$scratch/speed"
