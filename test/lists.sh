#!/bin/sh
# Runs bench/lists.stet, whose time limit is for an optimized build.
set -eu

scratch=$(mktemp -d)
trap 'rm -rf "$scratch"' EXIT

stet build "$(dirname "$0")/../bench/lists.stet" -o "$scratch/lists"
"$scratch/lists"
