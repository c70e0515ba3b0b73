#!/bin/sh
# Runs bench/rounds.stet, whose time limit is for an optimized build.
set -eu

scratch=$(mktemp -d)
trap 'rm -rf "$scratch"' EXIT

stet build "$(dirname "$0")/../bench/rounds.stet" -o "$scratch/rounds"
"$scratch/rounds"
