#!/bin/sh
# Adds the package to a new library, as a user would, builds that for Python and calls it.
set -eu

package=$(cd "$(dirname "$0")/.." && pwd)
scratch=$(mktemp -d)
trap 'rm -rf "$scratch"' EXIT

cd "$scratch"
stet new network package empty > /dev/null
cd network
stet add "$package" trees/nearestmark > /dev/null

sed 's,^import nearestmark,import trees/nearestmark,' "$package/test/exporting/network.stet" \
  > network.stet
stet build --lib python -o dist
python3 -m zipfile -e dist/*.whl dist/unpacked
PYTHONPATH=dist/unpacked python3 -B "$package/test/exporting/caller.py"
