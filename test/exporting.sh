#!/bin/sh
# Adds the package to a new library, as a user would, builds that for Python and calls it.
set -eu

package=$(cd "$(dirname "$0")/.." && pwd)
scratch=$(mktemp -d)
trap 'rm -rf "$scratch"' EXIT

cd "$scratch"
stet new network package empty > /dev/null
cd network
stet add "$package" trees/nearestmark > /dev/null

sed 's,^import nearestmark,import trees/nearestmark,' "$package/test/exporting/network.stet" \
  > network.stet
stet build --lib python -o dist
python3 -m zipfile -e dist/*.whl dist/unpacked
PYTHONPATH=dist/unpacked python3 -B "$package/test/exporting/caller.py"

# Every public type but the tree has to cross in both directions, including any that's added later.
echo 'import trees/nearestmark' > network.stet
for type in $(sed -En 's/^pub (data|type) ([A-Za-z0-9]+).*/\2/p' "$package/nearestmark.stet"); do
  [ "$type" != Tree ] || continue
  name=echo_$(echo "$type" | tr A-Z a-z)
  echo "export fn $name(value: nearestmark.$type) -> nearestmark.$type { value }" >> network.stet
done
stet check --fix --lib python,rust,go,c,js,wasm,swift,kotlin
