#!/bin/sh
# Adds the package to a new project, as a user would, and releases programs there: the README's
# example, those in this folder, and the demo, which asks about no lists or rounds.
#
# A user's release proves the package's claims again, and takes less for granted than the package's
# own proofs do. So those can pass while this fails. With no cache, it takes a few minutes.
set -eu

package=$(cd "$(dirname "$0")/.." && pwd)
scratch=$(mktemp -d)
trap 'rm -rf "$scratch"' EXIT

release() {
  sed 's,^import nearestmark,import trees/nearestmark,' "$package/$1" > src/main.stet
  stet release
}

cd "$scratch"
stet new user tool empty > /dev/null
cd user
stet add "$package" trees/nearestmark > /dev/null

sed -n '/^```stet$/,/^```$/p' "$package/README.md" | grep -v '^```' > src/main.stet
stet release
out/main > printed
printf 'node 0 is 4 away\n2 within 5\n[3, 0]\n[3]\n' > expected
printf 'node 3 is 2 from 2\n2 within 5 of a stop\n' >> expected
diff expected printed

release slow/importer.stet
out/main > printed
printf 'false 1 1\n1@0\n0@4\n1@4\n0 1\n' | diff - printed

release slow/dispatcher.stet
out/main > printed
diff - printed <<END
2@3 0@4
2@2 from 3
3 0@4
1@9223372036854775807 1@9223372036854775807
1@0
END

for call in $(sed -n 's/^pub fn Tree\.\([a-z_]*\).*/\1/p' "$package/nearestmark.stet"); do
  [ "$call" = new ] || grep -q "tree\.$call(" "$package/slow/every_call.stet" || {
    echo "every_call.stet doesn't call Tree.$call" >&2
    exit 1
  }
done
release slow/every_call.stet

release demo/main.stet
