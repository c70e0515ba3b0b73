#!/bin/sh
# A user's saved/ folder records the file that declares each type that they save. If Link or Mark
# moved to another file, a program that has saved one would no longer build.
set -eu

package=$(cd "$(dirname "$0")/.." && pwd)
scratch=$(mktemp -d)
trap 'rm -rf "$scratch"' EXIT

cd "$scratch"
stet new user tool empty > /dev/null
cd user
stet add "$package" trees/nearestmark > /dev/null

cat > src/main.stet <<'END'
import bytes { Bytes }
import trees/nearestmark { Link, Mark }

data Saved { links: List<Link>, marks: List<Mark> }

Saved is Bytes

fn main() { _ = bytes.try_decode<Saved>(bytes.encode(Saved { links: [], marks: [] })) }
END
stet accept
grep '/core/links.stet.Link$' saved/*.saved
grep '/core/index.stet.Mark$' saved/*.saved
