#!/bin/sh
# Adds the package to a new program, as a station would, and checks what that program can build.
# Run it from the project's top. It takes over a minute, since `stet add` proves every claim afresh.
set -e

package=$PWD
station=$(mktemp -d)
trap 'rm -rf "$station"' EXIT
cd "$station"
mkdir src
echo 'stet 55' > package.stet
echo 'fn main() {}' > src/main.stet
stet add "$package" line/feeders > add.log 2>&1 || { cat add.log; exit 1; }

# Nobody who adds the package is warned that it could panic or hang.
if grep -i 'unproved\|panic' add.log; then exit 1; fi

echo '  may use Clock, files.read, network' >> package.stet

# The demo builds with just the grants that README.md gives, and no trust.
sed 's#^import feeders#import line/feeders#' "$package/demo/station.stet" > src/main.stet
stet build src/main.stet --dev -o station
