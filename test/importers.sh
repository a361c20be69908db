#!/bin/sh
# Adds the package to a new program, as a station would, and checks what that program can build.
set -e

package=$PWD
station=$(mktemp -d)
trap 'rm -rf "$station"' EXIT
cd "$station"
mkdir src
echo 'stet 55' > package.stet
echo 'fn main() {}' > src/main.stet
stet add "$package" line/feeders > add.log 2>&1 || { cat add.log; exit 1; }

# Nobody who adds the package is warned that it could panic or hang.
if grep -i 'unproved\|panic' add.log; then exit 1; fi

echo '  may use Clock, files.read, network' >> package.stet

# The demo builds with just the grants that README.md gives, and no trust.
sed 's#^import feeders#import line/feeders#' "$package/demo/station.stet" > src/main.stet
stet build src/main.stet --dev -o station

# Builds a program that has these declarations, and whose main ends with these lines.
build_with() {
  cat > src/main.stet <<END
import line/feeders { Job, Release, Setup }

$1

fn main() {
  var job = Job.new(Setup.parse("slot,feeder,part,alternates\n1,F-1,R10K,\n"))
  job.unload(1)
  $2
}
END
  stet build src/main.stet --dev -o station > build.log 2>&1
}

expect_refused() {
  if build_with "$2" "$3" || ! grep -q "error: $1" build.log; then
    echo "this should have been refused with $1: $2 $3"
    cat build.log
    exit 1
  fi
}

# A station may pass a release on to its own port.
build_with 'port Machine { unblock(release: Release) }
type Driver {}
Driver is Machine { fn unblock(self, release: Release) { Console.print("{release.slot()}") } }' \
  'with Machine = Driver {} { Machine.unblock(job.release(1) else return) }'

expect_refused private-field '' '_ = Release {}'
expect_refused not-listed 'import line/feeders/releases' '_ = releases.issue'
expect_refused not-yours 'port Forger { forge() -> Release }' ''
expect_refused private-field '' '_ = job.releases.size'
expect_refused private-field '' 'job.setup = Setup.parse("")'
expect_refused unmet-trait '' '_ = copy (job.release(1) else return)'
expect_refused borrow-conflict '' 'kept = job.release(1) else return
  job.unload(1)
  Console.print("{kept.slot()}")'
