#!/bin/sh
# Checks what the compiler lets a station do with a release. A program in a subfolder sees only
# what an importer would.
set -e

mkdir -p tmp
work=$(mktemp -d tmp/misuse_XXXXXX)
trap 'rm -rf "$work"' EXIT

# Builds a program that has these declarations, and whose main ends with these lines.
build_with() {
  cat > "$work/main.stet" <<END
import feeders { Job, Release, Setup }

$1

fn main() {
  var job = Job.new(Setup.parse("slot,feeder,part,alternates\n1,F-1,R10K,\n"))
  job.unload(1)
  $2
}
END
  stet build "$work/main.stet" --dev -o "$work/station" > "$work/log" 2>&1
}

expect_refused() {
  if build_with "$2" "$3" || ! grep -q "error: $1" "$work/log"; then
    echo "this should have been refused with $1: $2 $3"
    cat "$work/log"
    exit 1
  fi
}

# A station may pass a release on to its own port.
build_with 'port Machine { unblock(release: Release) }
type Driver {}
Driver is Machine { fn unblock(self, release: Release) { Console.print("{release.slot()}") } }' \
  'with Machine = Driver {} { Machine.unblock(job.release(1) else return) }'

expect_refused private-field '' '_ = Release {}'
expect_refused not-listed 'import feeders/releases' '_ = releases.issue'
expect_refused not-yours 'port Forger { forge() -> Release }' ''
expect_refused private-field '' '_ = job.loaded.size'
expect_refused private-field '' 'job.setup = Setup.parse("")'
expect_refused unmet-trait '' '_ = copy (job.release(1) else return)'
expect_refused borrow-conflict '' 'kept = job.release(1) else return
  job.unload(1)
  Console.print("{kept.slot()}")'
expect_refused private-field '' 'job.loaded[1].status = :waiting'

# Only the job may change its setup, since it has to look at the slot's tape too.
expect_refused not-public '' 'job.setup.replace_row(job.setup.get(1) else return)'
