#!/bin/sh
# Follows README.md as a user would, in a new program. The package's own tests can't show which
# grants it needs, or what `stet add` warns of.
# It takes over a minute after a change to the code, so run it by hand: `sh slow/readme.sh`.
set -eu
package=$PWD
program=$(mktemp -d)
trap 'rm -rf "$program"' EXIT
cd "$program"

stet new . tool empty
stet add "$package" plant/tiesheet > added.txt 2>&1
cat added.txt

# README.md names these guards, so a third has to be proved or named there too.
grep -q 'has 2 unproved guards' added.txt

echo '  may use tasks' >> package.stet

# Runs README.md's example number $1, and compares what it prints with standard input.
check_example() {
  awk -v wanted="$1" '/^```/ { on = /stet/ && ++seen == wanted; next } on' "$package/README.md" \
    > src/main.stet
  stet run < /dev/null > printed.txt
  diff - printed.txt
}

check_example 1 <<END
place layer 1
place layer 2
sheet under 3
place layer 3
place layer 4
END

awk '1; /^limits / { print "  may edit ./*.stack" }' package.stet > granted.txt
mv granted.txt package.stet
check_example 2 <<END
place layer 1
place layer 2
sheet under 3
place layer 3
the power fails before layer 3 is placed
place layer 3
place layer 4
END
