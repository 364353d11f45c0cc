#!/bin/sh
# Follows README.md as a user would, in a new program. The package's own tests can't show which
# grants it needs, or what `stet add` warns of.
# It takes over a minute after a change to the code, so run it by hand: `sh slow/readme.sh`.
set -eu
package=$PWD
program=$(mktemp -d)
trap 'rm -rf "$program"' EXIT
cd "$program"

stet new . tool empty
stet add "$package" plant/tiesheet > added.txt 2>&1
cat added.txt

# README.md names these guards, so a third has to be proved or named there too.
grep -q 'has 2 unproved guards' added.txt

echo '  may use tasks' >> package.stet
sed -n '/^```stet$/,/^```$/p' "$package/README.md" | grep -v '^```' > src/main.stet
stet run > printed.txt
diff - printed.txt <<END
place layer 1
place layer 2
sheet under 3
place layer 3
place layer 4
END
