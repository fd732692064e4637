#!/bin/sh
# Runs the built program on a copy of the example job.
set -eu

example=$(dirname "$0")/../example
cp -R "$example" job
"$PROGRAM" job out > printed
cmp printed out/report.txt
grep -q '^proof-1.png .* sea, sky, dusk, sun, hills, boat$' printed
for picture in $(grep -o '[a-z0-9-]*\.png' printed); do test -s "out/$picture"; done

# A link can't pass the job's folder off as the place for the results.
ln -s job link
code=0
"$PROGRAM" job link 2> message || code=$?
test "$code" = 1
grep -q 'new or empty folder' message

diff -r "$example" job
