#!/bin/sh
# Runs the built program, $PROGRAM, on real files. It starts in an empty folder.
set -e

printf 'slope dike\ncrest\n0 0 4\n40 0 4\ntoe\n0 -8 0\n40 -8 0\n' > dike.txt
"$PROGRAM" dike.txt --scale 500 --out file.pbm
"$PROGRAM" - --scale 500 --out piped.pbm < dike.txt
cmp file.pbm piped.pbm
test "$(head -n 1 file.pbm)" = P4

code=0
"$PROGRAM" dike.txt --scale 500 --out ./dike.txt 2> err || code=$?
test "$code" = 2
grep -q 'would overwrite' err

code=0
"$PROGRAM" - --scale 500 --out dike.txt < dike.txt 2> err || code=$?
test "$code" = 2
test "$(head -n 1 dike.txt)" = 'slope dike'

code=0
cat dike.txt | "$PROGRAM" /dev/stdin --scale 500 --out dike.txt 2> err || code=$?
test "$code" = 2
test "$(head -n 1 dike.txt)" = 'slope dike'

# This is how a shell passes <(cat dike.txt).
code=0
cat dike.txt | "$PROGRAM" /dev/fd/3 --scale 500 --out dike.txt 3<&0 < /dev/null 2> err || code=$?
test "$code" = 2
test "$(head -n 1 dike.txt)" = 'slope dike'

"$PROGRAM" --help | grep -q usage
