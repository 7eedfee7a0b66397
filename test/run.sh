#!/bin/sh
# Runs the built program, $PROGRAM, on real files. It starts in an empty folder.
set -e

cat > harvester <<END
length classes 1
diameter classes 1
length step 1 cm
diameter step 1 cm
cutting window 4 cm
max length 6 m
max diameter 60 cm
END
printf 'mill M\nproduct Fir, Saw\nprices per m3\nlengths 16 ft\ntrim 6 in\nprice 60 top from 8 in\n' > mill
printf 'species,length_m,top_mm\nFir,5.1,250\n' > logs

"$PROGRAM" --machine harvester --logs logs --out grids mill > report
grep -qxF 'M,Fir,Saw,487.68,503,507,210,600,yes,60.00' grids

# An input isn't overwritten through a link.
ln -s mill link
code=0
"$PROGRAM" --machine harvester --logs logs --out link mill 2> errors || code=$?
[ "$code" = 2 ]
grep -qF 'would overwrite mill' errors
grep -qxF 'mill M' mill

# The example in README.md runs.
example=$(dirname "$0")/../example
"$PROGRAM" --machine "$example/harvester.txt" --logs "$example/past-logs.csv" --out grids.csv \
  "$example/granvik.txt" "$example/northfork.txt" > report
grep -qxF 'Northfork,Spruce,#2 Saw,487.68,503,507,305,555,yes,79.50' grids.csv
grep -qF '87.04 lost (5.6%)' report
