#!/bin/sh
# Runs the built program, $PROGRAM, on real files. It starts in an empty folder.
set -e

cat > harvester <<END
length classes 1
diameter classes 1
length step 1 cm
diameter step 1 cm
cutting window 4 cm
max length 6 m
max diameter 60 cm
END
printf 'mill M\nproduct Fir, Saw\nprices per m3\nlengths 16 ft\ntrim 6 in\nprice 60 top from 8 in\n' > mill
printf 'species,length_m,top_mm\nFir,5.1,250\n' > logs

save_to() { "$PROGRAM" --machine harvester --logs "${2:-logs}" --out "$1" mill; }

exits_with() {
  expected=$1 code=0
  shift
  "$@" 2> errors || code=$?
  [ "$code" = "$expected" ]
}

save_to grids > report
grep -qxF 'M,Fir,Saw,487.68,503,507,210,600,yes,60.00' grids

# An input isn't overwritten through a link.
ln -s mill link
exits_with 2 save_to link
grep -qF 'would overwrite mill' errors
grep -qxF 'mill M' mill

# A file behind a link is judged by what it holds.
echo 'Ring the mill' > notes
ln -s notes to-notes
ln -s grids to-grids
exits_with 2 save_to to-notes
grep -qF "would overwrite to-notes, which isn't a file of grids" errors
save_to to-grids > report

# A file isn't let off because the report goes there too.
exits_with 2 save_to notes >> notes
[ "$(cat notes)" = 'Ring the mill' ]

# Nor because it appears while the command is at work, here waiting for its sample.
mkfifo pipe
timeout 60 sh -c 'exec > pipe; cp notes late; cat logs' &
exits_with 2 save_to late pipe
cmp notes late

# Streams are written to, even if they're redirected to a file that has other things in it.
ln -s /dev/stdout to-stdout
for stream in /dev/stdout /dev/fd/1 to-stdout; do
  cp notes log
  save_to "$stream" >> log
  cat notes grids report | cmp - log
done

cp notes log
save_to /dev/stderr 2>> log | cmp - report
cat notes grids | cmp - log
save_to /dev/null | cmp - report

timeout 60 cat pipe > piped &
save_to pipe | cmp - report
wait
cmp grids piped

mkdir folder
exits_with 3 save_to folder

# The example in README.md runs.
example=$(dirname "$0")/../example
"$PROGRAM" --machine "$example/harvester.txt" --logs "$example/past-logs.csv" --out grids.csv \
  "$example/granvik.txt" "$example/northfork.txt" > report
grep -qxF 'Northfork,Spruce,#2 Saw,487.68,503,507,305,555,yes,79.50' grids.csv
grep -qF '87.04 lost (5.6%)' report

cat report grids.csv > shown

# Choosing its grids together raises the total, and by more if there are fewer classes.
together() {
  "$PROGRAM" --together --machine "$1" --logs "$example/past-logs.csv" --out grids.csv \
    "$example/granvik.txt" "$example/northfork.txt" > report
}

together "$example/harvester.txt"
grep -q '^Total .* 1,966.08$' report

# Apart from its commands, each line that README.md indents is one that the example gives.
cat report >> shown
sed -n 's/^    //p' "$example/../README.md" | grep -Ev '^stet |example/' > quoted
[ -z "$(grep -vxFf shown quoted)" ]

sed 's/classes 4/classes 2/' "$example/harvester.txt" > small
together small
grep -q '^Total .* 1,865.40$' report
