#!/bin/sh
# Runs $PROGRAM on more than a crew would have, including a product with 301 lengths, which is too
# many to search exhaustively. slow/largest.sh runs this with more logs and premiums.
set -e

cat > harvester <<END
length classes 12
diameter classes 12
length step 1 cm
diameter step 1 mm
cutting window 4 cm
max length 6.5 m
max diameter 70 cm
taper 12 mm per m
END

awk -v premiums="${PREMIUMS:-10}" 'BEGIN {
  print "mill Big\nprices per m3\ntrim 10 cm\nmax butt 65 cm"
  print "product Pine, Any length\nlengths 3 to 6 m by 1 cm\nprice 50 top from 10 cm"
  for (i = 0; i < 100; i += 100 / premiums)
    printf "premium %d top from %d mm lengths %d to %d cm\n", 1 + i % 4, 120 + 4 * i, 300 + 2 * i, 340 + 2 * i
  for (p = 0; p < 3; p++) {
    printf "product Spruce, Grade %d\nlengths 3.1 to 6.1 m by 20 cm\nprice 60 top from 14 cm\n", p
    for (i = 0; i < 12; i++)
      printf "premium 2 top from %d mm lengths %d to 610 cm\n", 160 + 25 * i + p, 310 + 20 * i
  }
}' > mill

awk -v logs="${LOGS:-100000}" 'BEGIN {
  print "species,length_cm,top_mm"
  for (i = 0; i < logs; i++)
    printf "%s,%d,%d\n", i % 2 ? "Pine" : "Spruce", 300 + (i * 7) % 331, 80 + (i * 13) % 499
}' > logs

"$PROGRAM" --machine harvester --logs logs --out grids mill > report
grep -qF 'a better one may exist' report
grep -qF 'Each log once' report
[ "$(grep -c '^Big,Pine,' grids)" = 144 ]

# Preferences cost what that grid earns above theirs, to within the rounding of the two totals.
awk '{ print } /^product Pine/ { print "prefer 3 3.1 3.2 3.3 3.4 3.5 m" }' mill > choosy
"$PROGRAM" --machine harvester --logs logs --out grids choosy > choosy-report
cat report choosy-report | tr -d ,. | awk '
  /^Big: Pine Any length +[0-9]/ { in_grid[runs++] = $7 }
  /Keeping the mill/ { cost = $8 }
  END { off = in_grid[0] - in_grid[1] - cost; exit !(runs == 2 && cost > 0 && off * off <= 1) }'
