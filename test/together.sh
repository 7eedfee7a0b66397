#!/bin/sh
# Runs $PROGRAM --together on ten rival products of twelve lengths. slow/largest.sh runs this with
# more logs.
set -e

cat > harvester <<END
length classes 6
diameter classes 6
length step 1 cm
diameter step 5 mm
cutting window 4 cm
max length 7 m
max diameter 70 cm
taper 15 mm per m
END

awk 'BEGIN {
  print "mill Big\nprices per m3\ntrim 10 cm\nmax butt 65 cm\nlengths 3.1 to 6.4 m by 30 cm"
  for (p = 0; p < 10; p++) {
    printf "product Spruce, Grade %d\nprice 60 top from 12 cm\nprefer %d cm\n", p, 310 + 30 * p
    for (i = 0; i < 6; i++)
      printf "premium 2 top from %d mm lengths %d to 640 cm\n", 160 + 60 * i + 5 * p, 310 + 60 * i
  }
}' > mill

awk -v logs="${LOGS:-20000}" 'BEGIN {
  print "species,length_cm,top_mm"
  for (i = 0; i < logs; i++) printf "Spruce,%d,%d\n", 300 + (i * 7) % 397, 80 + (i * 13) % 499
}' > logs

"$PROGRAM" --machine harvester --logs logs --out grids mill > alone
timeout "${SECONDS_ALLOWED:-30}" \
  "$PROGRAM" --together --machine harvester --logs logs --out grids mill > report

# The table's total is that of each log once. The gain is over the first run's, to within rounding.
cat alone report | tr -d ,. | awk '
  /^Each log once/ { once[runs++] = $10 }
  /^Total/ { total = $4 }
  /^Choosing the grids/ { gain = $6 }
  END { off = once[1] - once[0] - gain; exit !(total == once[1] && gain > 0 && off * off <= 1) }'
