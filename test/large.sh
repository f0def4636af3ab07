#!/bin/sh
# Reconciles 100,000 pieces, each renumbered twice, of which 2,000 have lost their tags.
set -eu

awk 'BEGIN {
  print "number,community,fiber,technique,length_cm,width_cm"
  for (n = 1; n <= 50000; n++)
    printf "%da-b,Yalálag,algodón y seda,telar de cintura,%d,%d\n", n, 40 + n % 199, 30 + n % 97
}' > register.csv

printf 'old,new\n1-50000,T-1-50000\nT-1-50000,1998.1-50000\n' > renumberings.csv

awk 'BEGIN {
  split(",T-,1998.", scheme, ",")
  print "tag,location,fiber,technique,length_cm,width_cm"
  for (n = 1; n <= 50000; n++) {
    printf "%s%da,Drawer %d,,,,\n", scheme[1 + n % 3], n, n % 500
    if (n % 25 == 0) printf ",Box %d,algodón,telar de cintura,%d,%d\n", n, 40 + n % 199, 30 + n % 97
    else if (n > 100) printf "%s%db,Drawer %d,,,,\n", scheme[1 + n % 3], n, n % 500
  }
}' > survey.csv

awk 'BEGIN {
  print "number,borrower,out,returned"
  for (n = 1; n <= 100; n++) if (n % 25 != 0) printf "T-%db,Museo,2026-01-05,\n", n
}' > loans.csv

reconcile() {
  code=0
  "$PROGRAM" register.csv survey.csv --renumberings renumberings.csv --loans loans.csv \
    --on 2026-11-30 --longest-range 50000 "$@" > out || code=$?
  [ "$code" = 1 ]
}

reconcile
cat > expected <<'END'
Registered pieces: 100000 (97904 found, 96 on loan, 0 in doubt, 2000 missing)
Surveyed pieces: 99904 (97904 matched, 2000 untagged, 0 with unmatched tags)
Outfits: 50000 (48000 complete, 2000 incomplete)
END
head -3 out | diff expected -

reconcile --csv
[ "$(wc -l < out)" -eq 102001 ]
grep -q '^untagged,,,,,,,1998.25b? .*,Box 25,' out
