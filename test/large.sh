#!/bin/sh
# Reconciles 100,000 pieces, each renumbered twice, of which 2,000 have lost their tags.
set -eu

awk 'BEGIN {
  print "number,object,community,fiber,technique,length_cm,width_cm"
  for (n = 1; n <= 50000; n++)
    printf "%da-b,traje: huipil y enredo,Yalálag,algodón y seda,telar de cintura,%d,%d\n", n, 40 + n % 199, 30 + n % 97
}' > register.csv

printf 'old,new\n1-50000,T-1-50000\nT-1-50000,1998.1-50000\n' > renumberings.csv

awk 'BEGIN {
  split(",T-,1998.", scheme, ",")
  print "tag,location,object,fiber,technique,length_cm,width_cm"
  for (n = 1; n <= 50000; n++) {
    printf "%s%da,Drawer %d,%s,,,,\n", scheme[1 + n % 3], n, n % 500, n % 1000 ? "huipil" : "faja"
    if (n % 25 == 0)
      printf ",Box %d,pozahuanco,algodón,telar de cintura,%d,%d\n", n, 40 + n % 199, 30 + n % 97
    else if (n > 100) printf "%s%db,Drawer %d,Falda de enredo,,,,\n", scheme[1 + n % 3], n, n % 500
  }
}' > survey.csv

awk 'BEGIN {
  print "number,borrower,out,returned"
  for (n = 1; n <= 100; n++) if (n % 25 != 0) printf "T-%db,Museo,2026-01-05,\n", n
}' > loans.csv

reconcile() {
  code=0
  "$PROGRAM" register.csv survey.csv --renumberings renumberings.csv --loans loans.csv \
    --on 2026-11-30 --longest-range 50000 "$@" > out || code=$?
  [ "$code" = 1 ]
}

reconcile
cat > expected <<'END'
Registered pieces: 100000 (97904 found, 96 on loan, 0 in doubt, 2000 missing)
Surveyed pieces: 99904 (97904 matched, 2000 untagged, 0 with unmatched tags)
Outfits: 50000 (48000 complete, 2000 incomplete)
END
head -3 out | diff expected -

reconcile --csv
[ "$(wc -l < out)" -eq 102001 ]
grep -q '^untagged,,,,,,,1998.25b? .*,Box 25,' out

# The boxes become the drawers that hold the other parts. 50 of those parts are the wrong garment.
awk -F, -v OFS=, '$2 ~ /^Box/ { $2 = "DRAWER " substr($2, 5) % 500 } 1' survey.csv > moved.csv
mv moved.csv survey.csv
printf 'word,garment\nhuipil,huipil\npozahuanco,enredo\nfalda de enredo,enredo\nfaja,faja\n' \
  > garments.csv

reconcile --garments garments.csv
head -3 out | diff expected -
grep -qx 'RECORDS THAT DISAGREE (50)' out
grep -A1 'survey row .*pozahuanco' out > firsts  # each untagged piece, and its first candidate
[ "$(grep -c 'size agrees, beside 1998\.[0-9]*a$' firsts)" -eq 2000 ]
[ "$(grep -c '^      suggestion only: survey row ' out)" -eq 6000 ]

# Half of the missing parts were deaccessioned, as were 10,000 parts that were found.
awk 'BEGIN {
  print "number,reason"
  for (n = 50; n <= 50000; n += 50) printf "T-%db,moth damage\n", n
  for (n = 1; n <= 10000; n++) printf "%da,exchanged\n", n
}' > deaccessions.csv

reconcile --deaccessions deaccessions.csv
head -1 out | grep -qF '(97904 found, 96 on loan, 0 in doubt, 1000 missing, 1000 deaccessioned)'
grep -qx 'RECORDS THAT DISAGREE (10000)' out
grep -qx 'DEACCESSIONED (1000)' out
[ "$(grep -c 'suggestion only: 1998\.[0-9]*[27]5b ' out)" -eq 6000 ]
[ "$(grep -c 'suggestion only: 1998\.[0-9]*[05]0b ' out)" -eq 0 ]

# Every piece has been lent and returned, as have 50,000 that aren't registered. Only the first 50
# outfits came back after the open loans went out.
awk 'BEGIN {
  for (n = 1; n <= 50000; n++) printf "%da-b,Museo,2020-01-05,2026-01-0%d\n", n, (n <= 50 ? 6 : 5)
  print "R-1-50000,Museo,2020-01-05,2026-01-06"
}' >> loans.csv

reconcile
head -3 out | diff expected -
grep -qx 'RECORDS THAT DISAGREE (48)' out
[ "$(grep -c '; also returned 2026-01-06 (loans row ' out)" -eq 96 ]
[ "$(grep -c 'UNMATCHED LOANS' out)" -eq 0 ]
