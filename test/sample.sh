#!/bin/sh
# Runs README.md's example.
set -eu

sample=$(dirname "$0")/../sample
code=0
"$PROGRAM" "$sample/register.csv" "$sample/survey.csv" --renumberings "$sample/renumberings.csv" \
  --loans "$sample/loans.csv" --on 2026-11-30 > out || code=$?
[ "$code" = 1 ]
diff "$sample/report.txt" out
