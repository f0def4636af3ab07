# Reviews

## 2027-01-07, at 36f61a6
**No bug found.**

### What was tried, on the built program
- 6,000 random collections that mix ranges, outfits, renumberings, loans, deaccessions, garments and untagged pieces, against a model written for this review. Statuses, notes, outfits, candidates, communities, terms, section counts and exit codes all agreed.
- 2,000 of them without `--deaccessions`, against the build from before that ticket. Both print the same bytes.
- Odd numbers, sizes and dates, loans on the day of the survey, and a piece that's found twice, lent and deaccessioned at once.
- Blank rows, quotes, line breaks and invisible characters in cells, a file cut short, a pipe as input, a full disk, and the spreadsheet read back as both register and survey.
- 10,000 pieces with no tag matching (11 s, as README.md warns), a chain of 10,000 renumberings (13 s), a million repeated deaccessions and a 4 MB cell (each under a second).

### Gaps for the owner to decide
Each was seen, and none breaks a written rule. These are new, or still open:

1. **Ditto marks typed into a CSV file by hand can swallow entries.** With the register `number,community` / `7,Yalálag` / `8,"` / `9,"` and tags 7 and 8, it reports 2 pieces and exits with 0. The two marks make one quoted cell, so piece 9 is never missed. Any CSV reader would do the same, and a file that a spreadsheet saved is safe. Likewise `45a,c` without quotes, under `number,object`, registers only 45a, and the outfit is called complete. Should a cell with a line break get a note?
2. **A hyphen in the deaccessions writes off a whole range.** With `85-120` and `85.120` registered and none found, `85-120,gift`, meant for the one piece, deaccessions 36 and leaves that one missing. The rule on hyphens is settled, but README.md warns only about loans.
3. **A return that's mistyped as a day between the survey and today still hides a lost piece.** A loan that went out in 2016, with 2026-12-28 typed for 2016-12-28 and no `due`, is "on loan" on 2026-11-30, and the run exits with 0. The report doesn't show the return's date. A loan book that's cut off just before its last `returned` does the same.
4. **An outfit that was wholly deaccessioned is listed forever.** `45a-b,gift` gives "45: 0 of 2 parts accounted for" under INCOMPLETE OUTFITS, with exit code 0. This is the open question in NOTES.md.
5. **A glottal stop that's typed in two ways can hide a swapped tag.** With `bidaaniꞌ,huipil` in the garments, an entry `bidaani’` has no garment. Its tag on a faja passes, and the run exits with 0.
6. **A right candidate can be lost, with just "no candidates".** That happens at equal sizes with `s.d.` against `lana`, or `algodón` against `cotton`, and with a length of 200 alone against 70 x 200. It also happens when a passing mention is taken for a part: `45a-b`, "huipil en dos lienzos para usar con enredo" makes 45b an enredo.
7. **A candidate can be offered for no real likeness.** `lana, s/d` partly agrees with `seda, s/d`, and two pieces whose location is `?` lie beside each other.
8. **A row with too few or too many cells hides the mistakes below it,** until it's mended. The file is still refused.

The owner has already accepted these, and they behave as README.md and NOTES.md say:
- A reused number finds the wrong piece, and can now deaccession it too. With 5 changed to 12 and an unregistered 12 to 30, `30,gift` deaccessions 5, and the run exits with 0.
- A misnamed optional column gets only a note. With `vence` no loan is overdue, and with `comunidad` the spreadsheet has no communities.
- Outfit 45 is called complete while `45.b.1` is missing.
- Garments that are listed out of their letters' order rule out the right part.
- Outfits that a moved part joins are judged as one, and a part that's in doubt isn't given a place in its outfit's list.
- The spreadsheet's `=1+1` and `1998.10` go out unguarded.
