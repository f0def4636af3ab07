# Reviews

## 2027-01-07, at ce68773
**Two small bugs.** Neither loses data or gives a piece the wrong status.

### Bugs
1. **A good file is refused because of the heading of a column that isn't read.**
   - Input: the register `number;description (object, fiber, technique, size)` / `7;huipil`, as a CSV writer saves it with semicolons, and the survey `tag,location` / `7,A`.
   - Right answer: 7 is found, with a note on the ignored column and exit code 0. README.md allows semicolons, and NOTES.md says that an unknown column is ignored. The same table saved with commas gives that answer.
   - What it did: it exits with 2, and says "row 1: there's no column named number". So does the comma file `number,notes; term` / `7,x`. A survey headed `tag;location;notes (object, community, term, fiber, technique)` is refused too.
2. **A registered outfit's number is said not to be in the register.**
   - Input: the register `number` / `45a-b`, the renumberings `old,new` / `45,T-45` / `T-45a-b,1998.1a-b`, and the survey `tag,location` / `45,A`.
   - Right answer: `tag "45" is an outfit's number, with no part letter`, as it says without the last renumbering. The outfit is in the register under that very number, and the reason tells staff whether to look for a letter or to register a new piece.
   - What it did: `tag "45" isn't in the register`, in a report that lists 45a and 45b as missing. A loan or a deaccession of 45 is told the same. So is a tag `T-45`, after `45a-b,T-45a-b` and `T-45a-b,1998.1a-b`.

### What was tried, on the built program
This review looked where the one below didn't: mostly at how files are read, and at the messages.
- 2,500 registers and surveys built from known numbers, each spelled in a random way that README.md allows. They were saved with either separator, with and without quotes and a byte-order mark, and had odd characters in communities and terms. Every tag found its piece, and every name and row number came back unchanged.
- 10,000 runs with a few bytes damaged in one of the six files. None panicked, and none that was refused printed a report.
- Headings that resemble known ones, line endings, UTF-16, empty files, a repeated header, and row numbers after blank rows and cells of several lines.
- Links, folders, odd file names, a slow pipe, closed outputs, and bad or repeated options.
- Outfits that are split, relettered, or renumbered whole once and by parts once. Loans that overlap, and fibers listed in other ways.
- A million blank rows, one tag seen 10,000 times, an outfit of 10,000 parts, a million closed loans and `--suggestions 10000` (each under a second). 10,000 unmatched tags with long lists of techniques take 14 s.

### More gaps for the owner to decide
Each was seen, and none breaks a written rule.

1. **An old loan that was never closed hides a lost piece, even when the book shows that it came back.** With `7,Museo A,1990-01-01,` and `7,Museo B,2005-01-01,2006-01-01`, and 7 not found, it's "on loan to Museo A since 1990-01-01", and the run exits with 0. Should a later loan of the same piece put the earlier one in doubt?
2. **A fiber list in another order can lose the right candidate.** At equal sizes, `lana o seda` against `seda o lana` gets "no candidates". So do lists joined by a hyphen or a line break, and `50% lana, 50% seda` against `lana (50%), seda (50%)`.
3. **A tag that's in doubt doesn't favor the entries that it leads to.** With `1-3`, `7` and `7` registered, all `lana`, a `lana` piece tagged 7 is offered 1, 2 and 3, and both 7s are among those not shown. With no fiber, technique or size, it gets "no candidates".
4. **A destroyed part can't be deaccessioned once another has taken its letter.** With `45a-c` registered, 45 changed to T-45 and 45c to T-45b, `45b,moth` is refused as a shared number. The owner said that the schemes never reused a number, but was that true of letters?
5. **Ties leave an outfit's last parts with no place to look.** With `45a-f`, and five like untagged pieces beside 45a, all five are offered 45b, 45c and 45d. Nothing under 45e or 45f says that raising `--suggestions` would help.
6. **Some files that other programs save are refused:** those whose lines end in a CR alone, or that begin with `sep=;`.

## 2027-01-07, at 36f61a6
**No bug found.**

### What was tried, on the built program
- 6,000 random collections that mix ranges, outfits, renumberings, loans, deaccessions, garments and untagged pieces, against a model written for this review. Statuses, notes, outfits, candidates, communities, terms, section counts and exit codes all agreed.
- 2,000 of them without `--deaccessions`, against the build from before that ticket. Both print the same bytes.
- Odd numbers, sizes and dates, loans on the day of the survey, and a piece that's found twice, lent and deaccessioned at once.
- Blank rows, quotes, line breaks and invisible characters in cells, a file cut short, a pipe as input, a full disk, and the spreadsheet read back as both register and survey.
- 10,000 pieces with no tag matching (11 s, as README.md warns), a chain of 10,000 renumberings (13 s), a million repeated deaccessions and a 4 MB cell (each under a second).

### Gaps for the owner to decide
Each was seen, and none breaks a written rule. These are new, or still open:

1. **Ditto marks typed into a CSV file by hand can swallow entries.** With the register `number,community` / `7,Yalálag` / `8,"` / `9,"` and tags 7 and 8, it reports 2 pieces and exits with 0. The two marks make one quoted cell, so piece 9 is never missed. Any CSV reader would do the same, and a file that a spreadsheet saved is safe. Likewise `45a,c` without quotes, under `number,object`, registers only 45a, and the outfit is called complete. Should a cell with a line break get a note?
2. **A hyphen in the deaccessions writes off a whole range.** With `85-120` and `85.120` registered and none found, `85-120,gift`, meant for the one piece, deaccessions 36 and leaves that one missing. The rule on hyphens is settled, but README.md warns only about loans.
3. **A return that's mistyped as a day between the survey and today still hides a lost piece.** A loan that went out in 2016, with 2026-12-28 typed for 2016-12-28 and no `due`, is "on loan" on 2026-11-30, and the run exits with 0. The report doesn't show the return's date. A loan book that's cut off just before its last `returned` does the same.
4. **An outfit that was wholly deaccessioned is listed forever.** `45a-b,gift` gives "45: 0 of 2 parts accounted for" under INCOMPLETE OUTFITS, with exit code 0. This is the open question in NOTES.md.
5. **A glottal stop that's typed in two ways can hide a swapped tag.** With `bidaaniꞌ,huipil` in the garments, an entry `bidaani’` has no garment. Its tag on a faja passes, and the run exits with 0.
6. **A right candidate can be lost, with just "no candidates".** That happens at equal sizes with `s.d.` against `lana`, or `algodón` against `cotton`, and with a length of 200 alone against 70 x 200. It also happens when a passing mention is taken for a part: `45a-b`, "huipil en dos lienzos para usar con enredo" makes 45b an enredo.
7. **A candidate can be offered for no real likeness.** `lana, s/d` partly agrees with `seda, s/d`, and two pieces whose location is `?` lie beside each other.
8. **A row with too few or too many cells hides the mistakes below it,** until it's mended. The file is still refused.

The owner has already accepted these, and they behave as README.md and NOTES.md say:
- A reused number finds the wrong piece, and can now deaccession it too. With 5 changed to 12 and an unregistered 12 to 30, `30,gift` deaccessions 5, and the run exits with 0.
- A misnamed optional column gets only a note. With `vence` no loan is overdue, and with `comunidad` the spreadsheet has no communities.
- Outfit 45 is called complete while `45.b.1` is missing.
- Garments that are listed out of their letters' order rule out the right part.
- Outfits that a moved part joins are judged as one, and a part that's in doubt isn't given a place in its outfit's list.
- The spreadsheet's `=1+1` and `1998.10` go out unguarded.
