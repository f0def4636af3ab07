# reconcile

This command compares a textile museum's register with a survey of its storeroom, and tells you which pieces were found, which are on loan and which are missing. It understands entries that cover a range of numbers or an outfit's lettered parts, and it follows pieces that were renumbered. It lists each incomplete outfit with the places of its surviving parts, and it suggests what a piece that has lost its tag might be. Only a person can confirm a suggestion. The command never changes your files, and it gives community names and makers' terms exactly as each source recorded them.

## Try it
Run these from this folder, to build the command and try it on the invented records in sample/:

    stet build
    tmp/main sample/register.csv sample/survey.csv \
      --renumberings sample/renumberings.csv --loans sample/loans.csv --on 2026-11-30

That prints [sample/report.txt](sample/report.txt). In this part of it, a servilleta is missing, and an untagged one in Box 9 fits its description:

    Registered pieces: 10 (6 found, 2 on loan, 0 in doubt, 2 missing)
    Surveyed pieces: 8 (6 matched, 2 untagged, 0 with unmatched tags)
    Outfits: 2 (1 complete, 1 incomplete)

    ...

    MISSING (2)
      1998.1.3 (registered as 114): missing
        register row 2: servilleta | community "S. Mateo del Mar" | algodón | telar de cintura, brocado | 60 x 45 cm
      1998.1.4b (registered as 115b): missing
        register row 3: traje de fiesta | community "Juchitan" | terciopelo | bordado

    UNTAGGED PIECES (2)
      Box 9: no tag
        survey row 8: servilleta | algodon | brocado y telar de cintura | 44 x 58 cm
        suggestion only: 1998.1.3 (registered as 114)? fiber agrees, technique agrees, size agrees
          register row 2: servilleta | community "S. Mateo del Mar" | algodón | telar de cintura, brocado | 60 x 45 cm
    ...

If you agree, tag the piece, put its number in the survey and run the command again.

Only the register and the survey are required. These options add to them:

| Option | Meaning |
|-|-|
| `--renumberings FILE` | The table of old and new numbers. |
| `--loans FILE --on DATE` | The loan book, and the day of the survey. |
| `--deaccessions FILE` | The table of pieces that were given away or destroyed. |
| `--garments FILE` | The table of words for garments. Without it, no piece has a garment. |
| `--csv` | Print a spreadsheet of every piece, found ones too, with the register's and the survey's words side by side. |
| `--suggestions N` | List up to N candidates for each unidentified piece. The default is 3. |
| `--longest-range N` | Take a range of more than N numbers for a typing mistake. The default is 10,000. |

An option can be given only once, so put both renumberings in one table, and all the loans in one book.

The command exits with 0 if everything is accounted for or deaccessioned, 1 if something needs attention, 2 if the input has mistakes, which it lists by row, and 3 if the output couldn't be written.

## Your files
Save each file from a spreadsheet as CSV in UTF-8, with commas or semicolons, and put the columns' names in its first row.

| File | Required columns | Optional columns |
|-|-|-|
| Register | `number` | `object`, `community`, `term`, `fiber`, `technique`, `length_cm`, `width_cm` |
| Survey, with a row for each piece seen | `tag` (blank if it has none), `location` | the same |
| Renumberings | `old`, `new` | |
| Loans | `number`, `borrower`, `out`, `returned` (blank until it's back) | `due` |
| Deaccessions | `number`, `reason` | |
| Garments | `word`, `garment` | |

`term` is the maker's own word for the piece. Dates are written as 2026-11-30. If a fiber, a technique or a size wasn't recorded, leave it blank or write `s/d`.

| A number is written as | Such as |
|-|-|
| one piece | `112`, `T-045`, `1998.12.3`, `T-45b` |
| a range | `112-118`, `T-45-48`, `T-45-T-48`, `1998.12.3-7` |
| an outfit's parts | `45a-c`, `1998.12.3a,c-e` |

Case and leading zeros don't matter, so `t45B` is `T-045b`. A tag, a loan or a deaccession may use any number that the piece has had, but an outfit's parts need their letters.

[RULES.md](RULES.md) has the finer rules, by topic: what a file or a number may hold, and how statuses, outfits and candidates are decided.

## Limits
Several of these can hide a lost piece, so read them before you rely on a report.

**Typing and saving the files**
- In a file with commas, `45a,c` needs quotes, as `"45a,c"`. Without them the `c` may be taken for the next column, and then that part isn't registered.
- Don't type ditto marks (`"`) into a CSV file, because two of them swallow the rows in between. The file is refused if marks that are alone in their cells would make a piece vanish. A mark that shares its cell with words, as in `" (rojo)`, can still swallow rows unnoticed.
- A misnamed optional column is ignored, with only a note. If `due` is headed `vence`, no loan is overdue.
- A file is refused if its lines end in a carriage return alone, or if it begins with `sep=;`. A row with too few or too many cells hides the mistakes below it until it's mended.

**Numbers and dates**
- A hyphen between digits always makes a range. A loan of `85-120` counts for pieces 85 to 120, and a deaccession of `85-120` writes off all 36. One piece with that number has to be typed as `85.120`.
- A number is taken never to have been reused. A museum whose schemes did reuse numbers must give each scheme a prefix. Otherwise, with 5 changed to 12, and an earlier 12 that isn't registered changed to 30, a tag that says 30 finds 5.
- `45.b.1` is a piece of its own, as `1998.T.45` is, so outfit 45 can be called complete without it.
- A return that's mistyped as a day between the survey and today hides a lost piece, since the piece then counts as on loan.

**Garments and candidates**
- Garments that are listed out of their letters' order are misread, so that the right part is ruled out and a good tag is doubted. To mend that, give each part a row of its own.
- A glottal stop that's typed in two ways, as in `bidaaniꞌ` and `bidaani’`, can hide a swapped tag, unless the garments table has both.
- The right candidate can be lost when descriptions only seem to differ. That happens with `lana o seda` against `seda o lana`, with `s.d.` for `s/d`, with another language, such as `cotton` for `algodón`, and with a lone side that was measured the other way round, such as a length of 200 against 70 x 200.

**The spreadsheet and speed**
- The cells of `--csv` go out as recorded, with nothing to guard them. So in a spreadsheet, format or import the columns as text, or it may turn 1998.10 into 1998.1, or run a cell that begins with = or - as a formula.
- Each unidentified piece is compared with each missing one, so a run is much slower when few tags match, as when `--renumberings` is forgotten. With 10,000 of each it takes about 10 seconds, and with twice as many, four times as long. That's fast enough for this collection, which has about 10,000 pieces.

## What's proved and what's tested
A proved rule holds for every input, while a tested one has only been tried on examples. `stet prove` checks the proofs, and `stet test --scripts` runs the tests.

The proofs are about records that have already been read, in any run that finishes. Three jobs that the rules below rely on are only tested:

- **Reading the files.** That includes understanding each number, expanding ranges and outfits, and losing or changing no row or cell.
- **Passing on what was read.** It isn't proved that each file's records, and options such as `--on`, reach the reconciliation as given.
- **Printing a number or a status.** It's proved which number and status a piece has, but not that the text printed for them is right.

**Renumberings**
- Proved: A table that can be read is refused exactly when it changes one number to two others, or goes round in a circle. Otherwise every row that changes a number is followed, and a piece's current number is the end of its chain.
- Pairing up the numbers in a row's two ranges is only tested.

**Tags**
- Proved: A tag counts for a piece exactly when it has the piece's registered number, or an earlier or later one, and no other entry has the same current number. A piece whose `tag` cell is empty is never counted as a registered one. Every surveyed piece counts for just one piece, or is set aside as unidentified. Every registered piece gets a status. Looking up a number never calls it unregistered if a registered piece has had it with a letter added.
- The other reasons for setting a piece aside are only tested, as is printing the reason that was found.

**Loans**
- Proved: A loan is open exactly when the piece had gone out by the day of the survey, and hadn't come back. Every open loan is matched as a tag is, or is set aside as unmatched. One whose return is dated after today never accounts for a piece. A run never exits with 0 if, by the day of the survey, a piece came back after one of its open loans went out.
- It's only tested that a return after today gets the book refused, and that one up to today doesn't. So is the reason that's given for setting a loan aside.

**Deaccessions**
- Proved: In a table that's accepted, every number names a registered piece, as a tag would. A piece is deaccessioned exactly when a row names it and it's neither found nor on loan. The first such row gives the reason. A deaccessioned piece is never suggested. A run never exits with 0 if a piece in the table is found or on loan. Without the table, no piece is deaccessioned.
- It's only tested that a blank reason is refused, that a good table is accepted, and that without the table the output doesn't mention deaccessions.

**Outfits**
- Proved: An outfit holds all the pieces that share its number or that renumberings join to it, and no others. Each piece that has or has had a letter is in exactly one. An outfit is complete exactly when each of its parts is found or on loan.
- The outfit's name and the order of its parts are only tested.

**Candidates**
- Proved: A piece is suggested only if it's missing or in doubt, isn't a different garment, and agrees, at least partly, in more ways than it differs. It's beside its outfit exactly when a part of that outfit was found in the same place, and such a part is named. A location that counts as not recorded is beside nothing. The list has the best scores, in order, and is cut short only at its limit. Sizes agree exactly when both sides are within a tenth, either way round. A fiber, technique or size that counts as not recorded is compared as a blank one is.
- It's only tested which cells and list items count as not recorded, which locations are the same place, how fibers and techniques compare, and when sizes partly agree. So are the score itself and the order of ties.

**Garments**
- Proved: Two pieces are different garments exactly when each has one and they share none. The garments that an entry names go to its pieces as described above. Garments only rule out the candidates that are different garments, and leave the rest in their order. No garment or location changes which piece a tag counts for, or a piece's status, so neither can complete an outfit.
- It's only tested that a bad table is refused, and which garments a cell names.

**The spreadsheet**
- Proved: Read back as CSV, it has a row for every registered piece, surveyed piece and unmatched loan. Each source's community and term are unchanged, in that source's columns. Each row has the right `location`, `status` and `outfit_status`. A registered piece has its own `number`, `registered_as` and `note`. An unidentified piece's `number` and `registered_as` are blank.
- The other columns, including `suggestions` and `loan`, are only tested.

**The report**
- Proved: It lists every registered piece, unless the piece was found once and no record disagrees. It lists every unidentified piece, its candidates, every unmatched loan, every part of an incomplete outfit, and each place to look for such a part. A piece's line gives its current number, where it was found or who has borrowed it, whether the garment differs, and any reason for its deaccession. A candidate's line names the part that it's beside, if any. Each source's row, community and term are given unchanged, except that control characters are spelled out.
- It's only tested **which heading and which piece a line stands under,** that there are no other lines, and that no other find is marked as a different garment. So are the counts, the return that's given for a piece, the OVERDUE mark and the rest of the wording.

**Exit codes**
- Proved: Once the options are accepted, the command exits with 0 or 1 only after printing the whole report or spreadsheet. It exits with 0 exactly when none of these is so: a piece is missing or in doubt, records disagree, a surveyed piece or an open loan is unmatched, or a loan is overdue. Nothing is reconciled if any file was refused.
- It's only tested that a bad option is refused, that a refusal exits with 2, and what the messages about mistakes say.

The tests of reading use generated numbers, ranges and surveys, and every pattern of ditto marks in two rows of up to six columns. Statuses, deaccessions, outfits, candidates and the garments that a cell names are also compared with slow models, and generated names and terms are run through the whole command. A script reconciles 100,000 pieces, 2,000 of them untagged, with and without garments, deaccessions and returns, which takes about a second each time.

Each module's tests are beside it in src/, the whole command's are in src/scenes/, and the scripts are in test/. Read [NOTES.md](NOTES.md) before you change the code.
