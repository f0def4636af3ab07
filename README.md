# reconcile

Compares a textile museum's register with a storeroom survey. It expands ranges and outfits, follows renumberings, accounts for loans and deaccessions, lists incomplete outfits with the places of their surviving parts, and suggests candidates for pieces that have lost their tags. It only reads its files.

Build it with `stet build`, and try it on the invented records in sample/:

    tmp/main sample/register.csv sample/survey.csv \
      --renumberings sample/renumberings.csv --loans sample/loans.csv --on 2026-11-30

That prints [sample/report.txt](sample/report.txt), which lists what needs attention and what's on loan. With `--deaccessions`, a report also lists what was deaccessioned.

| Option | |
|-|-|
| `--renumberings FILE` | The table of old and new numbers. |
| `--loans FILE --on DATE` | The loan book, and the day of the survey. |
| `--deaccessions FILE` | The table of pieces that were given away or destroyed. |
| `--garments FILE` | The table of words for garments. Without it, no piece has a garment. |
| `--csv` | Print a spreadsheet of every piece, found ones too, with the register's and the survey's words side by side. |
| `--suggestions N` | List up to N candidates for each unidentified piece. The default is 3. |
| `--longest-range N` | Take a range of more than N numbers for a typing mistake. The default is 10,000. |

An option can be given only once, so put both renumberings in one table, and all the loans in one book.

It exits with 0 if everything is accounted for or deaccessioned, 1 if something needs attention, 2 if the input has mistakes, which it lists by row, and 3 if the output couldn't be written.

## The files
Each is CSV in UTF-8, with commas or semicolons, and column names in its first row. Tabs and `|` work too. A file's separator is the one that gives it all its required columns. If several do, it's the one of those that gives the most columns that are named below, and a tie goes to the first of semicolon, comma, tab and `|`.

| File | Required columns | Optional columns |
|-|-|-|
| Register | `number` | `object`, `community`, `term`, `fiber`, `technique`, `length_cm`, `width_cm` |
| Survey, with a row for each piece seen | `tag` (blank if it has none), `location` | the same |
| Renumberings | `old`, `new` | |
| Loans | `number`, `borrower`, `out`, `returned` (blank until it's back) | `due` |
| Deaccessions | `number`, `reason` | |
| Garments | `word`, `garment` | |

In a file with commas, **`45a,c` needs quotes,** as `"45a,c"`. Without them the `c` may be taken for the next column, and then that part isn't registered.

**Don't type ditto marks (`"`) into a file.** CSV takes two of them for the quotes around one cell, which swallows the rows between them. So a file is refused, with the cell's row, if any cell holds both a line break and the file's separator and, apart from spaces, begins with either and ends with either. That goes for headings and ignored columns too. Marks that end one row and begin the next leave a cell with only a line break. That's refused too if, with the marks taken as cells, each of those lines is a whole row, as `",",8,"` and `",",9,"` are in a file of four columns. Other cells of several lines are read as they are, so a mark that shares its cell with words, as in `" (rojo)`, can still swallow rows.

`term` is the maker's own word for the piece. Dates are written as 2026-11-30. The cells of `--csv` go out as recorded, with nothing to guard them. So in a spreadsheet, format or import the columns as text, or it may turn 1998.10 into 1998.1, or run a cell that begins with = or - as a formula.

A fiber, technique, length or width counts as not recorded if the whole cell, apart from case and outer spaces, is `s/d`, `n/d`, `n/a`, `sin datos`, `desconocido`, `desconocida` or `unknown`, or has no letters or digits, like `?` or `-`. Such a fiber or technique is still printed as written, and such a size is printed as a blank one is. Any other bad size, such as `ca. 90` or `0`, is refused.

In a fiber or technique, such an item counts for nothing if commas or semicolons set it off, so `lana, s/d` compares as `lana` does, though `lana y s/d` doesn't. A location that's written in one of those ways is beside nothing. Its piece is still found, and a blank location is refused. All of these are printed as written.

A loan book is refused if any `returned` is later than today, by the computer's clock in UTC. `out`, `due` and `--on` may lie in the future, and the clock decides nothing else.

A row of the deaccessions may cover several pieces, as a loan may. If several rows name a piece, the first gives its reason. The table is refused if a reason is blank, or if a number isn't in the register or is shared by several entries. An outfit's parts need their letters, so write `45a-c` and not `45`.

A row of the garments table, such as `pozahuanco,enredo`, gives a word and the garment that it names. Either cell may have several words, and each garment is also a word for itself. The table is refused if a cell has no letters or digits, or if a word would have two garments.

| A number is written as | Such as |
|-|-|
| one piece | `112`, `T-045`, `1998.12.3`, `T-45b` |
| a range | `112-118`, `T-45-48`, `T-45-T-48`, `1998.12.3-7` |
| an outfit's parts | `45a-c`, `1998.12.3a,c-e` |

Case and leading zeros don't matter, so `t45B` is `T-045b`. Groups of digits are separated by `.` or `/`, which mean the same. A dash or a space may follow a series' letters or come before a part's letter. Any other dash after the first digit makes a range, so `1998-T-45` has to be typed as `1998.T.45`. A hyphen between digits is always a range: a loan of `85-120` counts for pieces 85 to 120, and one piece with that number has to be typed as `85.120`.

Each part has one letter, at the end of its number. A number in which a letter comes straight after a digit, and a digit comes later, is refused: `45b.1`, `45b1`, `45a/45b`, and `1998T45` too. On a tag it refuses nothing, and is listed as an unmatched tag. A letter that follows a point or a slash isn't caught this way. So `45.b.1` is a piece of its own, as `1998.T.45` is, and outfit 45 can be called complete without it.

## How it decides
- **Renumberings** are followed to the end of their chain, and a tag, a loan or a deaccession may use any number that the piece has had. A row may change a range, if both sides are as long. Parts keep their letters when their outfit is renumbered, unless a row of their own gives them another number. A row that keeps a number, such as 45b to 45b, is ignored, so that part still follows its outfit.
- **A number is taken never to have been reused.** A museum whose schemes did reuse numbers must give each scheme a prefix. Otherwise, with 5 changed to 12, and an earlier 12 that isn't registered changed to 30, a tag that says 30 finds 5.
- **Each registered piece** is *found* if a tag names it, or else *on loan* if it had gone out by the day of the survey and hadn't come back by that day. It's *in doubt* if another entry leads to the same current number, whatever the tags say. Otherwise it's *deaccessioned* if that table lists it, and *missing* if not.
- **A deaccessioned piece** needs no attention, and is no candidate. It's listed in the report's last section, as `8: deaccessioned (moth damage)`, and its `note` in the spreadsheet is the reason. With `--deaccessions`, the report's first line ends with their count, even if that's 0. **An outfit that has a deaccessioned part is still incomplete,** and is listed as such, but that alone doesn't stop the command from exiting with 0.
- **A piece that's in the deaccessions but is found or on loan** keeps that status, and needs attention. It's listed under RECORDS THAT DISAGREE, and has that note in the spreadsheet. Wherever the report gives its status, the line ends with `; also deaccessioned (moth damage)`.
- **A piece that came back after one of its open loans went out** keeps its status too, and needs attention, since that loan may never have been closed. That's so if another row has it returned, under any of its numbers, later than the day that the loan went out and no later than the day of the survey. It's listed under RECORDS THAT DISAGREE, and has that note in the spreadsheet. Wherever the report gives its status, `; also returned 2006-01-01 (loans row 3)` follows its loans. That's the latest such return, and the first row in a tie.
- **An outfit** is all the pieces that share a number apart from their letters, before or after any renumbering. A tag that says only `45`, or `45a-c`, doesn't find any of its lettered parts. Nor does a loan of `45` cover them: it's listed as unmatched, and counts once it's written as `45a-c`. If a registered piece has had `45` with a letter added, before or after any renumbering, a tag, loan or deaccession of `45` is never told that it isn't in the register, but that it `is an outfit's number, with no part letter`.
- **A candidate** is a piece that's missing or in doubt, and that agrees in more of fiber, technique and size than it differs in, subject to the rules below. Sizes agree within a tenth, either way round. The closest come first. Only a person can confirm one, by tagging the piece and correcting the survey.
- **A candidate is beside its outfit** if another part of that outfit was found in the unidentified piece's location, apart from case, accents and outer spaces. That counts as one more agreement, and weighs more than any other. The suggestion ends with `, beside 45a`, the current number of the first such part in the register.
- **An `object` cell names the garments** whose words are in it. Whole words are matched, without case or accents, from left to right, taking the longest that fits, and anything but a letter or digit separates words. So with `falda,enagua` and `falda de enredo,enredo`, "Falda de enredo" names only an enredo. Words outside the table name nothing, and communities and terms are never compared.
- **A piece has all the garments that its cell names,** unless its entry has several lettered parts. Those get one each, in the order written, if the cell names just as many, counting repeats: `45a-c`, "traje: huipil, enredo y faja". With any other count they get none. A part keeps its garment when it's renumbered. **Garments that are listed out of their letters' order are misread,** so that the right part is ruled out and a good tag is doubted. To mend that, give each part a row of its own.
- **Two pieces are different garments** if each has a garment and they share none. The registered one is then no candidate for the surveyed one, even beside its outfit, and isn't counted among those not shown. Sharing a garment scores nothing. If a tag joins them, the piece is still found, but needs attention, since tags get swapped. It's listed under RECORDS THAT DISAGREE, as `found in Drawer 1 (garment differs)`, and has the note `records disagree` in the spreadsheet.
- **The list of incomplete outfits** says where to look. Under a part it has a line such as `suggestion only: survey row 9 in Box 9?` for each unidentified piece whose shown candidates include that part, in the survey's order.

## What's proved and what's tested
The proofs are about records that have already been read, in any run that finishes. Three jobs that the rules below rely on are only tested:

- **Reading the files.** That includes understanding each number, expanding ranges and outfits, and losing or changing no row or cell.
- **Passing on what was read.** It isn't proved that each file's records, and options such as `--on`, reach the reconciliation as given.
- **Printing a number or a status.** It's proved which number and status a piece has, but not that the text printed for them is right.

| | Proved | Only tested |
|-|-|-|
| Renumberings | A table that can be read is refused exactly when it changes one number to two others, or goes round in a circle. Otherwise every row that changes a number is followed, and a piece's current number is the end of its chain. | Pairing up the numbers in a row's two ranges. |
| Tags | A tag counts for a piece exactly when it has the piece's registered number, or an earlier or later one, and no other entry has the same current number. A piece whose `tag` cell is empty is never counted as a registered one. Every surveyed piece counts for just one piece, or is set aside as unidentified. Every registered piece gets a status. Looking up a number never calls it unregistered if a registered piece has had it with a letter added. | The other reasons for setting a piece aside, and that the reason that was found is the one that's printed. |
| Loans | A loan is open exactly when the piece had gone out by the day of the survey, and hadn't come back. Every open loan is matched as a tag is, or is set aside as unmatched. One whose return is dated after today never accounts for a piece. A run never exits with 0 if, by the day of the survey, a piece came back after one of its open loans went out. | That a return after today gets the book refused, and that one up to today doesn't. The reason that's given for setting a loan aside. |
| Deaccessions | In a table that's accepted, every number names a registered piece, as a tag would. A piece is deaccessioned exactly when a row names it and it's neither found nor on loan. The first such row gives the reason. A deaccessioned piece is never suggested. A run never exits with 0 if a piece in the table is found or on loan. Without the table, no piece is deaccessioned. | That a blank reason is refused, that a good table is accepted, and that without the table the output doesn't mention deaccessions. |
| Outfits | An outfit holds all the pieces that share its number or that renumberings join to it, and no others. Each piece that has or has had a letter is in exactly one. An outfit is complete exactly when each of its parts is found or on loan. | The outfit's name, and the order of its parts. |
| Candidates | A piece is suggested only if it's missing or in doubt, isn't a different garment, and agrees, at least partly, in more ways than it differs. It's beside its outfit exactly when a part of that outfit was found in the same place, and such a part is named. A location that counts as not recorded is beside nothing. The list has the best scores, in order, and is cut short only at its limit. Sizes agree exactly when both sides are within a tenth, either way round. A fiber, technique or size that counts as not recorded is compared as a blank one is. | Which cells count as not recorded, and which locations are the same place. Comparing fibers and techniques, leaving out their items that aren't recorded, and when sizes partly agree. The score itself, and the order of ties. |
| Garments | Two pieces are different garments exactly when each has one and they share none. The garments that an entry names go to its pieces as described above. Garments only rule out the candidates that are different garments, and leave the rest in their order. No garment or location changes which piece a tag counts for, or a piece's status, so neither can complete an outfit. | Refusing a bad table, and which garments a cell names. |
| The spreadsheet | Read back as CSV, it has a row for every registered piece, surveyed piece and unmatched loan. Each source's community and term are unchanged, in that source's columns. Each row has the right `location`, `status` and `outfit_status`. A registered piece has its own `number`, `registered_as` and `note`. An unidentified piece's `number` and `registered_as` are blank. | The other columns, including `suggestions` and `loan`. |
| The report | It lists every registered piece, unless the piece was found once and no record disagrees. It lists every unidentified piece, its candidates, every unmatched loan, every part of an incomplete outfit, and each place to look for such a part. A piece's line gives its current number, where it was found or who has borrowed it, whether the garment differs, and any reason for its deaccession. A candidate's line names the part that it's beside, if any. Each source's row, community and term are given unchanged, except that control characters are spelled out. | **Which heading and which piece a line stands under.** The counts, the return that's given for a piece, the OVERDUE mark and the rest of the wording. That there are no other lines, and that no other find is marked as a different garment. |
| Exit codes | Once the options are accepted, it exits with 0 or 1 only after printing the whole report or spreadsheet. It exits with 0 exactly when none of these is so: a piece is missing or in doubt, records disagree, a surveyed piece or an open loan is unmatched, or a loan is overdue. Nothing is reconciled if any file was refused. | That a bad option is refused, that a refusal exits with 2, and the messages about mistakes. |

The tests of reading use generated numbers, ranges and surveys, and every pattern of ditto marks in two rows of up to six columns. Statuses, deaccessions, outfits, candidates and the garments that a cell names are also compared with slow models, and generated names and terms are run through the whole command. A script reconciles 100,000 pieces, 2,000 of them untagged, with and without garments, deaccessions and returns, which takes about a second each time.

Each unidentified piece is compared with each missing one, so it's much slower when few tags match, as when `--renumberings` is forgotten. With 10,000 of each it takes about 10 seconds, and with twice as many, four times as long. That's fast enough for this collection, which has about 10,000 pieces.
