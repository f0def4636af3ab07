# The finer rules
This page is for looking things up. [README.md](README.md) says how to run the command, and lists its limits.

## Numbers
- Groups of digits are separated by `.` or `/`, which mean the same.
- A dash or a space may follow a series' letters or come before a part's letter. Any other dash after the first digit makes a range, so `1998-T-45` has to be typed as `1998.T.45`.
- Each part has one letter, at the end of its number. A number in which a letter comes straight after a digit, and a digit comes later, is refused: `45b.1`, `45b1`, `45a/45b`, and `1998T45` too. On a tag it refuses nothing, and is listed as an unmatched tag. A letter that follows a point or a slash isn't caught this way.

## Renumberings
- Renumberings are followed to the end of their chain. A row may change a range, if both sides are as long.
- Parts keep their letters when their outfit is renumbered, unless a row of their own gives them another number. A row that keeps a number, such as 45b to 45b, is ignored, so that part still follows its outfit.
- The table is refused if it changes one number to two others, or goes round in a circle.

## A piece's status
Each registered piece is *found* if a tag names it, or else *on loan* if it had gone out by the day of the survey and hadn't come back by that day. It's *in doubt* if another entry leads to the same current number, whatever the tags say. Otherwise it's *deaccessioned* if that table lists it, and *missing* if not.

## Outfits
- An outfit is all the pieces that share a number apart from their letters, before or after any renumbering. It's complete only when every part is found or on loan.
- A tag that says only `45`, or `45a-c`, doesn't find any of its lettered parts. Nor does a loan of `45` cover them: it's listed as unmatched, and counts once it's written as `45a-c`.
- If a registered piece has had `45` with a letter added, before or after any renumbering, a tag, loan or deaccession of `45` is never told that it isn't in the register, but that it `is an outfit's number, with no part letter`.
- The list of incomplete outfits says where to look. Under a part it has a line such as `suggestion only: survey row 9 in Box 9?` for each unidentified piece whose shown candidates include that part, in the survey's order.

## Loans
- A loan book is refused if any `returned` is later than today, by the computer's clock in UTC. `out`, `due` and `--on` may lie in the future, and the clock decides nothing else.
- A piece that came back after one of its open loans went out keeps its status, but needs attention, since that loan may never have been closed. That's so if another row has it returned, under any of its numbers, later than the day that the loan went out and no later than the day of the survey. It's listed under RECORDS THAT DISAGREE, and has that note in the spreadsheet.
- Wherever the report gives such a piece's status, `; also returned 2006-01-01 (loans row 3)` follows its loans. That's the latest such return, and the first row in a tie.

## Deaccessions
- A row of the deaccessions may cover several pieces, as a loan may. If several rows name a piece, the first gives its reason.
- The table is refused if a reason is blank, or if a number isn't in the register or is shared by several entries. An outfit's parts need their letters, so write `45a-c` and not `45`.
- A deaccessioned piece needs no attention, and is no candidate. It's listed in the report's last section, as `8: deaccessioned (moth damage)`, and its `note` in the spreadsheet is the reason. With `--deaccessions`, the report's first line ends with their count, even if that's 0.
- An outfit that has a deaccessioned part is still incomplete, and is listed as such, but that alone doesn't stop the command from exiting with 0.
- A piece that's in the deaccessions but is found or on loan keeps that status, and needs attention. It's listed under RECORDS THAT DISAGREE, and has that note in the spreadsheet. Wherever the report gives its status, the line ends with `; also deaccessioned (moth damage)`.

## Candidates
- A candidate is a piece that's missing or in doubt, and that agrees in more of fiber, technique and size than it differs in, subject to the rules below. Sizes agree within a tenth, either way round. The closest come first.
- A candidate is beside its outfit if another part of that outfit was found in the unidentified piece's location, apart from case, accents and outer spaces. That counts as one more agreement, and weighs more than any other. The suggestion ends with `, beside 45a`, the current number of the first such part in the register.

## Cells that say "not recorded"
- A fiber, technique, length or width counts as not recorded if the whole cell, apart from case and outer spaces, is `s/d`, `n/d`, `n/a`, `sin datos`, `desconocido`, `desconocida` or `unknown`, or has no letters or digits, like `?` or `-`. Such a fiber or technique is still printed as written, and such a size is printed as a blank one is. Any other bad size, such as `ca. 90` or `0`, is refused.
- In a fiber or technique, such an item counts for nothing if commas or semicolons set it off, so `lana, s/d` compares as `lana` does, though `lana y s/d` doesn't. It's printed as written.
- A location that's written in one of those ways is beside nothing. It's printed as written, and its piece is still found. A blank location is refused.

## Garments
- A row of the garments table, such as `pozahuanco,enredo`, gives a word and the garment that it names. Either cell may have several words, and each garment is also a word for itself. The table is refused if a cell has no letters or digits, or if a word would have two garments.
- An `object` cell names the garments whose words are in it. Whole words are matched, without case or accents, from left to right, taking the longest that fits, and anything but a letter or digit separates words. So with `falda,enagua` and `falda de enredo,enredo`, "Falda de enredo" names only an enredo. Words outside the table name nothing, and communities and terms are never compared.
- A piece has all the garments that its cell names, unless its entry has several lettered parts. Those get one each, in the order written, if the cell names just as many, counting repeats: `45a-c`, "traje: huipil, enredo y faja". With any other count they get none. A part keeps its garment when it's renumbered.
- Two pieces are different garments if each has a garment and they share none. The registered one is then no candidate for the surveyed one, even beside its outfit, and isn't counted among those not shown. Sharing a garment scores nothing.
- If a tag joins two different garments, the piece is still found, but needs attention, since tags get swapped. It's listed under RECORDS THAT DISAGREE, as `found in Drawer 1 (garment differs)`, and has the note `records disagree` in the spreadsheet.

## Separators
A file may use commas, semicolons, tabs or `|`. Its separator is the one that gives it all its required columns. If several do, it's the one of those that gives the most columns that README.md names, and a tie goes to the first of semicolon, comma, tab and `|`.

## Ditto marks
CSV takes two ditto marks (`"`) for the quotes around one cell, which swallows the rows between them. So a file is refused, with that cell's row, in two cases:
- A cell holds both a line break and the file's separator and, apart from spaces, begins with either and ends with either. That goes for headings and ignored columns too.
- A cell holds only a line break, as when marks end one row and begin the next, and each of those lines is a whole row once its marks are taken as cells. That's so of `",",8,"` and `",",9,"` in a file of four columns.

Other cells of several lines are read as they are.
