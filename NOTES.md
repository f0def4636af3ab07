# Notes

## Open questions
- Is it right to refuse a little more for ditto marks than the ticket's rule does? The rows `",",8,"` and `",",9,"` are read as one row of four cells, none of which holds both a line break and a comma, so a piece would vanish. Rule 17 forbids that, so such a row is refused too, as README.md says.
- Should a ditto mark that shares its cell with words, as in `" (rojo)`, be caught too? It can swallow rows, but what it makes looks like any other cell of several lines, and the ticket says that those are read as before. So for now rule 17 is about marks that are alone in their cells.

## Rules that must always hold
1. An outfit is complete only when every registered part is found or on loan.
2. An untagged piece is only ever given suggestions, never a confirmed number.
3. Community names and makers' own terms are preserved exactly as each source recorded them.
4. A piece is found only if a tag leads to it and to no other piece, under whichever of its numbers.
5. A loan accounts for a piece only if the piece was out on the day of the survey.
6. Nothing drops out: every registered piece and every surveyed piece is in the reconciliation, and so is every open loan.
7. A reconciliation exits with 0 only if nothing needs attention, and none is made if a file was refused.
8. A loan whose return is dated after today never accounts for a piece.
9. Writing "not recorded" in one of README.md's ways gives the same candidates, in the same order, as leaving the cell blank. An item that's written so, and set off by commas or semicolons, counts for nothing. A location that's written so is beside nothing.
10. Garments only rule candidates out: the rest are the same, in the same order, as without the table.
11. A run that finds a tag on a different garment never exits with 0.
12. Neither a garment nor a location ever gives a piece a number, changes its status or completes an outfit.
13. A deaccessioned piece is never suggested.
14. A run never exits with 0 if a piece in the table of deaccessions is found or on loan.
15. Without `--deaccessions`, no piece is deaccessioned, and neither the report nor the spreadsheet mentions deaccessions.
16. A run never exits with 0 if, by the survey's day, a piece came back after one of its open loans went out.
17. Ditto marks never make a piece vanish from a file that's accepted.
18. A number that lacks only its part's letter is never called unregistered.
19. An outfit that lacks only deaccessioned parts is incomplete and is listed, and that alone doesn't prevent exit code 0.

## Other rules
- An unlettered entry beside lettered ones, such as 45 with 45a and 45b, is one more part, and has to be found too.
- If a renumbering moves a part from one outfit to another, the two are judged as one outfit, whether or not that part is registered. They go under one of their numbers, so a complete outfit is listed if the other isn't complete.
- A bare number is also said to lack its letter if it leads to no entry, but has become the number of an outfit, as that was registered or as it is today.
- A piece that has a letter, or once had one, is an outfit even if it has no other parts.
- An entry's description applies to each piece that it covers. To give parts their own sizes, enter them in rows of their own.
- A renumbering table that gives a number two successors, or that goes round in a circle, is refused.
- Entries that are in doubt never count as found, so an outfit's list doesn't say where such a part's tag was seen.
- A piece that's tagged in two places, found while on loan, lent twice at once, returned since an open loan went out, tagged on a different garment, or in the table of deaccessions though found or on loan, is accounted for, and is listed once under records that disagree. Each of its rows in the spreadsheet has that note.
- An overdue loan still accounts for its piece. It's flagged, and it needs attention.
- A loan that wasn't open on the day of the survey is never listed as unmatched. Its return is matched as a loan is, so a return of `45` contradicts no loan of `45a`.
- A deaccessioned part isn't counted in its outfit's "1 of 2 parts accounted for". One that's listed but was found is counted, and puts the rest of its outfit beside it.
- Every row of the deaccessions is checked, even one whose pieces were all named earlier. A refused row names only the first of its numbers that's at fault. If the register or the renumberings are refused, the deaccessions' numbers are read but aren't looked up.
- A deaccession's reason is kept as it's written, and only a cell that's empty or all spaces is blank, so `s/d` is a reason.
- A piece whose tag can't be read or matched gets suggestions, as an untagged one does.
- Fibers and techniques are compared as lists, without case or accents, and aren't translated. Communities and terms are never compared.
- A size is above zero, and has at most two decimal places, after a point or a comma. If only one side can be compared, it partly agrees at best, and isn't tried the other way round.
- Each of a candidate's fiber, technique and size scores 2 if it agrees, 1 if it partly agrees and -1 if it differs. Being beside its outfit scores 3. A tie goes to the nearer size, and then to the earlier entry.
- A part puts the rest of its outfit beside every place where its tag was found, even on a different garment. A part that's on loan or in doubt, and wasn't found, puts them beside nothing.
- Locations and garments' words lose only their case and their accents, so ñ is n. Spaces and punctuation inside a location count. A glottal stop that's typed as a letter (ꞌ or ʼ) is part of its word, and one that's typed as an apostrophe (' or ’) separates words.
- Garments go to an entry's letters as those are written, so `45c,a` with "faja y huipil" makes 45c the faja.
- A garments table may repeat a row, or spell a garment in several ways that have the same words. Of two rows that give a word different garments, the later one is reported.
- An unknown column is ignored, with a note on standard error, as is a column that has no name but isn't empty. Neither changes the exit code, so with `due` headed `vence`, no loan is overdue. Only a known column is refused for appearing twice. Blank rows are skipped, even above the header.
- Rows that ditto marks have joined count as one in a message's row number, as they do in a spreadsheet. In a register of one column, two ditto marks in place of numbers are skipped as a blank row is, since they name no other number.
- The report spells out a control character, such as a line break in a cell, as `<U+000A>`. The spreadsheet keeps it as it is.
