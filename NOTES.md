# Notes

## Rules that must always hold
1. An outfit is complete only when every registered part is found or on loan. One that lacks only deaccessioned parts is incomplete and is listed, though that alone doesn't prevent exit code 0.
2. An untagged piece is only ever given suggestions, never a confirmed number. Neither a garment nor a location ever gives a piece a number, changes its status or completes an outfit.
3. Community names and makers' own terms are preserved exactly as each source recorded them.
4. A piece is found only if a tag leads to it and to no other piece, under whichever of its numbers.
5. A loan accounts for a piece only if the piece was out on the day of the survey, and never if its return is dated after today.
6. Nothing drops out: every registered piece, surveyed piece and open loan is in the reconciliation, and none is made if a file was refused. Ditto marks that are alone in their cells never make a piece vanish from a file that's accepted.
7. A reconciliation exits with 0 only if nothing needs attention. So it never does if a tag is on a different garment, if a piece in the table of deaccessions is found or on loan, or if, by the survey's day, a piece came back after one of its open loans went out.
8. Writing "not recorded" in one of RULES.md's ways gives the same candidates, in the same order, as leaving the cell blank. An item that's written so, and set off by commas or semicolons, counts for nothing. A location that's written so is beside nothing.
9. Garments only rule candidates out: the rest are the same, in the same order, as without the table.
10. A deaccessioned piece is never suggested.
11. A number that lacks only its part's letter is never called unregistered.

## Other rules
These add to README.md and the finer rules that it links to, in RULES.md.

### Reading files
- An unknown column is ignored, with a note on standard error, as is a column that has no name but isn't empty. Neither changes the exit code. Only a known column is refused for appearing twice. Blank rows are skipped, even above the header.
- Rows that ditto marks have joined count as one in a message's row number, as they do in a spreadsheet. In a register of one column, two ditto marks in place of numbers are skipped as a blank row is, since they name no other number.
- A size is above zero, and has at most two decimal places, after a point or a comma. If only one side can be compared, it partly agrees at best, and isn't tried the other way round.
- An entry's description applies to each piece that it covers. To give parts their own sizes, enter them in rows of their own.

### Numbers and outfits
- A bare number is also said to lack its letter if it leads to no entry, but has become the number of an outfit, as that was registered or as it is today.
- A piece that has a letter, or once had one, is an outfit even if it has no other parts.
- An unlettered entry beside lettered ones, such as 45 with 45a and 45b, is one more part, and has to be found too.
- If a renumbering moves a part from one outfit to another, the two are judged as one outfit, whether or not that part is registered. They go under one of their numbers, so a complete outfit is listed if the other isn't complete.
- Entries that are in doubt never count as found, so an outfit's list doesn't say where such a part's tag was seen.

### Loans and deaccessions
- An overdue loan still accounts for its piece. It's flagged, and it needs attention.
- A loan that wasn't open on the day of the survey is never listed as unmatched. Its return is matched as a loan is, so a return of `45` contradicts no loan of `45a`.
- A deaccessioned part isn't counted in its outfit's "1 of 2 parts accounted for". One that's listed but was found is counted, and puts the rest of its outfit beside it.
- Every row of the deaccessions is checked, even one whose pieces were all named earlier. A refused row names only the first of its numbers that's at fault. If the register or the renumberings are refused, the deaccessions' numbers are read but aren't looked up.
- A deaccession's reason is kept as it's written, and only a cell that's empty or all spaces is blank, so `s/d` is a reason.

### Candidates and garments
- A piece whose tag can't be read or matched gets suggestions, as an untagged one does.
- Fibers and techniques are compared as lists, without case or accents, and aren't translated. Communities and terms are never compared.
- Each of a candidate's fiber, technique and size scores 2 if it agrees, 1 if it partly agrees and -1 if it differs. Being beside its outfit scores 3. A tie goes to the nearer size, and then to the earlier entry.
- A part puts the rest of its outfit beside every place where its tag was found, even on a different garment. A part that's on loan or in doubt, and wasn't found, puts them beside nothing.
- Locations and garments' words lose only their case and their accents, so ñ is n. Spaces and punctuation inside a location count. A glottal stop that's typed as a letter (ꞌ or ʼ) is part of its word, and one that's typed as an apostrophe (' or ’) separates words.
- Garments go to an entry's letters as those are written, so `45c,a` with "faja y huipil" makes 45c the faja.
- A garments table may repeat a row, or spell a garment in several ways that have the same words. Of two rows that give a word different garments, the later one is reported.

### The report and the spreadsheet
- A piece that's tagged in two places, found while on loan, lent twice at once, returned since an open loan went out, tagged on a different garment, or in the table of deaccessions though found or on loan, is accounted for, and is listed once under records that disagree. Each of its rows in the spreadsheet has that note.
- The report spells out a control character, such as a line break in a cell, as `<U+000A>`. The spreadsheet keeps it as it is.
