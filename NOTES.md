# Notes

## Rules that must always hold
1. A sale changes who owns a copy, and never where it is. Only a shipment changes where it is, and that never changes who owns it.
2. A history has no gaps: only its owner can sell a copy, and it can only leave the place where it is. Records that say otherwise are refused, and never skipped.
3. I'm offered a copy exactly when its records have begun by the day that it leaves, and it isn't lent, promised, reserved or traveling on any day that I need it. Those days include both journeys and its rest from light, so it gets its whole rest between two showings, whichever of them is mine. A reserved copy is never offered because its reservation couldn't be read.
4. I can only reserve a free copy, and that includes giving a Lapsed reservation a new deadline.
5. A reservation stays as I last saw it, even after a restart, unless I release it or its copies, or give it a new deadline, which changes nothing else of it. So each change is saved whole before it's shown, and never over a file that has changed since this run last read or wrote it. A reservation's number is never used again.
6. An owner who asked for privacy is never named in a printed history or a curator's list. One that calls for a warning is never saved unless I pressed `y` at that warning, and a refused one is never saved at all.
7. The program never changes the eight files of records, and printing never replaces a file.
8. Nothing is printed, reserved or given a new deadline from records or a date that have changed since the run began. Nor is anything released once the date has.

## Other rules
### The files
- Rows may be in any order, except that a copy's sales on one day are taken in the file's order. Ids ignore case, and other columns are ignored, though no heading may be repeated. All eight files have to be there, even with no rows.
- Two parties with the same name have to agree about privacy.
- Loans and promises may overlap. One that names an exhibition has to share at least a day with it.
- Without reservations.csv there are no reservations, and the first one makes it. Afterward the program only adds rows, changes `deadline` and fills in `released`. A released row keeps the deadline that it had.
- A reservation's unreleased rows have to agree in name, dates, travel days and deadline, and that's no later than the day of leaving. Reservations of one copy may overlap in the file. Unless one has lapsed, both are then in Clash.
- The program exits with 1 if a row is bad, or if it can't read a file, which it names. That includes a reservations.csv that the folder lists.

### When a copy is free
- Both ends of a period count, and so do a shipment's days of departure and arrival.
- A copy that a collector owns is offered, and its row names the owner to ask. An owner's refusal can be recorded as a promise with no end.
- A copy is offered even if it went early to its next borrower, or to an old one again. A loan that came back isn't reopened by a later shipment.
- A copy can leave on the first day of its records. If it would have to leave sooner, the reason is "No record yet", unless another reason applies too.
- For a loan or a promise from before a copy's records begin, its first owner and holder are taken to have had it then too.
- A loan or a promise commits a copy for all of its dates and travel days, even if the copy comes back early. Each venue of a tour needs its own row.
- Only loans, promises to exhibitions and reservations are followed by a rest. Time with an owner isn't, and nor is a promise that names no exhibition, such as a hold for a buyer.
- Days in a crate aren't rest, which begins after the journey back, however late that is. A copy hasn't arrived if it travels on that same day, or only moves between the loan's borrowers. A later shipment doesn't lengthen the rest.
- The borrowers of a loan or a promise are its party and its exhibition's venue, but never the gallery itself.
- A copy that a borrower still has after the end, with no shipment out on record, is "not returned", and isn't offered for any later date. That doesn't apply if that borrower has bought it, or has another loan or promise of it running today. The rest then begins after the sale, even one that's still to come, or after the journey back from the last of those loans and promises, which takes at least the first loan's travel days.
- A copy that reaches a borrower after the loan has ended belongs to that loan, so it has to come back and rest. There are two exceptions: the borrower owns it when it gets there, or it was sent after the end and arrives nearer to the start of that borrower's next loan or promise.
- Until a loan has ended, a copy that's due to reach the borrower after its last day is expected back one journey after it gets there.
- If a copy is back later than agreed, the loan's travel days are shown last, and the days before them as "Not yet back".
- A copy with a shipment that has no arrival date is never "Not returned". It's "In transit" from the day that it departs. If it wasn't back by then, the days that a borrower kept it after the end are "Not yet back", and days on an earlier journey are just "In transit". Any days before it was sent to the borrower, late, are "Not yet sent", which comes next after "Not yet back" as a reason.
- A loan's or a promise's rows name its party, even while its exhibition's venue has the copy.

### Searching and typing
- A month typed as the opening means its first day, and as the closing its last. Dates for which a copy would already have had to leave get a warning, and are still searched.
- The copies that `u` adds are faded, and `u` again hides them. Zooming centers the timelines on the selected row.
- In the dates box, the reserving box and the deadline box, the first thing that's typed or pasted after reaching a field replaces its text. An editing key, such as Backspace or Left, edits it instead, and Enter or Tab alone keeps it. A field is reached whenever the focus moves to it, even by a click. After a mistake the focus stays in the last field, so typing goes on from where it was.
- Only a free copy can be marked, once dates are given. Marks last until dates are submitted, `c` is pressed or a reservation is saved. A new deadline unmarks just the copies that are then no longer free. With no marks, `r` reserves the selected copy, and does nothing if that isn't free.

### Reservations
- Through its deadline, a reservation commits each copy from leaving to the end of its work's rest. "Reserved" is the reason only if no other commitment applies, but it comes before "No record yet".
- A lapsed reservation commits nothing, and isn't on its copies' pages. It stays in the list of reservations until it's released.
- `r` is refused if the copies would have had to leave before today. It's also refused once reservation 9223372036854775807 is on record, even as released, since a new one gets the number after the highest.
- A reservation's name has its spacing tidied as the records' cells do, and loses any control characters. It can't be blank. Two reservations may have the same name.
- A month typed as the deadline means its last day. The field starts as the present deadline. For a new or Lapsed reservation, it starts as 30 days from today, or the leaving day if that's sooner. Once the leaving day has passed, `d` opens no box.
- A reservation in Clash can have a new deadline, and stays in Clash. A reservation's page shows which of its copies wouldn't be free, leaving that reservation aside. Releasing its last copy removes it.
- On a reservation's page, `p` prints its list, and not the selected copy's history. On a copy's page, Enter on a "Reserved" row opens that reservation.

### Printing
- The screen names private owners, since it's the registrar's. A printed history leaves out custody, exhibitions and sales dated after today. It starts on the records' first day, even if the first owner had the copy sooner.
- A list has its copies in the search page's order. If a copy's records begin after today, its lender is its first owner.
- Private names are looked for in each title, year, medium and named owner or lender, and in a list's name. The artist is always named as the artist, even one who is "Private collection" as an owner or a lender.
- The whole name of any private party stops a print. A name is there if all of its parts are, in any order, apart from initials and titles such as Dr. So a private Rose White also stops "White Rose".
- A warning is only about the private owners or lenders on that history or list, so not a buyer after today. It names the first and counts the others, each once. A name or a list of parts is cut off after eight lines. Nothing of the warning is printed.
- The parts of a name are matched as whole words, whatever the case and accents. No warning is given for initials, titles or these words, in any case: and, the, of, collection, estate, family, foundation, trust, gallery, museum. A name such as Thế, which differs from one of those ten by an accent, still gets one.
- For the warning alone, each Chinese, Japanese or Korean character of a name is a part of it, whether or not the name has spaces. Those include kana and whole Hangul syllables, at any width. Where a longer part of a name was found, a warning gives that in place of its characters.
- Printing only saves a text file, and runs no printer. A second print of a copy or a list ends in `-v2`.

### Changes while the program is open
- The date and then the eight files are checked at the key that saves, before anything that was typed is judged. Any difference counts, even in a column that's ignored. So does a file that can't be read. If several differ, the first is named. A file that was changed and then changed back counts as unchanged.
- Without `--today`, every page says that the date has changed, from the next key on. The date also changes if its clock is set back, or its time zone changes. One that can't be read counts as changed, and one that has changed back as unchanged.
- Entering the deadline that a reservation already has is a save like any other, so it's refused if reservations.csv has changed.
- Printing a list doesn't check reservations.csv, so the list has the reservation as this run knows it.
