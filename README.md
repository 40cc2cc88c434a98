# Artwork Whereabouts Browser

This is a terminal program for a gallery's registrar. It follows each numbered copy of a work through its owners, borrowers and shippers. When a curator asks what she could borrow, it finds the copies that are free, reserves them and prints her a list. It also prints a copy's ownership history. An owner who has asked for privacy is printed as "Private collection".

## Answering a curator
A curator asks which of Inés Okafor's photographs she could borrow next fall. Build the program, and start it on a copy of the sample gallery:

    stet build
    mkdir tmp/gallery
    cp sample/*.csv tmp/gallery
    tmp/main tmp/gallery --today 2027-01-07

1. Press `a`, type `okafor` and press Enter, to choose the artist.
2. Press `d` to give the dates. Type `2027-09` and Enter, and then `2027-11` and Enter. Press Enter again to allow 7 days of travel each way. The page now says "6 of 11 copies free". A copy is free if nothing else needs it during the journeys, the showing or its rest from light afterward.
3. Press Space to mark Low Tide 1/5, and then ↓ and Space to mark 2/5.
4. Press `r`, type `Coastlines` and press Enter. Press Enter again to give her until 2027-02-06 to decide. The two copies are now reserved.
5. Press `p` to preview her list, and Enter to save it. Press Enter to close the notice, and `q` to quit.

The list is in `histories/reservation-1.txt`, ready to print or to send:

    Coastlines
    Exhibition: 2027-09-01 to 2027-11-30
    Deadline: 2027-02-06

    Inés Okafor
    Low Tide, 2019
    Gelatin silver print
    Number 1 from an edition of 5
    Lender: Corvid Foundation

    Inés Okafor
    Low Tide, 2019
    Gelatin silver print
    Number 2 from an edition of 5
    Lender: Private collection

For real work, name your own folder, and leave out `--today` to use the computer's date. Add `--out FOLDER` to print to another folder.

A private name can also turn up elsewhere, such as in a title. If only part of it does, as in "Mrs. Voss at Home", the preview warns you, and only `y` saves it. If the whole name does, it can't be saved at all.

A reservation holds its copies through its deadline, and has then Lapsed. Until then it's Open, or in Clash if something else now needs one of its copies. Only an Open one prints a list.

## Other keys
The bottom of the screen lists the keys that work there.

| Key | What it does |
|-|-|
| Enter | Opens the selected row. A copy opens into timelines of who owned it and who had it, which `+` and `-` zoom. An owner, a borrower, a shipper or an exhibition opens into its copies. |
| `p` | Previews the history of the selected or open copy, or a reservation's list. |
| `u`, `c` | Show the copies that aren't free, with the reasons, or clear the search. |
| `o`, `e`, `v` | List the owners, the exhibitions or the reservations, from the search page. |
| `d`, `x` | On a reservation, change its deadline, or release it or its selected copy. `y` confirms a release. |
| Esc, `s` | Go back, or go back to the search. |

## The records
You keep the records in eight CSV files in UTF-8, as in [sample/](sample). The program reads them when it starts, and never changes them, so restart it after you edit one or when the date changes. If a row is malformed or contradicts another, the program names its file and line, and won't start.

Write dates as 2027-09-15. Refer to works, parties and exhibitions by their ids, and to a copy by its `work` and `number`.

| File | Columns | Notes |
|-|-|-|
| parties.csv | id, name, private, gallery | The last two are yes or no. `gallery` marks the gallery's own spaces. |
| works.csv | id, artist, title, year, medium, edition_size, rest_days | `rest_days` is the rest from light after each showing. |
| exhibitions.csv | id, title, venue, opens, closes | |
| copies.csv | work, number, since, owner, holder | These say who owned and who had the copy when its records begin. |
| sales.csv | work, number, date, seller, buyer | |
| shipments.csv | work, number, shipper, from, to, departs, arrives | `arrives` is blank until it's known. |
| loans.csv, promises.csv | work, number, party, exhibition, starts, ends, travel_days | `exhibition` and `ends` may be blank. `travel_days` is each way. |

The program keeps a ninth file there, reservations.csv, with a row for each reserved copy. Its columns are reservation (the number), name, opens, closes, travel_days, deadline, work, number and released (blank, or the day of release). Leave released rows there, since they keep a number from being used again. You can add columns of your own, and the file may be a link to a shared drive.

[NOTES.md](NOTES.md) has the finer rules.

## Limits
These can wrongly offer a copy:
- A copy that's overdue at a venue is offered if the loan's party owns it and it was sent after the end. So is one whose overdue borrower has any promise of it running today.
- A file that's cut short may load, and two ditto marks (`"`) can swallow a row, so a promised copy may be offered.
- A copy is offered while it's with someone who has no loan of it, since the records can't tell a store from a museum. Its row says where it is today.
- Any overnight stop away from the borrowers ends the journey back, even at a depot, and the rest is counted from there.
- A run doesn't see what another does to the reservations after it has started. It may show a reserved copy as free, or print a list that's out of date, but it can't change the reservations until it's restarted.

These can name a private owner:
- Other spellings of a name aren't found, such as Mueller for Müller or "Harts" for Hart.
- A family name of one syllable in Devanagari or Bengali gets no warning.

These are the others:
- A word can be taken for a short private name and stop a print, as "The" is for T. He.
- One Chinese, Japanese or Korean character is enough for a warning, so 富士山 (Mount Fuji) gets one for the owner 山田太郎.
- A free copy can be kept back after a loan of one day, or after an early return if it's traveling again on the loan's last day.
- An old loan with no shipments can be matched with a much later shipment to that borrower. The copy is then kept back until you record the new loan or promise.
- A list names today's owner even if a sale is coming, and two works of one title look alike in the rows.
- The files and the date are checked just before a save, so a change in that very instant isn't noticed, and another program's change to reservations.csv could be lost. Saving an older copy of that file from a spreadsheet loses the reservations made since.
- If the disk fails just as reservations.csv is replaced, and keeps failing, you're told that the change may be in the file after all.
- A gallery of 100,000 copies loads in about a second, and a change to its reservations takes less. With 10,000 private parties, a list of 8,000 copies takes about two seconds.

## What's proved and what's only tested
A proof shows that a rule holds for all possible records, while a test tries some examples. The proofs take the records as they were read at the start. They don't rule out a crash, or the limits above. Run `stet prove --thorough` and `stet test --thorough --scripts` to check both kinds.

These rules are proved:
- A sale changes only who owns a copy, and only its owner can sell it. A shipment changes only where a copy is, and has to leave from there.
- A copy is free exactly when its records have begun by the day that it leaves, and no loan, promise, shipment or reservation needs it from then to the end of its rest. That leaves time for the journeys and a whole rest between your showing and any other.
- A copy is never counted as back sooner than agreed. If it reached a borrower during its loan and is overdue there, with no shipment out on record, it isn't offered for later dates. That leaves out a borrower who is also one of its owners, or has another loan or promise of it running today.
- The search finds all of the chosen artist's free copies, each once, and no others unless you press `u`.
- Only free copies can be reserved, or taken again by a Lapsed reservation. A deadline that you type is accepted only from today to the day of leaving.
- Reserving, releasing and a new deadline leave every other reservation as it was. The change is shown only once it's saved.
- Only an Open reservation has a list. A history has every owner up to today, in order. In both, an owner's own line leaves out their name exactly when they asked for privacy.
- A history or a list is saved only from its preview, by `y` if it has a warning and by Enter if it has none. Printing never replaces a file.
- A run that follows the computer's date saves nothing until it has found that date unchanged. Nothing but a release is saved until the files of records that the run keeps track of have been read again and found the same.

Every history and list is also checked for private names in its other text. It's proved that finding a whole name stops it, and that finding part of one of its own private owners' names gets a warning. Finding the names is only tested.

These things are only tested too:
- Tests check that the files are read rightly, that bad rows are refused, that a run keeps track of all eight files, and that it follows the computer's date unless you give one.
- They check that reservations are the same after a restart, and that one run never saves over another's, even through crashes and power cuts.
- They check that the keys and boxes pass what you chose to those rules and act on the answer, how the pages and timelines are drawn, and which reason is given for a copy that isn't free.
- They check the wording of histories, lists and warnings, that a list has its reservation's own copies, and a few simple lookups that the proofs rely on.
