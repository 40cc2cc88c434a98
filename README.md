# Artwork Whereabouts Browser

A full-screen terminal program for a gallery's registrar. It follows each numbered copy of a work through its owners, borrowers and shippers, finds the copies that are free for a proposed exhibition, reserves them for a curator, and prints her list or a copy's ownership history.

    stet build
    tmp/main sample --today 2027-01-07

Which of Inés Okafor's photographs could be borrowed next fall? Press `a`, and type `okafor` and Enter. Press `d`, type `2027-09`, Enter, `2027-11` and Enter, and accept the 7 days of travel with another Enter. Six of her eleven copies are left. Open one with Enter to see its timelines:

                    2021    2022    2023    2024     2025    2026    2027    2028    2029
              ──────┬───────┬───────┬───────┬────────┬───────┬───────▼ today─┬───────┬──────
    Owner     ┣Iné…┣Margit Voss━━━━━━━━━━━━━━━━┣Corvid Foundation━━━━━━━━━━━━━━━━━━━━━━━━━━━
    Custody   ┣Halde…»┣Margit Voss━━━━━━━━━━━»┣━━»┣Corvid Foundation━━━━━━━━━━━━━━━━━━━━━━━━
    Committed        »                       ████»░
    Proposed                                                              ██░░

| Key | What it does |
|-|-|
| `a`, `d`, `c` | On the search page: choose an artist, give the exhibition's dates, or clear both |
| `u` | There, show or hide the copies that aren't free, with the reason |
| `o`, `e` | There, list all owners or all exhibitions |
| Space, `r` | There, once dates are given: mark or unmark a free copy, and reserve the marked copies or else the selected one |
| `v` | There, list the reservations |
| `d` | On a reservation's page or row, change its deadline |
| `x` | Release the selected reservation, or the selected copy of one. `y` confirms it |
| ↑ ↓, Enter | Select a row, and open its copy, owner, borrower, shipper, exhibition or reservation |
| `+`, `-` | Zoom a copy's timelines around the selected row |
| `p` | Preview the copy's ownership history, or on a reservation's page or row, its list. Enter then saves it as a text file, or `y` if there's a warning |
| Esc, `s`, `q` | Go back, go back to the search, or quit |

In the dates box, the reserving box and the deadline box, the first thing that you type or paste in a field replaces its text. To edit the text instead, begin with Backspace, Left, Right or another editing key. Enter or Tab alone keeps it.

Histories and lists go to `histories/`, or to the folder given by `--out`. Without `--today`, the date is the computer's. Once that isn't the date that the run began on, every page says so from your next key. Printing, reserving, changing a deadline and releasing are then refused until you restart.

A history calls each private owner "Private collection". If part of that owner's name is in the title, the year, the medium or a named owner's name, as Voss is in "Mrs. Voss at Home", the preview warns you. Enter then saves nothing: `y` saves the history as it stands, and Esc cancels. A history with a private party's whole name in one of those places can't be saved at all.

For the warning alone, each Chinese, Japanese or Korean character of the name counts as a part of it, whether or not the name has spaces.

## Reservations
Marks outlast a change of artist and a visit to another page. Submitting dates, `c` or reserving clears them. `r` asks for a name and a deadline, from today to the day that the copies leave. That starts as 30 days from today, or the leaving day if it's sooner.

Through its deadline, a reservation commits each copy from leaving to the end of its work's rest. It has then Lapsed, and commits nothing. Until then it's Open, or in Clash if one of its copies wouldn't now be free, leaving this reservation aside. Releasing its last copy removes it, and its number isn't used again.

`d` gives a reservation a sooner or later deadline, from today to the day that the copies leave, and changes nothing else of it. The field starts as the present deadline or, if that has passed, as it would for a new reservation. Once the leaving day has passed, no box opens. A Lapsed reservation takes its copies again, so they all have to be free. If one isn't, you're told, and its page shows which to release first. One in Clash can have its deadline changed, and stays in Clash.

Only an Open reservation prints a list, as `reservation-1.txt`. It has the name, the dates and the deadline, and each copy's caption and lender. The lender is today's owner, or the first if the copy's records begin later, and "Private collection" for a private one. A list is refused or gets a warning as a history does. Its name and every title, year, medium and named lender are searched, and the warning is about any private lender on it.

## The records
The folder has eight CSV files in UTF-8, as in [sample/](sample). They're read at the start, and never changed. Dates are written as 2027-09-15. Works, parties and exhibitions are referred to by their ids, and a copy by its `work` and `number`.

| File | Columns | |
|-|-|-|
| parties.csv | id, name, private, gallery | The last two are yes or no. `gallery` marks the gallery's own spaces |
| works.csv | id, artist, title, year, medium, edition_size, rest_days | `rest_days` is the rest from light after each showing |
| exhibitions.csv | id, title, venue, opens, closes | |
| copies.csv | work, number, since, owner, holder | Who owned and who had the copy when its records begin |
| sales.csv | work, number, date, seller, buyer | |
| shipments.csv | work, number, shipper, from, to, departs, arrives | `arrives` is blank until it's known |
| loans.csv, promises.csv | work, number, party, exhibition, starts, ends, travel_days | `exhibition` and `ends` may be blank. `travel_days` is each way |

A ninth file, reservations.csv, has a row for each copy that has been reserved. Without it there are no reservations. It may be a link, as to a shared drive. If the folder lists it and it can't be read, the program names it and exits with 1. The program makes it at the first one, and afterward only adds rows, changes `deadline` and fills in `released`, so columns of your own are kept. A change is saved whole before it's shown. If it can't be saved, or the file has changed since this run last read or wrote it, you're told, and nothing changes.

| Columns | |
|-|-|
| reservation, name | Its number, and its name |
| opens, closes, travel_days, deadline | The exhibition's dates, the travel each way, and the last day that it holds, which is no later than the day of leaving. All unreleased rows of a reservation have the same name and the same values here. A released row keeps the deadline that it had |
| work, number | The copy |
| released | Blank, or the day that the copy was released. A released row only keeps its reservation's number from being used again, so leave it there |

The pages may show the old records until you restart. But if one of the eight files differs from what this run read, or can't be read, then saving a history or a list, reserving and changing a deadline are refused. You're told which file, and to restart. A file with the same contents counts as unchanged, and releasing still works.

If a row is malformed or contradicts another, the program names its file and line, and exits with 1. [NOTES.md](NOTES.md) has the finer rules.

## Limits
- Other spellings of a private name aren't found, such as Mueller for Müller or "Harts" for Hart. They get neither a warning nor a refusal.
- An innocent title may get a warning, since one Chinese, Japanese or Korean character is enough. For the owner 山田太郎, 富士山 (Mount Fuji) gets one.
- A copy is offered while it's with someone who has no loan of it, since the records can't tell a store from a museum. The list says where it is.
- An old loan with no shipments can claim a much later one. If the copy is sent to that borrower years afterward, it's held back as if for the old loan, until you record the new loan or promise.
- Any overnight stop away from the borrowers ends the journey back, even at a depot. The rest is counted from there.
- A run doesn't see reservations that another makes, changes or releases after it has started. It may show a reserved copy as free, or print a list that's out of date, but it can't reserve, change a deadline or release until it's restarted.
- The eight files and the date are checked when you press the key, so a change in the moment between that and the save isn't noticed.
- A program other than this one could lose a change to reservations.csv that it makes in the very instant of a save. Saving an older copy from a spreadsheet loses the reservations made since.
- If the disk fails just as reservations.csv is replaced, and keeps failing, you're told that the change may be in the file after all.

## What's proved
The proofs take the records and today's date as they were when the run started, and a later change stops a save. They end at the search page's rows and at the text that's handed to a printed file, so what the other pages show is only tested. They don't rule out a crash.

**Changes while it's open**
- Nothing is printed, reserved or given a new deadline until, at that key, each file of records that the run has kept has been read again and found the same. That it keeps all eight, and that unchanged files let the save go ahead, is only tested.
- If the run follows the clock, none of those happens, and nothing is released, until the computer has again given the run's own date at that key. That it follows the clock just when there's no `--today`, and how the clock becomes a date, is only tested.

**Sales and shipments**
- A sale changes only who owns a copy, and only from its day on. It's accepted exactly when the seller is the latest owner, and it isn't dated before they got it.
- A shipment changes only where a copy is. It's accepted exactly when it leaves the place where the copy is, no sooner than the copy got there, and doesn't arrive before it departs. The copy is with the shipper on the way and then where it was sent, and its earlier whereabouts stay as they were.

**Offers**
- A copy is judged free exactly when its records have begun by the day that it would leave, and no loan, promise, shipment or unlapsed reservation commits it on any day from its departure to the end of its work's rest. A free copy has time for the journeys between the proposal and every loan or promise, and for its whole rest as well if that one is a showing.
- A free copy has an owner and whereabouts from the day that it leaves. Records that begin too late are the reason against a copy only if nothing commits it.
- The day that a copy is back follows the rules in NOTES.md, as `is_back_by` in src/returns.stet restates them. It's never sooner than agreed, and it's as agreed if the loan isn't due yet and no later sale or shipment is on record.
- A loan's or a promise's borrowers are exactly its party and its exhibition's venue, apart from the gallery itself. That each row is loaded with those borrowers is only tested.
- When a borrower sends a copy back late from a showing, it gets its whole rest after it first stops overnight with its owner or with someone who isn't a borrower. That leaves out a borrower who owns it, and a copy that was sent only after the end.
- A copy that a borrower keeps overdue isn't offered for any later date, however late it arrived or its records begin. This proof leaves out three cases:
  - That borrower has another loan or promise of it running today. It's then still given the whole journey back, counted from no earlier than today.
  - It has been with its owner since the loan's last day.
  - It was sent only after the end, and either it had already been to a borrower since the loan began, or that borrower has a later loan or promise.
- A loan's or a promise's journeys and its rest each last just as many days as the records give.
- A copy is "Not returned" only if its records end with one of that loan's or promise's borrowers, so never if a shipment has no arrival date. Nobody is "Not yet back" from the day that such a shipment departs. If the copy wasn't back by then, it's "Not yet back" on just the days that a borrower had it after the end.
- The search page's rows are just the chosen artist's free copies, all of them and each once, whichever keys led there. With `u` the others are added, and only those are faded and not marked "Free".

**Reservations**

The rules for reserving, releasing and a new deadline are proved of the code that decides them. That the boxes give that code what you typed, and then act on its answer, is only tested.
- A reservation is allowed exactly when each of its copies is free and needn't have left before today, and a number is left. It gets the number after the highest on record, and a release doesn't lower that. Its name isn't empty, and its deadline is from today to the day of leaving.
- Reserving gives the reservation to just the copies that were asked for, and releasing takes away just what was asked for. Every other reservation stays as it was, and nothing else that the browser does changes one, apart from a new deadline.
- A new deadline goes to each of the reservation's copies. Its number, name, dates, travel days and copies stay as they were, and so does every other reservation.
- A day is accepted as a deadline exactly when it's from today to the day of leaving.
- A reservation can have a new deadline exactly when it hasn't lapsed, or all of its copies are still free. So a Lapsed one never takes a copy back from another curator: there's time for both journeys and a whole rest between their showings.
- Until a reservation lapses, its copy is judged free only for dates that leave both journeys and a whole rest between the two showings. Reservations never change the day that a copy is back.
- A reservation's copies are found each once, in the search page's order, and each is judged free exactly when it would be without that reservation. It's Lapsed exactly when its deadline has passed, and otherwise Open exactly when all of them are free.
- The reservations on the screen change only after a save has succeeded. That the saved file says what the screen does, and so is the same after a restart, is only tested.
- Reading the reservations gives the file's text, and finds no file only if the system says that nothing has that name, not even a link. That any other failure stops the program from starting is only tested.
- A save replaces the file only if it still has the text that's expected, or already has the new text. That the expected text is what this run last read or wrote is only tested.
- Only an Open reservation has a list. Each copy on it has today's owner as its lender, or else its first, and a lender's name is left out exactly when they asked for privacy. That the copies on it are the reservation's own is only tested.

**Printed histories**
- A history has a line for every owner up to today, in order, from the day they got the copy to the day the next one did. The first owner's line starts when the copy's records do. A line leaves out its owner's name exactly when they asked for privacy.
- Those lines are the same whatever the private owners are called, and the file is given just that history's text. It isn't proved that a private name is nowhere else in a history or a list, such as in a title. See the next section.
- Printing only makes folders and new files, and never changes or replaces one. The only other thing that the program writes is the reservations. That those never go to one of the eight files isn't proved, but the limits in package.stet enforce it, unless the records are in the folder for printing.
- A history or a list is saved only from its own preview: after `y` if it has a warning, and after Enter if it has none. Nothing of the warning is in its text.

## What's checked on every print
A print is refused exactly when a private party's whole name is found in the title, the year, the medium or a named owner's name. A refused history has no preview, and so can't be saved. Any other gets a warning exactly when part of the name of one of its own private owners, up to today, is found there. The same goes for a list, whose name is searched too, and whose warning is about its private lenders. Finding a name or its parts, and that those are the places searched, is only tested. It misses some names, which [REVIEWS.md](REVIEWS.md) lists.

## What's only tested
- Reading the CSV files, putting their rows in order and refusing bad ones. Generated records are written out in shuffled rows, and have to load unchanged.
- Marking, which copies `r` and `x` act on, which reservation `d` acts on, when its box opens and what it starts as, that each page and list then has the new deadline, the rows of the list of reservations, and reading and writing their file. Two runs that reserve, change deadlines, release and restart at random have to agree with a plain list. When two save at once, through crashes, power cuts and disk faults, a reservation or a deadline that was shown has to be kept whole.
- Typing and reading the dates, the keys other than those that save a history or a list, and drawing the rows. For generated dates, the screen has to show just the free copies.
- The count of free copies, which commitment is given as the reason for one that isn't free, how any reason is worded, the other pages and the timelines.
- That every page says when the date has changed, and which file a refusal names.
- What a warning says, which owner it names, and that it's in view at 80 by 24.
- How a history or a list is worded, what its file is called, and that it's the chosen copy's or reservation's.
- A few one-line lookups that the claims share with the code, such as `Span.has` and `Register.work`.

One test browses 100,000 copies, which load in about a second. Among them, reserving or releasing takes about 0.2 seconds, and changing the deadline of a reservation that has them all about 0.7. A list takes longer the more titles and private parties there are: with 10,000 private parties, about 0.3 seconds for 1,000 copies and 2 for 8,000.
