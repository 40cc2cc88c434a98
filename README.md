# Artwork Whereabouts Browser

A full-screen terminal program for a gallery's registrar. It follows each numbered copy of a work through its owners, borrowers and shippers, finds the copies that are free for a proposed exhibition, and prints a copy's ownership history.

    stet build
    tmp/main sample --today 2027-01-07

Which of Inés Okafor's photographs could be borrowed next fall? Press `a`, and type `okafor` and Enter. Press `d`, type `2027-09`, Enter, `2027-11` and Enter, and accept the 7 days of travel with another Enter. Six of her eleven copies are left. Open one with Enter to see its timelines:

                    2021    2022    2023    2024     2025    2026    2027    2028    2029
              ──────┬───────┬───────┬───────┬────────┬───────┬───────▼ today─┬───────┬──────
    Owner     ┣Iné…┣Margit Voss━━━━━━━━━━━━━━━━┣Corvid Foundation━━━━━━━━━━━━━━━━━━━━━━━━━━━
    Custody   ┣Halde…»┣Margit Voss━━━━━━━━━━━»┣━━»┣Corvid Foundation━━━━━━━━━━━━━━━━━━━━━━━━
    Committed        »                       ████»░
    Proposed                                                              ██░░

| Key | What it does |
|-|-|
| `a`, `d`, `c` | On the search page: choose an artist, give the exhibition's dates, or clear both |
| `u` | There, show or hide the copies that aren't free, with the reason |
| `o`, `e` | There, list all owners or all exhibitions |
| ↑ ↓, Enter | Select a row, and open its copy, owner, borrower, shipper or exhibition |
| `+`, `-` | Zoom a copy's timelines around the selected row |
| `p` | Preview the copy's ownership history. Enter then saves it as a text file |
| Esc, `s`, `q` | Go back, go back to the search, or quit |

Histories go to `histories/`, or to the folder given by `--out`. Without `--today`, the date is the computer's.

## The records
The folder has eight CSV files in UTF-8, as in [sample/](sample). They're read at the start, and never changed. Dates are written as 2027-09-15. Works, parties and exhibitions are referred to by their ids, and a copy by its `work` and `number`.

| File | Columns | |
|-|-|-|
| parties.csv | id, name, private, gallery | The last two are yes or no. `gallery` marks the gallery's own spaces |
| works.csv | id, artist, title, year, medium, edition_size, rest_days | `rest_days` is the rest from light after each showing |
| exhibitions.csv | id, title, venue, opens, closes | |
| copies.csv | work, number, since, owner, holder | Who owned and who had the copy when its records begin |
| sales.csv | work, number, date, seller, buyer | |
| shipments.csv | work, number, shipper, from, to, departs, arrives | `arrives` is blank until it's known |
| loans.csv, promises.csv | work, number, party, exhibition, starts, ends, travel_days | `exhibition` and `ends` may be blank. `travel_days` is each way |

If a row is malformed or contradicts another, the program names its file and line, and exits with 1. [NOTES.md](NOTES.md) has the finer rules.

## What's proved
- A sale changes only who owns a copy, and only from its day on. A shipment changes only where it is. Only the owner can sell, and a copy can only leave the place where it is.
- A copy is judged free exactly when no loan, promise or shipment commits it on any day from its departure to the end of its rest. A free copy has time for the journeys between the proposal and every loan or promise, and for its whole rest as well if that one is a showing.
- A loan never counts as back sooner than agreed. It counts as back on time if it isn't due yet and no later sale or shipment is on record, and as not back at all while the borrower keeps it overdue. The exact day after a late return, a renewal or a purchase by the borrower is only tested.
- The filter judges every one of the artist's copies.
- Whatever the private owners are called, a printed history lists the same owners, and its file is given just that history's text.

Every print is also checked, as it's made, for a private name inside the title, year, medium or another owner's name. That check is only tested, and so are reading the CSV files, the lists, the timelines and the keys. One test browses 100,000 copies, which load in about a second.
