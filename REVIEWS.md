# Reviews

## 2027-01-08, of f12f31c
I drove the built program on a terminal, from copies of sample/. Today is 2027-01-07 unless it says otherwise.

These held up:
- Deadlines: a month, a mistake, the leaving day and the day after, and reviving a Lapsed reservation whose copy another curator had taken. Of four runs that changed one deadline at once, just one did, in each of six tries.
- reservations.csv in 29 forms, such as with a byte-order mark, CR LF, other separators, blank rows, cells of several lines, or cut in mid-row. Each was edited in the right rows, or refused, but for the number in bug 5. Also one reached through a link, one removed while in use, and 14 odd names.
- 120 runs of random keys, clicks and pastes, on three dates. There was no panic and no Clash, the list of reservations was the same after each restart, and the eight files never changed.
- Screens from 1 by 1 to 400 by 200, and one reservation of 100,000 copies. Reviving it or releasing a copy took under a second. Its list took 16 seconds, with 10,000 private parties.
- About 50 pairs of a private name and a title. Case, accents, ß, Ł, Turkish and Greek capitals, ligatures and soft hyphens were all seen through. Bugs 1 and 2 weren't.

### Bugs, worst first
**1. A private owner's family name prints with no warning, if the name is written without a space.** That's the usual way to write a Japanese, Chinese or Korean name.
- Input: in parties.csv, rename Margit Voss to `山田太郎` (Yamada Taro). In works.csv, rename Low Tide to `山田氏の肖像` ("Portrait of Mr. Yamada"). Open 1/5, and press `p` and Enter.
- Right: a warning, and Enter saves nothing. It's README.md's own example, "Mrs. Voss at Home", and rule 5 of NOTES.md. That's what happens if the name is entered as `山田 太郎`.
- Seen: no warning, and the history was saved with that title above "Private collection". A list does the same, and so does `王小明` with `王先生`. Even the whole name gets through if it's turned around: `김민수` with the title `민수 김` was saved, where `김 민수` is refused.

**2. So does a family name of one syllable in Devanagari or Bengali.**
- Input: as in bug 1, with the owner `अमित झा` (Amit Jha) and the title `श्रीमती झा` ("Mrs. Jha").
- Right: a warning, as `अमित शर्मा` gets for `श्रीमती शर्मा`. Jha is a whole word of the name, and is neither an initial nor a title. By NOTES.md, the title `झा अमित` has the whole name, and has to be refused.
- Seen: no warning, and Enter saved the history, and likewise a list. The same went for `অমিত দে` (Amit Dey) with `শ্রীমতী দে`. `झा अमित` got only a warning.

**3. If reservations.csv is a link whose file is out of reach, reserved copies are offered with no warning.**
- Input: make the ticket's "Coastlines". Move reservations.csv to another folder, as on a shared drive, and leave a link to it, which works. Rename that folder, as if the drive weren't connected. Start, and search for Okafor in the fall.
- Right: it names the file and exits, as for any other that it can't read. The folder does list a reservations.csv, and rule 2 says that a reserved copy is never offered.
- Seen: "6 of 11 copies free", and not 3. With an empty folder in the old one's place, as a drive leaves behind, `r` then reserved Low Tide 1/5 for a second curator and started a new file, against rules 7 and 8.

**4. A run that's left open past midnight keeps yesterday's date.**
- Input: start without `--today` just before midnight on 2027-01-08 (I moved midnight with TZ), and wait until the 9th. Print the list of a reservation whose deadline is the 8th. Or reserve a copy for 2027-01-15 to 2027-01-31, with 7 days of travel.
- Right: both are refused. README.md says that the date is the computer's, that only an Open reservation prints, and that a copy can't be reserved if it had to leave before today.
- Seen: the title bar still had the 8th. The first was shown as Open and its list was saved, while a new run called it Lapsed. The second was reserved and shown as Open, though it had already lapsed. Its list named Corvid Foundation as the lender, though sales.csv had the copy sold on the 9th.

**5. Reserving panics after the highest possible number.** No registrar is likely to meet this.
- Input: a row of reservations.csv for reservation 9223372036854775807. Then reserve any copy.
- Right: that row or the new reservation is refused, with a reason.
- Seen: Enter did nothing, and "Overflow" and a trace were printed on quitting. The file was unharmed.

### For the owner to decide
README.md or NOTES.md allows each of these. I saw each one, and each could hurt.
- **Should a run notice that the eight files have changed?** With the program open, I marked Corvid Foundation as private, and the next history still named it. I added a promise of Low Tide 1/5, and it was still reserved and listed for those dates.
- **Should printing a list check reservations.csv first?** After another run had changed the deadline, the first printed the old one, with no warning.
- **Should days in a crate after a depot count as rest?** A copy went from Northgate to storage for one night, and was then in transit until 2027-05-30. It was Free to leave on 2027-06-06, though its rest is 90 days.
- **Should a copy that's at a museum with no loan be Free?** It is, even if it left just before its loan ended and went back two days after, or was sent straight on to a second museum.
- **Should an old loan with no shipments claim a later one?** A loan of 2024 and a shipment there in December 2028 made a copy "Not returned" for the fall of 2027, while it's at the gallery.
- **Should other spellings get a warning?** None was given for Anna Müller and "Mueller at Home", Ann O'Neil and "Mrs. ONeil", or Ann Kessler and "AnnKessler01".
- **Should lost reservations be noticed?** With an older copy of reservations.csv put back, number 2 was given a second time. A file that was cut at the end of a row loaded as a smaller reservation.
