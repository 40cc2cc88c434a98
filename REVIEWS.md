# Reviews
Bugs 1, 3, 4, 5 and 10 have since been fixed, and a run now notices that the eight files have changed. Bugs 2 and 6 to 9 are still open.

## 2027-01-08, of f12f31c
I drove the built program on a terminal, from copies of sample/. Today is 2027-01-07 unless it says otherwise.

These held up:
- Deadlines: a month, a mistake, the leaving day and the day after, and reviving a Lapsed reservation whose copy another curator had taken. Of four runs that changed one deadline at once, just one did, in each of six tries.
- reservations.csv in 29 forms, such as with a byte-order mark, CR LF, other separators, blank rows, cells of several lines, or cut in mid-row. Each was edited in the right rows, or refused, but for the number in bug 5. Also one reached through a link, one removed while in use, and 14 odd names.
- 120 runs of random keys, clicks and pastes, on three dates. There was no panic and no Clash, the list of reservations was the same after each restart, and the eight files never changed.
- Screens from 1 by 1 to 400 by 200, and one reservation of 100,000 copies. Reviving it or releasing a copy took under a second. Its list took 16 seconds, with 10,000 private parties.
- About 50 pairs of a private name and a title. Case, accents, ß, Ł, Turkish and Greek capitals, ligatures and soft hyphens were all seen through. Bugs 1 and 2 weren't.

### Bugs, worst first
**1. A private owner's family name prints with no warning, if the name is written without a space.** That's the usual way to write a Japanese, Chinese or Korean name.
- Input: in parties.csv, rename Margit Voss to `山田太郎` (Yamada Taro). In works.csv, rename Low Tide to `山田氏の肖像` ("Portrait of Mr. Yamada"). Open 1/5, and press `p` and Enter.
- Right: a warning, and Enter saves nothing. It's README.md's own example, "Mrs. Voss at Home", and rule 5 of NOTES.md. That's what happens if the name is entered as `山田 太郎`.
- Seen: no warning, and the history was saved with that title above "Private collection". A list does the same, and so does `王小明` with `王先生`. Even the whole name gets through if it's turned around: `김민수` with the title `민수 김` was saved, where `김 민수` is refused.

**2. So does a family name of one syllable in Devanagari or Bengali.**
- Input: as in bug 1, with the owner `अमित झा` (Amit Jha) and the title `श्रीमती झा` ("Mrs. Jha").
- Right: a warning, as `अमित शर्मा` gets for `श्रीमती शर्मा`. Jha is a whole word of the name, and is neither an initial nor a title. By NOTES.md, the title `झा अमित` has the whole name, and has to be refused.
- Seen: no warning, and Enter saved the history, and likewise a list. The same went for `অমিত দে` (Amit Dey) with `শ্রীমতী দে`. `झा अमित` got only a warning.

**3. If reservations.csv is a link whose file is out of reach, reserved copies are offered with no warning.**
- Input: make the ticket's "Coastlines". Move reservations.csv to another folder, as on a shared drive, and leave a link to it, which works. Rename that folder, as if the drive weren't connected. Start, and search for Okafor in the fall.
- Right: it names the file and exits, as for any other that it can't read. The folder does list a reservations.csv, and rule 2 says that a reserved copy is never offered.
- Seen: "6 of 11 copies free", and not 3. With an empty folder in the old one's place, as a drive leaves behind, `r` then reserved Low Tide 1/5 for a second curator and started a new file, against rules 7 and 8.

**4. A run that's left open past midnight keeps yesterday's date.**
- Input: start without `--today` just before midnight on 2027-01-08 (I moved midnight with TZ), and wait until the 9th. Print the list of a reservation whose deadline is the 8th. Or reserve a copy for 2027-01-15 to 2027-01-31, with 7 days of travel.
- Right: both are refused. README.md says that the date is the computer's, that only an Open reservation prints, and that a copy can't be reserved if it had to leave before today.
- Seen: the title bar still had the 8th. The first was shown as Open and its list was saved, while a new run called it Lapsed. The second was reserved and shown as Open, though it had already lapsed. Its list named Corvid Foundation as the lender, though sales.csv had the copy sold on the 9th.

**5. Reserving panics after the highest possible number.** No registrar is likely to meet this.
- Input: a row of reservations.csv for reservation 9223372036854775807. Then reserve any copy.
- Right: that row or the new reservation is refused, with a reason.
- Seen: Enter did nothing, and "Overflow" and a trace were printed on quitting. The file was unharmed.

### For the owner to decide
README.md or NOTES.md allows each of these. I saw each one, and each could hurt.
- **Should a run notice that the eight files have changed?** With the program open, I marked Corvid Foundation as private, and the next history still named it. I added a promise of Low Tide 1/5, and it was still reserved and listed for those dates.
- **Should printing a list check reservations.csv first?** After another run had changed the deadline, the first printed the old one, with no warning.
- **Should days in a crate after a depot count as rest?** A copy went from Northgate to storage for one night, and was then in transit until 2027-05-30. It was Free to leave on 2027-06-06, though its rest is 90 days.
- **Should a copy that's at a museum with no loan be Free?** It is, even if it left just before its loan ended and went back two days after, or was sent straight on to a second museum.
- **Should an old loan with no shipments claim a later one?** A loan of 2024 and a shipment there in December 2028 made a copy "Not returned" for the fall of 2027, while it's at the gallery.
- **Should other spellings get a warning?** None was given for Anna Müller and "Mueller at Home", Ann O'Neil and "Mrs. ONeil", or Ann Kessler and "AnnKessler01".
- **Should lost reservations be noticed?** With an older copy of reservations.csv put back, number 2 was given a second time. A file that was cut at the end of a row loaded as a smaller reservation.

## 2027-01-08, of 2e7dcbd
This is a second review of the same code, which looks where the first didn't. Its bugs are numbered on from the first's, which are all still open. I drove the built program on a terminal, with today as 2027-01-07 unless it says otherwise. Rows are added to a copy of sample/, and searches allow 7 days of travel. "The fall" is 2027-09 to 2027-11.

These held up:
- 1,000 generated copies with sales, loans, late returns and overdue borrowers, in shuffled rows. In 6,000 search rows, the owner, the whereabouts and whether the copy is free all agreed with a model of my own.
- The eight files in about 30 forms, such as with other separators and encodings, repeated rows, stray quotes and dates from year 0 to 9999. Each was read rightly or refused with a reason, but for the first two questions below. A linked folder works, and a file that links out of the folder is refused.
- The pages of owners and exhibitions, and the timelines, with zooming, wide characters and an owner of less than a day.
- Eight values of `--out`, titles that make awkward file names, seven values of TZ, three signals, and no terminal.
- Writes that hit a limit on file size. A print, a new deadline and a release each said so, left no stray file and changed nothing.
- 90,000 copies with 180,000 shipments and 30,000 each of parties, exhibitions and reservations. They loaded in under 2 seconds, and no key took a second. Nor did any for one copy with 1,000 loans.

### Bugs, worst first
**6. A copy is offered while a venue still has it overdue, if the loan's party is its owner and it was sent late.** That's rare, but there's no warning.
- Input: Corvid Foundation, which owns and has Low Tide 1/5, puts it in a show at Fotohaus Aare. Add the exhibition `pop,Pop-up,aare,2026-11-06,2026-12-20`, the loan `tide,1,corvid,pop,2026-11-06,2026-11-08,3` and the shipment `tide,1,swift,corvid,aare,2026-11-09,2026-11-10`. Search for the fall.
- Right: "Not returned", as it is if the party is `aare`. By NOTES.md the venue is a borrower, and a copy that reaches one after the end "has to come back and rest". Aare doesn't own it, and has no next loan or promise of it.
- Seen: it's Free, with Fotohaus Aare as its whereabouts. `r` reserved it, and the reservation was Open.

**7. An ordinary word is taken for a private party's whole name, and then the print can't be saved at all.**
- Input: add the party `zz,T. He,yes,no`, who owns nothing. Rename Low Tide to `The Harbor`, and press `p` on a copy. Or name a reservation "The Working Coast", and print its list.
- Right: both print. Neither names anybody, and NOTES.md says that the parts of a name are matched as whole words, and sets initials aside.
- Seen: both are refused, with "T. He has asked for privacy, but that name is part of…", and `y` saves nothing. So one such party stops every print that has "the" in a title. `Li Ma` likewise stops `Market in Mali` and `Lima at Night`, `J. Ames` stops `St. James Park`, and `A. T.` stops `Harbor at Night`.

**8. A loan of one day is reopened by a shipment years later, if the copy started home on that day.**
- Input: add the loan `tide,4,northgate,,2025-05-10,2025-05-10,1`, and the shipments `tide,4,swift,halden,northgate,2025-05-09,2025-05-09`, `tide,4,swift,northgate,halden,2025-05-10,2025-05-11` and `tide,4,swift,halden,northgate,2028-12-01,2028-12-02`. Search for the fall.
- Right: Low Tide 4/5 is Free, as it is if it starts home on the 11th. NOTES.md says "A loan that came back isn't reopened by a later shipment". README.md's limit is only about a loan with no shipments, and this one has both.
- Seen: "Not returned 2025-05-11 onward (Northgate Museum)", while the same page has it at the gallery from 2025-05-11 to 2028-12-01.

**9. A copy that came back early is counted as still out, if it's on another journey on the loan's last day.**
- Input: add the loan `tide,4,northgate,,2026-06-01,2026-11-30,7`, and the shipments `tide,4,swift,halden,northgate,2026-05-28,2026-05-29`, `tide,4,swift,northgate,halden,2026-08-01,2026-08-02` and `tide,4,meridian,halden,okafor,2026-11-30,2027-01-05`. Search for 2027-04 to 2027-05.
- Right: Low Tide 4/5 is Free, with a rest that ends on 2027-03-07, as it is if the last shipment leaves a day later. It was back in August, and NOTES.md says that "a later shipment doesn't lengthen the rest".
- Seen: it isn't offered, against rule 4. It's "Not yet back" from Northgate in December, and then "Resting 2027-01-06 to 2027-04-05".

**10. A shipment with no arrival date gets a party blamed as "Not returned", even one who never had the copy.** The copy is rightly held back, but the registrar is sent after the wrong people.
- Input: add the promise `ferry,2,corvid,,2026-12-01,2027-01-06,0`, a hold that has ended. In the sample, that copy is on its way from the gallery to Daniel Adeyemi. Search for the fall, press `u`, and open Night Ferry 2/3.
- Right: "In transit". By NOTES.md, "not returned" is for a copy "that a borrower still has after the end, with no shipment out on record".
- Seen: "Not returned 2027-01-07 onward (Corvid Foundation)". Northgate gets the same after sending a copy back on time (`tide,2,meridian,northgate,voss,2027-03-02,` with today as 2027-03-03). So does Aare, for a loan that hasn't begun (`salt,2,swift,halden,aare,2027-03-05,`).

### For the owner to decide
I saw each of these. None breaks a rule, and each could hurt.
- **Should a cell that swallows a row be noticed?** I gave promises.csv a column of notes, with a bare ditto mark (`"`) in its last two rows, as in a text editor. That's valid CSV for one cell of two lines. The last promise was lost with no warning, and Low Tide 5/5 was offered.
- **Should one of the eight files that's cut short be noticed?** promises.csv cut at the end of a row loaded, and a promised copy was offered. So did loans.csv cut inside its last cell, with 14 days of travel left as 1.
- **Should a list name whoever will own the copy when it leaves?** With a sale of Low Tide 1/5 on record for 2027-02-01, the list for the fall gave the seller as its lender, and said nothing of the sale.
- **Should any promise excuse an overdue borrower?** A copy that Northgate had kept for nine months past its loan, with no shipment back, was Free for the fall because of a hold for today alone.
- **Should a copy that goes early to its next borrower be Free?** One that's booked to reach Aare in August, for a loan in the next April, was Free for the fall. The search page gives only today's whereabouts, so nothing there shows it.
- **Should rows tell works of one title apart?** Two works called Untitled had the very same rows, and no page shows a work's id. At 80 columns, so did plates 1 and 2 of a series with a long title, so it's easy to reserve the wrong one.
