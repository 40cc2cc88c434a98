# Notes

## Open questions about the spec
- **Is a copy that a collector owns offered?** Taken as yes, since galleries arrange such loans. The list names the owner to ask. An owner's refusal can be recorded as a promise with no end.
- **Do days in a crate count as rest from light?** Taken as no, which offers fewer copies: the rest begins after the journey back.
- **Does a copy that's with its owner see light?** The records can't say, so only loans and promises to exhibitions are followed by a rest.
- **What if a title, or another owner's name, contains a private owner's name,** as in "Portrait of Margit Voss"? The history isn't printed, and the screen says why. Blanking a known title would give the owner away. The artist is always named as the artist, even one who is also a private owner.
- **Does "prints" mean paper?** Taken as a text file that's ready for a printer or an e-mail. The program runs no printer.

## Rules that must always hold
1. A sale changes who owns a copy, and never where it is. A shipment changes where it is, and never who owns it.
2. I'm never offered a copy that's lent, promised or traveling on any day that I need it, counting the journeys there and back and its rest afterward.
3. A copy gets its whole rest from light between two showings, whichever of them is mine.
4. A copy that's free for the whole period is never kept from me.
5. An owner who asked for privacy is never named in a printed history.
6. A history has no gaps: only its owner can sell a copy, and it can only leave the place where it is. Records that say otherwise are refused, and never skipped.
