# Notes

## Open questions
- **Which "doubling" is meant?** To an orchestrator it's playing another part's line, and in a pit it's one player with several instruments. The server has both, as DOUBLE and SWAP.
- **Does changing a key move the notes?** KEY changes just the signature, and TRANSPOSE moves the notes with it.
- **Where does an edit to a doubled bar go?** It stays in the part that was edited, and ends the doubling in that bar. So a copyist's fix never changes the part that was being doubled.
- **Who may edit?** The spec has no sign-in, so anyone who can reach the port may do anything.
- **When is a swap rushed, and a note unplayable?** The spec gives no figures. Ours are in src/instrument.stet, and a music director should look them over. Only range and the size of a chord are checked. So a violin's G3+A3, which are on one string, gets no warning, and a clarinet's C5+C5 counts as a chord.
- **Should a tie to a different note get a warning?** A cut, an insert or NOTE can leave one, and the part shows it with none. It could be flagged, or dropped.
- **Should a bar that's inserted in a doubled passage be doubled too?** It isn't, so the doubling player rests there until someone sends DOUBLE. It could take after the bar before it, as its instruments do.
- **Should NOTE and UNDOUBLE work in a doubled bar that sounds beyond C-1 to G9?** They're refused while such a note would remain, so it takes DOUBLE, WRITE or CLEAR to mend the bar. The doubling could be refused instead, but so would some edits to its source.
- **Are the limits wide enough?** Each insert straight after the same bar needs a longer label (12A, 12.A, 12..A), so the 33rd is refused. METER can't lengthen a bar of 128 notes. A swap that's short by under a nanosecond for each rest may get no warning.
- **Should an empty line close the connection?** It does, so a stray Enter ends a player's subscriptions. It could be ignored.
- **Should one client's subscriptions be limited?** They aren't, so one client can take all the room for subscribers. If its parts then grow, others can be disconnected with `ERR busy`.

## Rules that must always hold
1. A bar keeps its number for good, and no other bar is ever given it. An inserted bar gets letters that put it where it's played.
2. My part, with its rests counted out, lasts exactly as long as the score, and no counted rest hides a note of mine.
3. A note edited in a transposed part sounds at the same pitch in every view.
4. I'm sent every change to my part, and nothing about anyone else's.
5. I'm warned of every note that I can't play, and every swap that I haven't time for.
6. A change that was confirmed is never lost, and one that was refused changes nothing.

## Other rules
- New bars go after any lettered bars that were cut from the same place. So once 12A is cut, inserting after 12 makes 12B, and a restored 12A is played before it.
- A new bar is silent and doubles nothing. It has the key, meter, tempo and instruments of the bar that's played before it, or at the very start, after it. The first bars are in C and 4/4, at 120.
- An edit to a range applies to its cut bars too, so they fit if they're restored. WRITE, NOTE and INSERT refuse a cut bar.
- METER adds or drops silence at the end of a bar, and is refused if a note wouldn't fit, or the added rest would be one too many for the bar.
- DOUBLE discards the part's own notes in those bars. A part may double one that doubles a third, but never in a loop.
- SWAP leaves the notes sounding as they did.
- A transposed key has at most six sharps or flats, unless it moves by whole octaves. Of six sharps and six flats, it takes whichever is nearer the old signature, and sharps if neither is. Its notes are respelled with it, and so is a note that would need a triple sharp or flat.
- A counted rest ends at a new key, meter, tempo or instrument, at a cut, and wherever counting wouldn't lead to the next label.
- A bar that has only rests is shown as silent, but NOTE still counts the rests as they were written.
- A tie is carried along as written, and isn't checked against the next note.
- An unplayable note is kept, with a warning. Only one that would sound outside C-1 to G9 is refused. A doubling may go beyond those, with a warning, so that it never stops an edit to its source. But then UNDOUBLE can't copy its notes, and nor can NOTE.
- A swap needs the time to put one instrument down and pick the other up, between the last note on one and the first on the other. Its warning is on the bar of that first note. Each rest's time is rounded up to a nanosecond, and their total down to a millisecond.
- If two people edit the same bar, the later edit stands.
- A part can't be removed or renamed.
- A connection with no subscription is closed after 30 idle minutes.
- A client that reads none of a reply or a change for 60 s is disconnected, or for 2 s if memory is short.
- A client that closes its sending side is sent its replies, and its subscriptions then end.
