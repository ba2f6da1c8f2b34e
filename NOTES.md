# Notes

## Open questions
- **Which "doubling" is meant?** To an orchestrator it's playing another part's line, and in a pit it's one player with several instruments. The server has both, as DOUBLE and SWAP.
- **Does changing a key move the notes?** KEY changes just the signature, and TRANSPOSE moves the notes with it.
- **Where does an edit to a doubled bar go?** It stays in the part that was edited, and ends the doubling in that bar. So a copyist's fix never changes the part that was being doubled.
- **Who may edit?** The spec has no sign-in, so anyone who can reach the port may do anything.
- **When is a swap rushed, and a note unplayable?** The spec gives no figures. Ours are in src/instrument.stet, and a music director should look them over.

## Rules that must always hold
1. A bar keeps its number for good, and no other bar is ever given it. An inserted bar gets letters that put it where it's played.
2. My part, with its rests counted out, lasts exactly as long as the score, and no counted rest hides a note of mine.
3. A note edited in a transposed part sounds at the same pitch in every view.
4. I'm sent every change to my part, and nothing about anyone else's.
5. I'm warned of every note that I can't play, and every swap that I haven't time for.
6. A change that was confirmed is never lost, and one that was refused changes nothing.

## Other rules
- New bars go after any lettered bars that were cut from the same place. So once 12A is cut, inserting after 12 makes 12B, and a restored 12A is played before it.
