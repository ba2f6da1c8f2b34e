# Notes

## Open questions
None.

## Rules that must always hold
1. A bar keeps its number for good, and no other bar is ever given it, even once it's dropped. An inserted bar gets letters that put it where it's played.
2. My part, with its rests counted out, lasts exactly as long as the score. No counted rest hides a note of mine, a mark or a repeat sign.
3. Counting my rests and taking my repeats, I play the same bars in the same order as the conductor, whatever has been cut, dropped or inserted.
4. A note edited in a transposed part sounds at the same pitch in every view.
5. However I send my edits, I'm sent every change to the parts that I follow, and nothing about any other.
6. I'm warned of every note that I can't play, fingering aside. I'm also warned of every rushed swap and broken tie that I could meet on any pass, however long a vamp runs, and of no others.
7. A change that was confirmed is never lost, and one that was refused changes nothing.
8. No accepted request makes any part sound a note outside C-1 to G9.
9. Inserting bars changes no note and no doubling in any other bar, and never brings back a repeat that was wholly cut.
10. Only a bar that's cut is ever dropped, and dropping it changes nothing that I play, and no sign or warning that I see.
11. DOUBLE never erases a note of a part's own, even in a cut bar.

## Other rules
These are the ones that SPEC.md and README.md don't give.

### New bars
- New bars go after any lettered bars that were cut or dropped from the same place. So once 12A is cut or dropped, inserting after 12 makes 12B, and a restored 12A is played before it. The 833rd bar that's tried in turn at one place gets `ERR limit`.
- APPEND counts on from the highest number that any bar has had, even past 65,535. So once a last bar 80 is dropped, it makes 81.
- A new bar is silent. It has the key, meter, tempo and instruments of the bar that's played before it, or at the very start, after it. The first bars are in C and 4/4, at 120.
- A new bar takes a part's doubling if the nearest bars on both sides that aren't cut give that part the same source and octaves. Otherwise, and so at either end of the score, the part doubles nothing there.
- An INSERT is refused for a `limit` before it's refused for an `overlap`.

### Edits
- An edit to a range applies to its cut bars too, so they fit if they're restored. WRITE, NOTE, INSERT and MARK refuse a cut bar.
- METER adds or drops silence at the end of a bar, and is refused if a note wouldn't fit, or the added rest would be one too many for the bar. So a cut bar's notes can stop it until they're cleared, though no view shows them.
- A bar that has only rests is shown as silent, but NOTE still counts the rests as they were written.
- If two people edit the same bar, the later edit stands.
- A part can't be removed or renamed.

### Doublings
- DOUBLE replaces any doubling that the part had in those bars. A part may double one that doubles a third, but never in a loop.
- The first bar that's at fault decides why a DOUBLE is refused. Within a bar, `loop` comes first, then `exists`, and then `pitch`.
- An edit to a doubled bar stays in the edited part, and ends its doubling in that bar. It never changes the part that was being doubled.
- The span from C-1 to G9 applies through any chain of doublings, and in cut bars too, so a doubling can stop an edit to its source. If only doublings would go outside it, the reply ends `in bar BAR for part NAME`, with the first such bar, and its first such part by name.
- A score that an older version saved may have a doubling that's already outside the span. A request may keep or mend any of those notes, but is refused if the part would sound some pitch outside the span more often in that bar than it did. UNDOUBLE and NOTE can't make such a note the part's own.

### What a part shows
- A transposed key has at most six sharps or flats, unless it moves by whole octaves. Of six sharps and six flats, it takes whichever is nearer the old signature, and sharps if neither is. Its notes are respelled with it, and so is a note that would need a triple sharp or flat.
- A sound always comes back, but its spelling may not. In concert B, a clarinet's A#4 reads back as Bb4. Bars in F# that are transposed down a semitone and up again end in Gb.
- A counted rest also ends at a new concert key, meter, tempo or instrument, at a cut, and wherever counting wouldn't lead to the next label. So it ends even where two concert keys are written alike, as C# and Db are for a clarinet.
- A swap needs the time to put one instrument down and pick the other up, between the last note on one and the first on the other. Its warning is on the bar of that first note. Each rest's time is rounded up to a nanosecond on each pass, and their total down to a millisecond.

### Marks and repeats
- A mark's words are split as any request's are, so a tab, a form feed or a carriage return between them is a space, and isn't refused as a control character. A Unicode space is part of a word. The 80 bytes are counted once the words are joined, and a mark that's too long gets `ERR limit` even if it has a control character.
- A mark whose section was wholly cut comes back into view if that section grows. So the mark of a cut ending is shown on the next bar that's appended, until one of its own bars is restored. UNMARK goes by what's shown when it arrives, so an earlier mark may then appear on the bar that was just unmarked.
- To replace a repeat's first bar, insert after it and then cut it. Once it's cut, a new bar can only be inserted before it, which is outside the repeat and ahead of its mark.
- A mark or a repeat that DROP has moved stays where it went. A bar that's inserted later where the dropped bars were comes before that mark, and is outside that repeat.
- A repeat may begin or end on a cut bar. The 500 bars of a request limit the range that it names, and not a repeat that inserts have made longer, so UNREPEAT of any one bar still removes that.
- `ERR overlap` ends with the other repeat's bars, as in `ERR overlap with repeat 3-6`, or `ERR overlap with repeat 3` if it has just one.

### Connections
- There's no quota. One client can take all the room for subscribers, and if its parts then grow, others can be disconnected with `ERR busy`.
- While a subscriber keeps sending edits, its changes wait, including those from other people's edits. They're sent once it pauses, for which 20 ms is enough, or else after the edit that takes the batch past 250 ms, or past three times as long as its last changes took to work out, if that's longer.
- A connection with no subscription is closed after 30 idle minutes. A blank line starts those minutes again.
- A line that's left unfinished for 30 s isn't run, and its connection is closed with no message, even a subscriber's.
- A client that reads none of a reply or a change for 60 s is disconnected, or for 2 s if memory is short.
- A client that closes its sending side is sent its replies and the changes from its edits, and its subscriptions then end. Those changes also come before the error for an unknown command or an overlong line.
