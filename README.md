# Score and Parts Together

A TCP server that keeps a musical's changing score, and mirrors it into each player's part: transposed, with counted rests, stable bar numbers, and warnings about what can't be played.

    stet build
    tmp/main --listen 127.0.0.1:9000 --data data

The score is saved in the `--data` folder. Scores from older versions open as they were, but keep a copy if you may go back, since an older version refuses a folder that this one has used. There's no sign-in, so listen only where you trust everyone who can connect.

## A session
Connect with a line client, such as `nc 127.0.0.1 9000`. Here `>` marks what you type.

    > PART reed1 clarinet
    OK
    > APPEND 8
    OK 1 2 3 4 5 6 7 8
    > WRITE reed1 1 concert C4:1/2 E4:1/2
    OK
    > SWAP reed1 5-8 flute
    OK
    > WRITE reed1 5 flute G5:1/1
    OK
    > SUBSCRIBE reed1
    OK 4
    1 play clarinet D 4/4 120 D4:1/2 F#4:1/2
    2-4 rest 3 clarinet D 4/4 120
    5 play flute C 4/4 120 G5:1/1
    6-8 rest 3 flute C 4/4 120
    > CUT 3-4
    OK
    CHANGE reed1 4
    - 2-4 rest 3 clarinet D 4/4 120
    + 2 rest 1 clarinet D 4/4 120
    + 3-4 cut
    + 5 warn swap clarinet to flute has 2000ms needs 4000ms
    > INSERT 2 1
    OK 2A
    CHANGE reed1 2
    - 5 warn swap clarinet to flute has 2000ms needs 4000ms
    + 2A rest 1 clarinet D 4/4 120

## Requests
A request is one line of UTF-8. One that isn't UTF-8 gets `ERR bad` if its first word is a command. A line that's empty or only white space is ignored, and gets no reply. `bars` is one bar or a range, as in `12` or `12A-16`.

| Request | What it does |
|-|-|
| `PART name instrument` | Adds a player. A name is made of a-z, 0-9 and `_`. The instruments are in [src/instrument.stet](src/instrument.stet) |
| `APPEND count` | Adds numbered bars at the end, and replies with their labels |
| `INSERT bar count` | Adds lettered bars after a bar, or after `0` for the start, and replies with their labels. Inside a doubled passage, they're doubled too |
| `CUT bars`, `RESTORE bars` | Takes bars out, or puts them back with their notes |
| `DROP bars` | Takes the cut bars among these out for good, with their notes |
| `KEY bars key` | Sets the concert key signature, such as `Bb` or `F#m`. The notes stay |
| `TRANSPOSE bars semitones` | Moves the key and everyone's notes |
| `METER bars meter` | Sets the meter, such as `6/8` |
| `TEMPO bars tempo` | Sets the quarter notes a minute, from 10 to 600 |
| `WRITE part bar for note...` | Replaces a bar's notes, which must fill it exactly |
| `NOTE part bar for position pitch` | Changes the pitch of one note or rest, counting from 1 |
| `CLEAR part bars` | Silences a part |
| `DOUBLE part bars source octaves` | Has a part play whatever another does, this many octaves higher (`0` for unison) |
| `UNDOUBLE part bars` | Ends that, and keeps a copy of the notes |
| `SWAP part bars instrument` | Gives the player another instrument in these bars. The notes sound as they did |
| `MARK bar words...` | Puts a rehearsal mark on a bar, in place of any that was put there |
| `UNMARK bars` | Removes the marks that were put on these bars, or are shown on them |
| `REPEAT bars times` | Has a passage played 2 to 99 times in all |
| `VAMP bars` | Makes a repeat that's played once or more, until the conductor goes on |
| `UNREPEAT bars` | Removes, whole, any repeats that hold one of these bars |
| `PARTS` | Lists the parts |
| `SCORE bars` | Shows the full score at concert pitch, with its doublings |
| `SHOW part [concert]` | Shows a part as its player reads it, or at concert pitch |
| `SUBSCRIBE part [concert]` | The same, and then sends its changes. A connection can follow several parts |
| `UNSUBSCRIBE part` | Stops them |

**Notes** are a pitch and a fraction of a whole note: `F#4:1/4`, a rest `r:3/8`, a chord `C4+E4:1/2`, a triplet eighth `Bb3:1/12`, or tied to the next, `G4:1/1~`. Middle C is C4. `for` is `concert`, or the instrument whose written pitch you're giving. If the player doesn't have that one in this bar, the edit is refused, so a swap that you haven't seen can't change how your notes sound. A request that would make any part sound outside C-1 to G9 gets `ERR pitch`, which names the bar, and the part too if only a doubling would.

**Lengths and meters.** A length's denominator, as written, has to divide 5,765,760 (128 × 9 × 5 × 7 × 11 × 13), and the length is then kept exactly. That allows 128th notes, and runs of 3, 5, 7, 9, 11 or 13, such as `C5:1/44` and `C5:1/52`, but not `1/68` or `2/256`. A length is more than 0, and at most 32 whole notes. A meter has 1 to 32 beats, over 1, 2, 4, 8, 16 or 32. Any other length or meter gets `ERR bad`.

**A doubling** never replaces a part's own notes. If the part has one in any of the bars, cut or not, DOUBLE gets `ERR exists notes in bar BAR`, so CLEAR them first. Rests don't count, nor do notes that come through a doubling, but those that UNDOUBLE copied do.

**A repeat** holds every bar whose label sorts from its first to its last, cut or not, including those inserted later. REPEAT or VAMP with the same first and last bars replaces it. Sharing a bar in any other way gets `ERR overlap`, which names the earliest such repeat. An INSERT whose bars would fall in a repeat that's wholly cut gets `ERR overlap` too, so UNREPEAT, DROP or RESTORE that repeat first.

**A dropped bar** has no line in a part or in SCORE. A request that names it, alone or as an end of a range, gets `ERR missing`, and a range that passes over it skips it. No other bar is ever given its label. A mark that was put on it passes to the first bar that's left in its section, cut or not, and a repeat shrinks to the first and last bars that it has left. A mark or a repeat with no bars left goes.

**Bar labels** sort in playing order, by number and then by the ASCII order of the rest. Between 12A and 12B comes 12AA, between 12 and 12A comes 12.A, and after 12Z comes 12ZA.

## Replies
A reply is `OK …` or `ERR word …`, and a listing is `OK n` followed by n lines. A part has these:

    BAR begin repeat TIMES
    BAR begin vamp
    BAR mark WORDS
    BAR play INSTRUMENT KEY METER TEMPO NOTE...
    BARS rest COUNT INSTRUMENT KEY METER TEMPO
    BARS cut
    BAR then back to BAR
    BAR warn chord at note POSITION...
    BAR warn range at note POSITION...
    BAR warn swap FROM to TO has TIME needs TIME
    BAR warn tie at note POSITION...

Every part has the same signs, and SCORE gives them straight after their bar's `bar` line. A counted rest ends before a bar with `begin` or `mark`, and after one with `then`, and counts its bars once.

Cuts move the signs. `begin` is shown on a repeat's first bar that isn't cut, and `then` on its last. A mark's section runs from its bar up to the next bar that a mark was put on, or to the end. The mark is shown on the section's first bar that isn't cut. A repeat or a section that's wholly cut shows nothing, but is kept for RESTORE.

`range` flags a note that's outside the instrument's range, and `chord` one with more pitches than it can sound at once, where C5+C5 counts as two. Fingering isn't checked, so a violin's G3+A3, which are on one string, gets no warning.

`tie` flags a tied note unless the part's next note sounds every one of its pitches. That's the next note in the bar, or else the first in the next bar that isn't cut, so a tie into a rest, a silent bar or the end of the score is flagged. A tie at a repeat's end has to fit both going back and going on. Only the sound counts, whatever the spelling, view or instrument, and doubled notes count as the part's own. The tie is kept as written.

`swap` flags a change of instrument that's rushed on any pass, including on the way back. A bar gets one line for each instrument that it's rushed from, with the shortest such time. A repeat in which the player is silent gives them the time of all its passes, but a vamp gives only one.

Between replies, a subscriber is sent `CHANGE part n` and n lines. Remove those marked `-`, add those marked `+`, and sort by first bar and then by text to have what SHOW would give. A client that falls behind gets several edits as one change. So does one that sends a batch of edits, which takes about as long as it would on another connection. The changes from your own edits come before the reply to your next SHOW, SCORE, PARTS, SUBSCRIBE or UNSUBSCRIBE, even a refusal. They also arrive if you send nothing more, stop in the middle of a line, or never stop sending.

An error's word is `bad`, `missing`, `exists`, `cut`, `length`, `pitch`, `instrument`, `loop`, `overlap`, `limit`, `busy`, `unsaved`, `unsure` or `unknown`. After `unsure`, or no reply, look before you send a change again. After any other, nothing has changed. An unknown command or an overlong line also closes the connection.

**Limits:** 64 parts, 5,000 bars including cut ones but not dropped ones, 32 letters in a label, 128 noteheads and rests in a part's bar, 80 bytes in a mark, and 4,096 bytes in a request. One request edits up to 500 bars, and SCORE shows up to 50. Each insert straight after the same bar needs a longer label (12A, 12.A, 12..A), so the 33rd is refused.

**Memory** is limited by `STET_MEMORY`, or else by the machine. SUBSCRIBE gets `ERR busy` if it would take the server past 60% of that. When memory is short, long replies and changes wait their turn, and a client that has waited 30 to 60 s is sent `ERR busy` and disconnected. The fullest part takes about 115 MB to work out, and 6 MB for each subscriber, or 15 MB if all of its notes are flagged, and more if their lengths are long fractions. A dropped bar's label is kept, in about 20 bytes.

## What's proved
The proofs begin at a request that has been read, and end just before a part's lines are put into words. [src/effects.stet](src/effects.stet) says what each accepted command does. The rules below share these gaps:
- That a line prints the bars, count, key, notes, sign or warning that was worked out for it is only tested. So is the order of a part's lines, and that it has no extra ones.
- The proofs rely on the table of instruments, and on a few small definitions, such as how high a pitch is and what a rest is. Those are only tested.
- They don't rule out a crash, and they trust the library that stores the score.

**Bar numbers**
- Only a bar that's cut ever leaves the score, and no later bar is given its label. This is also checked before every save.
- A label goes on naming its own bar. A command changes only the bars that it names, and each only as it asks. Two parts of that are only tested: that CLEAR ends a doubling of a silent bar, and that SWAP keeps every doubling.
- APPEND and INSERT add as many bars as were asked for. A new bar is silent, and has a label that no bar had, not even a dropped one. Appended bars count on from the highest number that any bar has had. An inserted bar has the number of the bar that it follows, with letters, and sorts after that bar and before the next one that's played. Which letters it gets, and its key, meter, tempo and instruments, are only tested.
- Adding bars changes no note and no doubling in any other bar. An appended bar doubles nothing.
- An inserted bar has just the doublings that its two neighbors agree on. Working out what two bars agree on is proved. That INSERT uses this, with the right neighbors, and doubles nothing at either end of the score, is only tested.

**Counted rests**
- A part has every bar of the score, in order, and with its rests counted out lasts exactly as long as the bars that aren't cut.
- Counting out a rest gives back its bars, and their labels. A bar with a note in it always has a line of its own.
- Rests and cuts are gathered as far as they can be, so no two neighboring lines could have been one at concert pitch. A written part breaks its rests in the same places, even where two concert keys are written alike, as C# and Db are for a clarinet.

**Marks and repeats**
- Marks and repeats change only by their own commands and DROP, and only as those ask, so cuts and inserts keep them. No two repeats come to share a bar. Which one `ERR overlap` names is only tested.
- Neither INSERT nor APPEND brings back a repeat that was wholly cut.
- A bar has exactly the signs that "Cuts move the signs" gives it, above.
- No counted rest hides a mark or a repeat sign, and each sign gets a line in the part.
- A player who counts their rests and follows their signs plays the same bars in the same order as a conductor who goes by the score's repeats, whatever has been cut, dropped or inserted, and however long each vamp runs.

**Dropped bars**
- DROP removes exactly the cut bars in its range, and leaves every other bar as it was.
- Marks pass on and repeats shrink exactly as "A dropped bar" says, above, and none is left on a bar that has gone.
- After a drop, each part has the same bars to play, in the same order, with the same labels, music and signs. The same notes and ties are flagged. So are the same swaps, each from the same instrument and with the same time to make it.

**Pitch**
- A bar gives a part the instrument that was swapped in there, or else the one that PART named.
- After WRITE or NOTE, the notes sound as given, less the transposition of the instrument that the request named, which has to be the player's in that bar. NOTE leaves the bar's other notes sounding as they did. Neither changes another part's own notes or doubling.
- A concert view shows each note at its sound. A written view moves the notes and the signature by exactly the instrument's transposition, so notes that were written for it read back at the same pitch.
- A doubling sounds its source's notes at its octave, through any chain of doublings. UNDOUBLE keeps that sound, and CLEAR silences the part.
- DOUBLE never erases a note of any part's own, even in a cut bar. Which bar its refusal names is only tested.
- CUT, RESTORE, KEY, TEMPO and SWAP leave every part's notes sounding as they did, and METER changes only the silence at the end of a bar. TRANSPOSE moves the signature and every part's notes alike, doubled ones too.
- No accepted command gives a part a new note outside C-1 to G9, even through a chain of doublings or in a cut bar. An older score may keep those that it has. This is checked on every bar that's edited, and the check is proved to name a part only if the edit gave it such a note.
- How notes and keys are spelled, which pitch a name stands for, and the tie on a note that NOTE changes are only tested.

**Older scores**
- A note that an older version saved is converted to the same fraction of a whole note. That a whole score opens unchanged is only tested.

**Subscribers**
- A part counts as changed exactly when a bar is added or dropped, one of its own bars changes, or a mark or a repeat changes, shown or not. Any other part has every bar and sign as it was. That a changed part's subscribers are then sent the change is only tested.
- A change holds just the lines that differ between two versions of a part, and applying it gives the new version's lines.
- The server reserves some memory before it works out a listing, or a client's changes. That it reserves enough, for every part, and turns a subscriber away when there's too little, is only tested ([test/crowd.stet](test/crowd.stet)).

**Warnings**
- The notes that are flagged are exactly those outside the instrument's range, or with more pitches than it can sound.
- A swap is rushed when the silence between the last note on one instrument and the first on the next is too short. Every swap that's rushed on any pass gets a warning, however long each vamp runs, and no other swap does. A bar has one warning for each instrument that it's rushed from, with the shortest such time. Each rest is rounded up to a nanosecond, so a swap that's short by no more than that rounding may pass.
- The ties that are flagged are exactly those whose pitches aren't all sounded by the next note played, on some pass of some performance.
- Every warning that's found, and every bar, rest and cut, gets a line in the part.

## What's only tested
Besides what's named above: reading requests and writing replies, passing the right command, part and view to the proved code, PARTS and SCORE, the limits, that a valid request is accepted and a refused one changes nothing, races between clients, when a batch's changes are sent and how long it takes ([test/batch.stet](test/batch.stet)), and that confirmed changes survive a crash. So is the refusal of a loop of doublings, and the server also checks for one whenever it follows a doubling.

Most of the music is compared with a plain model, which shares no code with the server ([src/model.tests](src/model.tests)). Random edits use every command, every instrument, ranges of bars, chords, ties and tuplets. The model writes out every pass, and plays vamps once, twice and three times. After each edit, every line of every part has to be the model's, with its key signature, spelling and warnings, and so does the word of each refusal. No label may be given out twice. Every spelling is also transposed by letter names, in every key, by up to two octaves.
