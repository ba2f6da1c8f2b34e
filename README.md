# Score and Parts Together

During a musical's previews, an orchestrator keeps changing the score while copyists prepare each player's part. This TCP server holds that one score, and sends each part's changes to whoever follows it. A part is transposed for its instrument, its silent bars are gathered into counted rests, and it warns of what can't be played. Bars keep their numbers through cuts and inserts.

## Running it
    stet build
    tmp/main --listen 127.0.0.1:9000 --data data

The score is saved in the `--data` folder. There's no sign-in, so listen only where you trust everyone who can connect.

Connect with a line client, such as `nc 127.0.0.1 9000`. In this session, which begins with an empty score, a cut leaves a player too little time to change from clarinet to flute, and a new bar gives it back. Type what follows each `>`.

    > PART reed1 clarinet
    OK
    > APPEND 8
    OK 1 2 3 4 5 6 7 8
    > WRITE reed1 1 concert C4:1/2 E4:1/2
    OK
    > SWAP reed1 5-8 flute
    OK
    > WRITE reed1 5 flute G5:1/1
    OK
    > SUBSCRIBE reed1
    OK 4
    1 play clarinet D 4/4 120 D4:1/2 F#4:1/2
    2-4 rest 3 clarinet D 4/4 120
    5 play flute C 4/4 120 G5:1/1
    6-8 rest 3 flute C 4/4 120
    > CUT 3-4
    OK
    CHANGE reed1 4
    - 2-4 rest 3 clarinet D 4/4 120
    + 2 rest 1 clarinet D 4/4 120
    + 3-4 cut
    + 5 warn swap clarinet to flute has 2000ms needs 4000ms
    > INSERT 2 1
    OK 2A
    CHANGE reed1 2
    - 5 warn swap clarinet to flute has 2000ms needs 4000ms
    + 2A rest 1 clarinet D 4/4 120

## Requests
A request is one line of UTF-8. One that isn't UTF-8 gets `ERR bad` if its first word is a command. Send no byte order mark, since it makes the command that follows unknown. A line that's empty or only white space is ignored, and gets no reply. `bars` is one bar or a range, as in `12` or `12A-16`. [NOTES.md](NOTES.md) has the finer rules, and the time limits on a connection.

| Request | What it does |
|-|-|
| `PART name instrument` | Adds a player. A name is made of a-z, 0-9 and `_`. The instruments are in [src/instrument.stet](src/instrument.stet) |
| `APPEND count` | Adds numbered bars at the end, and replies with their labels |
| `INSERT bar count` | Adds lettered bars after a bar, or after `0` for the start, and replies with their labels. Inside a doubled passage, they're doubled too |
| `CUT bars`, `RESTORE bars` | Takes bars out, or puts them back with their notes |
| `DROP bars` | Takes the cut bars among these out for good, with their notes |
| `KEY bars key` | Sets the concert key signature, such as `Bb` or `F#m`. The notes stay |
| `TRANSPOSE bars semitones` | Moves the key and everyone's notes |
| `METER bars meter` | Sets the meter, such as `6/8` |
| `TEMPO bars tempo` | Sets the quarter notes a minute, from 10 to 600 |
| `WRITE part bar for note...` | Replaces a bar's notes, which must fill it exactly |
| `NOTE part bar for position pitch` | Changes the pitch of one note or rest, counting from 1 |
| `CLEAR part bars` | Silences a part |
| `DOUBLE part bars source octaves` | Has a part play whatever another does, this many octaves higher (`0` for unison) |
| `UNDOUBLE part bars` | Ends that, and keeps a copy of the notes |
| `SWAP part bars instrument` | Gives the player another instrument in these bars. The notes sound as they did |
| `MARK bar words...` | Puts a rehearsal mark on a bar, in place of any that was put there |
| `UNMARK bars` | Removes the marks that were put on these bars, or are shown on them |
| `REPEAT bars times` | Has a passage played 2 to 99 times in all |
| `VAMP bars` | Makes a repeat that's played once or more, until the conductor goes on |
| `UNREPEAT bars` | Removes, whole, any repeats that hold one of these bars |
| `PARTS` | Lists the parts |
| `SCORE bars` | Shows the full score at concert pitch, with its doublings |
| `SHOW part [concert]` | Shows a part as its player reads it, or at concert pitch |
| `SUBSCRIBE part [concert]` | The same, and then sends its changes. A connection can follow several parts, each in one view, so a second SUBSCRIBE to a part replaces the first |
| `UNSUBSCRIBE part` | Stops them |

**Notes** are a pitch and a fraction of a whole note: `F#4:1/4`, a rest `r:3/8`, a chord `C4+E4:1/2`, a triplet eighth `Bb3:1/12`, or tied to the next, `G4:1/1~`. Middle C is C4. `for` is `concert`, or the instrument whose written pitch you're giving. If the player doesn't have that one in this bar, the edit is refused, so a swap that you haven't seen can't change how your notes sound. A request that would make any part sound outside C-1 to G9 gets `ERR pitch`, which names the bar, and the part too if only a doubling would.

**Lengths and meters.** A length's denominator, as written, has to divide 5,765,760 (128 × 9 × 5 × 7 × 11 × 13), and the length is then kept exactly. That allows 128th notes, and runs of 3, 5, 7, 9, 11 or 13, such as `C5:1/44` and `C5:1/52`, but not `1/68` or `2/256`. A length is more than 0, and at most 32 whole notes. A meter has 1 to 32 beats, over 1, 2, 4, 8, 16 or 32. Any other length or meter gets `ERR bad`.

**A doubling** never replaces a part's own notes. If the part has one in any of the bars, cut or not, DOUBLE gets `ERR exists notes in bar BAR`, so CLEAR them first. Rests don't count, nor do notes that come through a doubling, but those that UNDOUBLE copied do.

**A repeat** holds every bar whose label sorts from its first to its last, cut or not, including those inserted later. REPEAT or VAMP with the same first and last bars replaces it. Sharing a bar in any other way gets `ERR overlap`, which names the earliest such repeat. An INSERT whose bars would fall in a repeat that's wholly cut gets `ERR overlap` too, so UNREPEAT, DROP or RESTORE that repeat first.

**A dropped bar** has no line in a part or in SCORE. A request that names it, alone or as an end of a range, gets `ERR missing`, and a range that passes over it skips it. No other bar is ever given its label. A mark that was put on it passes to the first bar that's left in its section, cut or not, and a repeat shrinks to the first and last bars that it has left. A mark or a repeat with no bars left goes.

**Bar labels** sort in playing order, by number and then by the ASCII order of the rest. Between 12A and 12B comes 12AA, between 12 and 12A comes 12.A, and after 12Z comes 12ZA.

## Replies
A reply is `OK …` or `ERR word …`, and a listing is `OK n` followed by n lines. Replies may be held back while more of a batch of requests is waiting. A part has these lines:

    BAR begin repeat TIMES
    BAR begin vamp
    BAR mark WORDS
    BAR play INSTRUMENT KEY METER TEMPO NOTE...
    BARS rest COUNT INSTRUMENT KEY METER TEMPO
    BARS cut
    BAR then back to BAR
    BAR warn chord at note POSITION...
    BAR warn range at note POSITION...
    BAR warn swap FROM to TO has TIME needs TIME
    BAR warn tie at note POSITION...

Every part has the same signs, and SCORE gives them straight after their bar's `bar` line. A counted rest ends before a bar with `begin` or `mark`, and after one with `then`, and counts its bars once.

Cuts move the signs. `begin` is shown on a repeat's first bar that isn't cut, and `then` on its last. A mark's section runs from its bar up to the next bar that a mark was put on, or to the end. The mark is shown on the section's first bar that isn't cut. A repeat or a section that's wholly cut shows nothing, but is kept for RESTORE.

`range` flags a note that's outside the instrument's range, and `chord` one with more pitches than it can sound at once, where C5+C5 counts as two. The note is kept all the same. Fingering isn't checked, so a violin's G3+A3, which are on one string, gets no warning.

`tie` flags a tied note unless the part's next note sounds every one of its pitches. That's the next note in the bar, or else the first in the next bar that isn't cut, so a tie into a rest, a silent bar or the end of the score is flagged. A tie at a repeat's end has to fit both going back and going on. Only the sound counts, whatever the spelling, view or instrument, and doubled notes count as the part's own. The tie is kept as written.

`swap` flags a change of instrument that's rushed on any pass, including on the way back. A bar gets one line for each instrument that it's rushed from, with the shortest such time. A repeat in which the player is silent gives them the time of all its passes, but a vamp gives only one.

Between replies, a subscriber is sent `CHANGE part n` and n lines. Remove those marked `-`, add those marked `+`, and sort by first bar and then by text to have what SHOW would give. A client that falls behind gets several edits as one change. So does one that sends a batch of edits, which takes about as long as it would on another connection. The changes from your own edits come before the reply to your next SHOW, SCORE, PARTS, SUBSCRIBE or UNSUBSCRIBE, even a refusal. They also arrive if you send nothing more, stop in the middle of a line, or never stop sending.

An error's word is `bad`, `missing`, `exists`, `cut`, `length`, `pitch`, `instrument`, `loop`, `overlap`, `limit`, `busy`, `unsaved`, `unsure` or `unknown`. After `unsure`, or no reply, look before you send a change again. After any other, nothing has changed. An unknown command or an overlong line also closes the connection.

## Limits
A score can have 64 parts and 5,000 bars, including cut ones but not dropped ones. A part's bar can have 128 noteheads and rests, a mark 80 bytes, and a request 4,096 bytes before its line feed. One request edits up to 500 bars, and SCORE shows up to 50. A label can have 32 letters. Each insert straight after the same bar needs a longer one (12A, 12.A, 12..A), so the 33rd is refused.

**Memory** is limited by `STET_MEMORY`, or else by the machine.
- SUBSCRIBE gets `ERR busy` if it would take the server past 60% of that.
- When memory is short, long replies and changes wait their turn, and a client that has waited 30 to 60 s is sent `ERR busy` and disconnected. If other subscribers have stalled, that can happen to a prompt one within seconds.
- A score can outgrow its memory, so that SHOW gets `ERR busy` and long edits end the connection. More memory mends that.
- The fullest part takes about 115 MB to work out, and 6 MB for each subscriber, or 15 MB if all of its notes are flagged, and more if their lengths are long fractions. A dropped bar's label is kept, in about 20 bytes.

**The data folder** needs some care.
- Long edits with no pause can take gigabytes of disk, sometimes until a restart.
- A data file that's cut short after a crash, as by a bad copy, opens with less in it.
- Scores from older versions open as they were. Keep a copy if you may go back, since an older version may refuse a folder that this one has used.

## What's proved, and what's only tested
`stet prove` checks the proofs, and `stet test --scripts` runs the tests.

The proofs begin at a request that has been read, and end just before a part's lines are put into words. They don't rule out a crash, and they trust the library that stores the score. Within those bounds, they show the following.
- **Bars keep their labels.** An edit changes only the bars that it names, adding bars gives each a label that no bar has had, and only a cut bar can be dropped.
- **A part lasts as long as the score.** No counted rest hides a note, a mark or a repeat sign. A player who follows their signs plays the conductor's bars in the conductor's order.
- **A note sounds at the pitch that it was given,** in either view, and a doubling sounds it at the doubling's octave. DOUBLE erases no note of a part's own, and no command gives a part a new one outside C-1 to G9, which is checked on every edit.
- **Cuts keep marks and repeats,** and new bars never bring back a repeat that's wholly cut. A drop changes nothing that's played, and no sign or warning.
- **The warnings are exact.** Just the notes that are out of range, the chords that are too large, the broken ties and the rushed swaps are flagged, on any pass, with each rest rounded up to a nanosecond.
- **A change holds just the lines that differ,** and a part that doesn't count as changed has every bar and sign as it was.

[src/effects.stet](src/effects.stet) states exactly what's proved of each command. The rest is only tested, and includes:
- reading requests, passing them to the proved code, and turning its results into replies
- that a valid request is accepted, that a refused one changes nothing, and which error it gets
- the table of instruments, which pitch a name stands for, and how notes and keys are spelled
- which letters, key, meter, tempo, instruments and doublings an inserted bar gets
- that CLEAR ends the doubling of a silent bar, that SWAP keeps every doubling, and that NOTE keeps a note's tie
- that subscribers are sent their changes, and when
- the limits, memory, races between clients, opening older scores, and that confirmed changes survive a crash

The tests also make random edits beside a plain model that shares no code with the server ([src/model.tests](src/model.tests)), and compare every line of every part after each.
