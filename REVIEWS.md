# Reviews

## 2027-01-08, at 9126ba6
One bug, which is about speed. No part had a wrong line, nothing panicked, and no crash lost a confirmed change.

### Bugs
**1. A batch of edits takes minutes if the connection that sends it also follows the parts.** An orchestrator's editor could well do both, since following every part is the only way to see the whole score change.
- **Input:** `APPEND 3000`, and 30 parts from `PART p0 clarinet` on, each with eight `C5:1/8` in every bar. On one connection, SUBSCRIBE to all 30. On that same connection, send 375 marks in one write (`MARK 1 M`, `MARK 9 M`, and so on), and read all that comes back as it arrives.
- **Right answer:** every reply and change within a few seconds. If the marks are sent on a second connection, all are confirmed and the subscriber has all 11,250 mark lines in 0.3 s. README.md says that a connection can follow several parts, and names no cost for editing on it.
- **What it did:** it took 120 s, with the server busy for 118 s of them, and was still right. Notes are slow too. Writing every bar of 24 parts and 2,000 bars took 114 s on a connection that followed them, 13 s when 24 other connections did, and 11 s with no subscriber.

### For the owner to decide
Each of these was seen, and may be what you want.
1. **A score can grow until nobody can read it.** With `STET_MEMORY=128M`, 64 parts and 5,000 bars, parts of eight notes a bar were accepted until the 33rd. A subscriber was then disconnected with `ERR busy`, and `SHOW p0` got the same after 30 s, even alone after a restart. After that restart, `CUT 1-500` and `CLEAR p1 501-1000` reset the connection with no reply. Should edits be refused while there's still room to show a part?
2. **Some real rhythms can't be written, and no page says so.** A run of 11 or 13 notes to the beat (`C5:1/44`, `C5:1/52`), or `C5:3/256`, gets `ERR bad request, expected a note such as F#4:1/4`. README.md allows "a fraction of a whole note". The meters 33/8 and 3/64 get `ERR bad` too. Should these be allowed, or listed as limits?
3. **A data file that's cut short after a crash opens with less in it.** After 200 confirmed `APPEND 1`s and a kill, half of state.0 was removed, as a bad copy might do. The server started with 85 bars, and logged only that it had removed 20 bytes. After a clean stop, it refuses the same damage. This is the store's way, and README.md says nothing of backups.
4. **A mark that isn't UTF-8 ends the connection, and its subscriptions.** `MARK 3 Entrée` in Latin-1 gets `ERR unknown command`, though the command is known. Should it get `ERR bad`?
5. **Half a line ends a subscription after 30 s, with no message.** One space with no Enter is enough, from a client that sends each key. NOTES.md lists the other time limits, and not this one.
6. **A second SUBSCRIBE to a part replaces the first, without saying so.** After `SUBSCRIBE b` and `SUBSCRIBE b concert`, only concert changes come, and CHANGE doesn't name its view. A client that shows both would leave the written part stale.
7. **A cut ending's mark moves to whatever is appended next.** With eight bars, `MARK 5 Chorus`, `CUT 5-8` and `APPEND 1` give `9 mark Chorus`. That follows the rule for sections, but the new bar may begin another song.
8. **DOUBLE erases a part's own notes for good,** as NOTES.md says. One with the two names the wrong way round gets `OK`, and UNDOUBLE doesn't bring the notes back.

A violin's G3+A3 gets no warning, and a clarinet's rest breaks between concert C# and Db, both as README.md says.

### What was tried
All of it was on the built server, over sockets.
- **The music:** 108,000 random edits of every kind, beside a new model with exact fractions and every pass written out. After each, both views of three parts, SCORE's notes and doublings, a subscriber's copies and the word of any refusal agreed, through 360 kills and restarts. It compared pitches and keys by sound, and spellings were only sampled by hand.
- **Edges:** drops beside inserts, marks and repeats, dropping every bar, huge numbers, malformed notes and keys, marks that look like replies or hold odd Unicode, CR LF, an HTTP request, a half-sent DROP, and a client that closes its sending side.
- **Races:** eight clients adding, marking, cutting and dropping bars through 12 kills and stops. None of 67,234 labels was given twice, and no confirmed drop came back. One cut reached 500 subscribers of a 5,000-bar part in 1.4 s.
- **Size:** with 500 of the fullest bars in each of 64 parts, an edit of them all took up to 1.4 s, and a restart 2.6 s. With 5,000 such bars, doubled by 63 parts, one mark took 10 s to reach a connection that followed them all. All 64 parts with 5,000 such bars of their own wasn't tried.
- **Saved data:** a second server on the folder, a link to it, replacing it while in use, a write that fails, a file that's emptied, removed, cut short or has a bit flipped, and a score that the first version saved.
