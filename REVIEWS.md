# Reviews

## 2027-01-08, at 9126ba6
One bug, which is about speed. No part had a wrong line, nothing panicked, and no crash lost a confirmed change.

### Bugs
**1. A batch of edits takes minutes if the connection that sends it also follows the parts.** An orchestrator's editor could well do both, since following every part is the only way to see the whole score change.
- **Input:** `APPEND 3000`, and 30 parts from `PART p0 clarinet` on, each with eight `C5:1/8` in every bar. On one connection, SUBSCRIBE to all 30. On that same connection, send 375 marks in one write (`MARK 1 M`, `MARK 9 M`, and so on), and read all that comes back as it arrives.
- **Right answer:** every reply and change within a few seconds. If the marks are sent on a second connection, all are confirmed and the subscriber has all 11,250 mark lines in 0.3 s. README.md says that a connection can follow several parts, and names no cost for editing on it.
- **What it did:** it took 120 s, with the server busy for 118 s of them, and was still right. Notes are slow too. Writing every bar of 24 parts and 2,000 bars took 114 s on a connection that followed them, 13 s when 24 other connections did, and 11 s with no subscriber.

### For the owner to decide
Each of these was seen, and may be what you want.
1. **A score can grow until nobody can read it.** With `STET_MEMORY=128M`, 64 parts and 5,000 bars, parts of eight notes a bar were accepted until the 33rd. A subscriber was then disconnected with `ERR busy`, and `SHOW p0` got the same after 30 s, even alone after a restart. After that restart, `CUT 1-500` and `CLEAR p1 501-1000` reset the connection with no reply. Should edits be refused while there's still room to show a part?
2. **Some real rhythms can't be written, and no page says so.** A run of 11 or 13 notes to the beat (`C5:1/44`, `C5:1/52`), or `C5:3/256`, gets `ERR bad request, expected a note such as F#4:1/4`. README.md allows "a fraction of a whole note". The meters 33/8 and 3/64 get `ERR bad` too. Should these be allowed, or listed as limits?
3. **A data file that's cut short after a crash opens with less in it.** After 200 confirmed `APPEND 1`s and a kill, half of state.0 was removed, as a bad copy might do. The server started with 85 bars, and logged only that it had removed 20 bytes. After a clean stop, it refuses the same damage. This is the store's way, and README.md says nothing of backups.
4. **A mark that isn't UTF-8 ends the connection, and its subscriptions.** `MARK 3 Entrée` in Latin-1 gets `ERR unknown command`, though the command is known. Should it get `ERR bad`?
5. **Half a line ends a subscription after 30 s, with no message.** One space with no Enter is enough, from a client that sends each key. NOTES.md lists the other time limits, and not this one.
6. **A second SUBSCRIBE to a part replaces the first, without saying so.** After `SUBSCRIBE b` and `SUBSCRIBE b concert`, only concert changes come, and CHANGE doesn't name its view. A client that shows both would leave the written part stale.
7. **A cut ending's mark moves to whatever is appended next.** With eight bars, `MARK 5 Chorus`, `CUT 5-8` and `APPEND 1` give `9 mark Chorus`. That follows the rule for sections, but the new bar may begin another song.
8. **DOUBLE erases a part's own notes for good,** as NOTES.md says. One with the two names the wrong way round gets `OK`, and UNDOUBLE doesn't bring the notes back.

A violin's G3+A3 gets no warning, and a clarinet's rest breaks between concert C# and Db, both as README.md says.

### What was tried
All of it was on the built server, over sockets.
- **The music:** 108,000 random edits of every kind, beside a new model with exact fractions and every pass written out. After each, both views of three parts, SCORE's notes and doublings, a subscriber's copies and the word of any refusal agreed, through 360 kills and restarts. It compared pitches and keys by sound, and spellings were only sampled by hand.
- **Edges:** drops beside inserts, marks and repeats, dropping every bar, huge numbers, malformed notes and keys, marks that look like replies or hold odd Unicode, CR LF, an HTTP request, a half-sent DROP, and a client that closes its sending side.
- **Races:** eight clients adding, marking, cutting and dropping bars through 12 kills and stops. None of 67,234 labels was given twice, and no confirmed drop came back. One cut reached 500 subscribers of a 5,000-bar part in 1.4 s.
- **Size:** with 500 of the fullest bars in each of 64 parts, an edit of them all took up to 1.4 s, and a restart 2.6 s. With 5,000 such bars, doubled by 63 parts, one mark took 10 s to reach a connection that followed them all. All 64 parts with 5,000 such bars of their own wasn't tried.
- **Saved data:** a second server on the folder, a link to it, replacing it while in use, a write that fails, a file that's emptied, removed, cut short or has a bit flipped, and a score that the first version saved.

## 2027-01-08, a second look, at 6333a20
No new bug. The code is as it was for the review above, so its bug and its questions still stand, and weren't tried again.

### For the owner to decide
Each of these was seen. The first two are the server library's way, and the others may be what you want.
1. **When memory is short, a few stalled subscribers can get a prompt one disconnected.** With `STET_MEMORY=128M`, 33 clients followed a part of 1,000 bars with 128 notes each, and five stopped reading. After `TEMPO 1-500 90`, up to four of the other 28 got `ERR busy` in place of the change, within 2 to 7 s. README.md says that changes wait their turn for 30 to 60 s. When all 33 read, all had the change in about 2 s.
2. **Long edits with no pause can take gigabytes of disk, and no page says so.** A score of 30 parts and 3,000 bars, with eight notes in each, is 10 MB. After 600 TEMPO edits of 500 bars, sent in 32 s, its folder was 2 GB, and a restart took 16 s. With 64 parts and the fullest bars, a score of about 150 MB took 6 GB, and still did after 18 idle minutes. A restart gave that room back, in 44 s.
3. **A new bar can fall into a repeat that nobody can see.** With eight bars, send `INSERT 4 1`, `REPEAT 4A-6 4` and `CUT 4A-6`, and no sign is shown. `INSERT 4 1` then makes 4B, which is played four times. That follows the rule for repeats, but the orchestrator had cut the whole passage.
4. **A bar that replaces a repeat's cut first bar lands outside the repeat.** After `MARK 3 Verse`, `REPEAT 3-6 2` and `CUT 3`, `INSERT 3 1` gets `ERR cut`, and `INSERT 2 1` makes a bar that's before the mark and outside the repeat. Sending the INSERT first, and then the CUT, avoids this.
5. **A cut bar's notes can stop an edit, or be lost to one, while no view shows them.** With a whole note for b in a cut bar 3, `METER 1-8 3/4` gets `ERR length … in bar 3`, and `SCORE 3` gives only `3 cut`. `DOUBLE b 1-8 a 0` erases that note, so RESTORE doesn't bring it back. NOTES.md does say that a range includes its cut bars.
6. **A spelling doesn't always come back.** The sound is always right.
   - In concert B, `WRITE b 1 clarinet A#4:1/1` reads back as `Bb4` in the clarinet's own part. Other sharps do the same in the sharpest keys.
   - In F#, `TRANSPOSE 3-6 -1` and then `TRANSPOSE 3-6 1` leave those bars in Gb. So trying a key and going back adds two changes of key, and breaks the rests there.
7. **A pit's drums, keyboard and singers have no instrument.** `drums`, `percussion`, `keyboard`, `synth` and `voice` get `ERR bad`. Giving them another instrument means taking its range and chord warnings.
8. **A file of requests that begins with a byte order mark,** as some editors save it, gets `ERR unknown command`, and none of it runs.

The other gaps that README.md and NOTES.md name were as they say, where tried: CLEAR, SWAP and INSERT beside doublings, the tie on a changed note, which repeat `ERR overlap` names, UNMARK showing an earlier mark, and the 33rd and 833rd inserts at one place.

### What was tried
All of it was on the built server, over sockets.
- **Spelling:** all 35 spellings in all 30 keys, shown for each of the 33 instruments and transposed by up to four octaves each way, beside the rule in NOTES.md. Each was also written for each instrument and read back.
- **The largest score:** all 64 parts with 5,000 of the fullest bars of their own. It took 2.8 GB of memory, an edit of 500 bars up to 1.6 s, and a restart up to 30 s. The part that was compared was the same after a kill and after a stop.
- **Subscribers in a race:** six editors sent 72,000 requests while eight clients subscribed, changed views, unsubscribed and fell behind, and the server was paused for a second. Every change applied cleanly, and every copy ended as SHOW gave it.
- **Older scores:** 18 random scores, saved by builds from before tie warnings, before DROP and before bar numbers passed 65,535, and then killed or stopped. All opened unchanged, and took more edits and restarts. A doubling that was already above G9 behaved as NOTES.md says. The two older builds refuse a newer score, and leave it whole.
- **Saving:** writes that fail and then work again, with no restart, and 60 copies of a folder in use, which all opened.
- **Connections:** 120,000 garbled requests, with no panic. Lines of 4,096 and 4,097 bytes, a request split around changes, 200,000 requests sent before any reply was read, and more clients than there's room for. On the real clock, an idle connection closed at 30 minutes, and a subscriber and one that had sent a blank line stayed.
