# Reviews

## 2027-01-09, of commit b899609

I ran the built relay with TCP clients, in real time. I tried hints, prompts, drills and overdue cues together with going back and with doubt; scripts and typed lines in other alphabets, with emoji, invisible marks and bad bytes; tokens, a stranger and second connections; three clients that each sent 5,000 random lines at once; and the largest scripts. I also tried a kill and restart, a second relay on the same data, data files that were cut short, and data behind a link. Everyone heard the same order, no learned pace was lost, and nothing panicked. I didn't try a full disk or a connection that dies silently.

### Bugs, worst first

The script is examples/flood.txt unless another is given, and no paces have been learned.

**1. An overdue cue drops out of the report if someone types an earlier line during the wait.**
- Input, going back: Ana is alone. She types `/start`, and lines 2 and 4 on their cues. After `FOR 5` she's silent for 48 seconds. She takes a run-up, typing lines 2 and 4 again, and after `AGAIN 5` she types line 6 and `/stop`.
- Input, a moment's doubt: all three are here. After `/start 4`, each says line 4, and Cy says line 5. Ana is silent for 48 seconds. Ben types "and still the water rises" again, which gives `UNSURE 6 or 8`. Ana types line 6, which gives `SAID 6` and `PLACE 7`, and then `/stop`.
- Right: `MISSED 6 Ana late`, as she gets if nobody types in between. Line 6 is overdue after 44.5 seconds, so it already was when the other line came. Rule 10 in NOTES.md says that such a cue is in the report "whether I finally say it or we stop there". NOTES.md excuses a `/goto` and time spent in doubt, and her 48 seconds were neither.
- Seen: neither report has a missed cue. Nor is there one if she stops just after typing line 2 again.

**2. A prompted line sets the pace if the pass comes back to it.**
- Input: Ana is alone, and types `/start 10`, `/prompt`, `/goto 10`, and at once the line.
- Right: `LIKELY 0:22`, as without the `/goto`. NOTES.md says that nothing is learned from a line that was prompted. Even a hint stops that for the rest of the pass.
- Seen: `MISSED 10 Ana prompted`, and yet `LIKELY 0:14`. Going back by typing does it too: she had line 6 prompted, typed lines 2 and 4 again, and took 21 seconds over line 6. In Ben's next pass, without her, `FOR 6` took 21 seconds to come, where the default is 2.9.
- Also: if she waits 46 seconds after that `/goto 10`, the report has `MISSED 10 Ana late` in place of `prompted`. NOTES.md says that someone who was prompted isn't overdue.

**3. An invisible mark beside a name makes a second performer, so the relay speaks a connected performer's line.**
- Input: the script `Ana: We rise`, `Ben: We fall`, `Ana: Good night`, with U+FEFF before the third line, as when two files that were saved with a byte order mark are joined. Ana joins, and types `/start 3`. A direction mark (U+200E or U+200F), which comes with text pasted from chats or in Hebrew, does the same.
- Right: the relay waits for Ana (SPEC.md, and rule 1), or else refuses the script and names the line.
- Seen: what reads as `HERE Ana` and `ABSENT Ben Ana`, and then `FOR 3 Ana: Good night`.
- Likewise, `Işık` and its capitals `IŞIK` are two performers, though README.md says that a name may be in any case.

**4. An emoji such as ❤️ counts as a word, so a line that's said right gets a note and spoils a drill.**
- Input: the script `Ana: Good night ❤️`, whose heart is the usual U+2764 U+FE0F. Ana types `/drill 1 1` and "good night".
- Right: no note, and `CLEAN 1 of 1`, as with 🌊 in the heart's place. By NOTES.md, a mark only ends a word, and by rule 11 a right line has no note.
- Seen: `WORDS 1 Ana: good night []` and `CLEAN 0 of 1`. Typing "I ❤ you" for `I ❤️ you` gets a note too, and so does adding ❤️ to a right line. A line that's only ❤️ isn't recognized from ❤.

**5. A very long report can disconnect everyone, though they're all reading.**
- Input: 32 performers are here, and share all of 500 different lines. One types `/start`, line 499 and `/stop`, and another types "oops" at the same moment as the `/stop`.
- Right: all get the report, which is about 350 KB, and then the "oops". The limit of 256 KB is for a client that falls behind, and these read everything as soon as it was sent.
- Seen: 31 of them get the report and then `BYE you fell too far behind`, in five tries out of five. With 300 lines nobody does, so it takes a script far larger than a slam poem.

### For the owner to decide

Each of these is as README.md or NOTES.md describes it, and I saw each one.
- **Hints can give every word of a line.** For `Ana: Qui es-tu ?`, the second hint is "Qui es-tu", since the question mark counts as the last word. The drill's round is still clean. Yet a line of one word has no hint, and nor has any line of Chinese without spaces. This bears on both open questions in NOTES.md.
- **A drill can be done with the wrong words.** "we will now go" for "We will not go" is clean, as a typo. So is a round whose first try was so wrong that it was taken for chatter.
- **Leaving wipes an overdue cue.** Ben is silent for 45 seconds on his line and quits, and the report has no missed cue.
- **A misspelled speaker is a new performer.** `Ana&Ben: …` and `Both: …` are accepted, and the relay speaks them while Ana and Ben are here. Only the `ABSENT` list shows it.
- **Without `TOKENS`, a stranger can take a part,** and its performer is disconnected.

The owner has already settled these, and they're as described: a jump to a verse that reads like the expected line goes unnoticed, the report may name the wrong verse after a jump out of doubt, and each of two `/skip`s skips a line. On the largest script, one typed line held the relay up for 7 seconds, and with ligatures I stopped waiting after 70.
