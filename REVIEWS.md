# Reviews

## 2027-01-09, of commit b899609

I ran the built relay with TCP clients, in real time. I tried hints, prompts, drills and overdue cues together with going back and with doubt; scripts and typed lines in other alphabets, with emoji, invisible marks and bad bytes; tokens, a stranger and second connections; three clients that each sent 5,000 random lines at once; and the largest scripts. I also tried a kill and restart, a second relay on the same data, data files that were cut short, and data behind a link. Everyone heard the same order, no learned pace was lost, and nothing panicked. I didn't try a full disk or a connection that dies silently.

### Bugs, worst first

The script is examples/flood.txt unless another is given, and no paces have been learned.

**1. An overdue cue drops out of the report if someone types an earlier line during the wait.**
- Input, going back: Ana is alone. She types `/start`, and lines 2 and 4 on their cues. After `FOR 5` she's silent for 48 seconds. She takes a run-up, typing lines 2 and 4 again, and after `AGAIN 5` she types line 6 and `/stop`.
- Input, a moment's doubt: all three are here. After `/start 4`, each says line 4, and Cy says line 5. Ana is silent for 48 seconds. Ben types "and still the water rises" again, which gives `UNSURE 6 or 8`. Ana types line 6, which gives `SAID 6` and `PLACE 7`, and then `/stop`.
- Right: `MISSED 6 Ana late`, as she gets if nobody types in between. Line 6 is overdue after 44.5 seconds, so it already was when the other line came. Rule 10 in NOTES.md says that such a cue is in the report "whether I finally say it or we stop there". NOTES.md excuses a `/goto` and time spent in doubt, and her 48 seconds were neither.
- Seen: neither report has a missed cue. Nor is there one if she stops just after typing line 2 again.

**2. A prompted line sets the pace if the pass comes back to it.**
- Input: Ana is alone, and types `/start 10`, `/prompt`, `/goto 10`, and at once the line.
- Right: `LIKELY 0:22`, as without the `/goto`. NOTES.md says that nothing is learned from a line that was prompted. Even a hint stops that for the rest of the pass.
- Seen: `MISSED 10 Ana prompted`, and yet `LIKELY 0:14`. Going back by typing does it too: she had line 6 prompted, typed lines 2 and 4 again, and took 21 seconds over line 6. In Ben's next pass, without her, `FOR 6` took 21 seconds to come, where the default is 2.9.
- Also: if she waits 46 seconds after that `/goto 10`, the report has `MISSED 10 Ana late` in place of `prompted`. NOTES.md says that someone who was prompted isn't overdue.

**3. An invisible mark beside a name makes a second performer, so the relay speaks a connected performer's line.**
- Input: the script `Ana: We rise`, `Ben: We fall`, `Ana: Good night`, with U+FEFF before the third line, as when two files that were saved with a byte order mark are joined. Ana joins, and types `/start 3`. A direction mark (U+200E or U+200F), which comes with text pasted from chats or in Hebrew, does the same.
- Right: the relay waits for Ana (SPEC.md, and rule 1), or else refuses the script and names the line.
- Seen: what reads as `HERE Ana` and `ABSENT Ben Ana`, and then `FOR 3 Ana: Good night`.
- Likewise, `Işık` and its capitals `IŞIK` are two performers, though README.md says that a name may be in any case.

**4. An emoji such as ❤️ counts as a word, so a line that's said right gets a note and spoils a drill.**
- Input: the script `Ana: Good night ❤️`, whose heart is the usual U+2764 U+FE0F. Ana types `/drill 1 1` and "good night".
- Right: no note, and `CLEAN 1 of 1`, as with 🌊 in the heart's place. By NOTES.md, a mark only ends a word, and by rule 11 a right line has no note.
- Seen: `WORDS 1 Ana: good night []` and `CLEAN 0 of 1`. Typing "I ❤ you" for `I ❤️ you` gets a note too, and so does adding ❤️ to a right line. A line that's only ❤️ isn't recognized from ❤.

**5. A very long report can disconnect everyone, though they're all reading.**
- Input: 32 performers are here, and share all of 500 different lines. One types `/start`, line 499 and `/stop`, and another types "oops" at the same moment as the `/stop`.
- Right: all get the report, which is about 350 KB, and then the "oops". The limit of 256 KB is for a client that falls behind, and these read everything as soon as it was sent.
- Seen: 31 of them get the report and then `BYE you fell too far behind`, in five tries out of five. With 300 lines nobody does, so it takes a script far larger than a slam poem.

### For the owner to decide

Each of these is as README.md or NOTES.md describes it, and I saw each one.
- **Hints can give every word of a line.** For `Ana: Qui es-tu ?`, the second hint is "Qui es-tu", since the question mark counts as the last word. The drill's round is still clean. Yet a line of one word has no hint, and nor has any line of Chinese without spaces. This bears on both open questions in NOTES.md.
- **A drill can be done with the wrong words.** "we will now go" for "We will not go" is clean, as a typo. So is a round whose first try was so wrong that it was taken for chatter.
- **Leaving wipes an overdue cue.** Ben is silent for 45 seconds on his line and quits, and the report has no missed cue.
- **A misspelled speaker is a new performer.** `Ana&Ben: …` and `Both: …` are accepted, and the relay speaks them while Ana and Ben are here. Only the `ABSENT` list shows it.
- **Without `TOKENS`, a stranger can take a part,** and its performer is disconnected.

The owner has already settled these, and they're as described: a jump to a verse that reads like the expected line goes unnoticed, the report may name the wrong verse after a jump out of doubt, and each of two `/skip`s skips a line. On the largest script, one typed line held the relay up for 7 seconds, and with ligatures I stopped waiting after 70.

## 2027-01-09, a second review, of commit 16d5837

The code is as it was in the review above, so its five bugs still stand. I ran the built relay over TCP, and looked where that review didn't: a connection that dies silently, scripts that are edited between rehearsals, lines that come round a second time, and runs of shared lines. I found four more bugs.

These showed nothing wrong: writes that fail and then work again (by a limit on file size, not a full disk), a data folder that's removed or a script that's replaced while in use, odd values of `TOKENS`, odd numbers in commands, a client that sends a key at a time, a flood of long lines, more strangers than the relay has room for, 12,000 reconnections and 45,000 passes. Nor did 8,000 passes on random poems of refrains, each thrown into disorder and then said right from the top.

### Bugs, worst first

The script is examples/flood.txt unless another is given, and no paces have been learned.

**6. Editing one performer's line loses another's learned pace.**
- Input: the script below. Ben types `/start 2`, takes 10 seconds over line 2 and 2 seconds over line 3, and stops. Change line 1 to `Ana: We fall`, or comment it out, and restart the relay on the same data. Cy, alone, types `/start 2`.

      Ana: We rise
      Ben: We rise
      Ben: Our cradles knocked against the ceiling
      Cy: Good night

- Right: `FOR 2` after 10 seconds, as before the edit. Ben's line hasn't changed, it's the only one of his with those words, and README.md says that paces "carry over when you edit the script".
- Seen: `FOR 2` after 3.2 seconds, as if he'd never been timed on it, and `LIKELY 0:07` for `0:14`, with no warning. It also happens the other way, when line 1 is changed from `We fall` to `We rise`. Changing `We fall` to `We sing` keeps his pace.

**7. A performer whose network drops during a pass isn't spoken for until a quarter of an hour later.**
- Input: Ana and Ben are here. Ben's connection dies silently, as when a laptop loses its Wi-Fi. Ana types `/start 3`. To do that on one machine, attach a filter that drops every packet to Ben's own socket (`SO_ATTACH_FILTER`, with the one instruction `ret #0`).
- Right: `LEFT Ben` and then his line within "a few minutes", as NOTES.md says. If nobody types anything after he drops, it does take only 192 seconds.
- Seen: `LEFT Ben` and `FOR 3` after 940 seconds, on Linux with its default settings. In a rehearsal something is nearly always being sent, so this is the usual case.

**8. On a line's second time round, an overdue cue drops out of the report if the others go on.**
- Input: all three are here. After `/start 5`, Cy says line 5, and Ana types `/goto 5`. Cy is silent for 48 seconds. Ana gives up and says line 6, Cy finally says line 5, and Ana types `/stop`.
- Right: `MISSED 5 Cy late`. The line was overdue after 43.5 seconds, and rule 10 says that such a cue is in the report "whether I finally say it or we stop there". NOTES.md only says that a share which was heard once isn't `skipped`. Cy does get `late` if it's the first time round, or if Ana doesn't go on.
- Seen: no missed cue. It's the same if Ana types `/skip` in place of line 6. Unlike in bug 1, nobody goes back or causes doubt during the wait.

**9. A round is clean though a quick typist went back in it.**
- Input: the script below, with both here, and `/drill 1 3`. Ana says lines 1 and 2, and then 1 and 2 again. Ben says 1 and 2, and both say 3.

      Ana+Ben: We hold the line
      Ana+Ben: Nobody moves tonight
      Ana+Ben: Morning comes anyway

- Right: `CLEAN 0 of 1`. By NOTES.md, to say a line from before one's own latest is to go back, and that spoils a round "even if that leaves the same line due". It's also the answer if Ben says line 1 before she goes back to it.
- Seen: `CLEAN 1 of 1` and `DRILL done`. So it is if she says all three lines and then starts again.

### More inputs for bugs 3 and 4
- As in bug 3, the relay speaks a connected performer's words if a line break in the script is U+2028, which some editors save for Shift+Return. With that between `Ana: We rise` and `Ben: We fall`, and Ben here, `FOR 1 Ana` has both lines.
- As in bug 4, "Good night." gets `WORDS … good night []` and spoils a round if the script has a zero-width space (U+200B) after the period. Leaving out a joined emoji such as 👩‍👩‍👧 (with U+200D) gets a note too.

### For the owner to decide

Each of these is as NOTES.md describes it, and I saw each one.
- **One performer's wrong jump is blamed on another.** All are here, and just after `/start 5` Ben says line 9 by mistake. Cy says line 5 at once, and the report has only `MISSED 5 Cy late`.
- **Someone who arrives late can miss a line for free.** The relay supplies Cy's line 5, Cy joins, and they `/goto 5`. Cy is silent for 48 seconds and is skipped, and the report has no missed cue.
- **One long pause can set the pace of a whole part.** Ben was only ever timed on "No", which took 15 seconds. Without him, "Our cradles knocked against the ceiling" took 55 seconds to come, which would be overdue if he'd taken that long himself.
- **One typo makes spacing count.** For "good-bye my old true friend", "goodbye my old true friend" has no note, but with "freind" it gets `[] [goodbye] my old true freind`, which marks a word that was right.
