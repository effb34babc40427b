# Notes

## Rules that must always hold
Tests cite these by number.

1. While I'm connected, the relay never speaks my line, unless someone asks it to prompt.
2. Every line that the relay speaks is exactly as scripted.
3. The relay never speaks the same line twice in one pass.
4. While a refrain leaves the place uncertain, the relay says nothing of the poem, until a line settles it.
5. When the place is certain and everyone on the next line is absent, that line comes, at their pace.
6. The relay doesn't go on from a shared line by itself until each of us who's connected has said it.
7. What I type reaches everyone who's connected, in the same order for all.
8. If I type one of my lines to the letter, the relay is never sure that I said a different one just because a typo would explain it.
9. If we all say our lines right and in turn, the relay never stops in doubt, however alike they are, and nobody gets a note.
10. A cue that was overdue is in the report once, unless a `/goto` or my leaving excused it while it was still due. It's no longer due once the place has left it or fallen into doubt, even if it comes back.
11. A note shows only words that I typed.
12. A round is never clean unless each of us who was there said all our lines in it, without a prompt, a hint or a slip.
13. In a drill, the relay never speaks a line outside the passage.
14. A hint comes only when someone asks. It's always the opening of the line that's due, letter for letter, and never all of its words.
15. A hint never moves the place, or counts as my saying the line.
16. A mark that I can't see never changes whose line it is, or whether I said it right.

## Other rules
These are the ones that neither SPEC.md nor README.md gives. README.md also lists the four cases where the relay is known to break a rule.

**The script**
- A line with an ASCII control character below the space is refused, unless that's a tab. `All` means those who are named somewhere, so nobody can be only in `All` lines.
- Names are shown without their invisible marks, which don't count toward a name's 64 bytes. Nor do those marks keep a line from being blank or a comment. A line whose words are only such marks is accepted, and is said by typing only such marks.

**What the relay speaks**
- "Once per pass" means at most once, so a line that the performers jump over isn't supplied afterward. A prompt counts as that once. A hint doesn't, so a hinted line is still supplied in words if its performer leaves, and one that was prompted or supplied can still have hints, from its first word.
- In a hint, a mark that stands alone, such as a dash or an invisible mark, is a word, and a no-break space doesn't end one. An invisible mark is never the letter that a hint has to leave, though Unicode classes a few as letters.

**Recognizing a line**
- Case, accents and punctuation are ignored, and so are spaces if every letter is right. Otherwise any visible mark but an apostrophe ends a word, so "good-bye" is two.
- A word of three letters or more may have a typo, and a long one may have one for every four letters.
- Typed words are a scripted line if the words that the two share, in order, are at least three fifths of all their words. Each wrong, missing or extra word is a slip, so a word that's out of its order is two.
- Only a performer's own lines move the pass on, or settle its place.

**Finding the place**
- A line that's due is taken as that line, unless another of the speaker's fits with fewer slips. Then the place is uncertain between them.
- Words that have just the letters of one of the speaker's lines may also fit a more expected one by a typo, as "we love" fits "We live". Then the place is uncertain between them, as if that typo were a slip. This only adds places: a typo isn't a slip, and never rules a verse out.
- Apart from that, words that fit the speaker's next line, or one that has just gone by, are taken for it though they're a refrain. So after a jump to a verse that reads just like it, the relay is in the wrong place until a later line shows it.
- A performer's next line is taken as that line even if it cuts into lines that the relay was about to supply. Those are dropped.
- A line from the last three that arrives late, or is typed again, doesn't move the place back. But a refrain makes the place uncertain if it could as well be the speaker's next line and that's at most three lines on, or if they repeat it after the poem has gone on. To say a line from before one's own latest, or from before one that was never heard, is to go back.
- Any other line of the speaker's moves the place there. If they have it more than once, the place is uncertain among all of those, however near one is.
- Anyone may quote someone else's line, from anywhere in the poem. So words that fit one better than they fit a jump aren't a jump, and if they fit both as well, the place is uncertain between staying and jumping. It's also uncertain if they fit it better than the speaker's next line, unless that's surely due.
- While the place is uncertain, a line that's due at some of the places keeps just those where it fits with the fewest slips, unless someone else's line fits better still.
- In a run of lines that the same voices share, a quick typist may be ahead, and the relay still waits for the others, even if that typist goes back a line. But if someone goes on to a different line, the relay follows, and those who were left behind have missed their cue.
- If a typed line could be either of two, and both leave the same shared line due, the relay waits for that performer's share unless they've said it either way. So after `SAID ?` they may have to say it again.
- Each `/skip` skips whatever is due when it arrives, so two at once skip two lines.
- A pass stands still while nobody is connected, and goes on when someone returns. `TOOK` includes that time. The pause between a drill's rounds runs on.

**Pace**
- A line's time runs from its cue, which is the end of the line before or the start of the pass, until it has arrived. So paces and running times are those of typing.
- A performer's pace for a line is the median of their last five times for it, and a new time counts at once. For a line that they've never been timed on, it's scaled from their other lines, and with none it's a tenth of a second a letter. A shared line takes as long as its slowest voice.
- Nothing is learned from a line that was prompted, out of turn, overdue or stopped on, or whose performer wasn't connected from its cue on. A hint stops it for the rest of the pass, even on going back, but a share that was said before the hint still counts.
- Adding or removing an invisible mark in a line's words may count as editing it, and lose its pace.
- If a performer drops out when their line is already past its time, it's supplied at once.

**Missed cues and notes**
- Only a connected performer can miss a cue. One who wasn't connected from the cue on, or who was prompted, isn't overdue, and nobody is while the place is uncertain.
- An overdue share is `late` if it's then said or the pass is stopped on it, even if it was `early` on an earlier time round. If the pass leaves it any other way, it's `late` only if it isn't listed for another reason. So if it comes in words that could also be another verse, it's `late`, unless the place is settled so that it was `skipped`.
- Going back takes back the `skipped` cues from there on, since those lines are to come again. A share that was heard once in the pass, even from the relay, isn't `skipped` the second time.
- If a pass is stopped while the place is uncertain, or a line or a `/goto` brings several of the places together, the report has only the missed cues and notes that it would have whichever place was right, and the cues that had been overdue. A `/goto` to one of the places says that it was the right one.

**Drills**
- The place after a passage's last line is `end`.
- Going back by typing a line spoils a round even if it leaves the same line due. So does a `/goto` to the line that's already due, and taking one's part on a second connection.
- Chatter doesn't spoil a round, and nor does a command that's refused, or coming or going in the pause before it.

**Connections**
- What's typed is passed on with its control characters turned into spaces. Marks that change the text's direction are passed on too, but they count as spaces in a command, and a line of nothing else is blank.
- A line with a space before its `/` is said to everyone, which is how to type a scripted line that begins with one. But `/join` never is, even after invisible marks, since it may hold a token.
- A performer whose connection dies silently has left within two minutes, whether or not anything is being sent to them. It takes about 30 to 95 seconds, and the others can use `/prompt` and `/skip` meanwhile. An outage of ten seconds disconnects nobody, and nor does listening in silence.
- A client that falls more than 256 KB behind is disconnected, and its part is then supplied. So is one that has stopped reading, 45 seconds after its own system's buffer has filled, which takes about 100 KB.
- A connection is closed without a `BYE` if it sends nothing in its first minute, or leaves part of a line unfinished for five.
