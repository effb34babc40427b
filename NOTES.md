# Notes

## Open questions
1. If the place falls into doubt after a cue became overdue, does a `/goto` or leaving during that doubt excuse it? It doesn't today, even if its line is one of the places, since a line is only taken to be "still due" while the place has stayed certain.

## Rules that must always hold
1. While I'm connected, the relay never speaks my line, unless someone asks it to prompt.
2. Every line that the relay speaks is exactly as scripted.
3. The relay never speaks the same line twice in one pass.
4. While a refrain leaves the place uncertain, the relay says nothing of the poem, until a line settles it.
5. When the place is certain and everyone on the next line is absent, that line comes, at their pace.
6. The relay doesn't go on from a shared line by itself until each of us who's connected has said it.
7. What I type reaches everyone who's connected, in the same order for all.
8. If I type one of my lines to the letter, the relay is never sure that I said a different one just because a typo would explain it.
9. If we all say our lines right and in turn, the relay never stops in doubt, however alike they are.
10. A cue that was overdue is in the report, unless `/goto` or leaving excused it.
11. A note shows only words that I typed, and there are none if we all say our lines right and in turn.
12. A round is never clean unless each of us who was there said all our lines in it, unprompted and without a slip.
13. In a drill, the relay never speaks a line outside the passage.
14. A hint is always the opening of the line that's due, letter for letter, and comes only when someone asks.
15. A hint never moves the place, or counts as my saying the line.
16. A mark that I can't see never changes whose line it is, or whether I said it right.
17. Hints never give all of a line's words, and a round that had one is never clean.

## Other rules
**The script**
- A line with an ASCII control character below the space is refused, unless that's a tab. `All` means those who are named somewhere, so nobody can be only in `All` lines.
- Names are shown without their invisible marks, which don't count toward a name's 64 bytes. Nor do those marks keep a line from being blank or a comment.
- A line whose words are only invisible marks is accepted, and is said by typing only such marks.
- The limits on a script allow a megabyte, though at that size one long typed line holds everyone up for seconds (README.md).

**What the relay speaks**
- An absent voice's half of a shared line is counted in without words, once those who are connected have said it.
- "Once per pass" means at most once, so a line that the performers jump over isn't supplied afterward. It holds on going back: a line that the relay has already given, even as a prompt, is marked by its number, without its words.
- Anyone who has joined may ask for a prompt.

**Hints**
- A hint isn't the relay speaking the line, so the line is still supplied in words if its performer leaves. A line that was already prompted or supplied can have hints too, from its first word.
- Each verse of a refrain has its own hints, and so does each round of a drill.
- A mark that stands alone, such as a dash, is a word, and so is an invisible one. A no-break space doesn't end a word. An invisible mark is never the letter that a hint has to leave, though Unicode classes a few as letters.
- A hint gives no more time, so a cue that's overdue is `late` all the same.

**Recognizing a line**
- Case, accents, punctuation and invisible marks are ignored, and so are spaces if every letter is right. Otherwise any visible mark but an apostrophe ends a word, so "good-bye" is two.
- A word of three letters or more may have a typo, and a long one may have one for every four letters.
- Typed words are a scripted line if the words that the two share, in order, are at least three fifths of all their words. Each wrong, missing or extra word is a slip, so a word that's out of its order is two.
- Only a performer's own lines move the pass on, or settle its place. Anything else is passed on as it is, with control characters turned into spaces. Invisible marks are passed on, even those that change the text's direction, but a line of nothing but direction marks is blank.

**Finding the place**
- A line that's due is taken as that line, unless another of the speaker's fits with fewer slips. Then the place is uncertain between them.
- Words that have just the letters of one of the speaker's lines may also fit a more expected one by a typo, as "we love" fits "We live". Then the place is uncertain between them, as if that typo were a slip. This only adds places: a typo isn't a slip, and never rules a verse out.
- Apart from that, words that fit the speaker's next line, or one that has just gone by, are taken for it though they're a refrain. So after a jump to a verse that reads just like it, the relay is in the wrong place until a later line shows it.
- A performer's next line is taken as that line even if it cuts into lines that the relay was about to supply. Those are dropped.
- A line from the last three that arrives late, or is typed again, doesn't move the place back. But a refrain makes the place uncertain if it could as well be the speaker's next line and that's at most three lines on, or if they repeat it after the poem has gone on. To say a line from before one's own latest, or from before one that was never heard, is to go back.
- Any other line of the speaker's moves the place there. If they have it more than once, the place is uncertain among all of those, however near one is.
- Anyone may quote someone else's line, from anywhere in the poem. So words that fit one better than they fit a jump aren't a jump, and if they fit both as well, the place is uncertain between staying and jumping. It's also uncertain if they fit it better than the speaker's next line, unless that's surely due.
- While the place is uncertain, a line that's due at some of the places keeps just those where it fits with the fewest slips, unless someone else's line fits better still.
- In a run of lines that the same voices share, a quick typist may be ahead, and the relay still waits for the others, even if that typist goes back a line. But if someone goes on to a different line, the relay follows, and those who were left behind have missed their cue.
- If a typed line could be either of two, and both leave the same shared line due, the relay waits for that performer's share unless they've said it either way. So after `SAID ?` they may have to say it again.
- Each `/skip` skips whatever is due when it arrives, so two at once skip two lines.
- A pass stands still while nobody is connected, and goes on when someone returns. `TOOK` includes that time.

**Pace**
- A line's time runs from its cue, which is the end of the line before or the start of the pass, until it has arrived. So paces and running times are those of typing.
- A performer's pace for a line is the median of their last five times for it, and a new time counts at once. For a line that they've never been timed on, it's scaled from their other lines, and with none it's a tenth of a second a letter. A shared line takes as long as its slowest voice.
- Nothing is learned from a line that was prompted, out of turn or overdue, or whose performer wasn't connected from its cue on.
- Nor is anything learned from a line after a hint for it in that pass, even on going back to it. A share that was said before the hint still counts.
- Adding or removing an invisible mark in a line's words may count as editing it, and lose its pace.
- If a performer drops out when their line is already past its time, it's supplied at once.

**Missed cues**
- Only a connected performer can miss a cue. It's `skipped` if the pass went by without it, and `early` if it cut into a line that the relay was about to supply.
- It's `late` if it came after the pass had gone by, or was overdue, which is more than 30 seconds plus half a second a letter after its cue. A performer who wasn't connected from the cue on, or who was prompted, isn't overdue, and nobody is while the place is uncertain.
- A share that became overdue while the place was certain is in the report once, whatever is typed afterward. It's `late`, unless another rule here lists it for another reason. A `/goto`, or its performer's leaving, excuses it only while it's still due, and not once the place has left it, even if it has come back.
- At `/stop`, each connected performer who still owes the line that's due is `late` if it's overdue for them. No pace is learned from that, and `/goto` adds no missed cue.
- If an overdue line comes in words that could also be another verse, it's `late`, unless the place is settled so that it was `skipped`.
- Going back takes back the `skipped` cues from there on, since those lines are to come again. A share that was heard once in the pass, even from the relay, isn't `skipped` the second time.
- After a typed jump from an uncertain place, the report goes by the last place before the jump.
- If a pass is stopped while the place is uncertain, or a line or a `/goto` brings several of the places together, the report lists only the cues that were missed whichever place was right, and those that had been overdue. A `/goto` to one of the places says that it was the right one.

**Line notes**
- A share's note is about the first words that were taken for it in the pass, even if they were prompted or late. Saying it again changes nothing, and nor does going back.
- Words that got `SAID ?` are judged against the line that they prove to be. Doubt is treated as it is for missed cues, so where several places are left or come together, a note is listed only if it would read the same whichever was right.

**Drills**
- A round goes as if the script had only the passage's lines, so the place after its last is `end`. Paces are learned as ever, and `LIKELY` is the whole poem's.
- Words that spell one of the speaker's lines outside the passage, and none of theirs inside, are chatter if they fit one of theirs inside with no slip. Chatter doesn't spoil a round.
- A round's place has gone back if someone goes back by typing a line, as described above, even if that leaves the same line due.
- A `/goto` to the line that's already due spoils a round, and so does taking one's part on a second connection.
- A command that's refused doesn't spoil a round, and nor does coming or going in the pause before it.
- The pause runs on while nobody is connected.

**Connections**
- A line with a space before its `/` is said to everyone, which is how to type a scripted line that begins with one. But `/join` never is, since it may hold a token.
- A performer whose connection dies silently has left within two minutes, whether or not anything is being sent to them. It takes about 45 to 95 seconds, and the others can use `/prompt` and `/skip` meanwhile. An outage of ten seconds disconnects nobody, and nor does listening in silence.
- A restart loses the pass that's under way, and any drill.
- A client that falls more than 256 KB behind is disconnected, and its part is then supplied. So is one that has stopped reading, 45 seconds after its own system's buffer has filled, which takes about 100 KB. TCP's time limit covers that as well as a drop.
- A connection is closed without a `BYE` if it sends nothing in its first minute, or leaves part of a line unfinished for five.
