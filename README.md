# Rehearsing With Missing Voices

A relay for rehearsing a group poem when somebody can't come. Performers connect over TCP and type their lines from memory. The relay passes each line on, keeps its place in the script through slips and refrains, and speaks for whoever is absent, at the pace that it learned from them. After each pass it lists the missed cues, the wrong words and the likely running time, and it can drill a passage until they have it.

## Running it

    stet build
    tmp/main --listen 127.0.0.1:9000 --script examples/flood.txt

Each performer then connects with `nc 127.0.0.1 9000`, or any client that sends lines of UTF-8. Here Ana rehearses alone, and `>` marks what she types:

    HELLO type /join NAME
    > /join Ana
    WELCOME Ana
    JOINED Ana
    HERE Ana
    ABSENT Ben Cy
    > /start
    START 2
    > we were born in the yaer of the flood
    SAID 2 Ana: we were born in the yaer of the flood
    FOR 3 Ben: Our cradles knocked against the ceiling
    > and still the water rises
    SAID 4 Ana: and still the water rises
    WITH 4 Ben+Cy
    FOR 5 Cy: My mother kept her papers in a jar
    > /prompt
    PROMPT 6 Ana: My father kept his silence in a boat
    > /stop
    END stopped
    MISSED 6 Ana prompted
    TOOK 0:17
    LIKELY 0:30

One relay serves one script. Learned paces are kept in ./data, or in the folder that `--data` names, and carry over when you edit the script or start the relay with another.

Anyone who can reach the port can take any part. Before you listen on a network that you don't trust, give each performer a random token, as in `TOKENS=Ana:3f9c1d7a5be04862a1c3,Ben:8d20e6b4f7a9135c0e7d`, and have them type `/join NAME TOKEN`. If `TOKENS` is set but empty, the relay doesn't start. Connections aren't encrypted, so use a tunnel across the Internet.

## The script

Each line is `Ana: words`, or for a shared line `Ana+Ben: words` or `All: words`. A name is one word, in any case. Blank lines and lines that begin with `#` are skipped. A script may have 32 performers and 1,000 lines of 1,024 bytes. **A line's number is its line in the file.**

Invisible marks are Unicode's default-ignorable characters, such as U+FEFF, U+200B, U+200D, U+200E and U+FE0F. They never tell two names apart, in the script, at `/join` or in `TOKENS`, and don't hide `All`. In recognizing a line and making its note, words count as if those marks weren't there, but what the relay speaks, hints or passes on keeps them.

A script is refused, naming the line, if a name has a comma, `&` or `/`, since only `+` joins names. It's also refused if it has U+0085, U+2028 or U+2029 anywhere.

**Any other spelling is another performer,** such as `Both`, or `IŞIK` for `Işık`, and the relay speaks their lines while you're here. So check that `ABSENT` lists only those who really are.

## The protocol

Anyone who has joined may use any command.

| You type | What it does |
|-|-|
| `/join NAME` | Takes that part, even from an earlier connection. It has to be your first line |
| anything without a leading `/` | Says it to everyone. A line may have 2,048 bytes |
| `/start`, `/start N` | Begins a pass, from the top or from line N |
| `/drill FROM TO`, `/drill FROM TO TIMES` | Repeats those lines until TIMES rounds in a row are clean. TIMES is 1 to 9, and 1 if left out |
| `/hint` | Gives the first word of the line that's due, and one word more each time, but never its last |
| `/prompt` | Has the relay speak the line that's due. Its performer still has to say it |
| `/skip` | Goes on without the line that's due |
| `/goto N` | Moves the pass to line N, with no missed cues. In a drill, it has to land in the passage |
| `/stop` | Ends the pass early. A cue that's overdue by then is reported as `late`. It also ends a drill |
| `/report` | Shows the last pass's report again |
| `/who`, `/help`, `/quit` | Shows who's here, the place and any drill, lists the commands, or leaves |

| The relay sends | What it means |
|-|-|
| `SAID 6 Ana: …` | What Ana typed, and which line it was. That's `-` if it's none of hers, and `?` if it could be several |
| `FOR 3 Ben: …` | An absent member's line |
| `HINT 6 Ana: My father` | The hint that someone asked for |
| `PROMPT 6 Ana: …` | The prompt that someone asked for |
| `WITH 4 Ben+Cy` | Those who are here have said a shared line, and these absent voices are counted in |
| `AGAIN 3 Ben` | An absent member's line has come round again, and was already spoken in this pass |
| `PLACE 6` | This line is due. It's sent when the place has jumped or been settled |
| `UNSURE 5 or 9` | Either could be due, so the relay waits for a line that settles it, or for `/goto` |
| `START 2`, `END finished`, `END stopped` | A pass began or ended |
| `MISSED 6 Ana prompted` | A missed cue, which was `skipped`, `late`, `early` or `prompted` |
| `WORDS 6 Ana: my [mother] kept …` | A note on a line that was said with slips |
| `TOOK 0:17`, `LIKELY 0:30` | How long this pass took, and how long the whole poem takes at everyone's learned pace |
| `DRILL 5 to 6` | A drill began, on the passage with these first and last lines. `/who` and the reply to `/join` end with this while it lasts |
| `CLEAN 1 of 2` | A round finished, and this many in a row have been clean |
| `DRILL done`, `DRILL stopped` | The drill ended, with or without enough clean rounds |
| `JOINED Ben`, `LEFT Ben` | Someone came or went |
| `HELLO`, `WELCOME`, `HERE`, `ABSENT`, `HELP`, `ERR`, `BYE` | Replies to you alone. The connection closes after `BYE` |

A cue is `skipped` if the pass went by without it, and `early` if it cut into a line that the relay was about to supply. It's `late` if it came after the pass had gone by, or was overdue, which is more than 30 seconds plus half a second a letter after its cue. A cue that became overdue stays in the report, whatever is typed afterward, unless there's a `/goto` or its performer leaves while it's still due.

If someone jumps to another line while the place is uncertain, the report goes by the last of the places before the jump, so it may name the wrong verse of a refrain.

### Hints

    > /hint
    HINT 6 Ana: My
    > /hint
    HINT 6 Ana: My father

Anyone may ask, and everyone gets the hint. Each further one for that line in the same pass has one word more, with the script's own capitals, punctuation and spacing. Here a word is whatever stands between spaces or tabs.

You still have to say the whole line, and `/prompt` still works. A hint isn't a missed cue and adds nothing to the report. But it spoils a drill's round, whoever asked, though one that's refused doesn't. It gives you no more time, and no pace is learned from a line that's said after a hint for it in that pass.

**A hint never gives a line's last word,** since only a prompt may give the whole line, so you get `ERR` if no letter or digit would be left after it. A line of one word has none, and nor has `Rise —`. You also get `ERR` if no pass is under way, the place is uncertain, or everyone on the line that's due is absent.

### Line notes

After its missed cues, a report has a note for each share of a line that was said with slips, by line and then in the cast's order:

    WORDS 6 Ana: my [mother] kept [her] silence in [] boat

It has the words that you typed, without capitals, accents, punctuation or invisible marks. Each wrong or extra word is in brackets, and each missing one is `[]`. Your first try in the pass is the one that counts, even if it was prompted or late. Words that got `SAID ?` are judged against the line that they prove to be, and get no note while that's in doubt.

Typos aren't marked, so **a wrong word that's within a typo of the right one gets no note,** as with "love" for "live", and doesn't spoil a drill's round.

### Drills

    > /drill 5 6 2
    DRILL 5 to 6
    START 5
    FOR 5 Cy: My mother kept her papers in a jar
    > my father kept her silence in a boat
    SAID 6 Ana: my father kept her silence in a boat
    END finished
    WORDS 6 Ana: my father kept [her] silence in a boat
    TOOK 0:09
    LIKELY 0:40
    CLEAN 0 of 2
    START 5

Each round is a new pass that goes as if the script had only the passage's lines. So cues come in words every round, and a verse outside causes no doubt. But if you type one of your outside lines to the letter, and it would pass for one inside by a typo, it's taken for chatter. Paces are learned as ever, and `LIKELY` is still the whole poem's.

A finished round is clean unless:
- it had a missed cue, a note, a hint, `SAID ?` or `UNSURE`,
- its place went back, or was moved by `/goto` or `/skip`, or
- someone with a part in it joined or left.

Until enough are clean, the next round starts five seconds later, or the drill stops if nobody who's then connected has a part in the passage. In that pause no pass is under way, but `/start` and `/drill` are refused. `/drill` is also refused during a pass, and if its numbers are malformed, the passage has no line, or nobody who's connected has a part in it. A restart loses a drill.

NOTES.md has the finer rules, such as what counts as a slip.

## How sure it is

**Proved,** for every script and every step of a rehearsal (`Rehearsal.apply`) that doesn't panic. In a drill, "a line" here means one of the passage's. A "place" is where the relay thinks the pass may be, and it holds several while it's uncertain.

What the relay speaks, apart from hints:
- Unless it's asked to prompt, it never speaks a line in which a connected performer has a part.
- What it speaks is exactly what follows the first colon on that line of the file, less the space at either end. No line of the file is left out but blanks and comments (`script.parse`).
- It never speaks a line twice in one pass.
- It speaks only the line that's due, and nothing while it holds several places.
- In a drill, it never speaks a line outside the passage. A pass that `/start` begins has the whole poem.
- When everyone on the line that's due is absent, a tick of the clock supplies it once its time has come, and no sooner. That's if it hasn't been spoken yet, and someone is listening.

Hints:
- A hint comes only in answer to `/hint`, and only while the place is certain.
- It's the opening of the line that's due, letter for letter, and stops before a space or a tab. It leaves at least one letter or digit that can be seen.
- Giving one changes nothing but the record of that pass's hints, so it doesn't move the place or count as saying the line. One that's refused changes nothing at all.
- After a hint, no pace is learned while that line is due, for the rest of the pass.
- A round that had a hint never counts as clean.

Refrains and chatter:
- Words that fit no line change nothing about the pass, the missed cues or the learned paces.
- While it holds several places, only a typed line, someone leaving, `/goto` or `/stop` changes them.
- If your line is due at one of its places, and you say it, it goes on from that place, whatever others it holds. That's if nobody had begun the line, and no other fits your words better.
- If you jump to a refrain of yours, it doesn't guess the verse: it holds a place for each verse of yours that fits as well as any line does. That's proved when the relay was sure of a connected performer's line, which nobody had begun, and your words fit the refrain better than that line and the three before it. To the letter counts as better than with a typo.
- During a pass, one of your lines that you type to the letter is never taken for chatter, or announced as a line with other letters.

Shared lines:
- It keeps waiting for a connected performer's part of the line that's due as time passes, and as others join or leave. It also does when someone else first says their own part, so long as no other line fits their words better.
- From a certain place, only these end the wait: words from that performer that fit the line, words from anyone that fit a different line of their own, that performer leaving, `/skip`, `/goto` and `/stop`.
- A part never comes to count as said unless its own performer types something.

Overdue cues:
- A share that's overdue at a certain place is in that pass's report, whatever happens afterward, unless there's a `/goto` or its performer leaves while it's still due. When its cue came, how long it may take, who has been there unprompted since, and that it's listed once and with the right reason, are only tested.

Notes and drills:
- Each note in a report comes from words that its own performer typed in that pass, and that fit that line.
- `/start` and `/drill` are refused while a drill lasts, and a round never starts before the time that was set for it.
- A `/drill` or `/goto` that's refused changes nothing.

Where those proofs stop:
- They take on trust which marks are invisible, who has a part in each line, as read from the script, and which lines some typed words fit, how closely, and how the slips are marked.
- They don't say which other cues are missed, which other rounds are clean, or that a line's time is the right one. Bugs 2, 5, 6 and 9 in REVIEWS.md are still open, and concern paces, very long reports and clean rounds.
- What they say of the places leaves out words that a drill takes for chatter because they spell a line outside the passage.
- They end at what `Rehearsal.apply` returns, before it's written out and sent.

**Only tested:**
- Recognizing a line, and finding the place in every other case, such as a line that's late, typed again, or said during the relay's own. Slips are counted against a plain search on generated lines. Generated troupes skip, slip, correct themselves, quote each other and come and go in poems of refrains and near refrains, and their true place has to be among those held (src/troupe.tests). That excuses a mistake which reads as a more expected line, as NOTES.md describes. Where lines differ by a letter, the places have to be just those that NOTES.md gives (src/follow.tests).
- That the relay is never in doubt while everyone says their lines right and in turn, on those generated poems.
- Reading who says each line of a script, and which scripts are accepted, on generated files with invisible marks anywhere.
- That invisible marks are passed on, and never change what a line is taken for or its note, on generated lines.
- The report. Where no two lines are alike, its missed cues have to be just those in a listener's notes (src/report.tests). With refrains, the generated tests only check that nobody is blamed in a pass that they weren't at, or for skipping a line that they said, that `/goto` adds no blame that's in doubt, that an overdue cue is listed once, and that a cue is as late at `/stop` as if its line had come then.
- That a note has just the typed words, with the fewest slips marked, against a plain search (src/words.tests). Which shares get a note: where no two lines are alike, just those in the listener's notes, and none when everyone is right and in turn. With refrains, a note has to be the troupe's first try at that share, and only doubt may leave one out, unless a mistake read as another line.
- Which rounds are clean, and that a round is never clean unless everyone who was there said all their lines in it, unprompted and without a slip. Generated drills check that, the pause, which words are chatter, and that each round goes just as it does on a relay whose script has only the passage (src/drill.tests).
- That a hint is given whenever it can be, has one word more each time, and is refused if everyone on the line is absent, on generated lines and sessions and a few examples.
- That a hint has no later effect on the time allowed or the report, and that a hinted line sets no pace when it's said out of turn.
- Going on from a shared line once everyone has said it, working out a line's time, and ticking the clock at that time.
- That connections count as joining and leaving, and that what's typed and spoken is written out and sent to everyone in the same order. Generated sessions check that on the whole server, with generated poems, `/goto`, `/skip` and second connections.
- That a performer whose network drops has left within two minutes, and that a short outage disconnects nobody. `slow/dropped.py tmp/main` tries that on Linux, and the other tests only check what TCP is told.
- That a part needs its token, and that what the others are sent doesn't depend on that token. That a public address is held off after 30 wrong guesses. That limit doesn't apply to local or private addresses, or to a guess of 16 bytes or more, so a long token has to be random.
- That learned paces survive a restart, a power failure and a full or failing disk. A pass that's under way doesn't survive a restart.

**Checked at run time:** indexes and arithmetic that the compiler couldn't prove safe. A step that fails such a check changes nothing, and ends the connection that asked for it.

On a script of 1,000 different short lines that 32 performers all share, each typed line takes about 2 ms, rising to 7 ms once all their paces are learned. If they're all one refrain, it takes up to 150 ms, and a `/goto` out of doubt among all those verses takes about a second if everyone has made slips. When every line is near the size limit, the longest typed line can hold the relay up for 6 s. If those lines are made of ligatures that stand for several words, such as ﷺ, it's 40 s or more, and the typist is then disconnected. A hung disk holds it up too, though a slow or full one doesn't.
