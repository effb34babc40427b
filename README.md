# Rehearsing With Missing Voices

This is a relay for rehearsing a group poem when somebody can't come. The performers connect to it and type their lines from memory, and it passes each line on to everyone. It keeps its place in the script through slips and refrains, and it speaks for whoever is absent, at the pace that it learned from them. After each pass through the poem, it lists the missed cues, the wrong words and the likely running time. It can also drill a passage until the team has it right.

## Writing a script

A script is a text file. This one is examples/flood.txt:

    # The Year of the Flood
    Ana: We were born in the year of the flood
    Ben: Our cradles knocked against the ceiling
    All: And still the water rises
    Cy: My mother kept her papers in a jar
    Ana: My father kept his silence in a boat
    Ben+Cy: Somebody kept the score
    All: And still the water rises
    Ben: So we grew gills
    Ana: So here is how a drowned town sings

Each line has a name, a colon and the words to say. A name is one word, and its capitals don't matter. For a line that several people share, join their names with `+`, or write `All` for everyone. The relay skips blank lines and lines that begin with `#`.

**A line's number is its line in the file,** so Ana opens this poem on line 2. Everything that one performer says is their *part*, and what they say of one line is their *share* of it.

**Any other spelling of a name is another performer,** such as `Both`, or `IŞIK` for `Işık`, and the relay will speak that performer's lines while you're here. So when you join, check that `ABSENT` lists only those who really are absent.

A script may have 32 performers and 1,000 lines of 1,024 bytes each. If the relay refuses a script, it tells you which line is wrong. It refuses a name that has a comma, `&` or `/`, since only `+` joins names. It also refuses the unusual line breaks U+0085, U+2028 and U+2029, wherever they are.

Pasted text often has invisible marks, such as U+200B, U+200E or U+FEFF, and you needn't remove them. (They are Unicode's default-ignorable characters.) They never tell two names apart or hide `All`, and the relay ignores them when it checks your words. It keeps them in whatever it speaks, hints or passes on.

## Rehearsing it

Build the relay, and start it with your script:

    stet build
    tmp/main --listen 127.0.0.1:9000 --script examples/flood.txt

Each performer then connects with `nc 127.0.0.1 9000`, or with any other client that sends lines of UTF-8.

In the rehearsal below, Ana is alone, and `>` marks what she types. She goes through the poem once, and then drills the line that she forgot. To follow along, wait for the relay's lines before you type the next of yours, and answer within half a minute. **The times after `TOOK` and `LIKELY` will vary** with how fast you type, and so will the few seconds before each `FOR`. The rest will be just as shown.

    HELLO type /join NAME
    > /join Ana
    WELCOME Ana
    JOINED Ana
    HERE Ana
    ABSENT Ben Cy
    > /start
    START 2
    > we were born in the yaer of the flood
    SAID 2 Ana: we were born in the yaer of the flood
    FOR 3 Ben: Our cradles knocked against the ceiling
    > and the water rises
    SAID 4 Ana: and the water rises
    WITH 4 Ben+Cy
    FOR 5 Cy: My mother kept her papers in a jar
    > /hint
    HINT 6 Ana: My
    > /prompt
    PROMPT 6 Ana: My father kept his silence in a boat
    > my father kept his silence in a boat
    SAID 6 Ana: my father kept his silence in a boat
    FOR 7 Ben+Cy: Somebody kept the score
    > and still the water rises
    SAID 8 Ana: and still the water rises
    WITH 8 Ben+Cy
    FOR 9 Ben: So we grew gills
    > so here is how a drowned town sings
    SAID 10 Ana: so here is how a drowned town sings
    END finished
    MISSED 6 Ana prompted
    WORDS 4 Ana: and [] the water rises
    TOOK 0:32
    LIKELY 0:27
    > /drill 5 6
    DRILL 5 to 6
    START 5
    FOR 5 Cy: My mother kept her papers in a jar
    > my father kept her silence in a boat
    SAID 6 Ana: my father kept her silence in a boat
    END finished
    WORDS 6 Ana: my father kept [her] silence in a boat
    TOOK 0:07
    LIKELY 0:27
    CLEAN 0 of 1
    START 5
    FOR 5 Cy: My mother kept her papers in a jar
    > my father kept his silence in a boat
    SAID 6 Ana: my father kept his silence in a boat
    END finished
    TOOK 0:07
    LIKELY 0:27
    CLEAN 1 of 1
    DRILL done
    > /quit
    BYE see you next time

The relay forgave her typo in line 2, and spoke for Ben and Cy. Her first report says that she needed a prompt for line 6, and left a word out of line 4.

### What you can type

Anyone who has joined may use any command.

| You type | What it does |
|-|-|
| `/join NAME` | It gives you that part, even if an earlier connection has it. This has to be your first line. |
| anything without a leading `/` | It's said to everyone. A line may have 2,048 bytes. |
| `/start`, `/start N` | It begins a pass, from the top or from line N. |
| `/drill FROM TO`, `/drill FROM TO TIMES` | It repeats those lines until TIMES rounds in a row are clean. TIMES is 1 to 9, and is 1 if you leave it out. |
| `/hint` | It gives the first word of the line that's due, and one word more each time, but never the last. |
| `/prompt` | The relay speaks the line that's due. Its performer still has to say it. |
| `/skip` | The pass goes on without the line that's due. |
| `/goto N` | It moves the pass to line N, and nobody misses a cue by that. In a drill, it has to land in the passage. |
| `/stop` | It ends the pass early, and ends any drill. A cue that's overdue by then is reported as `late`. |
| `/report` | It shows the last pass's report again. |
| `/who` | It shows who's here, the line that's due and any drill. |
| `/help`, `/quit` | They list the commands, and leave. |

### What the relay sends

| The relay sends | What it means |
|-|-|
| `SAID 6 Ana: …` | Ana typed this, and it was line 6. The number is `-` for chatter, which is none of her lines, and `?` if it could be several. |
| `FOR 3 Ben: …` | The relay is speaking for someone who's absent. |
| `HINT 6 Ana: My father`, `PROMPT 6 Ana: …` | Someone asked for this hint or prompt. |
| `WITH 4 Ben+Cy` | Those who are here have said a shared line, and these absent voices are counted in without words. |
| `AGAIN 3 Ben` | An absent member's line has come round again. The relay has already spoken it in this pass, so it doesn't repeat the words. |
| `PLACE 6` | The place has jumped or been settled, and this line is due. |
| `UNSURE 5 or 9` | Either line could be due, so the relay waits for a line that settles it, or for `/goto`. |
| `START 2`, `END finished`, `END stopped` | A pass began or ended. |
| `MISSED 6 Ana prompted` | Ana missed this cue. |
| `WORDS 6 Ana: my [mother] kept …` | Ana said this line with slips. |
| `TOOK 0:17`, `LIKELY 0:30` | This pass took 17 seconds, and the whole poem would take 30 at everyone's learned pace. |
| `DRILL 5 to 6` | A drill began on these lines. The replies to `/who` and `/join` end with this while it lasts. |
| `CLEAN 1 of 2` | A round finished, and this many in a row have been clean. |
| `DRILL done`, `DRILL stopped` | The drill ended, with or without enough clean rounds. |
| `JOINED Ben`, `LEFT Ben` | Someone came or went. |
| `HELLO`, `WELCOME`, `HERE`, `ABSENT`, `HELP`, `ERR`, `BYE` | These are replies to you alone. The connection closes after `BYE`. |

### The report

A report begins with the missed cues, each with one of four reasons:

- It's `skipped` if the pass went by without it.
- It's `early` if it cut into a line that the relay was about to speak.
- It's `prompted` if someone asked for a prompt.
- It's `late` if it came after the pass had gone by, or if it was overdue. A line is overdue after 30 seconds, plus half a second for each of its letters.

Once a cue is overdue, it stays in the report whatever is typed afterward, unless there's a `/goto` or its performer leaves while it's still due.

Next comes a note for each share that was said with slips, by line and then in the cast's order:

    WORDS 6 Ana: my [mother] kept [her] silence in [] boat

A note has the words that you typed, without capitals, accents, punctuation or invisible marks. Each wrong or extra word is in brackets, and each missing one is `[]`. Your first try in the pass is the one that counts, even if it was prompted or late, or you go back to it. Words that got `SAID ?` are judged against the line that they prove to be, and get no note while that's in doubt.

Typos aren't marked, so **a wrong word that's within a typo of the right one gets no note,** as with "love" for "live", and doesn't spoil a drill's round.

### Hints

Everyone gets a hint, whoever asked for it. Each further hint for the same numbered line has one word more, with the script's own capitals, punctuation and spacing, and they begin again in the next pass. Here a word is whatever stands between spaces or tabs.

You still have to say the whole line, and `/prompt` still works. A hint isn't a missed cue, and adds nothing to the report. But it gives you no more time, and the relay learns no pace from a line that you say after a hint for it in that pass.

**A hint never gives a line's last word,** since only a prompt may give the whole line. So you get `ERR` if no letter or digit would be left to say, as with a line of one word, or with `Rise —`. You also get `ERR` if no pass is under way, the place is uncertain, or everyone on the line that's due is absent.

### Drills

Each round of a drill is a new pass, which goes as if the script had only the passage's lines. So the relay speaks your cues in every round, and a verse outside the passage causes no doubt. But if you type one of your outside lines to the letter, and only a typo would let it pass for one of yours inside, it's taken for chatter. The relay learns paces in a drill too, and `LIKELY` is still the whole poem's time.

A finished round is clean unless one of these things happened:

- It had a missed cue, a note, a hint, `SAID ?` or `UNSURE`.
- Its place went back, or was moved by `/goto` or `/skip`.
- Someone with a part in it joined or left.

Until enough rounds are clean, the next one starts five seconds later. The drill stops if nobody who's then connected has a part in the passage. No pass is under way in that pause, but `/start` and `/drill` are refused. `/drill` is also refused during a pass, and if its numbers are malformed, the passage has no line, or nobody who's connected has a part in it.

NOTES.md has the finer rules, such as what counts as a slip and how the relay finds its place.

## Running it for a team

One relay serves one script. It keeps the paces that it has learned in ./data, or in the folder that `--data` names, and they carry over when you edit the script or start the relay with another. A restart loses the pass that's under way, and any drill.

Anyone who can reach the port can take any part. So before you listen on a network that you don't trust, give each performer a random token, and have them type `/join NAME TOKEN`. The tokens go in the relay's environment, as in `TOKENS=Ana:3f9c1d7a5be04862a1c3,Ben:8d20e6b4f7a9135c0e7d`. If `TOKENS` is set but empty, the relay doesn't start. Connections aren't encrypted, so use a tunnel across the Internet.

## Known limits

These four are bugs that haven't been mended.

- **A prompted line can set your pace if the pass comes back to it.** On a new relay with the script above, Ana types `/start 10`, `/prompt`, `/goto 10` and at once the line. `LIKELY` falls from 0:22 to 0:14, and the relay will speak that line too quickly when she's away. If she waits until it's overdue instead, the report says `late` in place of `prompted`.
- **Editing one performer's line can lose another's pace.** It happens when you add, remove or change an earlier line that has the same words as theirs. If `Ana: We rise` comes before `Ben: We rise`, and you reword Ana's, the relay speaks Ben's as if it had never timed him on it. `LIKELY` changes too, and there's no warning.
- **A round can count as clean though a quick typist went back in it.** Say that Ana and Ben share three lines in a row. If she types the first two twice over before he has begun, and they then finish it without a slip, they see `CLEAN 1 of 1`.
- **A very long report can disconnect everyone.** If a report is over 256 KB, and someone types a line just as it's sent, the others get the report and then `BYE you fell too far behind`. They can join again. It takes something like 32 performers who skip 500 shared lines.

If someone jumps to another line while the place is uncertain, the report goes by the last of the places before the jump, so it may name the wrong verse of a refrain.

A script that's far larger than a slam poem can make the relay slow. On a script of 1,000 different short lines that 32 performers all share, each typed line takes about 2 ms, rising to 7 ms once all their paces are learned. If they're all one refrain, it takes up to 150 ms, and a `/goto` out of doubt among all those verses takes about a second if everyone has made slips. When every line is near the size limit, the longest typed line can hold the relay up for 6 s. If those lines are made of ligatures that stand for several words, such as ﷺ, it's 40 s or more, and the typist is then disconnected. A hung disk holds it up too, though a slow or full one doesn't.

## How sure it is

Some of what the relay does is *proved,* which means that the compiler has checked it for every script and everything that anyone could type. The rest is *only tested,* on examples and on many generated rehearsals, so a rare case could still go wrong.

It's proved that the relay never speaks your line while you're connected, unless someone asks for a prompt. What it speaks is exactly as scripted, and comes at most once in a pass. It speaks no line while it's unsure of the place, and time alone never takes it past a line that you still have to say. A hint never gives a whole line away.

It's only tested that the relay recognizes what you typed and finds the right place, and that it speaks at the right pace. So is most of the report, which rounds are clean, and everything about connections and the disk.

That's all that a performer needs. The rest of this section says exactly where each proof and test stops.

### What is proved

These hold for every script and every step of a rehearsal that doesn't panic. The claims are in src/rehearsal/claims.stet, unless another function is named. In a drill, "a line" here means one of the passage's. A "place" is where the relay thinks the pass may be, and it holds several while it's uncertain.

**What the relay speaks, apart from hints**
- Unless it's asked to prompt, it never speaks a line in which a connected performer has a share.
- What it speaks is exactly what follows the first colon on that line of the file, less the space at either end. No line of the file is left out but blanks and comments (`script.parse`).
- It never speaks a line twice in one pass.
- It speaks only the line that's due, and nothing while it holds several places.
- In a drill, it never speaks a line outside the passage. A pass that `/start` begins has the whole poem.
- When everyone on the line that's due is absent, a tick of the clock supplies it once its time has come, and no sooner. This holds if it hasn't been spoken yet and someone is listening.

**Hints**
- A hint comes only in answer to `/hint`, and only while the place is certain.
- It's the opening of the line that's due, letter for letter, and stops before a space or a tab. It leaves at least one letter or digit that can be seen.
- Giving one changes nothing but the record of that pass's hints, so it doesn't move the place or count as saying the line. One that's refused changes nothing at all.
- After a hint, no pace is learned while that line is due, for the rest of the pass.
- A round that had a hint never counts as clean.

**Refrains and chatter**
- Words that fit no line change nothing about the pass, the missed cues or the learned paces.
- While it holds several places, only a typed line, someone leaving, `/goto` or `/stop` changes them.
- If your line is due at one of its places, and you say it, it goes on from that place, whatever others it holds. This holds if nobody had begun the line and no other fits your words better.
- If you jump to a refrain of yours, it doesn't guess the verse: it holds a place for each verse of yours that fits as well as any line does. That's proved when the relay was sure of a connected performer's line, which nobody had begun, and your words fit the refrain better than that line and the three before it. Words that match to the letter fit better than words with a typo.
- During a pass, one of your lines that you type to the letter is never taken for chatter, or announced as a line with other letters.

**Shared lines**
- It keeps waiting for a connected performer's share of the line that's due as time passes, and as others join or leave. It also does when someone else first says their own share, so long as no other line fits their words better.
- From a certain place, only these end the wait: words from that performer that fit the line, words from anyone that fit a different line of their own, that performer leaving, `/skip`, `/goto` and `/stop`.
- A share never comes to count as said unless its own performer types something.

**Overdue cues**
- A share that's overdue at a certain place is in that pass's report, whatever happens afterward, unless there's a `/goto` or its performer leaves while it's still due. When its cue came, how long it may take, who has been there unprompted since, and that it's listed once and with the right reason, are only tested.

**Notes and drills**
- Each note in a report comes from words that its own performer typed in that pass, and that fit that line.
- `/start` and `/drill` are refused while a drill lasts, and a round never starts before the time that was set for it.
- A `/drill` or `/goto` that's refused changes nothing.

**Tokens**
- If a performer who has joined types a line that would be taken for a join on a new connection, it's never read as words to say to everyone (`protocol.parse`).

### Where the proofs stop

- They take on trust which marks are invisible, and who has a share in each line, as read from the script. They also take on trust which lines some typed words fit, how closely, and how the slips are marked.
- They don't say which other cues are missed, which other rounds are clean, or that a line's time is the right one. The four bugs under "Known limits" are all outside them.
- What they say of the places leaves out words that a drill takes for chatter because they spell a line outside the passage.
- They end at what a step of the rehearsal returns, before it's written out and sent.
- An index or a sum that the compiler couldn't prove safe is checked as the relay runs. A step that fails such a check changes nothing, and ends the connection that asked for it.

### What is only tested

- **Recognizing a line** is tested by counting the slips in generated lines against a plain search (src/words.tests). Other generated lines check that invisible marks are passed on, and never change what a line is taken for or its note.
- **Finding the place** is only tested in the cases that the proofs leave out, such as a line that's late, typed again, or said during the relay's own. Generated troupes skip, slip, correct themselves, quote each other and come and go in poems of refrains and near refrains, and their true place has to be among those held (src/troupe.tests). That excuses a mistake which reads as a more expected line, as NOTES.md describes. Where lines differ by a letter, the places have to be just those that NOTES.md gives (src/follow.tests). While everyone says their lines right and in turn, the relay must never be in doubt.
- **Reading a script** is tested on generated files with invisible marks anywhere. They check who says each line, and which scripts are accepted.
- **Missed cues** have to be just those in a listener's notes, where no two lines are alike (src/report.tests). With refrains, the generated tests check less. Nobody may be blamed in a pass that they weren't at, or for skipping a line that they said, and `/goto` may add no blame that's in doubt. An overdue cue has to be listed once, and has to be as late at `/stop` as if its line had come then.
- **A note** has to have just the typed words, with the fewest slips marked (src/words.tests). Where no two lines are alike, the shares that get one have to be just those in the listener's notes, and there are none when everyone is right and in turn. With refrains, a note has to be the troupe's first try at that share, and only doubt may leave one out, unless a mistake read as another line.
- **Drills** are generated beside a relay whose script has only the passage, and each round has to go just as it does there (src/drill.tests). They check the pause, which words are chatter and which rounds are clean. A round may never be clean unless everyone who was there said all their lines in it, unprompted and without a slip.
- **Hints** are tested on generated lines and sessions, and on a few examples. A hint has to be given whenever it can be, have one word more each time, and be refused if everyone on the line is absent. It may have no later effect on the time allowed or the report, and a hinted line may set no pace when it's said out of turn.
- **Pacing** is tested by examples and generated rehearsals. That covers working out a line's time, ticking the clock at that time, and going on from a shared line once everyone has said it.
- **Connections** are tested by generated sessions on the whole relay, with generated poems, `/goto`, `/skip` and second connections (src/scenes/evening.tests). They check that connecting counts as joining and hanging up as leaving, and that what's typed and spoken reaches everyone in the same order.
- **A dropped network** is tested on Linux by `slow/dropped.py tmp/main`. The performer has to have left within two minutes, and a short outage may disconnect nobody. The other tests only check what TCP is told.
- **Tokens** are tested by examples. A part needs its token, and what the others are sent doesn't depend on that token. A public address is held off after 30 wrong guesses. That limit doesn't apply to local or private addresses, or to a guess of 16 bytes or more, so a long token has to be random.
- **Learned paces** are tested through a restart, a power failure and a full or failing disk.
- **The script and the rehearsal on this page** are replayed by src/scenes/readme.tests.
