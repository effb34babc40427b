# Rehearsing With Missing Voices

A relay for rehearsing a group poem when somebody can't come. Performers connect over TCP and type their lines from memory. The relay passes each line on, keeps its place in the script through slips and refrains, and speaks for whoever is absent, at the pace that it learned from them. After each pass it lists the missed cues and the likely running time.

## Running it

    stet build
    tmp/main --listen 127.0.0.1:9000 --script examples/flood.txt

Each performer then connects with `nc 127.0.0.1 9000`, or any client that sends lines of UTF-8. Here Ana rehearses alone, and `>` marks what she types:

    HELLO type /join NAME
    > /join Ana
    WELCOME Ana
    JOINED Ana
    HERE Ana
    ABSENT Ben Cy
    > /start
    START 2
    > we were born in the yaer of the flood
    SAID 2 Ana: we were born in the yaer of the flood
    FOR 3 Ben: Our cradles knocked against the ceiling
    > and still the water rises
    SAID 4 Ana: and still the water rises
    WITH 4 Ben+Cy
    FOR 5 Cy: My mother kept her papers in a jar
    > /prompt
    PROMPT 6 Ana: My father kept his silence in a boat
    > /stop
    END stopped
    MISSED 6 Ana prompted
    TOOK 0:17
    LIKELY 0:30

One relay serves one script. Learned paces are kept in ./data, or in the folder that `--data` names, and carry over when you edit the script or start the relay with another.

Anyone who can reach the port can take any part. Before you listen on a network that you don't trust, give each performer a random token, as in `TOKENS=Ana:3f9c1d7a5be04862a1c3,Ben:8d20e6b4f7a9135c0e7d`, and have them type `/join NAME TOKEN`. Connections aren't encrypted, so use a tunnel across the Internet.

## The script

Each line is `Ana: words`, or for a shared line `Ana+Ben: words` or `All: words`. A name is one word, in any case. Blank lines and lines that begin with `#` are skipped. A script may have 32 performers and 1,000 lines of 1,024 bytes. **A line's number is its line in the file.**

## The protocol

| You type | What it does |
|-|-|
| `/join NAME` | Takes that part, even from an earlier connection. It has to be your first line |
| anything without a leading `/` | Says it to everyone. A line may have 2,048 bytes |
| `/start`, `/start N` | Begins a pass, from the top or from line N |
| `/prompt` | Has the relay speak the line that's due. Its performer still has to say it |
| `/skip` | Goes on without the line that's due |
| `/goto N` | Moves the pass to line N, with no missed cues |
| `/stop` | Ends the pass early |
| `/report` | Shows the last pass's report again |
| `/who`, `/help`, `/quit` | Shows who's here and the place, lists the commands, or leaves |

| The relay sends | What it means |
|-|-|
| `SAID 6 Ana: …` | What Ana typed, and which line it was. That's `-` if it's none of hers, and `?` if it could be several |
| `FOR 3 Ben: …` | An absent member's line |
| `PROMPT 6 Ana: …` | The prompt that someone asked for |
| `WITH 4 Ben+Cy` | Those who are here have said a shared line, and these absent voices are counted in |
| `AGAIN 3 Ben` | An absent member's line has come round again, and was already spoken in this pass |
| `PLACE 6` | This line is due. It's sent when the place has jumped or been settled |
| `UNSURE 5 or 9` | Either could be due, so the relay waits for a line that settles it, or for `/goto` |
| `START 2`, `END finished`, `END stopped` | A pass began or ended |
| `MISSED 6 Ana prompted` | A missed cue, which was `skipped`, `late`, `early` or `prompted` |
| `TOOK 0:17`, `LIKELY 0:30` | How long this pass took, and how long the whole poem takes at everyone's learned pace |
| `JOINED Ben`, `LEFT Ben` | Someone came or went |
| `HELLO`, `WELCOME`, `HERE`, `ABSENT`, `HELP`, `ERR`, `BYE` | Replies to you alone. The connection closes after `BYE` |

NOTES.md has the finer rules, such as what counts as a slip.

## How sure it is

**Proved,** for every script and every step of a rehearsal (`Rehearsal.apply`):
- Unless it's asked to prompt, the relay never speaks a line in which someone who has joined and not left has a part.
- What it speaks is exactly the text that was read from the script for that line.
- It never speaks a line twice in one pass.
- It speaks only the line that's due, and nothing while it holds more than one possible place.
- When the line that's due is wholly absent members' and hasn't been spoken, and someone is listening, a tick of the clock supplies it once its time has come, and no sooner.
- Time alone never takes a pass beyond a line in which a connected performer has a part.

**Only tested:**
- Reading the script, recognizing a line, and finding the place. That includes noticing that a refrain has made the place uncertain, and going on from a shared line once everyone has said it.
- Working out a line's time, ticking the clock at that time, and the report.
- That connections count as joining and leaving, that what the relay speaks is written out and sent to everyone in the same order, and tokens.
- That learned paces survive a restart, a power failure and a full disk. A pass that's under way doesn't survive a restart.

On a script of 1,000 short lines that 32 performers all share, each typed line takes under 4 ms. When every line is also near the size limit, a typed line of that size can hold the relay up for 2.5 s.
