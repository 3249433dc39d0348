# ballotbox

ballotbox holds a secret vote for a prize jury that shares one Linux laptop. The judges take turns to rank
the shortlist. The program records who has voted and what was voted, but keeps no record of who voted
what. When voting closes, it puts out the weakest book, round by round, until one has a majority.

This page uses three words of its own:

- The **box** is the one file that holds an election's rules, its attendance and its ballots. It's called
  `ballot-box`, and you name it by the folder that it's in.
- The **booth** is where a judge gives a ranking. That's a screen on the laptop, or a pipe in a rehearsal.
- The **spare** is a second file, `ballot-box.spare`, which exists for a moment whenever the box is saved.
  You'll only meet it after a crash.

Read [Limits](#limits) before you hold a real election.

## Running an election

Build the program with `stet build -o tmp/ballotbox`, in this folder. The examples then run as shown.

**First, write an election file.** This one has six books and five judges, who each rank three books. Ben
has a conflict of interest with one book, so he may not rank it.

```console
$ cat example/election.json
{
  "title": "The National Book Prize",
  "shortlist": [
    "A Winter Almanac", "Harbour Lights", "Small Hours",
    "The Glass Orchard", "The Salt Road", "Undertow"
  ],
  "judges": [
    { "name": "Amara" },
    { "name": "Ben", "conflicts": ["The Salt Road"] },
    { "name": "Chloé" },
    { "name": "Dev" },
    { "name": "Elin" }
  ],
  "places": 3,
  "tie_rule": "countback",
  "tie_order": [
    "Undertow", "Small Hours", "The Salt Road",
    "A Winter Almanac", "The Glass Orchard", "Harbour Lights"
  ]
}
```

**Make the box.** This fixes the rules, and gives each book a number.

```console
$ tmp/ballotbox init tmp/box example/election.json
The National Book Prize
Voting is open. Judges who have voted: 0 of 5.

Shortlist
  1  A Winter Almanac
  2  Harbour Lights
  3  Small Hours
  4  The Glass Orchard
  5  The Salt Road
  6  Undertow

Judges
  Amara  not voted
  Ben    not voted  conflict: The Salt Road
  Chloé  not voted
  Dev    not voted
  Elin   not voted

Each ballot ranks 3 books.
In a tie for last, the book with fewer votes in the latest round where they differed
goes out. If they never differed, the one that's latest in this order does:
  Undertow
  Small Hours
  The Salt Road
  A Winter Almanac
  The Glass Orchard
  Harbour Lights
```

**Take each judge's vote.** This is a rehearsal, so each ranking is piped in as the books' numbers, with the
favorite first.

```console
$ echo 5 3 1 | tmp/ballotbox vote tmp/box Amara
Amara's ballot is in the box.
$ echo 3 6 2 | tmp/ballotbox vote tmp/box Ben
Ben's ballot is in the box.
$ echo 2 3 5 | tmp/ballotbox vote tmp/box Chloé
Chloé's ballot is in the box.
$ echo 5 1 4 | tmp/ballotbox vote tmp/box Dev
Dev's ballot is in the box.
$ echo 3 2 6 | tmp/ballotbox vote tmp/box Elin
Elin's ballot is in the box.
```

A shell remembers what's typed, so on the day you should run just `tmp/ballotbox vote tmp/box Amara`, and
hand Amara the laptop. She chooses books with the arrow keys and Enter, and casts her ballot with `y`. The
screen and the terminal's scrollback are then erased. If her finished ranking doesn't fit, Up and Down
scroll it, as do Page Up, Page Down, Home and End.

**Close the box.** In each round, a ballot counts for its highest book that's still in. Here Chloé's moves
to Small Hours once Harbour Lights is out, which gives that book three votes of the five.

```console
$ tmp/ballotbox close tmp/box
The National Book Prize
Voting is closed. Judges who have voted: 5 of 5.

Each ballot ranks 3 books.
In a tie for last, the book with fewer votes in the latest round where they differed
goes out. If they never differed, the one that's latest in this order does:
  Undertow
  Small Hours
  The Salt Road
  A Winter Almanac
  The Glass Orchard
  Harbour Lights
Ben declared a conflict, so couldn't rank The Salt Road.

Round 1
  2  Small Hours
  2  The Salt Road
  1  Harbour Lights
  0  A Winter Almanac
  0  The Glass Orchard
  0  Undertow
Out: The Glass Orchard, by the tie order (tied: A Winter Almanac; The Glass Orchard; Undertow)

Round 2
  2  Small Hours
  2  The Salt Road
  1  Harbour Lights
  0  A Winter Almanac
  0  Undertow
Out: A Winter Almanac, by the tie order (tied: A Winter Almanac; Undertow)

Round 3
  2  Small Hours
  2  The Salt Road
  1  Harbour Lights
  0  Undertow
Out: Undertow

Round 4
  2  Small Hours
  2  The Salt Road
  1  Harbour Lights
Out: Harbour Lights

Round 5
  3  Small Hours
  2  The Salt Road
Winner: Small Hours
```

### The commands

| Command | What it does |
|-|-|
| `init BOX FILE` | It makes a box in the folder BOX, from an election file. |
| `vote BOX JUDGE` | It takes one judge's ranking. |
| `declare BOX JUDGE TITLE` | It records a conflict that the election file doesn't have. |
| `status BOX` | It shows the books' numbers, who has voted and the rules. |
| `close BOX` | It ends the vote, and prints the count or opens a runoff. If some judges haven't voted, it needs `--allow-absent`. |
| `count BOX` | It prints a closed box's count again. |

The exit code is 1 for a refusal or a failure, 2 for a wrong command line, and 3 if the command worked
but its output was lost.

### The election file

Every field is required except `conflicts` and `runoff`.

| Field | Meaning |
|-|-|
| `title`, `shortlist` | These name the prize and its books. |
| `judges` | Each judge has a `name`, and may have `conflicts`, which are the books that they may not rank. |
| `places` | Every ballot ranks this many books. Fewer places hide a judge with a conflict better. |
| `tie_rule` | With `order`, a tie for last is settled by `tie_order`. With `countback`, earlier rounds are tried first, from the latest back. |
| `tie_order` | This lists every book, in an order such as one drawn by lot. The latest of those tied goes out. |
| `runoff` | If this is `true`, the judges vote again when `tie_order` could decide the prize. The shortlist can then have 12 books at most. |

## Declaring a conflict

A judge who learns of a conflict on the day can declare it, but only before they vote. So ask each judge
before they sit down.

```console
$ tmp/ballotbox init tmp/late example/election.json > /dev/null
$ tmp/ballotbox declare tmp/late Dev "small hours"
Dev has declared a conflict with Small Hours.
```

From then on, it's as if the election file had that book at the end of the judge's conflicts. A title is
matched as a judge's name is, ignoring case, spaces at either end and how an accent is encoded, though
accents count. It's printed as the shortlist has it. A title that begins with a dash goes after `--`.

- A conflict can't be taken back. Declaring one that's already recorded prints the same line and changes
  nothing, so it's safe to repeat an interrupted command.
- A declaration is refused if the judge would have too few books left to fill a ballot. It's always
  refused once the first vote has closed, even during a runoff.

## Holding a runoff

This is the same election with `"runoff": true`. Elin is absent, and the other four leave two books level.

```console
$ sed 's/"places"/"runoff": true, &/' example/election.json > tmp/runoff.json
$ tmp/ballotbox init tmp/tied tmp/runoff.json > /dev/null
$ echo 5 3 1 | tmp/ballotbox vote tmp/tied Amara
Amara's ballot is in the box.
$ echo 3 6 2 | tmp/ballotbox vote tmp/tied Ben
Ben's ballot is in the box.
$ echo 3 2 5 | tmp/ballotbox vote tmp/tied Chloé
Chloé's ballot is in the box.
$ echo 5 1 4 | tmp/ballotbox vote tmp/tied Dev
Dev's ballot is in the box.
```

The *contenders* are the books that would win under at least one tie order. Here there are two, so
`close` ends the first vote for good, opens the runoff, and prints its status in place of a count.

```console
$ tmp/ballotbox close tmp/tied --allow-absent
The National Book Prize
The runoff is open. Judges who have voted: 0 of 4.

Runoff
  3  Small Hours
  5  The Salt Road

Judges
  Amara  not voted
  Ben    sits out   conflict: The Salt Road
  Chloé  not voted
  Dev    not voted
  Elin   not voted

Each ballot ranks 2 books.
In a tie for last, the book with fewer votes in the latest round where they differed
goes out. If they never differed, the one that's latest in this order does:
  Small Hours
  The Salt Road
```

A judge who has a conflict with any contender sits out. All the others may vote, even Elin. A ballot ranks
every contender, on the screen or by the same numbers as before. Until the runoff closes, the box is open
and `count` refuses. Closing it prints the first vote's count and then the runoff's, which ends like this.

```console
$ echo 5 3 | tmp/ballotbox vote tmp/tied Amara
Amara's ballot is in the box.
$ echo 3 5 | tmp/ballotbox vote tmp/tied Chloé
Chloé's ballot is in the box.
$ echo 5 3 | tmp/ballotbox vote tmp/tied Dev
Dev's ballot is in the box.
$ echo 5 3 | tmp/ballotbox vote tmp/tied Elin
Elin's ballot is in the box.
$ tmp/ballotbox close tmp/tied | tail -n 10
Ahead: Small Hours

Runoff: Small Hours; The Salt Road
Judges who have voted: 4 of 4.
Ben sat out.

Runoff round 1
  3  The Salt Road
  1  Small Hours
Winner: The Salt Road
```

- With one contender, there's no runoff. Nor is there if fewer than three judges could vote in it. The
  tie order then stands, and the count ends "Too few judges for a runoff", with the contenders.
- Until somebody has voted in the runoff, `close` only prints its status again, so it's safe to repeat an
  interrupted close.
- A runoff is counted by the same tie rule and order, and countback looks only at its own rounds. There's
  never a second one, so the tie order settles a level runoff.

## Looking after the box

The box is private to its owner, and keeps its ballots sorted, so it doesn't show who cast which. But the
difference between two versions of it would give a vote away. So a save writes the new version as the
spare, exchanges the two files in one step, and then overwrites the old version with zeros and removes it.
That's the reason for these refusals:

- **A box needs a folder to itself,** since any other file may be a copy. `init`, `vote` and `declare`
  refuse a folder that has one. `status`, `close` and `count` name each one on standard error and carry
  on. None of them reads, changes or removes it.
- **An open box can't have a hard link,** such as `cp -al` makes, since a save would wipe that too. `vote`,
  `declare` and `close` refuse in both folders. Rehearse in a box of its own, made by `init`.
- **An open box can't be read-only,** since a save couldn't overwrite it. A closed box is never saved
  again, so it may have links and may be read-only.
- **The box mustn't change while a command is using it,** as when a judge is in the booth. If it's replaced,
  altered or removed after `vote`, `declare` or `close` has read it, the command saves nothing, says that
  the box has changed, and leaves it as it finds it.

### After a crash

Run `status`. It erases any spare that the crash left, which is called *recovery*, and shows whether the
last judge has to vote again. `vote`, `declare`, `close` and `count` recover in the same way before they do
anything else. If they aren't allowed to erase the spare, they say which file to make writable.

### Restoring a box

If the box is damaged or missing, the refusal names any spare in the folder. That may be the only good
copy, so look at it before you turn to a backup.

A box is *sound* if it passes the checks that are made [whenever it's read](#whats-checked-at-run-time).
Beside a sound box, recovery erases the spare only if it isn't a sound box, or is the same box, or is one
save before or after it. Otherwise every command refuses, and leaves both for you to choose between. This
shows who has voted in the spare, and the same with `ballot-box` shows who has in the box:

    mkdir -m 700 tmp/look && cp tmp/box/ballot-box.spare tmp/look/ballot-box
    tmp/ballotbox status tmp/look
    shred -u tmp/look/ballot-box && rmdir tmp/look

Then keep one, and erase the other, since the two together can give votes away:

    shred -u tmp/box/ballot-box.spare                  # to keep the box

    shred -u tmp/box/ballot-box                        # to keep the spare, run both of these
    mv tmp/box/ballot-box.spare tmp/box/ballot-box

`shred` also wipes any hard link to the file. A spare may hold a vote that was cast but never confirmed, so
run `status` afterward to see who still has to vote.

## Limits

### In the rules

- **There's no quorum.** With `--allow-absent`, one ballot can decide the prize, and the count then shows
  that judge's first choice.
- **A tie always puts one book out,** under either rule, so the tie order can decide the prize. A runoff
  makes that rarer. There are no joint winners.
- **A runoff in which nobody votes can't close.** There's then no winner, and the first vote's count is
  never shown. The owner of this project has accepted that.
- **A judge who has voted can't declare a new conflict,** since their ballot may rank that book, and nobody
  can find it to stop it from counting. The conflict goes unrecorded, so this judge may vote in a runoff
  that has the book.
- **There are no passwords.** Whoever types `vote` or `declare` vouches for the judge.

### In what stays secret

- **A conflict can single out a ballot.** It bars only that judge from ranking the book, so a ballot that
  ranks the book isn't theirs, and on a small panel even the printed count can show that. In the example,
  if the other four put The Salt Road first, round 1 shows everyone Ben's first choice. To make that rarer,
  every ballot ranks the same number of books, so that none stands out by being short. A panel that can't
  accept the risk should leave the book off the shortlist.
- **The contenders tell something of the first ballots,** before the runoff is voted. Each contender was
  ranked by somebody, and no book had a majority of first choices. If only two judges voted, the
  contenders are their first choices. Their votes, and which was ahead, aren't shown.
- **The box isn't encrypted.** Its owner and root can read the ballots, and after the first judge has voted
  there's only one. Closing a copy prints the tally so far. Keep judges away from the shell, and the folder
  out of backups.
- **A vote doesn't mention a copy that's made while the judge is in the booth,** though it differs from the
  box by just that ballot. If it's in the box's folder, the next command names it.
- **Only `init` warns of a folder that's open to other users,** who may be able to replace the box in it.
- **The system may keep old blocks,** in snapshots, copy-on-write file systems, flash memory or swap. Use
  ext4 on an encrypted disk. After `ulimit -c 0`, a crash reporter may still get a core dump.
- **A terminal may keep a ranking.** If the booth is killed outright, the ranking stays on the screen, so the
  judge should close the window. It also stays in a recorded session, and after a resize in a terminal
  that has no alternate screen and won't erase its scrollback.

### In keeping the box

- **A box that's replaced in the very instant of saving** can't be seen in time. It's overwritten, and its
  ballots are lost. The same goes for one that's put over the spare during a save or a recovery. So only
  move or copy a box while no command is running.
- **A hard link that's made in that instant** can't be seen either, and then one folder's box can be wiped
  from the other. Recovery also zeroes the spare under every name that it has, so to rescue a spare, copy
  it and don't link it.
- **A backup that's just one save from the spare** looks like an interrupted save, so recovery keeps the
  backup and erases the spare. That can lose a confirmed ballot, or reopen a closed box. So look at the
  spare, and keep or erase it, before you copy a backup in.
- **`init` doesn't find out whether the file system can exchange two files.** On one that can't, such as
  NFS, `vote`, `declare` and `close` save nothing and say so. A rehearsal on the same disk will show that.
- **Earlier versions of the program can't read a box that this one has saved,** if they're from before there
  were runoffs. They take it for damaged. This version does read their boxes.

### In what you type

- **A piped vote that's repeated after the runoff opens** is cast in the runoff, with the same receipt, if
  it happens to rank just the contenders. So run `status` before you repeat one.
- **A Turkish i or a no-break space** in a name or a title has to be typed as `status` shows it. "Işık"
  isn't found as "IŞIK", and a plain space doesn't stand for a no-break one.

## What's proved

`stet prove` checks the promises below for every election and every ranking, where a test only tries some.
There are three things that none of them covers:

- **They're about the box and its folder as the command found them.** That other commands are kept out
  meanwhile is only tested, and nothing keeps other programs out. A save looks at the box again just
  before its exchange, but can't see what happens after that look.
- **They don't promise that a command goes ahead.** What the box accepts is proved, but a command can
  refuse for other reasons, such as a hard link. That it works when it should is only tested.
- **They stop short of the printed text.** That it shows the right names, votes and winner is only tested.

**The rules are the ones that you wrote.**
- A box starts open and empty, with the shortlist, judges, conflicts, tie rule and choice of a runoff that
  were read from the election file. Decoding the JSON, and refusing two names that differ only in case, are
  only tested.
- The tie order lists each book once, every judge can fill a ballot, and an election with a runoff has 12
  books at most.
- No save changes a rule, except to add a conflict.

**Each judge has one vote.**
- The first vote and the runoff each have as many ballots as judges marked as having voted. A first
  ballot fills every place with a different book from the shortlist, and a runoff ballot ranks every
  contender and nothing else.
- The box accepts a ballot exactly when it's open, the judge hasn't yet voted in the current vote and
  doesn't sit it out, and the ballot is filled in that way, with none of the judge's conflicts on it.
- A vote marks just the named judge, adds just the ranking that came from the booth, and gives that judge
  the receipt. On the screen, only Enter and Backspace change the ranking, and only `y` confirms it. That
  the booth hands over what the judge chose is only tested.
- No save drops a ballot, or forgets that a judge has voted. It adds one ballot at most, and a closed box is
  never saved again.
- Closing adds no ballot, and without `--allow-absent` it leaves out no judge who could vote.

**A declared conflict is honored.**
- The box accepts a declaration exactly when its first vote is open, and either the conflict is already
  recorded, or the judge hasn't voted and could still fill a ballot.
- A declaration adds the named book at the end of the named judge's conflicts, and changes nothing else.
- It's only confirmed, by the shortlist's own title, if it has been saved or was already recorded. The box
  has then been found writable, with no other file beside it and no other hard link.
- No save takes a conflict back, or adds one for a judge who has voted, or once the first vote has closed.

**The count follows the rules.**
- It uses the closed box's own ballots and rules. In each round, a ballot counts for its highest book
  that's still standing. A book with more than half of the ballots that still count wins. Otherwise one
  with the fewest goes out, chosen by the tie rule. A runoff starts from its contenders, with no earlier
  rounds.
- A round names exactly the books that were tied, and whether earlier rounds, the tie order or both
  settled it. Of the books that it says the tie order chose among, the latest in that order goes out.
- If anyone voted, the count ends with one winner, and doesn't crash on the way. The winner is on some
  ballot, and a book that more than half of the ballots put first always wins.

**A runoff is held when it's due.**
- The contenders are exactly the books that would win the count under some tie order, in the shortlist's
  order. That the search for them ends, and soon, is only tested.
- Closing the first vote opens a runoff among the contenders exactly when the election file asked for
  one, there are two or more contenders, and at least three judges have no conflict with any of them.
- So where a runoff was asked for, no book wins without one unless it would win under every tie order,
  or too few judges could vote.
- A runoff opens empty, and isn't closed until it has a ballot. It never changes the first vote's ballots
  or attendance, and there's never a second.
- A judge who sits out is never asked for a ranking.

**The box doesn't record who voted what, and shows no count early.**
- The bytes that are saved don't depend on the order of voting, on who cast which ranking, or on which
  first and runoff ballots came from the same judge. Only the code that stores the box can get those bytes.
- No count is shown until the box has been saved as closed, so the first vote's stays hidden while its
  runoff is open. Nor are the contenders named until the end of the first vote has been saved.
- Apart from the contenders, `status` is the same whatever the ballots are. So is whether the box accepts
  a vote, a declaration, a close or a request for the count, and its reason if it refuses. The booth and
  a vote's receipt are made without seeing the ballots in the box. Recovery does compare the ballots of the
  box and its spare, and shows whether they're a save apart. That nothing else in a command's output gives
  a ballot away, on standard error too, is only tested.
- No judge is asked for a ranking until core dumps have been limited, recovery has run, and the box has
  been found writable, with no other file beside it and no other hard link.
- If `status`, `close` or `count` succeeds, it has looked in the folder after recovery, and warned of every
  other file there. The warnings' wording and order, and that they come before a refusal too, are only tested.

**Nothing is confirmed before it's saved.** These promises are about what the program asks the system to do,
and in what order. That a disk then keeps or erases what it was told to is only tested.
- What's written reads back as the same box, and all of it is sent to the disk before it takes the old
  version's place.
- A vote or a new conflict isn't confirmed until the new version is in place and the old one is erased.
- An erased version has been overwritten with zeros on the disk before it's removed, unless it turned out to
  be a second name for the box.
- A save only replaces a box that it found unchanged, writable and free of other hard links after the new
  version had been written. If it finds that a spare is already there, it doesn't erase that file.
- Recovery only erases a spare beside a sound box, and only if it isn't a sound box, or is the same box, or
  is one save before or after it. That it does erase each of those is only tested.
- `init` never erases a spare that can be read as a box that has a vote or was closed.
- The system has been asked to hold off Ctrl-Z from the writing of a spare to its erasing, and while recovery
  erases one. That this works, and that a SIGTERM can't cut a save short, are only tested.

## What's only tested

`stet test --thorough --scripts` tries these, as well as each thing that's called only tested above.

- **A crash leaves one whole box and no copy, and keeps what was confirmed.** On a simulated disk, a vote, a
  declaration or a close meets a kill, a power cut or a disk error at each step, and then so does its
  recovery. No real power cut has been tried.
- **The same goes for the built program.** It meets a kill, a SIGTERM or a disk error at each call that
  changes the disk, and a kill at each such call of the recovery. That covers a first ballot, a later one,
  `declare` and `close`, and a runoff's opening, ballot and closing. It's skipped where strace can't run.
- **Ctrl-Z doesn't suspend the built program** after `y`, or at any call that changes the disk, in any
  command. That test needs strace too.
- **A hard link stops `vote`, `declare` and `close` on an open box,** and stops nothing else. Both folders
  keep their ballots.
- **A read-only box stops them in the same way,** and a `chmod` at any of their steps leaves one version.
  That's tried on a simulated disk.
- **A box or a folder that's replaced, damaged or removed during a vote is left so.** A box that comes at any
  step of `vote`, `declare` or `close` is kept, but for the last few steps before the exchange.
- **A refusal names the spare** when the box is damaged or missing.
- **Commands that run at once act as if they took turns.**
- **Declaring a conflict leaves the same files** as an election file with that conflict would.
- **The command line is read correctly,** and each command works on the folder and the file that it names.
- **The judge's screen works,** and the limit on core dumps is in force while it's open. All of a finished
  ranking can be scrolled into view, in windows from 40 by 9 to 120 by 30.
- **The booth leaves nothing on the screen or in the scrollback.** That's tried on models of three kinds of
  terminal, and in tmux where that can run.
- **The printed text is right.** Every round of a large election is compared with an independent count, and
  the contenders and winners of random elections with a count under all 720 orders of their six books. This
  page's rehearsals are run too.
- **Closing takes under three seconds with 12 level books.** With 3,000 judges it took 0.1 s by hand.

## What's checked at run time

Reading a box checks its checksum, the number and order of each vote's ballots, that each is whole, the
tie order, that every judge can fill a ballot, and that nobody who sits out is marked. That catches
damage, but not deliberate tampering.

## Finding your way in the code

The program is written in Stet. [SPEC.md](SPEC.md) is its brief, and [NOTES.md](NOTES.md) has the rules that
must always hold.

| Where | What's there |
|-|-|
| `src/main.stet` | It has the commands, and `report.stet` has what they print. |
| `src/election.stet` | It has an election's rules, which `election_file.stet` reads. |
| `src/ballot_box.stet` | It has the box's operations. `ballot_box/` has its file format, and what one save may do. |
| `src/count.stet` | It counts the ballots, and `contenders.stet` finds the books for a runoff. |
| `src/storage.stet` | It makes a box's folder. `storage/` has saving, recovery, the spare and other files. |
| `src/interruptions.stet` | It says which signals are dropped to protect a save, and when. |
| `src/booth.stet` | It takes a ranking, and `paper.stet` draws the judge's screen. |
| `src/proofs/` | It has the longer proofs, apart from those in `secrecy.stet`. |
| `src/end_to_end/` | These tests run whole commands on a simulated machine, with the helpers in `main.tests` and the elections in `samples.tests`. |
| `test/` | These scripts run the built program. |
