# ballotbox

A ballot box for a prize jury that shares one Linux laptop. It saves who has voted and what was voted
as one change, and keeps no record of who voted what. When voting closes, it counts by successive
elimination and prints each round.

## Running an election

    stet build -o tmp/ballotbox
    tmp/ballotbox init tmp/box example/election.json   # fixes the rules, and prints them
    tmp/ballotbox vote tmp/box Amara                   # then hand Amara the laptop
    echo 3 6 2 | tmp/ballotbox vote tmp/box Ben        # for rehearsals: a shell remembers this
    tmp/ballotbox declare tmp/box Dev "Small Hours"    # a conflict that Dev learned of on the day
    tmp/ballotbox status tmp/box                       # who has voted, and the books' numbers
    tmp/ballotbox close tmp/box --allow-absent         # leave out the flag if everyone has voted
    tmp/ballotbox count tmp/box                        # prints the rounds again

A judge chooses books with the arrow keys and Enter, and casts the ballot with `y`. The screen and the
terminal's scrollback are then erased. If the finished ranking doesn't fit, Up and Down scroll it, as do
Page Up, Page Down, Home and End.

After a crash, run `status`: it settles the interrupted vote, and shows whether that judge has to vote
again. `vote`, `declare`, `close` and `count` recover in the same way before they do anything else. If
they aren't allowed to erase what the crash left, they say which file to make writable.

A box needs a folder to itself, since any other file may be a copy that gives a vote away. `init`, `vote`
and `declare` refuse a folder that has one. `status`, `close` and `count` name each one on standard error
and carry on. None of them reads, changes or removes it.

If the box is replaced, altered or removed after `vote`, `declare` or `close` has read it, as while a judge
is in the booth, the command saves nothing, says that the box has changed, and leaves it as it finds it.

The exit code is 1 for a refusal or a failure, 2 for a wrong command line, and 3 if the command worked
but its output was lost.

The [election file](example/election.json) has these fields, and only `conflicts` and `runoff` are
optional.

| Field | Meaning |
|-|-|
| `title`, `shortlist` | The prize and its books. |
| `judges` | Each one's `name`, and the `conflicts`: books that this judge may not rank. |
| `places` | How many books every ballot ranks. Fewer places hide a judge with a conflict better. |
| `tie_rule` | `order` settles a tie for last by `tie_order`. `countback` tries earlier rounds first, from the latest back. |
| `tie_order` | Every book, in an order such as one drawn by lot. The latest of those tied goes out. |
| `runoff` | If `true`, the judges vote again when `tie_order` could decide the prize. It allows 12 books at most. |

Three of the rules have a cost that a panel should know of:

- **A conflict bars only that judge from ranking the book.** That can single out a ballot, as Deduction
  explains below. A panel that can't accept it should leave the book off the shortlist.
- **A tie always puts one book out,** under either rule, so the tie order can decide the prize. A runoff
  makes that rarer. There are no joint winners.
- **There's no quorum.** With `--allow-absent`, one ballot can decide the prize, and the count then shows
  that judge's first choice.

## Declaring a conflict

`declare BOX JUDGE TITLE` prints, for example, "Dev has declared a conflict with Small Hours." From then
on, it's as if the election file had that book at the end of the judge's conflicts. A title is matched as a
judge's name is, ignoring case, spaces at either end and how an accent is encoded, though accents count.
It's printed as the shortlist has it. One that begins with a dash goes after `--`.

- A conflict can't be taken back. Declaring one that's already recorded prints the same line and changes
  nothing, so it's safe to repeat an interrupted command.
- It's refused if the judge would have too few books left to fill a ballot, and always once the first
  vote has closed, even during a runoff.
- **A judge has to declare before voting.** Afterward a new conflict is refused, since their ballot may
  rank that book, and nobody can find it to stop it from counting. The cost is that the conflict goes
  unrecorded, so this judge may vote in a runoff that has the book. So ask each judge before they sit down.

## Holding a runoff

This is the example election with `"runoff": true`, and four ballots that leave two books level.

    sed 's/"places"/"runoff": true, &/' example/election.json > tmp/runoff.json
    tmp/ballotbox init tmp/tied tmp/runoff.json
    echo 5 3 1 | tmp/ballotbox vote tmp/tied Amara
    echo 3 6 2 | tmp/ballotbox vote tmp/tied Ben
    echo 3 2 5 | tmp/ballotbox vote tmp/tied Chloé
    echo 5 1 4 | tmp/ballotbox vote tmp/tied Dev
    tmp/ballotbox close tmp/tied --allow-absent

The *contenders* are the books that would win under at least one tie order. Here there are two, so
`close` ends the first vote for good, opens the runoff, and prints its status in place of a count:

    The runoff is open. Judges who have voted: 0 of 4.

    Runoff
      3  Small Hours
      5  The Salt Road

    Judges
      Amara  not voted
      Ben    sits out   conflict: The Salt Road
      Chloé  not voted
      Dev    not voted
      Elin   not voted

A judge who has a conflict with any contender sits out. All the others may vote, even Elin, who was absent.
A ballot ranks every contender, in the booth or by the same numbers as before.

    echo 5 3 | tmp/ballotbox vote tmp/tied Elin
    tmp/ballotbox close tmp/tied --allow-absent        # leave out the flag if all four have voted

That prints the first vote's count, ending in "Ahead: Small Hours", and then the runoff's, which The Salt
Road wins. Until then the box is open, and `count` refuses.

- With one contender, there's no runoff. Nor is there if fewer than three judges could vote in it. The
  tie order then stands, and the count ends "Too few judges for a runoff", with the contenders.
- Until somebody has voted in the runoff, `close` only prints its status again, so it's safe to repeat an
  interrupted close. It also means that there's no count at all unless one judge votes.
- A runoff is counted by the same tie rule and order, and countback looks only at its own rounds. There's
  never a second one, so the tie order settles a level runoff.

A box that was made before there were runoffs still works. But once this version has saved any box, an
earlier version takes it for damaged.

## Restoring a box

If the box is damaged or missing, the refusal names any `ballot-box.spare` in the folder. That may be the
only good copy, so look at it before you turn to a backup.

Beside a sound box, recovery erases the spare only if it isn't a sound box, or is the same box, or is one
save before or after it. Otherwise every command refuses, and leaves both for you to choose between. This
shows who has voted in the spare, and the same with `ballot-box` shows who has in the box:

    mkdir -m 700 tmp/look && cp tmp/box/ballot-box.spare tmp/look/ballot-box
    tmp/ballotbox status tmp/look
    shred -u tmp/look/ballot-box && rmdir tmp/look

Then keep one, and erase the other, since the two together can give votes away:

    shred -u tmp/box/ballot-box.spare                  # to keep the box

    shred -u tmp/box/ballot-box                        # to keep the spare, both of these
    mv tmp/box/ballot-box.spare tmp/box/ballot-box

`shred` also wipes any hard link to the file. A spare may hold a vote that was cast but never confirmed, so
run `status` afterward to see who still has to vote.

## Limits

- **A box that's replaced in the very instant of saving** can't be seen in time. It's overwritten, and its
  ballots are lost. The same goes for one that's put over the spare during a save or a recovery. So only
  move or copy a box while no command is running.
- **A backup that's just one save from the spare** looks like an interrupted save, so recovery keeps the
  backup and erases the spare. That can lose a confirmed ballot, or reopen a closed box. So look at the
  spare, and keep or erase it, before you copy a backup in.
- **A piped vote that's repeated after the runoff opens** is cast in the runoff, with the same receipt, if
  it happens to rank just the contenders. So run `status` before you repeat one.
- **A Turkish i or a no-break space** in a name or a title has to be typed as `status` shows it. "Işık"
  isn't found as "IŞIK", and a plain space doesn't stand for a no-break one.

## What stays secret

The box is one private file, with the rules, the attendance and the sorted ballots. Two versions of it
would give a vote away, so a vote writes the new version, exchanges it with the old in one step, and
overwrites the old with zeros. That would wipe a hard link to it too, such as `cp -al` makes, so while
an open box has one, `vote`, `declare` and `close` refuse in both folders. Rehearse in a box of its own,
made by `init`. They also refuse while the file is read-only, since it couldn't be overwritten. A closed
box may have links, and may be read-only.

A link that's made in the very instant of saving can't be seen in time, and then one folder's box can
be wiped from the other. Recovery also zeroes `ballot-box.spare` under every name that it has, so to
rescue a spare, copy it and don't link it.

The box can't prevent these:

- **Reading or copying the file.** It isn't encrypted, so its owner and root can read the ballots, and
  after the first vote there's only one. Closing a copy prints the tally so far. Keep judges away from
  the shell, and the folder out of backups.
- **Old blocks that the system keeps,** in snapshots, copy-on-write file systems, flash memory or swap.
  Use ext4 on an encrypted disk. After `ulimit -c 0`, a crash reporter may still get a core dump.
- **What a terminal keeps.** If the booth is killed outright, the paper stays on the screen, so the
  judge should close the window. It also stays in a recorded session, and after a resize in a terminal
  that has no alternate screen and won't erase its scrollback.
- **Deduction.** A ballot that ranks a book isn't from a judge who declared a conflict with it, which
  on a small panel can single one out, even from the printed count. In the example, if the other four
  put The Salt Road first, round 1 shows everyone Ben's first choice. To make that rarer, every ballot
  ranks the same number of books, so that none stands out by being short.
- **What the contenders tell.** Naming them tells something of the first ballots, before the runoff is
  voted: each contender was ranked by somebody, and no book had a majority of first choices. If only two
  judges voted, the contenders are their first choices. Their votes, and which was ahead, aren't shown.

## What's proved

Here the *booth* is whatever takes a judge's ranking, from the screen or a pipe. The *spare* is
`ballot-box.spare`, which holds the new version before a save's exchange, and the old one after it.

Three limits apply to all of these rules:

- **They're about the box and its folder as the command found them.** That other commands are kept out
  meanwhile is only tested, and nothing keeps other programs out. A save looks at the box again just
  before its exchange, but can't see what happens after that look.
- **They don't promise that a command goes ahead.** What the box accepts is proved, but a command can
  refuse for other reasons, such as a hard link. That it works when it should is only tested.
- **They stop short of the printed text.** That it shows the right names, votes and winner is only tested.

**The rules.** A box is made open and empty, with the shortlist, judges, conflicts, tie rule and choice of
a runoff that were read from the election file. The tie order lists each book once, every judge can fill
a ballot, and an election with a runoff has 12 books at most. Decoding the JSON, and refusing two names
that differ only in case, are only tested.

**Voting.**
- The first vote and the runoff each have as many ballots as judges marked as having voted. A first
  ballot fills every place with a different book from the shortlist, and a runoff ballot ranks every
  contender and nothing else.
- The box accepts a ballot exactly when it's open, the judge hasn't yet voted in the current vote and
  doesn't sit it out, and the ballot is filled in that way, with none of the judge's conflicts on it.
- `vote` marks just the named judge, and adds just the ranking that the booth returned. The receipt is
  for that judge. That the booth returns what the judge chose is only tested.
- On the screen, only Enter and Backspace change the ranking, and only `y` confirms it, so scrolling does
  neither.
- A save keeps every ballot that the command read, and the record of who has voted. It adds at most one
  ballot, and changes no rule, except to add a conflict. A closed box is never saved again.
- `close` adds no ballot, and without `--allow-absent` it leaves out no judge who could vote.

**Declaring.**
- The box accepts a declaration exactly when its first vote is open, and either the conflict is already
  recorded, or the judge hasn't voted and could still fill a ballot.
- `declare` adds the named book at the end of the named judge's conflicts, and changes nothing else.
- It only confirms a conflict that it has saved or found already recorded, by the shortlist's own title,
  and only after finding that the box is writable, with no other file beside it and no other hard link.
- No save takes a conflict back, or adds one for a judge who has voted, or once the first vote has closed.

**The runoff.**
- The contenders are exactly the books that would win the count under some tie order, in the shortlist's
  order. That the search for them ends, and soon, is only tested.
- Closing the first vote opens a runoff among the contenders exactly when the election file asked for
  one, there are two or more contenders, and at least three judges have no conflict with any of them.
- So where a runoff was asked for, no book wins without one unless it would win under every tie order,
  or too few judges could vote.
- A runoff opens empty, and isn't closed until it has a ballot. It never changes the first vote's ballots
  or attendance, and there's never a second.
- A judge who sits out is never asked for a ranking.

**Secrecy.**
- The bytes that are saved don't depend on the order of voting, on who cast which ranking, or on which
  first and runoff ballots came from the same judge.
- Apart from the contenders, `status` is the same whatever the ballots are. So is whether the box accepts
  a vote, a declaration, a close or a request for the count, and its reason if it refuses. The booth and
  a vote's receipt are never given the box. Recovery does compare the ballots of the box and its spare, and
  shows whether they're a save apart. That nothing else in a command's output gives a ballot away, on
  standard error too, is only tested.
- No count is shown until the box has been saved as closed, so the first vote's stays hidden while its
  runoff is open. Nor are the contenders named until the end of the first vote has been saved.
- Only the storage module can get a box's bytes.
- A judge isn't asked for a ranking until core dumps are limited, recovery has run, and the box has
  been found to be writable, with no other file beside it and no other hard link.
- `status`, `close` and `count` don't succeed until they have listed the folder after recovery, and
  logged a warning for each name in it but the box's. The warnings' wording and order, and that they
  come before a refusal too, are only tested.

**The count.**
- It uses the closed box's own ballots and rules. In each round, a ballot counts for its highest book
  that's still standing. A book with more than half of the ballots that still count wins. Otherwise one
  with the fewest goes out, chosen by the tie rule. A runoff starts from its contenders, with no earlier
  rounds.
- A round names exactly the books that were tied, and whether earlier rounds, the tie order or both
  settled it. Of the books that it says the tie order chose among, the latest in that order goes out.
- If anyone voted, the count ends with one winner, and never panics. The winner is on some ballot, and
  a book that more than half of the ballots put first always wins.

**Saving.** These are about which calls are made, and in what order. What a disk does with them is only
tested.
- The bytes that are written are the box's, and they read back as the same box.
- The new version is written and synced before the exchange. The spare is overwritten with zeros and
  synced before it's removed, unless it turns out to be a second name for the box.
- Between that writing and the exchange, the box's file has been found to hold the bytes that the command
  read, to have no other hard link, and to be writable.
- A save that finds the spare's name taken doesn't erase that file.
- Recovery only erases a spare beside a sound box, and only if it isn't a sound box, or is the same box, or
  is one save before or after it. That it does erase each of those is only tested.
- `init` only erases a spare if it can't be read as a box that has a vote or was closed.
- From writing the spare to erasing it, and while recovery erases one, the program has asked to catch
  Ctrl-Z's signal.
- A vote or a new conflict isn't confirmed until the exchange and the erasing have both returned.

## What's only tested

- That those steps leave one whole file and no copy, and keep what was confirmed. On a simulated disk, a
  vote, a declaration or a close meets a kill, a power cut or a disk error at each step, and then so does
  its recovery.
- The same for the built program, with a kill, a SIGTERM or a disk error at each call that changes the
  disk, and a kill at each such call of the recovery. That covers a first ballot, a later one, `declare`
  and `close`, and a runoff's opening, ballot and closing. It's skipped where strace can't run. No real
  power cut has been tried.
- That a hard link stops `vote`, `declare` and `close` on an open box and nothing else, and that both
  folders keep their ballots.
- That a read-only file stops them in the same way, and that a `chmod` at any of their steps leaves one
  version. That's on a simulated disk.
- That a box or a folder which is replaced, damaged or removed during a vote is left so, and that a box
  which comes at any step of `vote`, `declare` or `close` is kept, but for the last few before the exchange.
- That a refusal names the spare when the box is damaged or missing.
- That Ctrl-Z doesn't suspend the built program after `y`, or at any call that changes the disk, in any
  command. That needs strace too.
- That drawn votes and declarations leave the same files as an election file with those conflicts would.
- Reading the command line, and that each command works on the folder and the file that it names.
- Simultaneous commands, the judge's screen, and that the limit on core dumps is in force.
- That all of a finished ranking can be scrolled into view, in windows from 40 by 9 to 120 by 30.
- That the booth leaves nothing on the screen or in the scrollback, on models of three kinds of
  terminal, and in tmux where that can run.
- The printed text. Every round of a large election is compared with an independent count, and the
  contenders and winners of drawn elections with a count under all 720 orders of their six books.
- That closing takes under three seconds with 12 level books. With 3,000 judges it took 0.1 s by hand.

## What's checked at run time

Reading a box checks its checksum, the number and order of each vote's ballots, that each is whole, the
tie order, that every judge can fill a ballot, and that nobody who sits out is marked. That catches
damage, but not deliberate tampering.
