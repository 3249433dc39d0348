# Reviews

## 2027-01-09, of 0edf9e7

One bug, which needs someone to change the box's folder while a judge is voting. I found no wrong count.

### Bug: a vote destroys a box that was put in place while the judge was in the booth

This could happen if an organizer sees that the folder has a stale box, and puts the right one back
while a judge is at the laptop. Here the `sleep` stands for that judge's time in the booth.

    tmp/ballotbox init tmp/box example/election.json
    tmp/ballotbox init tmp/other example/election.json
    echo 5 3 1 | tmp/ballotbox vote tmp/other Amara
    echo 3 6 2 | tmp/ballotbox vote tmp/other Ben
    (sleep 1; mv tmp/other/ballot-box tmp/box/; echo 1 2 3) | tmp/ballotbox vote tmp/box Dev
    tmp/ballotbox status tmp/box

- **The right answer.** Amara's and Ben's ballots are kept, since a confirmed vote always is (NOTES.md,
  rule 2). Dev's is either added to them, or refused with a message, as it is if a hard link is made
  at that moment.
- **What it did.** It printed "Dev's ballot is in the box." and exited 0, with no warning. `status` shows
  1 of 5, with Amara and Ben "not voted". The only file that had their ballots is gone.
- **The same with `cp`,** and with a closed box. After a closed box was copied in, the folder had an open
  one with just Dev's ballot, though a count had been printed (rule 4).

### For the owner to decide

I saw each of these. The first two aren't documented, and README.md or NOTES.md names the rest.

1. **A read-only `ballot-box`** (`chmod 400`) takes a vote, but the old version can't be erased. `vote`
   exits 1 and says "run status", and `status` fails with the same words. Both versions, which give that
   vote away, stay until someone makes the spare writable. Should the vote be refused beforehand?
2. **A copy made in the folder while a judge is in the booth** goes unmentioned by that `vote`, though
   it differs from the box by just that judge's ballot. It takes a later command to name it.
3. **A judge who has voted can't declare a conflict,** though the ticket says "at any time" (the open
   question in NOTES.md). In the README's runoff, Dev was refused a conflict with Small Hours, was then
   let into the runoff, and gave that book the prize with its only ballot. The count shows no conflict.
4. **`init` erases a lone spare that's damaged,** even by one byte added after all its ballots, or that
   has only declarations. It says nothing of either.
5. **A box that's hard-linked as another folder's `ballot-box.spare`** is wiped by `status` there.
6. **A ballot can be deduced.** If the example's other four judges put The Salt Road first, the count
   shows Ben's first choice. If only two judges vote, the contenders are their first choices, and the
   rest of the panel sees them before the runoff.
7. **Closing a copy** of an open box prints its tally.
8. **A booth that's killed outright,** or stopped by a signal from outside, leaves the ranking on the
   screen above the shell's prompt.

### What else I tried, and found right

- **Counting.** 400 drawn elections with conflicts, declarations and absent judges, 73 of them with
  runoffs, against my own count under every tie order. With 12 level books, closing took 0.03 s at most.
- **Size.** Closing took 0.5 s for 1,000 books and 1,000 judges, and 3 s for 2,000 books that 30 judges
  each ranked in full. It took 63 s for 5,000 that four ranked in full, which no shortlist comes near.
- **Files.** A box cut short, emptied, inside another, or reached by a symbolic link; a folder moved
  during a vote; a spare that's a link, a pipe or a folder; a stray name that isn't UTF-8; output that's
  closed or full; the program piped into itself; and 24 votes and declarations at once.
- **Text.** Titles that look like options or numbers, or are in Hebrew, Persian or Japanese; JSON with a
  byte order mark, a repeated key or a huge number; and malformed rankings.
- **The booth, in tmux.** Bursts of keys, keys after `y`, a paste, Tab, the mouse, long titles, a window
  of 30 by 6, variants of Ctrl-Z, closing the window, and a runoff ballot.

## 2027-01-09, a second review, of 032bb9d

I looked where the review above didn't, and found no new bug. The code hasn't changed since, and **its bug
is still there**: a box that was moved in during a vote lost its confirmed ballot without warning.

### For the owner to decide

I saw each of these, and none is in the list above. The first two can lose ballots or change a result.

1. **Restoring an old backup destroys a good spare.** After two votes I killed a third just before its
   exchange, and damaged `ballot-box`, so the spare was the only sound copy. `status` said that the box
   was damaged, and didn't mention the spare. I copied in a backup from before the voting. `status` then
   zeroed the spare, said that it had "settled an interrupted change", and showed 0 of 5. Recovery is
   meant to erase the spare, but should it when the two are more than one save apart?
2. **A repeated piped vote can become a runoff ballot.** In the example with `"places": 2` and a runoff,
   Amara votes `5 3`, Ben votes `3 6`, and the first vote is closed. Running `echo 5 3 | tmp/ballotbox
   vote tmp/box Amara` again isn't refused as a repeat. It's cast in the runoff, with the same receipt as
   before, and the next `close --allow-absent` gives that book the prize. Only the screen names the vote.
3. **Ctrl-Z after `y` suspends the save,** though Ctrl-C is ignored then. With each sync slowed to 0.4 s,
   I got a prompt while both versions were in the folder, which gives that vote away. `status` couldn't
   recover, and said "another command is using the box" until I typed `fg`.
4. **`init` accepts a file system that can't exchange two files** (simulated with strace). Nobody is told
   until the first judge has cast a ballot, which isn't saved. NOTES.md names the limit, but not `init`.
5. **A closed box can't be counted where syncing fails as read-only** (also simulated), so an archive
   there has to be copied first. NOTES.md says so.
6. **Some names that look right are refused.** "İpek Işık" isn't found as "ipek ışık" or "İPEK IŞIK",
   though NOTES.md says that case doesn't matter. Nor is a name that has a no-break space, typed with a
   plain one. `declare` refuses "Undertow" if the file had a space after it, and "Café" if its accent was
   a separate character. Each message points to `status`, where the difference can't be seen.
7. **A folder that anyone can write to** gets one warning from `init`, and none from `vote` or `status`,
   though another user could replace the box there.
8. **Two limits that the documents state are real.** `cp -al` in the instant of saving (held open with
   strace) left the copy's box zeroed. A runoff with no ballots can't be closed or counted.

### What else I tried, and found right

- **Earlier boxes.** 240 drawn elections were begun by the builds of 9167847, 4d02af1 or 0b51b4b, and
  taken over by this one at a random step. From there on, each printed the same as a box that this build
  had made, including 25 with runoffs. An early box takes a declaration, and `init` keeps its lone spare.
- **The booth against the saved ballot.** 24 sessions of random keys and resizes in tmux, with up to 30
  books, wrapped titles, wide characters and conflicts. Enter always took the highlighted book if it was
  allowed, and each box matched, byte for byte, one given that ranking by pipe, or no vote if unfinished.
- **The booth otherwise.** Keys typed before it opens, two booths in a row, `TERM=dumb`, `NO_COLOR`, a
  window shrunk to 1 by 1, Ctrl-S, Ctrl-D, Ctrl-\, Alt-Y, and a hang-up with SIGHUP ignored. SIGHUP,
  SIGINT and SIGQUIT clear the paper on a terminal with no alternate screen.
- **The system.** `..` after a symbolic link, a folder name that isn't UTF-8, an election file from a
  pipe, closed standard input and error, a file size limit of 0, a box that another program has open for
  writing, and 30 pairs of `init` at once.
- **Input.** Misspelled, null and mistyped JSON fields, near misses of `--allow-absent`, and 300 MB piped
  to `vote`. Closing took 0.03 s at most with 12 level books, up to 144 judges and 2 to 12 places.
