# Reviews

## 2027-01-09, of 0edf9e7

One bug, which needs someone to change the box's folder while a judge is voting. I found no wrong count.

### Bug: a vote destroys a box that was put in place while the judge was in the booth

This could happen if an organizer sees that the folder has a stale box, and puts the right one back
while a judge is at the laptop. Here the `sleep` stands for that judge's time in the booth.

    tmp/ballotbox init tmp/box example/election.json
    tmp/ballotbox init tmp/other example/election.json
    echo 5 3 1 | tmp/ballotbox vote tmp/other Amara
    echo 3 6 2 | tmp/ballotbox vote tmp/other Ben
    (sleep 1; mv tmp/other/ballot-box tmp/box/; echo 1 2 3) | tmp/ballotbox vote tmp/box Dev
    tmp/ballotbox status tmp/box

- **The right answer.** Amara's and Ben's ballots are kept, since a confirmed vote always is (NOTES.md,
  rule 2). Dev's is either added to them, or refused with a message, as it is if a hard link is made
  at that moment.
- **What it did.** It printed "Dev's ballot is in the box." and exited 0, with no warning. `status` shows
  1 of 5, with Amara and Ben "not voted". The only file that had their ballots is gone.
- **The same with `cp`,** and with a closed box. After a closed box was copied in, the folder had an open
  one with just Dev's ballot, though a count had been printed (rule 4).

### For the owner to decide

I saw each of these. The first two aren't documented, and README.md or NOTES.md names the rest.

1. **A read-only `ballot-box`** (`chmod 400`) takes a vote, but the old version can't be erased. `vote`
   exits 1 and says "run status", and `status` fails with the same words. Both versions, which give that
   vote away, stay until someone makes the spare writable. Should the vote be refused beforehand?
2. **A copy made in the folder while a judge is in the booth** goes unmentioned by that `vote`, though
   it differs from the box by just that judge's ballot. It takes a later command to name it.
3. **A judge who has voted can't declare a conflict,** though the ticket says "at any time" (the open
   question in NOTES.md). In the README's runoff, Dev was refused a conflict with Small Hours, was then
   let into the runoff, and gave that book the prize with its only ballot. The count shows no conflict.
4. **`init` erases a lone spare that's damaged,** even by one byte added after all its ballots, or that
   has only declarations. It says nothing of either.
5. **A box that's hard-linked as another folder's `ballot-box.spare`** is wiped by `status` there.
6. **A ballot can be deduced.** If the example's other four judges put The Salt Road first, the count
   shows Ben's first choice. If only two judges vote, the contenders are their first choices, and the
   rest of the panel sees them before the runoff.
7. **Closing a copy** of an open box prints its tally.
8. **A booth that's killed outright,** or stopped by a signal from outside, leaves the ranking on the
   screen above the shell's prompt.

### What else I tried, and found right

- **Counting.** 400 drawn elections with conflicts, declarations and absent judges, 73 of them with
  runoffs, against my own count under every tie order. With 12 level books, closing took 0.03 s at most.
- **Size.** Closing took 0.5 s for 1,000 books and 1,000 judges, and 3 s for 2,000 books that 30 judges
  each ranked in full. It took 63 s for 5,000 that four ranked in full, which no shortlist comes near.
- **Files.** A box cut short, emptied, inside another, or reached by a symbolic link; a folder moved
  during a vote; a spare that's a link, a pipe or a folder; a stray name that isn't UTF-8; output that's
  closed or full; the program piped into itself; and 24 votes and declarations at once.
- **Text.** Titles that look like options or numbers, or are in Hebrew, Persian or Japanese; JSON with a
  byte order mark, a repeated key or a huge number; and malformed rankings.
- **The booth, in tmux.** Bursts of keys, keys after `y`, a paste, Tab, the mouse, long titles, a window
  of 30 by 6, variants of Ctrl-Z, closing the window, and a runoff ballot.
