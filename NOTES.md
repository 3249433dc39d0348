# Notes

## Open questions
None.

## Rules that must always hold
1. Each vote, the first and any runoff, has exactly as many ballots as judges marked in it, and nobody
   votes twice in one.
2. A vote or a declaration is saved whole or not at all, whatever interrupts it, and one that was
   confirmed is kept as it was made. Outside README.md's limits, no save or recovery destroys a confirmed
   ballot, or reopens a closed box.
3. The box's file is private. After recovery, the names and contents of the box's files don't depend on
   the order of voting in either vote, on who cast which ranking, or on which first and second ballots
   came from the same judge. No other version is left to compare with, and no hard link, read-only box or
   Ctrl-Z makes a save leave one. Outside README.md's limits, erasing a version never destroys the ballots
   of a box in another folder. Where erasing one would break rule 2, recovery refuses instead.
4. No `status`, `close` or `count` succeeds in silence while another file is beside the box.
5. No tally, nor anything else that depends on the ballots, appears before the box closes, and no vote
   is taken after. A box is open while its runoff is, and then only the contenders' names are shown.
6. The ballot that's cast is the ranking that the judge chose, however they scrolled. Once they have left
   the booth, the next judge can't read that paper on the terminal.
7. A judge's vote never counts for a book with which they declared a conflict, and a judge who has a
   conflict with any contender sits out the runoff. So no conflict is ever taken back, and none is added
   once that judge has voted or the first vote has closed.
8. A declaration adds just that conflict for just that judge, who can still fill a ballot. The
   attendance, the ballots and every other rule of the election stay as they were.
9. Each round eliminates a book with the fewest votes, until one has a majority of the ballots that
   still count. If anyone voted, there's a winner. Ties follow the rule that was fixed before voting,
   which nothing changes, and each round says truly which books were tied and what settled it.
10. Where a runoff was chosen, no book wins without one unless it would win under every tie order, or
    fewer than three judges could vote. The runoff has exactly the books that could have won. It never
    changes the first vote's ballots or attendance, and there's never a second.

## Other rules that a user would notice
- Within the election file, titles have to match exactly.
- Where `declare` has several reasons to refuse, it gives the first of these: a hard link, a read-only box,
  another file, an unknown judge, an unknown title, a closed first vote, too few books left, a judge who
  has voted. The last two don't apply to a conflict that's already recorded.
- A round with a tie names every book that had the fewest votes. If earlier rounds saved only some of
  them, it also names those that the tie order then chose among.
- Closing a closed box just prints the count. With no ballots there's no winner, and no runoff.
- A runoff's `status` shows only the conflicts that are with contenders. The count lists them all.
- Warnings of other files are in order of name, with capitals first, and an unusual name is quoted.
  If the folder can't be listed, the command fails, since it can't say what's there.
- On an open box, a hard link is the first reason that `vote`, `declare` or `close` gives for refusing,
  and a read-only file the second, even in a runoff that has no ballots yet. If either comes about while a
  judge is in the booth, that judge is told that they haven't voted, and has to start again.
- A box is read-only if this user can't open it for writing, so `chmod 400` doesn't stop root. A `chmod`
  that comes too late to stop a save is undone on the version that it erases. Recovery changes no mode.
- A box has also "changed" if its folder has been moved or replaced, or someone has put a
  `ballot-box.spare` in it, which is then left there. That's the reason given even if the new box has a
  hard link or is read-only. `vote` says that the judge hasn't voted. The same bytes in a new file are no
  change.
- While a judge is in the booth, other commands wait three seconds and then give up. Ctrl-Z and
  Ctrl-L do nothing there, and the booth won't open if standard output is redirected.
- Ctrl-Z is dropped, and not put off, while a command makes, opens, recovers or saves a box, and all through
  a vote on the screen. It still suspends a vote that's waiting for a pipe.
- The keys scroll the ranking only while it's full and doesn't fit. Otherwise they move in the
  shortlist. Backspace undoes the last place wherever the view is, and takes the view back to the end.
- A box that can't be read at all counts as damaged, so the refusal names any `ballot-box.spare`. So do
  `init`'s refusals, unless the folder has a sound box.
- Recovery only asks for a spare to be made writable if it would erase it, or can't read it.
- If a spare is all that's left, `init` refuses the folder, unless the spare isn't a sound box, or is open
  and has no ballot from either vote. A declared conflict doesn't save it, as it looks like the election
  file's.
- `count`, like the other commands, refuses if the folder can't be synced, since the closing might not
  last.
