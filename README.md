# ballotbox

A ballot box for a prize jury that shares one Linux laptop. It saves who has voted and what was voted
as one change, and keeps no record of who voted what. When voting closes, it counts by successive
elimination and prints each round.

## Running an election

    stet build -o tmp/ballotbox
    tmp/ballotbox init tmp/box example/election.json   # fixes the rules, and prints them
    tmp/ballotbox vote tmp/box Amara                   # then hand Amara the laptop
    echo 3 6 2 | tmp/ballotbox vote tmp/box Ben        # for rehearsals: a shell remembers this
    tmp/ballotbox status tmp/box                       # who has voted, and the books' numbers
    tmp/ballotbox close tmp/box --allow-absent         # leave out the flag if everyone has voted
    tmp/ballotbox count tmp/box                        # prints the rounds again

A judge chooses books with the arrow keys and Enter, and casts the ballot with `y`. The screen is then
cleared. After a crash, run `status`: it settles the interrupted vote, and shows whether that judge
has to vote again. `vote`, `close` and `count` recover in the same way before they do anything else.

The exit code is 1 for a refusal or a failure, 2 for a wrong command line, and 3 if the command worked
but its output was lost.

The [election file](example/election.json) has these fields, and only `conflicts` is optional.

| Field | Meaning |
|-|-|
| `title`, `shortlist` | The prize and its books. |
| `judges` | Each one's `name`, and the `conflicts`: books that this judge may not rank. |
| `places` | How many books every ballot ranks. Fewer places hide a judge with a conflict better. |
| `tie_rule` | `order` settles a tie for last by `tie_order`. `countback` tries earlier rounds first, from the latest back. |
| `tie_order` | Every book, in an order such as one drawn by lot. The latest of those tied goes out. |

## What stays secret

The box is one private file, with the rules, the attendance and the sorted ballots. Two versions of it
would give a vote away, so a vote writes the new version, exchanges it with the old in one step, and
overwrites the old with zeros. That also zeroes any hard link to it. The box can't prevent these:

- **Reading or copying the file.** It isn't encrypted, so its owner and root can read the ballots, and
  after the first vote there's only one. Keep judges away from the shell, and the folder out of backups.
- **Old blocks that the system keeps,** in snapshots, copy-on-write file systems, flash memory or swap.
  Use ext4 on an encrypted disk.
- **Deduction.** A ballot that ranks a book isn't from a judge who declared a conflict with it, which
  on a small panel can single one out. See [NOTES.md](NOTES.md).

## What's proved

- A box has as many ballots as judges marked as having voted. A vote marks just that judge, and adds
  just that ranking.
- The box accepts a vote exactly when it's open, the judge hasn't voted, and the ranking fills each
  place with a different book, none of which the judge has a conflict with.
- Boxes in which the same judges cast the same rankings are encoded as the same bytes, whatever the
  order was and whoever cast which.
- No save changes the rules, unmarks a judge or alters a closed box. Only a closed box's ballots are
  counted.
- In each round, a ballot counts for its highest book that's still standing. A book with more than half
  of the ballots that still count wins. Otherwise one with the fewest goes out, chosen by the tie rule.
- A judge isn't asked for a ranking until recovery has run, and a vote isn't confirmed until the
  exchange and the erasing have both returned.

## What's only tested

- That those steps leave one whole file and no copy: under simulated kills, power cuts, failing disks
  and simultaneous commands, and with real signals at each sync.
- Reading the election file, finding a judge by name, the judge's screen, the limit on core dumps, and
  the printed text, including the reasons for ties and that `status` shows nothing of the ballots.
- That a count always reaches a winner, and that a saved box reads back.

A checksum, the number of ballots and their order are also checked whenever the box is read. That
catches damage, but not deliberate tampering.
