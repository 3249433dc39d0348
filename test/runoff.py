#!/usr/bin/env python3
"""Checks drawn elections against a count under every tie order, and times the hardest closings."""
import json
import random
import tempfile
import time
from collections import Counter
from itertools import permutations
from pathlib import Path

from helpers import run


def titles(books):
    return [f"Book {book}" for book in books]


def hold_first_vote(tie_rule, tie_order, conflicts, ballots):
    """Returns a box in which the first judges have cast these ballots."""
    box = tempfile.mkdtemp(dir=".")
    Path("election.json").write_text(json.dumps({
        "title": "Drawn",
        "shortlist": titles(sorted(tie_order)),
        "judges": [{"name": f"J{seat}", "conflicts": titles(c)} for seat, c in enumerate(conflicts)],
        "places": len(ballots[0]),
        "tie_rule": tie_rule,
        "tie_order": titles(tie_order),
        "runoff": True,
    }))
    run("init", box, "election.json")
    for seat, ballot in enumerate(ballots):
        run("vote", box, f"J{seat}", ranking=ballot)
    return box


def winner(tie_rule, tie_order, ballots):
    standing, history = list(tie_order)[::-1], []
    while True:
        piles = Counter(ballot[0] for ballot in ballots if ballot)
        [(leader, votes)] = piles.most_common(1)
        if 2 * votes > sum(piles.values()):
            return leader
        history = [piles] + (history if tie_rule == "countback" else [])
        loser = min(standing, key=lambda book: [past[book] for past in history])
        standing.remove(loser)
        ballots = [[book for book in ballot if book != loser] for ballot in ballots]


def check_drawn_election():
    """Returns how it ended."""
    books, tie_rule = range(1, 7), random.choice(["order", "countback"])
    tie_order, places = random.sample(books, 6), random.randint(1, 4)
    conflicts = [random.sample(books, random.choice([0, 0, 1, 2])) for _ in range(6)]
    ballots = [random.sample([b for b in books if b not in c], places) for c in conflicts[:5]]
    box = hold_first_vote(tie_rule, tie_order, conflicts, ballots)
    closed = run("close", box, "--allow-absent")

    ahead = winner(tie_rule, tie_order, ballots)
    contenders = sorted({winner(tie_rule, order, ballots) for order in permutations(books)})
    named = "; ".join(titles(contenders))
    sitting_out = [seat for seat, c in enumerate(conflicts) if set(c) & set(contenders)]
    if len(contenders) == 1:
        assert closed.endswith(f"Winner: Book {ahead}\n"), closed
        return "outright"
    if len(sitting_out) > 3:
        assert closed.endswith(f"Winner: Book {ahead}\n\nToo few judges for a runoff: {named}\n"), closed
        return "too few judges"

    listed = "".join(f"  {book}  Book {book}\n" for book in contenders)
    assert f"\n\nRunoff\n{listed}\n" in closed and closed == run("status", box), closed
    second = []
    for seat in range(6):
        ballot = random.sample(contenders, len(contenders))
        run("vote", box, f"J{seat}", ranking=ballot, exit_code=1 if seat in sitting_out else 0)
        second += [] if seat in sitting_out else [ballot]

    counted = run("close", box)
    won = winner(tie_rule, [book for book in tie_order if book in contenders], second)
    turnout = f"Judges who have voted: {len(second)} of {len(second)}.\n"
    sat_out = "".join(f"J{seat} sat out.\n" for seat in sitting_out)
    assert f"Ahead: Book {ahead}\n\nRunoff: {named}\n{turnout}{sat_out}\nRunoff round 1\n" in counted
    assert counted.endswith(f"Winner: Book {won}\n") and counted.count("Winner:") == 1, counted
    return "runoff"


random.seed(1)
endings = Counter(check_drawn_election() for _ in range(80))
assert len(endings) == 3, endings

# Twelve level books, whose ballots go nowhere, to a partner, or all the way round. Partners are the
# hardest that's known for countback, since each order of going out leaves a different history.
twelve = list(range(1, 13))
for tie_rule in ["order", "countback"]:
    for ballots in [
        [[book] for book in twelve] * 10,
        [[book, 13 - book] for book in twelve],
        [twelve[at:] + twelve[:at] for at in range(12)],
    ]:
        box = hold_first_vote(tie_rule, twelve, [[]] * len(ballots), ballots)
        start = time.monotonic()
        closed = run("close", box)
        assert time.monotonic() - start < 3
        assert "Each ballot ranks 12 books." in closed and "The runoff is open." in closed, closed
