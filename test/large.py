#!/usr/bin/env python3
"""Runs an election far larger than any prize's, and checks each round against a plain count."""
import json
import random
from collections import Counter
from itertools import zip_longest
from pathlib import Path

from helpers import run

BOOKS, JUDGES, PLACES = 200, 300, 100


def titles(books):
    return "; ".join(f"Book {book}" for book in sorted(books))


def explain(tied, still_tied):
    if len(tied) == 1:
        return ""
    if still_tied == tied:
        return f", by the tie order (tied: {titles(tied)})"
    by_rounds = f", by earlier rounds (tied: {titles(tied)})"
    if len(still_tied) == 1:
        return by_rounds
    return f"{by_rounds} and then the tie order (still tied: {titles(still_tied)})"


def plain_count(ballots, tie_order):
    """Yields the lines of each round, without their padding."""
    standing, history = tie_order[::-1], []
    while True:
        piles = Counter(ballot[0] for ballot in ballots if ballot)
        history.insert(0, piles)
        yield f"Round {len(history)}"
        for book in sorted(standing, key=lambda book: (-piles[book], book)):
            yield f"{piles[book]} Book {book}"
        if [] in ballots:
            yield f"{ballots.count([])} (no book left on the ballot)"

        [(leader, votes)] = piles.most_common(1)
        if 2 * votes > sum(piles.values()):
            yield f"Winner: Book {leader}"
            return
        record = {book: [past[book] for past in history] for book in standing}
        loser = min(standing, key=record.get)
        tied = [book for book in standing if piles[book] == piles[loser]]
        still_tied = [book for book in standing if record[book] == record[loser]]
        yield f"Out: Book {loser}{explain(tied, still_tied)}"
        standing.remove(loser)
        ballots = [[book for book in ballot if book != loser] for ballot in ballots]


random.seed(2)  # This one gives every kind of tie.
books = range(1, BOOKS + 1)
tie_order = random.sample(books, BOOKS)
conflicts = {f"Judge {seat}": random.choice(books) for seat in range(JUDGES)}
Path("election.json").write_text(json.dumps({
    "title": "Large",
    "shortlist": [f"Book {book}" for book in books],
    "judges": [{"name": name, "conflicts": [f"Book {book}"]} for name, book in conflicts.items()],
    "places": PLACES,
    "tie_rule": "countback",
    "tie_order": [f"Book {book}" for book in tie_order],
}))
run("init", "box", "election.json")

ballots, declared = [], {}
for name, conflict in conflicts.items():
    ballots.append(random.sample([book for book in books if book != conflict], PLACES))
    declared[name] = next(book for book in books if book != conflict and book not in ballots[-1])
    run("declare", "box", name, f"Book {declared[name]}")
    run("vote", "box", name, ranking=ballots[-1])

result = run("close", "box")
for name, conflict in conflicts.items():
    barred = f"Book {conflict}; Book {declared[name]}"
    assert f"{name} declared a conflict, so couldn't rank {barred}.\n" in result, name
printed = [" ".join(line.split()) for line in result[result.index("Round 1"):].splitlines() if line]
for line, expected in zip_longest(printed, plain_count(ballots, tie_order)):
    assert line == expected, f"{line!r} should be {expected!r}"
for wording in ["by the tie order", "by earlier rounds", "and then the tie order", "no book left"]:
    assert wording in result, f"no round tried {wording!r}"
