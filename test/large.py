#!/usr/bin/env python3
"""Runs an election far larger than any prize's, and checks each round against a plain count."""
import json
import os
import random
import re
import subprocess
from collections import Counter
from pathlib import Path

BOOKS, JUDGES, PLACES = 200, 300, 100


def run(*arguments, ranking=""):
    return subprocess.check_output([os.environ["PROGRAM"], *arguments], input=ranking, text=True)


def plain_count(ballots, tie_order):
    """Yields each book that goes out, and then the winner."""
    standing, history = tie_order[::-1], []
    while True:
        piles = Counter(ballot[0] for ballot in ballots if ballot)
        [(leader, votes)] = piles.most_common(1)
        if 2 * votes > sum(piles.values()):
            yield leader
            return
        history.insert(0, piles)
        loser = min(standing, key=lambda book: [past[book] for past in history])
        yield loser
        standing.remove(loser)
        ballots = [[book for book in ballot if book != loser] for ballot in ballots]


random.seed(1)
books = range(1, BOOKS + 1)
tie_order = random.sample(books, BOOKS)
conflicts = {f"Judge {seat}": random.choice(books) for seat in range(JUDGES)}
Path("election.json").write_text(json.dumps({
    "title": "Large",
    "shortlist": [f"Book {book}" for book in books],
    "judges": [{"name": name, "conflicts": [f"Book {book}"]} for name, book in conflicts.items()],
    "places": PLACES,
    "tie_rule": "countback",
    "tie_order": [f"Book {book}" for book in tie_order],
}))
run("init", "box", "election.json")

ballots = []
for name, conflict in conflicts.items():
    ballots.append(random.sample([book for book in books if book != conflict], PLACES))
    run("vote", "box", name, ranking=" ".join(map(str, ballots[-1])))

printed = re.findall(r"^(?:Out|Winner): Book (\d+)", run("close", "box"), re.MULTILINE)
assert list(map(int, printed)) == list(plain_count(ballots, tie_order))
