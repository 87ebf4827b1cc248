#!/usr/bin/env python3
"""Runs the built program, $PROGRAM, on full rooms of 40 to 120 guests where late changes force some
to move. An exact model works out how few will do. That limit has to get a plan, and one less has to
be refused. Two arguments set a range of seeds to try."""
import random
import re
import sys
from dataclasses import dataclass
from typing import Optional

from harness import Plan, door_list, guest_entry, run, table_entry


@dataclass
class Guest:
    home: Optional[int]  # their place in the old plan
    wheelchair: bool
    partner: Optional[int] = None
    promised: Optional[int] = None


class Room:
    def __init__(self, seed):
        self.rng = rng = random.Random(seed)
        self.tables, self.places, self.beside, self.is_space = [], [], [], []
        guest_count = rng.choice([40, 60, 90, 120])
        while len(self.places) < guest_count:
            self.add_table(rng.choice([4, 5, 6, 7, 8, 10, 12]), rng.choice(["round", "long"]))

        couple_chance, wheelchair_chance = rng.choice([0.3, 0.7, 1]), rng.choice([0.4, 0.8])
        self.guests = {
            place: Guest(place, is_space and rng.random() < wheelchair_chance)
            for place, is_space in enumerate(self.is_space)
        }
        for one in rng.sample(list(self.guests), len(self.guests)):
            other = rng.choice(self.beside[one])
            if {one, other} <= set(self.singles()) and rng.random() < couple_chance:
                self.join(one, other)
        for change in range(rng.choice([1, 2, 3, 4])):
            self.make_a_change(1000 + 2 * change)

    def add_table(self, size, shape):
        name, start, half = f"T{len(self.tables)}", len(self.places), (size + 1) // 2
        spaces = [at for at in range(size) if self.rng.random() < 0.2]
        listed = ", ".join(str(at + 1) for at in spaces)
        self.tables.append(table_entry(name, size, shape, listed))
        for at in range(size):
            near = [at - 1, at + 1]
            if shape == "long":
                near = [other for other in near if 0 <= other < size and (other < half) == (at < half)]
            self.places.append((name, at + 1))
            self.beside.append([start + other % size for other in near])
            self.is_space.append(at in spaces)

    def singles(self):
        return [name for name, guest in self.guests.items() if guest.partner is None]

    def join(self, one, other):
        self.guests[one].partner, self.guests[other].partner = other, one

    def make_a_change(self, new_name):
        rng, everyone = self.rng, list(self.guests.values())
        kind = rng.choice(["new couple", "new couple", "wheelchair", "swap", "promise", "together"])
        if kind == "wheelchair":
            rng.choice(everyone).wheelchair = True
        elif kind == "swap":
            one, other = rng.sample(everyone, 2)
            one.home, other.home = other.home, one.home
        elif kind == "promise":
            rng.choice(everyone).promised = rng.randrange(len(self.places))
        elif len(self.singles()) > 2:
            pair = rng.sample(self.singles(), 2)
            if kind == "new couple":
                for at, canceled in enumerate(pair):
                    del self.guests[canceled]
                    self.guests[new_name + at] = Guest(None, rng.random() < 0.3)
                pair = [new_name, new_name + 1]
            self.join(*pair)

    def entries(self):
        """Many guests are left out, which mustn't distract the search."""
        languages = self.rng.choice([1, 3, 8])
        return self.tables + [
            guest_entry(
                f"G{name}",
                f"L{self.rng.randrange(languages)}",
                hearing=self.rng.choice(["good", "fair", "poor"]),
                wheelchair=guest.wheelchair,
                sits_with=None if guest.partner is None else f"G{guest.partner}",
                sits_at=None if guest.promised is None else self.places[guest.promised],
            )
            for name, guest in self.guests.items()
        ]

    def old_plan(self):
        homes = {f"G{name}": guest.home for name, guest in self.guests.items()}
        return door_list({name: self.places[home] for name, home in homes.items() if home is not None})


def fewest_moves(room, most):
    """Returns none if it takes more than `most`. It goes through the places in order, and decides
    who stays and which pairs of places are for couples. The others are only counted."""
    guests = room.guests
    owner = {guest.home: name for name, guest in guests.items()}
    promised = {guest.promised: name for name, guest in guests.items()}

    def may_sit(name, place):
        guest = guests[name]
        is_allowed = place not in promised if guest.promised is None else place == guest.promised
        return is_allowed and (room.is_space[place] or not guest.wheelchair)

    def claimant(place):
        name = promised.get(place, owner.get(place))
        return name if name is not None and may_sit(name, place) else None

    def wheelchairs(names):
        return sum(guests[name].wheelchair for name in names)

    def uses_of(place):
        """Yields some places, who takes them (none for anyone), and with how many wheelchairs."""
        if place not in promised:
            yield [place], [None], int(room.is_space[place])
        if (name := claimant(place)) is not None and guests[name].partner is None:
            yield [place], [name], wheelchairs([name])
        for other in room.beside[place]:
            if other < place:
                continue
            if place not in promised and other not in promised:
                for count in range(room.is_space[place] + room.is_space[other] + 1):
                    yield [place, other], [None, None], count
            for here, there in [(place, other), (other, place)]:
                name = claimant(here)
                partner = None if name is None else guests[name].partner
                if partner is not None and may_sit(partner, there):
                    yield [here, there], [name, partner], wheelchairs([name, partner])

    couples = [(a, guest.partner) for a, guest in guests.items() if a < (guest.partner or 0)]
    waiting = tuple(sum(wheelchairs(couple) == count for couple in couples) for count in range(3))
    spare = sum(room.is_space) - wheelchairs(guests)
    last_use = {claimant(place): max(place, *near) for place, near in enumerate(room.beside)}

    # A state has the couples waiting, the spare spaces, the places taken and the guests seated.
    states = {(waiting, spare, frozenset(), frozenset()): 0}
    for place in range(len(room.places)):
        uses, after = list(uses_of(place)), {}
        for (waiting, spare, taken, seated), moves in states.items():
            for places, names, count in [([], [], 0)] if place in taken else uses:
                if taken & set(places) or seated & set(names):
                    continue
                state = (
                    tuple(n - (len(places) == 2 and at == count) for at, n in enumerate(waiting)),
                    spare + count - sum(room.is_space[used] for used in places),
                    (taken | set(places)) - {place},
                    frozenset(n for n in seated | (set(names) - {None}) if last_use.get(n, 0) > place),
                )
                total = moves + sum(owner.get(used, name) != name for used, name in zip(places, names))
                if min(*state[0], state[1]) >= 0 and total <= after.get(state, most):
                    after[state] = total
        states = after
    return min((moves for state, moves in states.items() if not any(state[0])), default=None)


# In these rooms, a search that also minds who is left out misses the fewest moves.
seeds = range(*map(int, sys.argv[1:])) if sys.argv[1:] else [103, 115, 229, 238, 243, 383]
for seed in seeds:
    room = Room(seed)
    entries, monday = room.entries(), room.old_plan()
    fewest = fewest_moves(room, 10)
    if fewest is None:
        assert sys.argv[1:] and run(entries, monday, 10).returncode == 1, seed
        continue
    assert len(Plan(run(entries, monday, fewest)).moves) == fewest, seed
    if fewest > 0:
        refusal = run(entries, monday, fewest - 1)
        assert refusal.returncode == 1 and refusal.stdout == "", seed
        assert re.search(rf"needs --max-moves {fewest},", refusal.stderr), (seed, refusal.stderr)
