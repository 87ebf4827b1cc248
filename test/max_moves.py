#!/usr/bin/env python3
"""Runs the built program, $PROGRAM, with limits of 1 to 5 moves in rooms of 40 to 120 guests. Each
room has more tables in trouble than the limit can help, and the best choice among them is known."""
import itertools
import random

from harness import Plan, door_list, guest_entry, run, table_entry


class Room:
    def __init__(self):
        self.entries, self.old_seats = [], {}
        self.remedies = []  # how many moves each takes, and how many guests it helps

    def table(self, speakers, empty_places=0):
        """Everyone at a round table of up to 7 can hear everyone else."""
        name = f"T{len(self.entries)}"
        self.entries.append(table_entry(name, len(speakers) + empty_places))
        for number, languages in enumerate(speakers, 1):
            self.entries.append(guest_entry(f"{name}G{number}", languages))
            self.old_seats[f"{name}G{number}"] = (name, number)

    def add_strangers(self, count, moves):
        """Seats some guests who can talk only with an interpreter, who is at another table. One move
        does it if they have an empty place. If not, it takes a swap with one who belongs there."""
        common = f"L{len(self.remedies)}"
        languages = [f"{common}-{at}" for at in range(count)]
        self.table([", ".join([common] + languages), common, common, common])
        if moves == 1:
            self.table(languages, empty_places=1)
        else:
            self.table(languages[1:] + [common])
        self.remedies.append((moves, count))

    def best_within(self, max_moves):
        """Returns how many are left out, and how many move."""
        outcomes = []
        for size in range(len(self.remedies) + 1):
            for chosen in itertools.combinations(self.remedies, size):
                helped, moves = sum(count for _, count in chosen), sum(cost for cost, _ in chosen)
                if moves <= max_moves:
                    outcomes.append((sum(count for _, count in self.remedies) - helped, moves))
        return min(outcomes)


def outcome_of(room, max_moves):
    plan = Plan(run(room.entries, keep=door_list(room.old_seats), max_moves=max_moves))
    return len(plan.left_out), len(plan.moves)


rng = random.Random(1)

# In the second room an odd limit can't all be used. In the others, it's sometimes wrong to begin with
# the remedy that helps the most guests for each move.
for guest_count, remedies in [
    (40, [(1, 4), (2, 7), (2, 6), (1, 2)]),
    (80, [(2, count) for count in [3, 4, 4, 5, 5, 6, 6, 7]]),
    (120, [(1, 4), (1, 2), (1, 2), (1, 2)] + [(2, count) for count in [3, 4, 5, 5, 6, 6, 6, 7, 7]]),
]:
    room = Room()
    for moves, count in rng.sample(remedies, len(remedies)):
        room.add_strangers(count, moves)
    while len(room.old_seats) < guest_count:
        room.table(["English"] * max(2, min(7, guest_count - len(room.old_seats))))
    for max_moves in range(1, 6):
        found, best = outcome_of(room, max_moves), room.best_within(max_moves)
        assert found == best, f"{guest_count} guests, {max_moves} moves: {found}, not {best}"
