#!/usr/bin/env python3
"""Seats rooms of 40 to 120 guests with the built program, $PROGRAM. Each is built so that it's known
how few guests can be left out, alone and at silent tables, and the printed plan has to match that."""
import random

from harness import Plan, guest_entry, run, table_entry


class Room:
    def __init__(self, seed):
        self.rng = random.Random(seed)
        self.tables, self.guests = [], []
        self.unshared = 0  # guests whom nobody can talk with
        self.in_silence = 0  # those of them who have to be at a silent table

    def add_table(self, size, spaces=""):
        shape = self.rng.choice(["round", "long"])
        self.tables.append(table_entry(f"T{len(self.tables)}", size, shape, spaces))

    def add_guests(self, count, language=None, wheelchair=False):
        """With no language, each guest has one that nobody shares."""
        for _ in range(count):
            name = f"G{len(self.guests)}"
            self.guests.append(guest_entry(name, language or name, wheelchair))
            self.unshared += language is None

    def entries(self):
        self.rng.shuffle(self.guests)
        return self.tables + self.guests


def a_spare_table(room, guest_count):
    """Each language could fill a table, and leave the last one to those who share none."""
    size = room.rng.choice([4, 6, 8])
    while len(room.guests) < guest_count - size:
        room.add_table(size)
        room.add_guests(size, room.rng.choice(["English", f"L{len(room.tables)}"]))
    room.add_table(room.rng.choice([2, size]))
    room.add_guests(2)


def just_enough_pairs(room, guest_count):
    """Every table needs one of the pairs, so everyone else has to make do with one companion."""
    size = room.rng.choice([3, 3, 4, 5])
    while len(room.guests) + 3 * size <= guest_count or len(room.guests) < 40:
        room.add_guests(6, f"L{len(room.tables)}")
        room.add_guests(3 * (size - 2))
        for _ in range(3):
            room.add_table(size)


def add_wheelchairs_and_a_table_for_one(room):
    """A pair could join the wheelchairs only if one of those went to the table for one."""
    room.add_table(7, "1-6")
    room.add_table(1, "1")
    room.add_guests(6, wheelchair=True)
    room.in_silence = 6


def alone_is_too_high_a_price(room, guest_count):
    """That silent table has to stay, while all the others are broken up."""
    add_wheelchairs_and_a_table_for_one(room)
    just_enough_pairs(room, guest_count)


def alone_is_hard_to_undo(room, guest_count):
    """The other tables are full, so a pair who have joined the wheelchairs are slow to leave."""
    add_wheelchairs_and_a_table_for_one(room)
    while len(room.guests) + 8 <= guest_count:
        room.add_table(8)
        room.add_guests(8, f"L{len(room.tables)}")


def left_out_is_too_high_a_price(room, guest_count):
    """A pair could join the wheelchairs only by leaving the third who speaks their language."""
    room.add_table(8, "1-6")
    room.add_guests(6, wheelchair=True)
    room.in_silence = 6
    while len(room.guests) < guest_count:
        room.add_table(6)
        for side in "ab":
            room.add_guests(3, f"L{len(room.tables)}{side}")


for build in [
    a_spare_table,
    just_enough_pairs,
    alone_is_too_high_a_price,
    alone_is_hard_to_undo,
    left_out_is_too_high_a_price,
]:
    for guest_count in range(48, 121, 12):
        room = Room(guest_count)
        build(room, guest_count)
        found = Plan(run(room.entries())).harms()
        best = {"left out": room.unshared, "alone": 0, "in silence": room.in_silence}
        assert found == best, f"{build.__name__}, {len(room.guests)} guests: {found}, not {best}"
