#!/usr/bin/env python3
"""Keeps Monday's plan for rooms of 40 to 120 guests with the built program, $PROGRAM. Each is built so
that it's known how few guests have to move, and to change tables, and "Changes" has to match that."""
import random

from harness import Plan, door_list, guest_entry, run, table_entry


class Room:
    def __init__(self, seed):
        self.rng = random.Random(seed)
        self.tables, self.guests, self.old_seats = [], [], {}
        self.names = self.languages = 0
        self.unshared = 0  # guests whom nobody can talk with
        self.moves = self.changes_of_table = 0  # the fewest that will do

    def language(self):
        self.languages += 1
        return f"L{self.languages}"

    def table(self, size, spaces=""):
        """Returns the table's places."""
        name = f"T{len(self.tables)}"
        self.tables.append(table_entry(name, size, spaces=spaces))
        return [(name, number) for number in range(1, size + 1)]

    def guest(self, was_at, languages, **details):
        """A guest who wasn't anywhere is new, and one with no languages isn't coming."""
        self.names += 1
        name = f"G{self.names}"
        if was_at:
            self.old_seats[name] = was_at
        if languages:
            self.guests.append(guest_entry(name, languages, **details))
        return name

    def couple(self, places, language):
        self.guest(places[1], language, sits_with=self.guest(places[0], language))

    def fill(self, guest_count):
        """Adds full tables where nothing changes, and where some have friends at other tables."""
        while len(self.guests) < guest_count:
            language = self.rng.choice(["English", self.language()])
            for place in self.table(max(2, min(self.rng.choice([6, 8]), guest_count - len(self.guests)))):
                friend = self.rng.choice(self.guests).split()[1]
                hearing = self.rng.choice(["good", "fair", "poor"])
                self.guest(place, language, friends=friend, hearing=hearing)

    def needs(self, moves, changes_of_table):
        self.moves += moves
        self.changes_of_table += changes_of_table


def a_sister_takes_the_place(room):
    language, places = room.language(), room.table(6)
    for place in places[1:] + [None]:
        room.guest(place, language)
    room.guest(places[0], None)


def a_row_of_dominoes(room):
    """At tables for two, each guest shares a language with just the one before and the one after. The
    first cancels and a new one comes last, so every pair has to be made anew."""
    length = room.rng.choice([3, 5, 7])
    places = [place for _ in range(length) for place in room.table(2)]
    language = room.language()
    room.guest(places[0], None)
    for place in places[1:] + [None]:
        before, language = language, room.language()
        room.guest(place, f"{before}, {language}")
    room.needs(length - 1, length - 1)


def couples_shift_along(room):
    """Two couples sit between the two empty chairs. To make room for a new couple, one guest in each
    goes to the partner's other side."""
    language, places = room.language(), room.table(12)
    for at in [1, 3, 6, 8, 10]:
        room.couple(places[at : at + 2], language)
    room.couple([None, None], language)
    room.needs(2, 0)


def a_wheelchair_displaces_a_couple(room):
    """A guest now needs the space, where one of a couple sat. That one goes to the partner's other
    side, whose guest takes the chair that was left."""
    language, places = room.language(), room.table(8, "1")
    room.couple(places[:2], language)
    for at in range(2, 8):
        room.guest(places[at], language, wheelchair=at == 5)
    room.needs(3, 0)


def a_companion_cancels(room):
    """The guest who is left can hear only one neighbor, and swaps with someone at another table."""
    shared, own = room.language(), room.language()
    first, second = room.table(6), room.table(6)
    room.guest(first[0], own, hearing="poor", listens="left only")
    room.guest(first[1], None)
    room.guest(second[0], f"{shared}, {own}")
    for place in first[2:] + second[1:]:
        room.guest(place, shared)
    room.guest(None, shared, sits_at=first[1])
    room.needs(2, 2)


def a_table_falls_silent(room):
    """Its two talkers cancel, and two who share no language come. A pair has to change with them."""
    language, first, second = room.language(), room.table(4), room.table(6)
    for place in first[:2]:
        room.guest(place, None)
    for place in first[2:] + [None, None]:
        room.guest(place, room.language())
    for place in second:
        room.guest(place, language)
    room.unshared += 4
    room.needs(2, 2)


def the_host_is_promised_a_place(room):
    language, places = room.language(), room.table(6)
    room.guest(places[0], language, sits_at=places[3])
    for place in places[1:]:
        room.guest(place, language)
    room.needs(2, 0)


def outcome_of(room):
    room.rng.shuffle(room.guests)
    plan = Plan(run(room.tables + room.guests, keep=door_list(room.old_seats)))
    harms = plan.harms()
    return {
        "left out": harms["left out"],
        "in silence": harms["in silence"],
        "moves": len(plan.moves),
        "changes of table": sum(before != after for before, after in plan.moves),
    }


for changes in [
    [a_sister_takes_the_place] * 5,
    [a_row_of_dominoes] * 3,
    [couples_shift_along, the_host_is_promised_a_place, a_wheelchair_displaces_a_couple],
    [a_companion_cancels] * 3,
    [a_table_falls_silent] * 2,
    [a_row_of_dominoes, a_companion_cancels, a_wheelchair_displaces_a_couple, a_sister_takes_the_place],
]:
    for guest_count in [40, 80, 119]:
        room = Room(guest_count)
        for change in changes:
            change(room)
        room.fill(guest_count)
        found = outcome_of(room)
        best = {
            "left out": room.unshared,
            "in silence": 0,
            "moves": room.moves,
            "changes of table": room.changes_of_table,
        }
        names = [change.__name__ for change in changes]
        assert found == best, f"{names}, {len(room.guests)} guests: {found}, not {best}"
