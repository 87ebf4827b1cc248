#!/usr/bin/env python3
"""Seats a large luncheon with the built program, $PROGRAM, and checks the printed plan against
README.md's rules, which are written out again here. Then it keeps that plan through a few changes. An
argument sets the number of guests."""
import itertools
import random
import re
import sys

from harness import Plan, entry, guest_entry, run, table_entry

GUEST_COUNT = int(sys.argv[1]) if len(sys.argv) > 1 else 300
REACH = {"good": 3, "fair": 2, "poor": 1}
LANGUAGES = ["English"] * 5 + ["Spanish", "Spanish, English", "Cantonese", "Russian, English"]
LISTENING = ["either"] * 4 + ["left", "right", "left only", "right only"]
rng = random.Random(1)

tables, room = {}, []
while sum(table["size"] for table in tables.values()) < GUEST_COUNT:
    name, size = f"T{len(tables)}", rng.choice([6, 7, 8, 10])
    table = {"shape": rng.choice(["round", "long"]), "size": size, "noise": {}}
    tables[name] = table
    room.append(table_entry(name, size, table["shape"], "1-2"))
    if rng.random() < 0.3:
        level = rng.choice(["mild", "loud"])
        table["noise"] = {number: 1 if level == "mild" else 2 for number in (2, 3)}
        room.append(entry("noise", f"By {name}", level=level, near=f"{name} places 2-3"))

guests = {}
for index in range(GUEST_COUNT):
    guests[f"G{index}"] = {
        "languages": rng.choice(LANGUAGES) if index > 0 else "Amharic",
        "hearing": rng.choice(["good", "good", "fair", "poor"]),
        "listens": rng.choice(LISTENING),
        "wheelchair": rng.random() < 0.1,
        "friends": f"G{rng.randrange(index)}" if index > 0 else "",
        "sits_with": f"G{index - 1}" if index % 5 == 4 else "",
    }


def entries():
    return room + [guest_entry(name, **details) for name, details in guests.items()]


plan = Plan(run(entries()))
seats = dict(plan.seats)
assert sorted(seats) == sorted(guests), "everyone has exactly one place"
assert len(set(seats.values())) == len(seats), "no place is shared"


def steps_and_side(table, here, there):
    size = table["size"]
    if table["shape"] == "round":
        turn = (there - here) % size
        side = "left" if 2 * turn < size else "right" if 2 * turn > size else "ahead"
        return min(turn, size - turn), side
    half = (size + 1) // 2
    (x, y), (to_x, to_y) = [(1, n) if n <= half else (0, 2 * half + 1 - n) for n in (here, there)]
    side = "ahead" if y == to_y else "left" if (to_y > y) == (x == 1) else "right"
    return abs(x - to_x) + abs(y - to_y), side


def hears(listener, speaker):
    (table, here), (other_table, there) = seats[listener], seats[speaker]
    if table != other_table or here == there:
        return False
    steps, side = steps_and_side(tables[table], here, there)
    reach = REACH[guests[listener]["hearing"]] - tables[table]["noise"].get(here, 0)
    listens = guests[listener]["listens"]
    if listens != "either" and side not in ("ahead", listens.split()[0]):
        reach = 0 if listens.endswith("only") else reach - 2
    return steps <= reach


def can_talk(a, b):
    shared = set(guests[a]["languages"].split(", ")) & set(guests[b]["languages"].split(", "))
    return bool(shared) and hears(a, b) and hears(b, a)


printed = {
    name: (int(number), set(re.findall(r"G\d+", company)))
    for party in plan.parties
    for number, name, company in party
}
for name, guest in guests.items():
    table, number = seats[name]
    assert 1 <= number <= tables[table]["size"], name
    assert not guest["wheelchair"] or number in (1, 2), f"{name} has no room"
    assert printed[name] == (number, {other for other in guests if can_talk(name, other)}), name
    if guest["sits_with"]:
        partner_table, partner_number = seats[guest["sits_with"]]
        steps, side = steps_and_side(tables[table], number, partner_number)
        assert partner_table == table and steps == 1 and side != "ahead", f"{name} sits apart"

silent = [name for name in guests if not printed[name][1]]
assert plan.left_out == silent == ["G0"], plan.left_out

# Then one guest cancels, another comes, and a third is promised someone else's place.
walkers = [name for name in guests if int(name[1:]) % 5 == 2 and not guests[name]["wheelchair"]]
gone, host, displaced = walkers[:3]
guests = {"Newcomer" if name == gone else name: details for name, details in guests.items()}
guests[host]["sits_at"] = seats[displaced]
kept = Plan(run(entries(), keep=plan.text))
before, after = [
    {name: "%s, place %d" % seat for name, seat in each.seats.items()} for each in (plan, kept)
]
assert after[host] == before[displaced], "the promise is kept"

moved = [name for name in before if name != gone and before[name] != after[name]]
changes = {name: f"moves from {before[name]} to {after[name]}" for name in moved}
changes |= {gone: f"not coming, was at {before[gone]}", "Newcomer": f"new, at {after['Newcomer']}"}
expected = "".join(f"{name}: {changes[name]}\n" for name in sorted(changes))
assert kept.changes == expected, kept.changes

# Nobody else moves, unless every way of seating the displaced guest and the new one leaves someone out.
del seats[gone]
seats[host] = seats.pop(displaced)
places = {(name, number + 1) for name, table in tables.items() for number in range(table["size"])}
two_will_do = False
for pair in itertools.permutations(places - set(seats.values()), 2):
    seats[displaced], seats["Newcomer"] = pair
    parties = [[name for name in guests if seats[name][0] == table] for table in tables]
    out = [a for party in parties for a in party if not any(can_talk(a, b) for b in party)]
    two_will_do |= out == ["G0"]
assert (len(moved) == 2) == two_will_do, moved
