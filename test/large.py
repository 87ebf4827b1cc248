#!/usr/bin/env python3
"""Seats a large luncheon with the built program, $PROGRAM, and checks the printed plan against
README.md's rules, which are written out again here. Then it keeps that plan through a few changes. An
argument sets the number of guests."""
import itertools
import os
import random
import re
import subprocess
import sys

GUEST_COUNT = int(sys.argv[1]) if len(sys.argv) > 1 else 300
REACH = {"good": 3, "fair": 2, "poor": 1}
LANGUAGES = ["English"] * 5 + ["Spanish", "Spanish, English", "Cantonese", "Russian, English"]
LISTENING = ["either"] * 4 + ["left", "right", "left only", "right only"]
rng = random.Random(1)

tables, lines = {}, []
while sum(table["size"] for table in tables.values()) < GUEST_COUNT:
    name, size = f"T{len(tables)}", rng.choice([6, 7, 8, 10])
    table = {"shape": rng.choice(["round", "long"]), "size": size, "noise": {}}
    tables[name] = table
    lines += [f"table: {name}", f"shape: {table['shape']}", f"places: {size}"]
    lines += ["wheelchair spaces: 1-2"]
    if rng.random() < 0.3:
        level = rng.choice(["mild", "loud"])
        table["noise"] = {number: 1 if level == "mild" else 2 for number in (2, 3)}
        lines += [f"noise: By {name}", f"level: {level}", f"near: {name} places 2-3"]

guests = {}
for index in range(GUEST_COUNT):
    guest = {
        "languages": rng.choice(LANGUAGES) if index > 0 else "Amharic",
        "hearing": rng.choice(["good", "good", "fair", "poor"]),
        "listens": rng.choice(LISTENING),
        "wheelchair": "yes" if rng.random() < 0.1 else "no",
        "friends": f"G{rng.randrange(index)}" if index > 0 else "",
        "sits with": f"G{index - 1}" if index % 5 == 4 else "",
    }
    guests[f"G{index}"] = guest
    lines += [f"guest: G{index}"] + [f"{label}: {value}" for label, value in guest.items()]

command = [os.environ["PROGRAM"], "-"]
plan = subprocess.run(command, input="\n".join(lines), stdout=subprocess.PIPE, text=True, check=True)
drawings, door_list, left_out = re.split(r"^(?:Who sits where|Left out)$", plan.stdout, flags=re.M)

rows = re.findall(r"^(G\d+) +(T\d+), place (\d+)$", door_list, re.M)
assert sorted(name for name, _, _ in rows) == sorted(guests), "everyone has exactly one place"
seats = {name: (table, int(number)) for name, table, number in rows}
assert len(set(seats.values())) == len(seats), "no place is shared"


def steps_and_side(table, here, there):
    size = table["size"]
    if table["shape"] == "round":
        turn = (there - here) % size
        side = "left" if 2 * turn < size else "right" if 2 * turn > size else "ahead"
        return min(turn, size - turn), side
    half = (size + 1) // 2
    (x, y), (to_x, to_y) = [(1, n) if n <= half else (0, 2 * half + 1 - n) for n in (here, there)]
    side = "ahead" if y == to_y else "left" if (to_y > y) == (x == 1) else "right"
    return abs(x - to_x) + abs(y - to_y), side


def hears(listener, speaker):
    (table, here), (other_table, there) = seats[listener], seats[speaker]
    if table != other_table or here == there:
        return False
    steps, side = steps_and_side(tables[table], here, there)
    reach = REACH[guests[listener]["hearing"]] - tables[table]["noise"].get(here, 0)
    listens = guests[listener]["listens"]
    if listens != "either" and side not in ("ahead", listens.split()[0]):
        reach = 0 if listens.endswith("only") else reach - 2
    return steps <= reach


def can_talk(a, b):
    shared = set(guests[a]["languages"].split(", ")) & set(guests[b]["languages"].split(", "))
    return bool(shared) and hears(a, b) and hears(b, a)


printed = {
    name: (int(number), set(re.findall(r"G\d+", company)))
    for number, name, company in re.findall(r"^ +(\d+)  (G\d+) +(\S.*)$", drawings, re.M)
}
for name, guest in guests.items():
    table, number = seats[name]
    assert 1 <= number <= tables[table]["size"], name
    assert guest["wheelchair"] == "no" or number in (1, 2), f"{name} has no room"
    assert printed[name] == (number, {other for other in guests if can_talk(name, other)}), name
    if guest["sits with"]:
        partner_table, partner_number = seats[guest["sits with"]]
        steps, side = steps_and_side(tables[table], number, partner_number)
        assert partner_table == table and steps == 1 and side != "ahead", f"{name} sits apart"

silent = [name for name in guests if not printed[name][1]]
assert re.findall(r"^(G\d+) \(", left_out, re.M) == silent == ["G0"], left_out

# Then one guest cancels, another comes, and a third is promised someone else's place.
with open("monday.txt", "w") as monday:
    monday.write(plan.stdout)
walkers = [name for name in guests if int(name[1:]) % 5 == 2 and guests[name]["wheelchair"] == "no"]
gone, host, displaced = walkers[:3]
lines[lines.index(f"guest: {gone}")] = "guest: Newcomer"
lines.insert(lines.index(f"guest: {host}") + 1, "sits at: %s place %d" % seats[displaced])
command += ["--keep", "monday.txt"]
kept = subprocess.run(command, input="\n".join(lines), capture_output=True, text=True, check=True)
before, after = [
    dict(re.findall(r"^(\w+)  +(T\d+, place \d+)$", printed.stdout, re.M)) for printed in (plan, kept)
]
assert after[host] == before[displaced], "the promise is kept"

moved = [name for name in before if name != gone and before[name] != after[name]]
changes = {name: f"moves from {before[name]} to {after[name]}" for name in moved}
changes |= {gone: f"not coming, was at {before[gone]}", "Newcomer": f"new, at {after['Newcomer']}"}
expected = "".join(f"{name}: {changes[name]}\n" for name in sorted(changes))
assert kept.stdout.endswith("\n\nChanges\n=======\n" + expected), kept.stdout.split("Changes")[1]

# Nobody else moves, unless every way of seating the displaced guest and the new one leaves someone out.
guests["Newcomer"] = guests.pop(gone)
del seats[gone]
seats[host] = seats.pop(displaced)
places = {(name, number + 1) for name, table in tables.items() for number in range(table["size"])}
two_will_do = False
for pair in itertools.permutations(places - set(seats.values()), 2):
    seats[displaced], seats["Newcomer"] = pair
    parties = [[name for name in guests if seats[name][0] == table] for table in tables]
    out = [a for party in parties for a in party if not any(can_talk(a, b) for b in party)]
    two_will_do |= out == ["G0"]
assert (len(moved) == 2) == two_will_do, moved
