"""What the scripts here share: writing a list, running the built program, $PROGRAM, and reading the plan
that it prints. A seat is a table's name and a place's number."""
import os
import re
import subprocess


def entry(kind, name, **details):
    """An underscore in a label stands for a space, and a blank detail is left out."""
    lines = [f"{label.replace('_', ' ')}: {value}\n" for label, value in details.items() if value]
    return f"{kind}: {name}\n" + "".join(lines)


def table_entry(name, size, shape="round", spaces=None):
    return entry("table", name, shape=shape, places=size, wheelchair_spaces=spaces)


def guest_entry(name, languages, wheelchair=False, sits_at=None, **details):
    promise = sits_at and "%s place %d" % sits_at
    return entry(
        "guest", name, languages=languages, wheelchair=wheelchair and "yes", sits_at=promise, **details
    )


def door_list(seats):
    lines = [f"{name}  {table}, place {number}\n" for name, (table, number) in seats.items()]
    return "Who sits where\n==============\n" + "".join(lines)


def run(entries, keep=None, max_moves=None):
    """`keep` is the text of an old plan."""
    command = [os.environ["PROGRAM"], "-"]
    if keep is not None:
        with open("monday.txt", "w") as monday:
            monday.write(keep)
        command += ["--keep", "monday.txt"]
    if max_moves is not None:
        command += ["--max-moves", str(max_moves)]
    return subprocess.run(command, input="".join(entries), capture_output=True, text=True)


class Plan:
    """The plan that a run printed, which has to have succeeded. Each name has to be one word."""

    def __init__(self, result):
        assert result.returncode == 0, result.stderr
        self.text = result.stdout
        drawings, door, rest = re.split(r"^(?:Who sits where|Left out)$", self.text, flags=re.M)
        left_out, _, self.changes = rest.partition("\n\nChanges\n=======\n")

        # For each table that has guests, each one's place, name and what's under "Can talk with".
        self.parties = [
            re.findall(r"^ +(\d+)  (\w+) +(\S.*)$", table.split("\n\n")[0], re.M)
            for table in drawings.split("Can talk with")[1:]
        ]
        rows = re.findall(r"^(\w+)  +(\w+), place (\d+)$", door, re.M)
        self.seats = {name: (table, int(number)) for name, table, number in rows}
        assert len(self.seats) == len(rows), "nobody is on the door list twice"
        self.left_out = re.findall(r"^(\w+) \(", left_out, re.M)

        # For each guest who moves, the table before and after.
        self.moves = re.findall(r"^\w+: moves from (\w+), place \d+ to (\w+),", self.changes, re.M)

    def harms(self):
        """Counts the guests who are left out, alone and at silent tables, by the tables' own rows."""
        parties = [[company for _, _, company in party] for party in self.parties]
        return {
            "left out": sum(party.count("nobody") for party in parties),
            "alone": sum(len(party) == 1 for party in parties),
            "in silence": sum(len(party) for party in parties if set(party) == {"nobody"}),
        }
