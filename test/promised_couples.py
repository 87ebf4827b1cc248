#!/usr/bin/env python3
"""Times --keep with the built program, $PROGRAM, in a room of 300 where one of a couple at each table
is promised a place after Monday. Any arguments are seeds, for rooms where some guests use wheelchairs."""
import random
import resource
import sys

from harness import Plan, guest_entry, run, table_entry

# README.md says about twice. This leaves room for a busy machine, where the same run's time varies.
MOST_TIMES_AS_LONG = 3


def timed_run(entries, **options):
    """Returns the result, and its processor time, which other scripts disturb less than the clock's."""
    before = resource.getrusage(resource.RUSAGE_CHILDREN).ru_utime
    result = run(entries, **options)
    return result, resource.getrusage(resource.RUSAGE_CHILDREN).ru_utime - before


def room(spaces, wheelchairs, promised_place=None):
    tables = [table_entry(f"T{table}", 10, spaces=spaces) for table in range(1, 31)]
    promised = range(1, 60, 2) if promised_place else []
    return tables + [
        guest_entry(
            f"G{guest}",
            "English",
            wheelchair=guest in wheelchairs,
            sits_with=f"G{guest + 1}" if guest in range(1, 200, 2) else None,
            sits_at=(f"T{guest // 2 + 1}", promised_place) if guest in promised else None,
        )
        for guest in range(1, 301)
    ]


def moves_after_promises(spaces, wheelchairs, promised_place):
    monday = run(room(spaces, wheelchairs)).stdout
    entries = room(spaces, wheelchairs, promised_place)
    fresh, fresh_time = timed_run(entries)
    kept, keep_time = timed_run(entries, keep=monday)
    limited, limit_time = timed_run(entries, keep=monday, max_moves=5)
    print(f"fresh {fresh_time:.0f} s, --keep {keep_time:.0f} s, limit {limit_time:.0f} s")

    # The promises may take every pair of spaces that a couple with two wheelchairs could have.
    two_wheelchairs = any({guest, guest + 1} <= set(wheelchairs) for guest in range(61, 200, 2))
    if two_wheelchairs and (spaces, promised_place) == ("1, 4, 5, 8", 4):
        assert "can't seat everyone" in fresh.stderr
        assert kept.stderr == limited.stderr == fresh.stderr
        return None

    assert fresh.returncode == kept.returncode == 0, kept.stderr
    assert "Every guest has someone to talk with" in kept.stdout
    assert limited.returncode == 1 and "found no plan within --max-moves 5" in limited.stderr
    assert keep_time <= MOST_TIMES_AS_LONG * fresh_time, "--keep is slow"
    assert limit_time <= MOST_TIMES_AS_LONG * keep_time, "a limit is slow"
    return len(Plan(kept).moves)


seeds = sys.argv[1:]
if not seeds:
    assert moves_after_promises("1, 4, 5, 8", [], 2) <= 108
for seed in seeds:
    rng = random.Random(int(seed))
    spaces = rng.choice(["1, 4, 5, 8", "1, 3, 6, 7", "1-2, 5-6", "1, 4, 5, 7, 8"])
    unpromised = [guest for guest in range(1, 301) if guest not in range(1, 60, 2)]
    moves_after_promises(spaces, rng.sample(unpromised, rng.choice([5, 20, 50, 90])), rng.choice([2, 4]))
