# Luncheon Seats for Conversation

Gives each guest at a senior luncheon a chair or a wheelchair space, so that the loneliest guest has
as much company as it can manage. It prints a diagram of each table, who can talk with whom, a list
for the door, and anyone who is still left out, with the reason.

    stet build -o tmp/luncheon
    tmp/luncheon samples/january.txt

The same list always gives the same plan. `--seed 2` searches afresh, and `--effort 10` searches ten
times as long. On four cores, 40 guests take about a second, 300 take ten and 1,000 take forty.

It exits with 0 if it printed a plan, even with someone left out, with 1 if the list has a mistake or
can't be seated, with 2 for a wrong option or a file that it can't read, and with 3 if output was lost.

## Writing the list
The list is a plain text file. Capitals and indentation don't matter, entries can come in any order,
and a line that begins with `#` is a comment.

    table: Rose
      shape: round
      places: 6
      wheelchair spaces: 1, 4

    noise: Kitchen door
      level: loud
      near: Rose places 3-4

    guest: Ada Novak
      languages: English, Czech
      hearing: fair
      listens: left
      friends: Ruth Klein
      sits with: Emil Novak

    guest: Emil Novak
      languages: Czech
      wheelchair: yes

    guest: Ruth Klein
      languages: English

| Entry | Detail | What to write |
|-|-|-|
| table | shape | `round` or `long` (required) |
| | places | how many, counting wheelchair spaces (required) |
| | wheelchair spaces | the places with room for a wheelchair, as in `1, 4-5` |
| noise | level | `mild` or `loud` (required) |
| | near | tables or places, as in `Lily, Rose places 3-4, Rose place 6` (required) |
| guest | languages | one or more, with commas (required) |
| | hearing | `good` (the default), `fair` or `poor` |
| | listens | the guest's better side: `either` (the default), `left`, `right`, `left only` or `right only` |
| | wheelchair | `yes` or `no` (the default) |
| | friends | other guests, with commas. It's enough for one of two friends to say so |
| | sits with | one guest to sit side by side with. It's enough for one of a couple to ask |

Places are numbered clockwise, as seen from above. Choose where place 1 is at each real table. A long
table has no places at its ends.

         1            6 | | 1
      4 ( ) 2         5 | | 2
         3            4 | | 3

## Who can talk
Two guests can talk if they're at the same table, share a language, and each can hear the other.

- Distance is counted in steps. The next chair is one step away, and so is the one straight across a
  long table. At a round table, count the shorter way around.
- Good hearing reaches 3 steps, fair hearing 2 and poor hearing 1.
- Each mild noise at the listener's place takes 1 off that, and each loud one 2.
- A speaker on the listener's weaker side takes off 2 more. With `left only` or `right only`, the
  other side isn't heard at all. Straight across is on neither side.

## Which plan is chosen
First, as few guests as possible are left out. Next, as few as possible have a table to themselves.
Then as few as possible have just one person to talk with, then just two, and so on, where a friend
counts as two people. The search is random, so in a large room a better plan may exist.

## How sure it is
**Checked on every run.** A plan is printed only if each guest has exactly one of the room's places,
no place is shared, each wheelchair has room, and each couple is side by side. That check is proved
to accept just the plans that keep those rules.

**Proved.**
- Two guests count as able to talk exactly when they share a language and each can hear the other, by
  the reaches above. Counting the steps, and telling left from right beyond the next chair, are only
  tested.
- The guests found to be left out are exactly those who can talk with nobody.
- Of two plans, the one that leaves fewer guests out always ranks higher.

**Only tested.**
- A list is refused only if no seating keeps the rules, and the search finds the best plan in a small
  room. Both are compared with trying every seating, in rooms of up to 7 places.
- The counts that the search ranks plans by, which are compared with counting from scratch.
- Reading the list, and drawing and printing the plan. A printed plan for 300 guests is checked
  against a separate copy of the rules.
