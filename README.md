# Luncheon Seats for Conversation

At a senior center's luncheon, a bad chair can mean two hours of silence. This program gives each guest
a chair or a wheelchair space, so that the loneliest guest has as much company as it can manage. You
list the tables, the noisy spots and the guests, with their languages and hearing. It prints a diagram
of each table, who can talk with whom, a list for the door, and anyone who is still left out.

## Making a plan
From the project's folder, build the program and run it on the sample list of 20 guests.

    stet build -o tmp/luncheon
    tmp/luncheon samples/january.txt

It warns that only one guest lists Italian, and only one Amharic, in case those are misspelled. Then it
prints the plan. Here is one of its three tables, where `[W]` marks a wheelchair and `*` a friend.

    Lily (round table for 6)
    ========================
                  1 Olga Petrova
                     .-------.
                    /         \
       Sam Levin 6 |           | 2 Ivan Sokol
      Ruth Klein 5 |           | 3 Ada Novak
                    \         /
                     '-------'
                 4 Emil Novak [W]

    Place  Guest         Can talk with
        1  Olga Petrova  Ivan Sokol, Sam Levin
        2  Ivan Sokol    Olga Petrova, Emil Novak
        3  Ada Novak     Emil Novak, Ruth Klein*
        4  Emil Novak    Ivan Sokol, Ada Novak
        5  Ruth Klein    Ada Novak*, Sam Levin*
        6  Sam Levin     Olga Petrova, Ruth Klein*

The plan ends by naming anyone who has nobody to talk with, and giving a reason.

    Left out
    ========
    Selam Bekele (Rose, place 4): no other guest speaks Amharic.

The same list always gives the same plan. `--seed 2` searches afresh, and `--effort 10` searches ten
times as long. On four cores, 40 guests take about a second, 300 take ten and 1,000 take forty.

It exits with 0 if it printed a plan, even with someone left out, with 1 if the list or the old plan
has a mistake, the guests can't be seated or it found no plan within `--max-moves`, with 2 for a wrong
option or a file that it can't read, and with 3 if output was lost.

## Writing the list
The list is a plain text file. Capitals and indentation don't matter, entries can come in any order,
and a line that begins with `#` is a comment.

    table: Rose
      shape: round
      places: 6
      wheelchair spaces: 1, 4

    noise: Kitchen door
      level: loud
      near: Rose places 3-4

    guest: Ada Novak
      languages: English, Czech
      hearing: fair
      listens: left
      friends: Ruth Klein
      sits with: Emil Novak

    guest: Emil Novak
      languages: Czech
      wheelchair: yes

    guest: Ruth Klein
      languages: English
      sits at: Rose place 5

| Entry | Detail | What to write |
|-|-|-|
| table | shape | `round` or `long` (required) |
| | places | how many, counting wheelchair spaces (required) |
| | wheelchair spaces | the places with room for a wheelchair, as in `1, 4-5` |
| noise | level | `mild` or `loud` (required) |
| | near | tables or places, as in `Lily, Rose places 3-4, Rose place 6` (required) |
| guest | languages | one or more, with commas (required) |
| | hearing | `good` (the default), `fair` or `poor` |
| | listens | the guest's better side: `either` (the default), `left`, `right`, `left only` or `right only` |
| | wheelchair | `yes` or `no` (the default) |
| | friends | other guests, with commas. It's enough for one of two friends to say so |
| | sits with | one guest to sit side by side with. It's enough for one of a couple to ask |
| | sits at | one place that the guest is promised, as in `Rose place 3` |

A promise is kept even if that leaves someone out. It's a mistake to promise a place twice, or to
promise one that has no room for the guest's wheelchair. If the promises leave no way to seat
everyone, as when they split a couple, no plan is printed.

Wherever names or languages are matched, in the list or in an old plan, capitals don't matter. For the
sake of Turkish, `I`, `ı`, `İ` and `i` count as one letter, so `Sıla` and `Sila` are one name. Accents
and other marks on Greek letters don't count, so `ΜΑΡΙΑ` is `Μαρία`, though the iota under `ᾳ` counts
as the letter `ι`, as in its capitals `ΑΙ`. Other accents do count: `Ines` isn't `Inés`. Names are
printed as today's list has them.

Otherwise, two spellings are two languages: `Espanol` isn't `Español`. Each language that only one
guest lists gets a warning on standard error, and the plan is printed as usual. A misspelling that two
guests share gets no warning.

Put each detail and each comment on a line of its own. A language or a guest's name can't hold `:` or
`#`, whether after `guest`, `friends` or `sits with`. A table's name can't hold `:`, but `Table #1` is
fine.

In `near`, name the table each time: `1 place 2, 1 place 3`. A bare number or range straight after
some places, as in `1 places 2, 3`, is refused as unclear. For all of table 3, put it first:
`3, 1 place 2`. A `near` that names nothing is a mistake too.

Places are numbered clockwise, as seen from above. Choose where place 1 is at each real table. A long
table has no places at its ends.

         1            6 | | 1
      4 ( ) 2         5 | | 2
         3            4 | | 3

## Late changes
1. On Monday, save the plan that you print. This example works on a copy of the sample list.

       cp samples/january.txt tmp/list.txt
       tmp/luncheon tmp/list.txt > tmp/monday.txt

2. When someone cancels or brings a guest, change the list in any text editor. Here, a command adds
   Selam's sister.

       printf 'guest: Hana Bekele\nlanguages: Amharic\nhearing: poor\n' >> tmp/list.txt

3. Make the new plan with `--keep`, and save it under a new name.

       tmp/luncheon tmp/list.txt --keep tmp/monday.txt > tmp/thursday.txt

4. Rewrite the place cards of the guests under "Changes", at the end of `tmp/thursday.txt`. If more
   changes come, keep that plan in the same way.

       Changes
       =======
       Hana Bekele: new, at Rose, place 2
       Inés Ruiz: moves from Rose, place 2 to Rose, place 4
       Selam Bekele: moves from Rose, place 4 to Rose, place 3

**Never save the new plan over the old one in the same command,** as in
`--keep monday.txt > monday.txt`. The terminal empties the file before the program can read it, and
Monday's plan is lost. The program itself never writes to it. Don't save with `>>` either: a file with
the heading "Who sits where" more than once is a mistake, even if its plans agree.

Only the old plan's door list is read: the lines under "Who sits where", down to one that says just
"Left out" or "Changes", or else to the end of the file. You can edit those by hand. Put two or more
spaces, or a tab, after the name, as in `Ada Novak  Rose, place 3`. Blank lines and page breaks are
skipped, and any other line is a mistake. Guests and tables are matched by name, whatever the capitals.

Guests are moved if their place is gone, to keep the rules for wheelchairs, couples and promises, or
so that fewer are left out, alone or at silent tables. That may include helping someone who was left
out on Monday. It takes up to about twice as long as a fresh plan.

If there's time to rewrite only a few place cards, set a limit:

    tmp/luncheon tmp/list.txt --keep tmp/monday.txt --max-moves 2 > tmp/thursday.txt

That moves at most 2 guests, and anyone who still has nobody is under "Left out". Guests who are new
or aren't coming don't count. It moves fewer if that does as much good, and if the plan without a limit
moves 2 or fewer, you get that very plan. It takes up to about twice as long as `--keep` alone.
`--max-moves 0` draws your own door list as it stands, with any new guests in the free places.

Guests who have to move count too, such as one whose place is gone. If it finds no plan within the
limit, it prints none. The message gives the smallest limit that it did find a plan for, and who moves
in the closest one. Run it again with that limit, or change the list or the door list.

## Who can talk
Two guests can talk if they're at the same table, share a language, and each can hear the other.

- Distance is counted in steps. The next chair is one step away, and so is the one straight across a
  long table. At a round table, count the shorter way around.
- Good hearing reaches 3 steps, fair hearing 2 and poor hearing 1.
- Each mild noise at the listener's place takes 1 off that, and each loud one 2.
- A speaker on the listener's weaker side takes off 2 more. With `left only` or `right only`, the
  other side isn't heard at all. Straight across is on neither side.

## Which plan is chosen
1. As few guests as possible are left out.
2. As few as possible have a table to themselves.
3. As few as possible are at a silent table, where nobody can talk with anyone.
4. With `--keep`, as few as possible are moved, and then as few as possible to another table. A guest
   whose old place is gone, or no longer suits them, counts as moved.
5. As few as possible have just one person to talk with, then just two, and so on, where a friend
   counts as two people.

So guests may lose some company to prevent a silent table, but nobody is left out or put alone for
it, and nobody is moved just for more company. With `--max-moves`, the same order chooses among the
plans within the limit. The search is random, so in a large room a better plan may exist. Try
`--effort` if a plan moves a great many guests, or if a limit is refused.

## Known limits
- A guest who isn't found in the old door list is new, and may be put anywhere, even with
  `--max-moves 0`. That happens if their name is misspelled there, or the file is cut short. So check
  that everyone whom "Changes" calls new really is.
- Only commas separate languages. `English; Czech` is one language, and there's no warning if two
  guests write it.
- The reason under "Left out" is about the place that the guest was given. It may blame language where
  only ending a noise would help.
- A guest who is left out may sit among empty chairs, with no neighbor.
- A room of 1,000 guests, with wheelchair spaces and 330 couples, of which 48 have one promised place,
  takes over three minutes, whether the plan is fresh or kept.

## How sure it is
**Every plan is checked before it's printed.** Each guest has to have exactly one of the room's places,
with no place shared, room for each wheelchair, each couple side by side and each promise kept. That
check is proved to accept just the plans that keep those rules.

**These things are proved,** for rooms of any size.
- Two guests count as able to talk exactly when the rules under "Who can talk" say so, and the guests
  found to be left out are exactly those who can talk with nobody.
- Any two plans are compared in the order under "Which plan is chosen". Without `--max-moves`, the
  search never ends with a worse plan than it started from.
- If nobody is new and the old plan still keeps the rules, guests move only for a plan that does better
  on those left out, alone or at silent tables. The changes that are found are exactly the guests who
  have moved, are new or aren't coming.
- A plan moves no more guests than `--max-moves` allows, and is the plan without a limit if that one is
  within it. If nobody has to move, no limit is refused.
- You're told "can't seat everyone" only if no seating keeps the rules and the promises.
- Once the list is split into entries, no guest, "sits with" or "sits at" is lost. Friends and partners
  go both ways, and each table's places agree with its shape and size.

The check and the proofs are about the list, the old plan and the options as they were read. No proof
rules out stopping with an internal error, as the program would if a seating that it had built failed
the check.

**The rest is only tested.**
- It's only tested that the search finds a good plan, or moves as few guests as it could when someone is
  new or has to move. It's compared with trying every seating in rooms of up to 7 places, and with
  answers that are known for some rooms of 40 to 120 guests. So a better plan may exist, and a limit may
  be refused even though a plan within it exists.
- It's only tested that a list that has a seating gets one, and that a refusal gives the right reason.
  The same goes for the quick answer that `--keep` uses, to whether more guests can stay in place.
- The rest of reading is only tested, such as splitting the text into entries, matching names and
  languages, finding the place that a "sits at" names, giving warnings and reading the old plan.
- Drawing and printing the plan are only tested, and so is how long `--keep` and a limit take.
