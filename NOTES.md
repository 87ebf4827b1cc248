# Notes

## Open questions about the spec
- Is the iota under an old-style Greek letter, as in `ᾳ`, one of the marks that don't count? Software
  writes its capitals as `ΑΙ`, so dropping it would break rule 22. For now it counts as the letter `ι`:
  `Θρᾴκη` matches `ΘΡΑΙΚΗ`, and not `Θράκη` or `ΘΡΑΚΗ`.

## Rules that must always hold
1. Every guest has exactly one place, and nobody has to share it.
2. A guest in a wheelchair is at a place with room for it.
3. A couple who ask to sit together are side by side.
4. Two people count as able to talk only if they share a language, and each can hear the other from
   where they sit.
5. Everyone who has nobody to talk with is named, and nobody else is.
6. The loneliest guest comes first: nobody is left in silence so that others have more company.
7. We're told that the guests can't be seated only if there really is no way to seat them. A limit on
   moves that's too low is never reported in those words.
8. The search never returns a worse plan than the one that it started from, unless that one moves more
   guests than `--max-moves` allows.
9. Friends and partners go both ways, and each place agrees with its table's position, shape and size.
10. A warning never changes the plan.
11. Nobody is left out, or given a table alone, to prevent a silent table. A table is silent if it
    has guests and none of them can talk with anyone.
12. Between plans that tie on guests left out and guests alone, the one with fewer guests at silent
    tables ranks higher, whatever company the others have.
13. A guest who was promised a place has it, with or without `--keep`, even if that leaves someone out.
14. "Changes" names exactly the guests who moved, are new or aren't coming. A guest has moved if
    they're in both plans and their table or place number differs, even if the old place is gone or no
    longer suits them.
15. Nobody is moved just for more company. If the old plan still seats today's guests by all the rules,
    nobody moves unless the new plan ranks higher on guests left out, alone or at silent tables.
16. With `--keep`, plans that tie on those three rank by fewest guests moved, then by fewest moved to
    another table, and only then by company. Rules 1 to 3 and 13 hold whatever the old plan says.
17. The old plan is never written to.
18. A plan that's printed with `--max-moves N` moves at most N guests, counted as in rule 14. Plans
    within the limit rank as they do without it, so the limit may leave someone out, but is no target.
19. If the plan without `--max-moves` is within the limit, that very plan is printed.
20. A detail that strays into a guest's name is never taken as part of it.
21. Every line of the door list is used, or we're told which line is wrong.
22. Writing a name or a language in capitals never changes what it matches.

## Other rules
- A guest who walks may take a wheelchair space. It keeps its chair unless a wheelchair goes there.
- A couple sit side by side, and not across from each other, except at a table for two.
- The figures for hearing in README.md are settled. They count chairs, so that the committee can
  check them by eye.
- A partner counts as company like anyone else, so a couple who can talk only with each other aren't
  left out.
- A friend who isn't on the guest list gets a warning, since not everyone comes each month. A partner
  who isn't on it is a mistake, and no plan is printed.
- Under "Left out", a guest's languages are spelled as in that guest's own entry.
- Warnings about friends and languages come together, in the order of their lines. They're given
  even if the guests then can't be seated, but not if the list or the old plan has a mistake.
- A guest can sit with only one partner. Two guests, or two tables, can't have the same name, and a
  name can't hold a comma.
- A line ends at any kind of line break, including the soft ones in text pasted from other programs.
  So a page break adds one to the line numbers in messages.
- Invisible characters, such as zero-width spaces and direction marks, don't change what a list
  means. A name is printed with just the ones that shape its letters, as in Persian.
- A detail with nothing after its colon counts as left out. The same detail twice is a mistake.
- Only one mistake is reported at a time, and it may not be the earliest in the list. A list with no
  guests is a mistake.
- A table has 1 to 1,000 places. There's no limit on tables or guests. A room with tables that large
  may be slow, and so may one of a thousand guests where dozens of couples have one promised place.
- A long table with an odd number of places has the extra one at place 1, facing nobody.
- A noise reaches only the places that it names. One that's listed twice counts twice, since a room
  may have two fans.
- A guest whom nobody can talk with may get a noisy place, since the quiet ones help other guests.
- Guests aren't spread evenly, so a spare table may stay empty.
- The door list, the left-out list and the changes are in alphabetical order of the names as written,
  ignoring accents.
- A file of `-` means standard input. It can be the list or the old plan, but not both.
- `sits at` needs a table and a place number, with no comma, even at a table for one.
- A refusal points to "sits at" only if the guests could be seated without the promises.
- The old plan's heading may have any capitals, and needs no underline. Blank lines may come between
  the two. A door list with no lines is allowed, and then every guest is new.
- A door list has no comments, and its places are numbered from 1. A guest or a place that it gives
  twice is a mistake even if today's list no longer has them. So one with both `Sıla` and `Sila` has
  to be edited before it can be kept.
- If a door-list line has more than one wide gap before its comma, the table's name begins at the gap
  that leaves one of today's tables. If no gap does, or several do, the line is a mistake.
- A guest or a table whose name has changed counts as another one. A name in an old plan may hold `:`
  or `#` where one in the list can't, and then it matches none of today's.
- `--max-moves` takes digits only, and as many as you like.
