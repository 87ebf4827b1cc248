# Notes

## Rules that must always hold
1. Every guest has exactly one place, and nobody has to share it. A guest in a wheelchair is at a place
   with room for it, a couple who ask to sit together are side by side, and a guest who was promised a
   place has it. All of that holds whatever an old plan says, and even if it leaves someone out.
2. Two people count as able to talk only if they share a language, and each can hear the other from
   where they sit.
3. Everyone who has nobody to talk with is named, and nobody else is.
4. The loneliest guest comes first. Plans rank by the fewest guests left out, then alone at a table,
   then at silent tables, where nobody can talk with anyone. With `--keep`, they rank next by the fewest
   moved, and then the fewest moved to another table. Company comes last, and no gain in a later count
   makes up for a loss in an earlier one. So if the old plan still seats today's guests by rule 1,
   nobody moves unless the new plan ranks higher on the first three.
5. The search never returns a worse plan than the one that it started from, except to keep within
   `--max-moves N`. A plan that's printed with that limit moves at most N guests, and is the very plan
   that has no limit if that one is within it. Plans within the limit rank by rule 4, so the limit may
   leave someone out, but is no target.
6. We're told that the guests can't be seated only if there really is no way to seat them. A limit on
   moves that's too low is never reported in those words.
7. "Changes" names exactly the guests who moved, are new or aren't coming. There and for the limit, a
   guest has moved if they're in both plans and their table or place number differs, even if the old
   place is gone or no longer suits them.
8. The old plan is never written to.
9. Every line of the door list is used, or we're told which line is wrong.
10. Friends and partners go both ways, and each place agrees with its table's position, shape and size.
11. A warning never changes the plan.
12. A detail that strays into a guest's name is never taken as part of it.
13. Writing a name or a language in capitals never changes what it matches.

## Other rules
- A guest who walks may take a wheelchair space. It keeps its chair unless a wheelchair goes there.
- A couple sit side by side, and not across from each other, except at a table for two.
- A partner counts as company like anyone else, so a couple who can talk only with each other aren't
  left out.
- A friend who isn't on the guest list gets a warning, since not everyone comes each month. A partner
  who isn't on it is a mistake, and no plan is printed.
- Under "Left out", a guest's languages are spelled as in that guest's own entry.
- Warnings about friends and languages come together, in the order of their lines. They're given
  even if the guests then can't be seated, but not if the list or the old plan has a mistake.
- A guest can sit with only one partner. Two guests, or two tables, can't have the same name, and
  their names can't hold a comma.
- A line ends at any kind of line break, including the soft ones in text pasted from other programs.
  So a page break adds one to the line numbers in messages.
- Invisible characters, such as zero-width spaces and direction marks, don't change what a list
  means. A name is printed with just the ones that shape its letters, as in Persian.
- A detail with nothing after its colon counts as left out. The same detail twice is a mistake.
- Only one mistake is reported at a time, and it may not be the earliest in the list. A list with no
  guests is a mistake.
- A table has 1 to 1,000 places. There's no limit on tables or guests. A room with tables that large
  may be slow.
- A long table with an odd number of places has the extra one at place 1, facing nobody.
- A noise reaches only the places that it names. One that's listed twice counts twice, since a room
  may have two fans.
- A guest whom nobody can talk with may get a noisy place, since the quiet ones help other guests.
- Guests aren't spread evenly, so a spare table may stay empty.
- The door list, the left-out list and the changes are in alphabetical order of the names as written,
  ignoring accents.
- A file of `-` means standard input. It can be the list or the old plan, but not both.
- `sits at` needs a table and a place number, with no comma, even at a table for one.
- A refusal points to "sits at" only if the guests could be seated without the promises.
- The old plan's heading may have any capitals, and needs no underline. Blank lines may come between
  the two. A door list with no lines is allowed, and then every guest is new.
- A door list has no comments, and its places are numbered from 1. A guest or a place that it gives
  twice is a mistake even if today's list no longer has them. So one with both `Sıla` and `Sila` has
  to be edited before it can be kept.
- If a door-list line has more than one wide gap before its comma, the table's name begins at the gap
  that leaves one of today's tables. If no gap does, or several do, the line is a mistake.
- A guest or a table whose name has changed counts as another one. A name in an old plan may hold `:`
  or `#` where one in the list can't, and then it matches none of today's.
- `--max-moves` takes digits only, and as many as you like.
