# Reviews

## 2027-01-08, at acb457a
One bug, which is about time. I saw no wrong plan and no panic.

### Bug: `--keep` takes over a minute for 300 guests, where a fresh plan takes 5 seconds
The room has 30 tables of 10, each with four wheelchair spaces, and 100 couples. After Monday's plan,
one guest at each table, who is half of a couple, is promised a place.

    list() {  # the argument is how many promises
      for t in $(seq 30); do
        printf 'table: T%s\nshape: round\nplaces: 10\nwheelchair spaces: 1, 4, 5, 8\n' $t
      done
      for g in $(seq 300); do
        printf 'guest: G%s\nlanguages: English\n' $g
        if [ $((g % 2)) = 1 ] && [ $g -lt 200 ]; then echo "sits with: G$((g + 1))"; fi
        if [ $((g % 2)) = 1 ] && [ $g -lt $((2 * $1)) ]; then echo "sits at: T$((g / 2 + 1)) place 2"; fi
      done
    }
    list 0 > before.txt; list 30 > after.txt
    tmp/main before.txt > monday.txt
    time tmp/main after.txt                                    # 5 s
    time tmp/main after.txt --keep monday.txt                  # 67 s
    time tmp/main after.txt --keep monday.txt --max-moves 5    # 112 s, and then a refusal

**Right:** under about 10 seconds for `--keep`. README.md says that it "takes about as long as a fresh
plan, or half as long again if someone is hard to help", and nobody here is hard to help. NOTES.md
warns of promised couples only in a room of a thousand guests.

**Seen:** the times above, on four cores, with nothing shown meanwhile. The plan keeps the rules. With
15 promises `--keep` takes 9 s, and with no wheelchair spaces 5 s. A mixed room of 300, with 46 such
promises, took 39 s against 8 s. Rooms of 120 took about twice as long as a fresh plan.

### For the owner to decide
README.md or NOTES.md allows each of these, but they could hurt. The first three use this list:
Rose is a round table for 4, Ada and Cy speak English, Bo and Di speak Spanish, and Cy's hearing is
poor. The door list has Ada, Bo, Cy and Di at places 1 to 4, which leaves Ada and Cy out.

1. **A blank line in the door list drops everyone below it, and `--max-moves` doesn't hold them.** Put
   one after Bo, and `--max-moves 0` swaps Cy and Di, exits with 0, and says under "Left out" that
   everyone has someone to talk with. The only sign is that "Changes" calls them new. A blank line
   under the heading, a page break, or a file that's cut short does the same. Should door-list lines
   after a blank line get a warning, or be refused?
2. **A misspelled name in the door list escapes the limit too.** With `Cyy` and `Dii`, `--max-moves 0`
   makes the same swap, and lists each as both new and not coming. So does `Ines` for `Inés`. Should
   names that nearly match get a warning?
3. **If a file holds two plans, the older one is kept.** After saving with `>>`, `--keep` reads the
   first door list, and says "Changes: None." though the later plan differs. Should it be refused?
4. **`--keep monday.txt > monday.txt` loses Monday's plan,** as README.md warns. The file is left empty.
   Do you want an option that saves the plan, so that the program can refuse this?
5. **Two guests who write `languages: English; Czech` share one language of that name.** There's no
   warning, and they count as unable to talk with those who list `English`. Should `;` be refused?
6. **A thousand guests with promised couples are very slow.** With 48 such promises made after Monday,
   `--keep` took 385 s, against 29 s for a fresh plan. Both took 1 GB. Do you need such rooms?

### What I tried
Plans were checked against a separate copy of the rules, for places, couples, wheelchairs, promises,
who is left out and how many moved.
- 600 rooms of up to 8 places, with promises, new guests and places that are gone, without a limit and
  with limits of 0 to 3. Each plan and each refusal matched trying every seating.
- About 100 rooms of 12 to 120 guests, against trying every way to move up to 2 guests, or 3 or 4 in
  the smaller ones. Each was the best on guests left out, alone, at silent tables and moved. In rooms
  of 40 to 120, a limit took at most 1.9 times as long as `--keep` alone.
- 264 crowded rooms of 40 to 120, with 2 to 5 guests changed around by hand, and a limit of that many.
  None was refused, or did worse than putting them back.
- 24 rooms with many new guests, where `--max-moves 0` left out no more than promising the old places
  did. And rooms built so that a row of couples has to shift, or a pair has to join a silent table.
- 3,000 lists with odd names. Each was refused as a mistake, or its plan read back unchanged.
- Odd values for `--max-moves`, the two files swapped, a list twice over, an old plan through a link
  or a pipe, with CR LF or in UTF-16, a folder, a full disk, and a table of 1,000.
