# Reviews

## 2027-01-08, at acb457a
One bug, which is about time. I saw no wrong plan and no panic.

### Bug: `--keep` takes over a minute for 300 guests, where a fresh plan takes 5 seconds
The room has 30 tables of 10, each with four wheelchair spaces, and 100 couples. After Monday's plan,
one guest at each table, who is half of a couple, is promised a place.

    list() {  # the argument is how many promises
      for t in $(seq 30); do
        printf 'table: T%s\nshape: round\nplaces: 10\nwheelchair spaces: 1, 4, 5, 8\n' $t
      done
      for g in $(seq 300); do
        printf 'guest: G%s\nlanguages: English\n' $g
        if [ $((g % 2)) = 1 ] && [ $g -lt 200 ]; then echo "sits with: G$((g + 1))"; fi
        if [ $((g % 2)) = 1 ] && [ $g -lt $((2 * $1)) ]; then echo "sits at: T$((g / 2 + 1)) place 2"; fi
      done
    }
    list 0 > before.txt; list 30 > after.txt
    tmp/main before.txt > monday.txt
    time tmp/main after.txt                                    # 5 s
    time tmp/main after.txt --keep monday.txt                  # 67 s
    time tmp/main after.txt --keep monday.txt --max-moves 5    # 112 s, and then a refusal

**Right:** under about 10 seconds for `--keep`. README.md says that it "takes about as long as a fresh
plan, or half as long again if someone is hard to help", and nobody here is hard to help. NOTES.md
warns of promised couples only in a room of a thousand guests.

**Seen:** the times above, on four cores, with nothing shown meanwhile. The plan keeps the rules. With
15 promises `--keep` takes 9 s, and with no wheelchair spaces 5 s. A mixed room of 300, with 46 such
promises, took 39 s against 8 s. Rooms of 120 took about twice as long as a fresh plan.

### For the owner to decide
README.md or NOTES.md allows each of these, but they could hurt. The first three use this list:
Rose is a round table for 4, Ada and Cy speak English, Bo and Di speak Spanish, and Cy's hearing is
poor. The door list has Ada, Bo, Cy and Di at places 1 to 4, which leaves Ada and Cy out.

1. **A blank line in the door list drops everyone below it, and `--max-moves` doesn't hold them.** Put
   one after Bo, and `--max-moves 0` swaps Cy and Di, exits with 0, and says under "Left out" that
   everyone has someone to talk with. The only sign is that "Changes" calls them new. A blank line
   under the heading, a page break, or a file that's cut short does the same. Should door-list lines
   after a blank line get a warning, or be refused?
2. **A misspelled name in the door list escapes the limit too.** With `Cyy` and `Dii`, `--max-moves 0`
   makes the same swap, and lists each as both new and not coming. So does `Ines` for `Inés`. Should
   names that nearly match get a warning?
3. **If a file holds two plans, the older one is kept.** After saving with `>>`, `--keep` reads the
   first door list, and says "Changes: None." though the later plan differs. Should it be refused?
4. **`--keep monday.txt > monday.txt` loses Monday's plan,** as README.md warns. The file is left empty.
   Do you want an option that saves the plan, so that the program can refuse this?
5. **Two guests who write `languages: English; Czech` share one language of that name.** There's no
   warning, and they count as unable to talk with those who list `English`. Should `;` be refused?
6. **A thousand guests with promised couples are very slow.** With 48 such promises made after Monday,
   `--keep` took 385 s, against 29 s for a fresh plan. Both took 1 GB. Do you need such rooms?

### What I tried
Plans were checked against a separate copy of the rules, for places, couples, wheelchairs, promises,
who is left out and how many moved.
- 600 rooms of up to 8 places, with promises, new guests and places that are gone, without a limit and
  with limits of 0 to 3. Each plan and each refusal matched trying every seating.
- About 100 rooms of 12 to 120 guests, against trying every way to move up to 2 guests, or 3 or 4 in
  the smaller ones. Each was the best on guests left out, alone, at silent tables and moved. In rooms
  of 40 to 120, a limit took at most 1.9 times as long as `--keep` alone.
- 264 crowded rooms of 40 to 120, with 2 to 5 guests changed around by hand, and a limit of that many.
  None was refused, or did worse than putting them back.
- 24 rooms with many new guests, where `--max-moves 0` left out no more than promising the old places
  did. And rooms built so that a row of couples has to shift, or a pair has to join a silent table.
- 3,000 lists with odd names. Each was refused as a mistake, or its plan read back unchanged.
- Odd values for `--max-moves`, the two files swapped, a list twice over, an old plan through a link
  or a pipe, with CR LF or in UTF-16, a folder, a full disk, and a table of 1,000.

## 2027-01-08, a second review, at 0a4dd11
One small bug, about capitals. I saw no panic. The code hasn't changed, so the bug above still stands.

### Bug: capitals matter in Turkish and Greek names, so `--max-moves 0` moves a guest
The door list is edited by hand, with one surname in capitals.

    printf 'table: Rose\nshape: round\nplaces: 4\n' > list.txt
    printf 'guest: %s\nlanguages: English\n' Ada Bo 'Ayşe Yılmaz' >> list.txt
    printf 'hearing: poor\nlistens: left only\n' >> list.txt
    printf 'Who sits where\n' > door.txt
    printf '%s  Rose, place %s\n' Ada 1 Bo 2 'Ayşe YILMAZ' 3 >> door.txt
    tmp/main list.txt --keep door.txt --max-moves 0

**Right:** she stays at place 3 and is named under "Left out", and "Changes" says "None." That's what
`ayşe yılmaz` gets. `YILMAZ` is how her name is written in capitals, and README.md says that guests are
matched "whatever the capitals".

**Seen:** exit 0, no warning, "Every guest has someone to talk with", and:

    Ayşe Yılmaz: new, at Rose, place 4
    Ayşe YILMAZ: not coming, was at Rose, place 3

`ΜΑΡΙΑ` for `Μαρία` does the same. In the list, `Ayşe Yılmaz` and `AYŞE YILMAZ` get a chair each, though
`Inés` and `INÉS` are refused as one guest listed twice. Two guests who list `İngilizce` and `ingilizce`
are both left out, with a warning each.

### For the owner to decide
None of these breaks a written rule, but they could hurt. The numbers go on from the list above.

7. **A detail or a comment that strays onto a `guest:` line becomes part of the name.** With
   `guest: Bo wheelchair: yes`, Bo may get an ordinary chair, and `guest: Ada # not coming` is seated.
   The only sign is the printed name. Should a name refuse `:` and `#`, as a language does?
8. **The reason under "Left out" can point to the wrong cure.** Take two round tables for 4 with a mild
   noise near both, three English speakers, and five Spanish speakers, of whom Luz hears poorly. It says
   of Luz that "nobody else at this table speaks Spanish". That's true, but she could hear nobody from
   any place, so only ending the noise would help. Should it say so?
9. **A guest who is left out may sit apart, among empty chairs.** With eight English speakers and one
   Amharic speaker at a long table for 20, she has no neighbor for 11 of seeds 1 to 20. With `--seed 6`
   the nearest guest is five steps away. Should that count as sitting alone?
10. **In a hard room, the search can miss a better plan,** as README.md warns. In 6 of 200 rooms that
    were built so that everyone could talk, a fresh plan left out one or two. All six had over 100 guests,
    and `--effort 10` mended each. In one room of 90, `--keep` moved 15 where 12 would do, and
    `--max-moves 12` left a guest out. Should "Left out" suggest `--effort` where it might help?

### What I tried
Generated rooms were checked against a separate copy of the rules, including each "Can talk with" line.
- Fresh plans for those 200 rooms, with tables of 2 to 30. And 36 mixed rooms of 40 to 126 guests, each
  then kept twice over with no change, which moved nobody.
- About 115 changes to rooms of 40 to 120: new noise, a table renamed, split, reshaped, added or taken
  away, new couples and new wheelchairs. A limit just under the number moved never found a better plan.
  In 30 of them I tried `--effort 5` too, which left out and moved just as many.
- About 300 hard rooms where 1 to 4 guests were replaced. Where someone was left out or over 7 moved, I
  tried a longer search with another seed. It left out or moved fewer in four.
- 255 crowded rooms of 9 to 30 guests, with promises and a shuffled door list. None was called impossible
  to seat, and each limit that a refusal named then got a plan.
- 40 halls with spare tables, and guests with no shared language promised a place at separate tables.
  Nobody was alone or at a silent table, with or without `--keep`.
- Times for 120 and 300 guests with every table renamed or turned, half the guests new, or noise
  everywhere. `--keep` took at most 13 s, and under twice as long as a fresh plan.
- Guests named `Who sits where` and `nobody`, Hebrew, Arabic and Chinese names, ranges and long dashes in
  `near`, and extreme values of `--seed` and `--effort`.
