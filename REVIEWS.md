# Reviews

Bugs 1 to 3 and items 1, 5 and 7 below have since been fixed. README.md has the rules for them.

## 2027-01-08, of 9a761c0

I found two bugs. Both are in the numbers that new houses get on a ring (a Square or a Circus) once
a number has been chosen there, and I saw both in the built page in Chromium. Tiles are (column,
row), and each case starts from a blank map. "The ring" is one drag of Road through (2,5), (12,5),
(12,10), (2,10) and back to (2,5).

### Bug 1. After 221B on a ring, new houses are 7A, 7B, 7C and so on all the way round

- **Input:** Draw the ring, and drag houses from (3,4) to (6,4), which are 1, 3, 5 and 7. Change
  (5,4) to 221B. Then drag houses from (7,4) through (13,4), (13,11) and (1,11) to (1,4).
- **Right answer:** 1, 3, 221B, 7, 9, 11 and so on to 73. The ticket says that later houses "take
  their numbers from their neighbors as they do today", and its case 2 has 9 after 1, 3, 221B, 7.
  Rule 7 gives a letter only where there's no room, and 9 to 73 are all free. The same ring without
  the change gives 9 to 73, and a straight street with the change gives 9, 11, 13.
- **What it did:** 1, 3, 221B, 7, then **7A to 7Z, then 9 and 9A to 9F.** One house alone at (7,4)
  is 7A too. It does the same with 101 in place of 221B, with 221B at (4,4), with 9 at (3,4), and on
  a Circus. Renumber is the only way to tidy them all at once, and that takes away the 221B.

### Bug 2. A ring can't be started at 100: the house next door is 26

- **Input:** Draw the ring, and build a house at (4,6), which is 4. Change it to 100. Then drag
  houses from (5,6) to (7,6).
- **Right answer:** 100, 102, 104, 106, as on a straight street. The ticket asks to "start a street
  at 100", and its case 4 has 102 next door. Rule 17 says that later houses count on from their
  neighbors, "so the one after 999 is 1001".
- **What it did:** **100, 26, 28, 30.** With the first house at (3,4), where the ring starts, 101 is
  followed by 27, 29, 31, and 999 by 925, 927, 929. A lower number, 51, is rightly followed by 53.

### For the owner to decide

Each of these may be deliberate, but could cost someone work or surprise them.

1. **A join can replace a chosen name with the council's, without asking.** Draw roads from (2,5) to
   (8,5) and from (12,5) to (18,5), and build a house at (15,4). Rename the first Baker Street, and
   its card says "You chose this name, so it stays." Extend it from (8,5) to (12,5), and the whole
   street is Brunel Road. The gazette records it and Undo takes it back, but no rule says so.
2. **Erasing one tile of road loses a chosen number, without asking or a notice.** After the ticket's
   case 1, erase (4,5) and put it back. 221B waits, and then is 5. That follows rule 8, but rule 17
   names only a join and a renumbering as what can replace a chosen number.
3. **A high chosen number turns a whole gap into letters.** On a road from (2,5) to (12,5), build
   (2,4) and (12,4), which are 1 and 21. Change the 1 to 221B, and fill the gap. The doors read 221B,
   221, 221A, 221C to 221I, 21, though 3 to 19 are free. A test asks for this.
4. **One chosen number can spread to the rest of both sides.** After case 1, drag houses from (2,6) to
   (8,6), and they're 2, 4, 222, 224 and so on. A house at (6,4), next door to 7, is then 225, where
   case 2 has 9.
5. **A street's name can be invisible.** A pasted zero-width space (U+200B) is accepted as a name.

### What else I tried, and found nothing wrong with

- About 2,900 random towns of 60 to 500 tries each, up to the whole map, which mixed roads, houses
  and erasing with chosen and released names, renumberings and chosen numbers. After each change I
  checked that the save opens the same, that names differ by more than capitals, that no old name is
  lost or strays, that only a join loses a chosen name, that a renumbered street keeps its direction,
  and that every changed number is reported.
- Odd text as a number (no-break spaces, a tab, "+9", "1e1", 23 figures, accented letters) and as a
  name (markup, "5 Ways", Japanese, 28 Ws), and searching for the addresses that those names make.
- Two tabs choosing the same number, full storage, a save cut short, replacing the town and undoing
  that, and Ctrl+Z in the form and during a join's question.
- The largest towns: 361 homes in one street, renumbered 40 times (a 1.2 MB save), and a map that's
  all road, in 72 streets. Each change that I timed, and a reload, took under half a second.
- The look of 999W and 221B on the map, the cards and the print layout, and the cards at a phone's
  width. I didn't try a real phone, real paper or another browser.

## 2027-01-08, of cfea89d

This is a second review of the same code, so the two bugs above are still there. I found one more,
which is small. I saw it, and all that's listed for the owner, in the built page in Chromium. Each
case starts from a blank map, and "the ring" is as above.

### Bug 3. A no-break space gives a town two Baker Streets, and hides a house from the search

- **Input:** Draw roads from (2,5) to (12,5) and from (2,10) to (12,10), and build houses at (2,4)
  and (2,9). Rename the first street "Baker Street". Rename the second the same, but with a no-break
  space (U+00A0) between the words, as text that's pasted from a web page can have.
- **Right answer:** "There's already a street called Baker Street", which is what two plain spaces
  get. SPEC.md and rule 3 say that no two homes share an address, and nobody can tell these apart.
- **What it did:** It took the name. The map and the index have **two Baker Streets, and both houses
  are 1 Baker Street.** Searching for "1 Baker Street" lists only (2,4).
- **With one street too:** If the pasted name is the town's only Baker Street, typing "1 Baker
  Street" gets **"No house has that address, or used to."** An address isn't found with a no-break or
  a Japanese space (U+3000) after its number, either. Rule 14 says that it leads to its house.

### More on bug 2, which doesn't need Change number

Draw a road from (0,5) to (24,5), and build (22,4), which is 45. Erase from (0,5) to (20,5), and close
what's left into a ring through (24,5), (24,8), (21,8) and (21,5). New houses at (23,4) and (24,4) are
**7 and 9.** If the road stops at (21,8), they're 47 and 49.

### For the owner to decide

6. **Numbers that fall turn a gap into letters, even if nobody chose one.** This is item 3, reached
   by ordinary drawing, and rule 7 doesn't say that a fall counts as "no room".
   - Draw the ring, and build (3,4) to (5,4) and (9,11), which are 1, 3, 5 and 43. Erase (12,7), and
     drag houses from (8,11) to (2,11). They're 43A to 43G, though 45 to 57 were saved for those plots
     and are still free. They get those if the tile isn't erased, or is put back first.
   - Draw (0,5) to (10,5) with houses at (9,4) and (10,4), and (17,5) to (25,5) with houses at (17,4)
     and (18,4). Join them from (10,5), and fill the gap. The doors read 19, 21, 21A to 21F, 1, 3.
7. **An address with a curly apostrophe isn't found.** Build a mill at (7,7), roads from (2,5) to
   (12,5) and from (2,9) to (12,9), and a house at (2,10), which is 2 Miller's Road. "2 Miller’s Road",
   as a phone may type it, gets "No house has that address", though "Miller’s Road" finds the street.
   The other street can also be renamed Miller’s Road.
8. **You can't choose the name that a street has already.** Rename Lovelace Road to Lovelace Road, and
   the form closes as if it had worked. Four houses later it's Lovelace Terrace.
9. **A street's Rename form outlasts its town.** Draw a road, press Rename and type Baker Street. Open
   the sample town, and the form is still there, now on High Street's card. Save renames High Street.
10. **Rubbing with the eraser takes the erasing back.** Drag along four houses and back again without
    letting go, and only the first is erased. It's meant for shortening a stroke, but README.md and
    the help don't mention it.
11. **Printing in landscape leaves the title alone on the first sheet,** with the map on the second.

### A test that fails for a rare seed

"Renumbering gives the numbers of a street that's drawn first, from that end", in `doodles.tests`,
fails for 9 of its first 40,000 seeds: 1256, 5091 and 23054 are three. It could turn the gate red
for a change that has nothing to do with it. In the six that I read, a set-back house is one number
away from the test's, as 7 for 5, and each side still rises, so I don't count it as a bug in the page.

### What else I tried, and found nothing wrong with

- The other seeded tests in `doodles.tests`, on 1,500 or 12,000 seeds each. Then 40,000 to 60,000
  random tries at each of these: that a renumbered street or ring rises from its start, that a street
  that's drawn in pieces still has plain numbers where there's room, and that a refused road really
  does split a street or turn it back. One ring, made by a join, had a needless letter, as in item 6.
- Printing to PDF with Help, the menu, a question or a warning showing, and a gazette of 18 sheets.
- The browser's Back button after the town had changed elsewhere, storage that's blocked, and drawing
  over an unreadable save, whose text is kept.
- Arcs, circles and slanting lines drawn with a mouse, letting go off the map, shortcuts after the
  focus has gone, dark mode, and a gazette of 333 notices on a phone-sized screen.
- Lettering on the smallest rings and at the map's edge, and names in Arabic, Hebrew and emoji.
- A town of 385 streets, where a stroke keeps up at about a tenth of a second a move. The slowest
  that I found is a map with every tile joined to all its neighbors, at nearly 4 seconds a stroke.
- I didn't try a real phone, real paper or another browser.
