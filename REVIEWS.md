# Reviews

## 2027-01-09, at 264dcb8

"The usual dials" are Nimble, laciness 6, scissors only and A4.

### What was tried

All of it was on the built page, in Chromium. Nothing was cut in real paper.

- **9,000 drawn flakes,** from some 200 names at every skill, with both tools and both papers, measured
  by a separate program. Each grew and was one piece, with no thick part held by less than the minimum
  width, and no closed hole for scissors. Some 300 were also read by eye.
- **4,300 of those with the thread holes off and on.** The hole was 2.97 to 3.1 mm across and 3 to 5 mm
  from the tip, with its ring whole. Beyond 20 mm, no outline moved by more than 0.06 mm.
- **Odd lists:** other scripts, apostrophes and list markers, stacked accents, markup, and a name of
  20,000 words. A school of 400 with thread holes grew in about 40 seconds.
- **Keeping work:** reloading, editing an earlier name, the browser's undo, Clear twice and Undo twice,
  and storage that's damaged, full or refused. Also a worker that won't load, a phone's width, and
  printing one child and then the class, with a stand-in for the print dialog.

### Bug

**1. A U with an accent is cut as a G or an O, and nothing says so.**
- Input: Úna, Raúl, Júlia, Jesús, Núria, Rūta and Yūki, at the usual dials.
- Right answer: each reads as that name, or else the page says that it doesn't. README.md has the
  common accents in the alphabet, and says that making a design fit to cut doesn't lose the name. The
  owner has already ruled out QLIVIA for Olivia.
- What it did: the accent and the U's left stroke come out as one line, which curls over the top and
  leaves a gap at the upper right. So the flakes read GNA, RAGL, JGLIA, JESGS, NGRIA, RGTA and YGKI, or
  else ROTA and JOLIA, since the page's own O has a gap too. It's the same on the template and in the
  opened flake. Neither the screen nor the printout has a warning. Úna stays that way through six
  regrowths, at every skill, with a knife and on A3. Una, with no accent, reads well.

### For the owner to decide

- **Other letters are blurred too.** At the usual dials, the bridge under a C or an S looks like a
  cedilla, so Camila reads ÇAMILA. Björn's dots are joined to the J and the R, and Ümit's T is a
  slanting cross. These can still be read.
- **Editing or removing a child can change a later child's flake,** with no notice, even once it's been
  printed. With Emma and Emma, regrow the first and rename her Emma B. The second loses her flake, and
  gets the regrown one. At Beginner and laciness 1, removing Matthew changes Maximilian's.
- **Only a pane says "looks like".** The Print button's warnings and the printout don't, and the panes
  are further down the page. Two Ellas at Beginner and laciness 7 look alike once thread holes are on.
  Of 45 Chinese names at Beginner and laciness 0, with thread holes, 41 did.
- **A pasted register can give the wrong children.** "Smith, Olivia" is two of them. A spreadsheet's
  row of 12, a tab and Mia is cut as 12 MIA. Both follow README.md's rules.
- **The way in to a cut can be narrower than a slit,** which is 0.7 mm on A4. For Þór at the usual
  dials it's about 0.25 mm. The scissor skill doesn't set a least width for it.

## 2027-01-09, a second review, at 19fcaff

The code is the same as above, and so are "the usual dials".

### What was tried

All of it was on the built page, in Chromium. Nothing was cut in real paper, and no real print dialog
was opened.

- **Some 300 flakes, read by eye:** Greek, Cyrillic, other accents, apostrophes and hyphens, plain names
  at Beginner, and names that run up to the eyelet.
- **3,000 random edits, dial turns, regrowths, Clears and Undos,** without waiting for flakes to grow.
  At each of 221 stops, the printout had the window's flakes, and a reload changed nothing.
- **Two tabs,** with one frozen, or left and reached again by Back, and Clear and Undo in the other. Also
  a dead key, and Ctrl+Z after Clear. Nothing was lost, and no cleared name stayed in storage.
- **Printing to PDF:** tape-on templates of both sizes were at true size and unsplit, on A4, Letter and
  A3. Dark mode, forced colors and long names with every line of a card printed well.
- **"Looks like",** against a separate count of pixels for 474 pairs with the same letters, some of them
  regrown. The panes always agreed. The page also fits widths from 320 to 1,125 pixels.

### Bug

**1. A Greek Ή is cut as an Α, and nothing says so.** It's like the Ú above, so check both after a fix.
- Input: Ζωή, Ειρήνη, Δημήτρης, Χρήστος and Φωτεινή, at the usual dials.
- Right answer: each reads as that name, or else the page says that it doesn't. README.md has the Greek
  capitals and the common accents in the alphabet, and Greek names are normally typed with an accent.
- What it did: the accent and the Η's left stroke come out as one line, which arches over the crossbar
  and leaves a gap at the upper right. The page's own Α has that shape, with a narrower gap. So the
  flakes read ΖΩΑ ("animals"), ΕΙΡΑΝΗ, ΔΗΜΑΤΡΗΣ, ΧΡΑΣΤΟΣ and ΦΩΤΕΙΝΑ. It's the same on the template and in
  the opened flake, with no warning on the screen or on paper. Ζωή stays that way through five
  regrowths, at every skill and with a knife, though not on A3. Ζωη, with no accent, reads well.

### For the owner to decide

- **More letters are blurred.** At Beginner a V stands on a stem, so Ava is near to AYA and Eve to EYE,
  though a real Y's stem is longer. At the usual dials, Ξένια's Ξ is much like an E, Ђорђе's Ђ is hard to
  tell from Ћ, and Aytən's Ə is like a 2.
- **Finer cuts are offered only if the whole name would fit.** At Beginner on A4, Charlotte Williams is
  cut as C, with no offer, though Nimble gives CHARLOTTE. README.md says they're offered "if they would
  help". Christopher Robinson is told to try larger paper, where he's still C, with no offer.
- **Allowing finer cuts allows more than the button says.** At Beginner on A3, press "Cut just this one
  at Steady" for Mohammed, and then choose A4. He's now cut at Nimble. If a new class is typed over the
  list, without Clear, its Mohammed is too. His close-up and his sheet give the skill, but his pane
  and the Print button don't.
- **Laciness does little above 3, or for a name that fills its arm.** The dial says that lacier flakes
  have more notches. At Nimble, twenty names had 82 in all at laciness 3, 80 at 6 and 90 at 10, and
  Freya's fell from five to three. At Beginner, Sophia and Oliver look almost the same at 0 and at 10.
- **Only the ASCII comma separates names.** "Olivia，Mia", "李明、王芳、张伟" and "أحمد، علي، سارة" are one
  child each. The first is cut as OLIVIAMIA, and the page says so.
- **A sheet doesn't ask for upright paper.** Printed in landscape, each one is split over two pages.
