# Reviews

## 2027-01-09, at 264dcb8

"The usual dials" are Nimble, laciness 6, scissors only and A4.

### What was tried

All of it was on the built page, in Chromium. Nothing was cut in real paper.

- **9,000 drawn flakes,** from some 200 names at every skill, with both tools and both papers, measured
  by a separate program. Each grew and was one piece, with no thick part held by less than the minimum
  width, and no closed hole for scissors. Some 300 were also read by eye.
- **4,300 of those with the thread holes off and on.** The hole was 2.97 to 3.1 mm across and 3 to 5 mm
  from the tip, with its ring whole. Beyond 20 mm, no outline moved by more than 0.06 mm.
- **Odd lists:** other scripts, apostrophes and list markers, stacked accents, markup, and a name of
  20,000 words. A school of 400 with thread holes grew in about 40 seconds.
- **Keeping work:** reloading, editing an earlier name, the browser's undo, Clear twice and Undo twice,
  and storage that's damaged, full or refused. Also a worker that won't load, a phone's width, and
  printing one child and then the class, with a stand-in for the print dialog.

### Bug

**1. A U with an accent is cut as a G or an O, and nothing says so.**
- Input: Úna, Raúl, Júlia, Jesús, Núria, Rūta and Yūki, at the usual dials.
- Right answer: each reads as that name, or else the page says that it doesn't. README.md has the
  common accents in the alphabet, and says that making a design fit to cut doesn't lose the name. The
  owner has already ruled out QLIVIA for Olivia.
- What it did: the accent and the U's left stroke come out as one line, which curls over the top and
  leaves a gap at the upper right. So the flakes read GNA, RAGL, JGLIA, JESGS, NGRIA, RGTA and YGKI, or
  else ROTA and JOLIA, since the page's own O has a gap too. It's the same on the template and in the
  opened flake. Neither the screen nor the printout has a warning. Úna stays that way through six
  regrowths, at every skill, with a knife and on A3. Una, with no accent, reads well.

### For the owner to decide

- **Other letters are blurred too.** At the usual dials, the bridge under a C or an S looks like a
  cedilla, so Camila reads ÇAMILA. Björn's dots are joined to the J and the R, and Ümit's T is a
  slanting cross. These can still be read.
- **Editing or removing a child can change a later child's flake,** with no notice, even once it's been
  printed. With Emma and Emma, regrow the first and rename her Emma B. The second loses her flake, and
  gets the regrown one. At Beginner and laciness 1, removing Matthew changes Maximilian's.
- **Only a pane says "looks like".** The Print button's warnings and the printout don't, and the panes
  are further down the page. Two Ellas at Beginner and laciness 7 look alike once thread holes are on.
  Of 45 Chinese names at Beginner and laciness 0, with thread holes, 41 did.
- **A pasted register can give the wrong children.** "Smith, Olivia" is two of them. A spreadsheet's
  row of 12, a tab and Mia is cut as 12 MIA. Both follow README.md's rules.
- **The way in to a cut can be narrower than a slit,** which is 0.7 mm on A4. For Þór at the usual
  dials it's about 0.25 mm. The scissor skill doesn't set a least width for it.
