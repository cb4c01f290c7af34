# Names in Paper Snowflakes

This web page makes a different paper snowflake for every child in a class, with the child's name
along each arm. A teacher types the names and prints a sheet for each child, who folds it, cuts away
the gray and opens a flake that stays in one piece.

The page is written in Stet, whose pages are experimental. It has been tried only in Chromium, and
nobody has yet folded or cut one of its printouts in real paper.

## Print a class

Run `stet run --watch` in this folder, and open http://127.0.0.1:8080. The page starts with a sample
class.

1. Press **Clear**, and type these names:

       Olivia
       Noah
       Bartholomew

   Three flakes appear under "The classroom window", each in its own pane. Olivia's and Noah's have
   their whole names. Bartholomew's is too long for the scissor skill, which is Nimble, so his pane
   says "is cut as B".
2. His flake is the one that's shown up close, since you typed it last. Press **Cut just this one at
   Expert** beside it. It now has his whole name, and his pane says "is cut at Expert".
3. Choose Olivia's pane and press **Regrow** to give her another design. **Back to the one before**
   brings back her first.
4. Press **Print 3 sheets**, and print at 100% with the default margins. Each child gets one page,
   with a 20 cm square to cut out, the steps for folding it and a picture of the opened flake.

The dials under the names change every flake. They set the laciness, the scissor skill, whether a
craft knife may be used, whether there's a hole for a thread, and the paper size. "Print as" gives
templates to tape onto folded paper in place of sheets. Everything is kept in the browser, and is
sent nowhere.

## What's proved, and what's only tested

`stet prove` proves the claims, and `stet test --scripts` runs the tests.

A flake starts as a *design*, which is a name and its ornaments on one wedge of the folded paper. The
page adds *bridges*, which are strips of paper that hold loose parts, and *slits*, which let scissors
into closed holes. Paper is *firm* where it's at least half the minimum width from any cut.

The proofs treat the paper as a lattice of points, which are a *step* apart, or 0.5 mm on A4. They
hold for any design, and each flake is proved to come from one of that child's designs, at her dials.
**Turning the lattice into the lines that are drawn and printed is only tested,** by measuring those
lines against the same rules, and so is all that the page shows and its buttons do.

These rules must always hold.

**The opened paper is exactly one piece, with twelve copies of the wedge.** It's proved that all the
paper is joined to the center, and that the copies meet only along the folds. It's only tested that
they cover the whole flake, and that the page draws all twelve.

**Loose parts are joined by the shortest bridge that meets the minimum width.** It's proved that each
bridge in turn is the shortest line from firm paper that's held to firm paper that's loose, even across
a fold, and that it's at least as wide as the dial says. All firm paper ends up joined through firm
paper, so a thin neck gets a bridge too. Measuring which paper is firm, and a bridge's width near the
rim, are only tested.

**In scissors-only mode, every cut can be reached from an edge.** This is proved, though the way in
can be as narrow as one snip. So is that each slit was the shortest way into its hole, and that a knife
gets no slits and always gets a design. For scissors, each design is checked for a hole that's still
closed. Only a *pinprick*, less than a step wide, is left uncut, and any other hole means that another
design is tried, up to ten. The last five have no frame round the name. That one of the ten passes is
only tested.

**Making a design fit to cut doesn't lose the name.** It's proved that only slits and loose crumbs
with no firm paper are taken away, and that only bridges and pinpricks are added. It's only tested that
the design has the name's strokes, and that the slits, crumbs and pinpricks are small.

**No word is cut with a letter left out.** A name stops before the first word that doesn't fit, or
that has a letter which the alphabet lacks. If that's its first word, it's cut as its initial, or with
no name if the initial is lacking too. Given how many letters fit and which is lacking, it's proved
that a name stops at the end of a word or goes no further than its initial, and keeps an initial that
there's room for. Finding those two things, keeping as many words as fit, and making each letter tall
enough to cut are only tested.

**No child is cut finer than the class's skill, or than the one that the teacher allowed her.** Of the
skills from the class's to that one, she gets the easiest that cuts the most of her name, or the
class's if that's the finer. The limit is proved, and so is the choice, given how many letters fit at
each skill. That her flake gets the chosen skill, and that the buttons save what they say, are only
tested.

**Finer cuts or larger paper, when they're suggested, do cut more of the name.** A child is offered
the easiest finer skill that cuts more, even if that isn't all of her name. If there's none, larger
paper is suggested if it would help at her present skill. Given how many letters fit, it's proved that
this is the advice, and that there's some whenever either would help.

**Two children's flakes never look alike unless the page says so.** They look alike if they're cut
with the same letters, or none, and the paper that only one has is under 15% of the paper that either
has. It's proved that a child keeps her own design unless it looks like one that it's compared with,
and gets a look-alike only if none of her eleven substitutes will do. Her pane then names the first
earlier child whose flake hers looks like, and that search is proved. Measuring the likeness, and
choosing which flakes to compare, are only tested.

**Folding a sheet as its steps say, and cutting away the gray, gives the flake in its preview.** This
is proved for exact folds in paper of no thickness. So is that the template stays on the outside, and
that each fold's line is in sight at its turn. That the printed sheet has those folds is only tested.

**With "Hole for a thread" on, every flake has six holes that a thread can't slip out of.** Each flake
is checked for its hole and a ring of the minimum width round it, and that every flake passes is only
tested. It's proved that one which passes has a 3 mm hole on the middle line of each arm, within 12 mm
of the tip, with no gap in its ring. The ring's being firm, and the drawn hole's size, are only tested.

**A thread hole changes a flake only within 20 mm of a tip.** It's proved that the flake has the design
that it has with the switch off, changed only within 8 mm of the hole's center, and that nothing is
added with the switch off. It's only tested that it keeps its letters, slits and bridges, and that the
rest of its outline moves by 0.1 mm at most.

The rest of the rules that must always hold are only tested.

- **A child's flake depends only on** her name, her place among her namesakes, the dials, her
  regrowths and finer cuts, and the earlier children who are cut with the same letters. She's compared
  with their flakes as they'd be at her skill, with no regrowths and no thread holes. So a reload, a
  regrowth, finer cuts or a name at the end changes nobody else's flake, but adding, renaming or
  removing one of those earlier children can change hers.
- **An O or a D has no tail, and a Q has one.**
- **An accent doesn't turn its letter into another.** The tests look for a roof on a U, an H, an L or
  a J, and for a stalk under a U, an O or a D. The other letters were judged by eye.
- **One child's flake never holds up the class.** If it can't be grown, the page names her and offers
  to regrow it, and the rest can be printed.
- **Every child whose flake has grown gets exactly one sheet,** with the flake that she has now.
  Notices about the others follow on a new page. A sheet fits both papers that it's named for, 4 mm or
  more from each edge.
- **No word, number or shading ends up in the flake.** Only thin fold lines and the outline may. A
  sheet has no outline along a fold, where a child would take it for a line to cut.
- **After Clear, the browser holds only the dials and "Print as".** Every regrowth and finer cut goes
  too, even for a child who was already off the list. Undo brings them all back, for ten seconds and
  not past a reload, and keeps any names that were typed in the meantime.

## Other rules

- **Names** are separated by lines, commas or semicolons, including the Chinese and Arabic ones
  (， 、 ； ، ؛), and a tab counts as a space. One list marker is dropped from the start of each, which
  is digits and then "." or ")", or one of - – • *. Words end at spaces and hyphens, and a number or a
  mark before an initial goes with it. Children who share a name are numbered in order.
- **The alphabet** has the English, Greek and Russian capitals, a few others such as Ø, Ł, Ə, Ґ and Љ,
  digits and apostrophes. Letters that are cut the same, such as a Latin and a Cyrillic M, count as the
  same. Emoji and other marks are left out.
- **Accents.** A letter can have one common accent above it and one below. Those of Ú, Ù and Ќ stand
  over one stroke, and those of Ć, Ĉ, Č, Ź and Ẑ are narrow. A design is refused if its bridges make a
  roof of a Ü's dots, and after five designs the dots are moved apart and no longer checked. Greek
  capitals lose their accent with no note, but Ϊ and Ϋ keep their dots. These accents are left out:
  - any on a U but the acute, the grave and the two dots;
  - any above an H, a J, an L or a Г, and any below a V;
  - a tail under an O or a D, and a circumflex or a bar on a Y or a У.
- **The room for a name** on A4 is about six letters at Beginner, and thirteen at Expert. When a name
  isn't cut in full, its pane and its printout say so, as in "Cut as RUTA" for Rūta.
- **Finer cuts** show in a child's pane whenever her skill is finer than the class's. "Match the class"
  takes back all that she was allowed. In a class that was saved without that, the skill that she had
  counts as allowed.
- **The minimum width** is 2.5, 2, 1.5 or 1 mm, by scissor skill. It's measured on the opened flake,
  so paper along a fold is half that while it's folded. A bridge ends in firm paper, and is drawn 1.2
  steps wider than the minimum. The center is never cut.
- **O, D, U and their kin** sit in the arm's spine, so they need no bridge. Of two slits that are as
  short, the higher is cut.
- **Sheets** are the default printout, and have a square of 20 or 27 cm. It's folded corner to corner,
  in thirds and last under the name, with the numbered side going behind each time. "Print as" changes
  no flake. Both printouts ask for upright paper, and leave its size to the teacher.
- **Thread holes** are off at first. Each is on the fold under the name, as far out as the paper
  allows, so a child cuts half a circle from the edge. It isn't counted as a notch. With them on, each
  sheet or template says "With thread holes".

## Limits

- Whether a name can be read is judged by eye, so look at each flake before you print. A bridge can
  blur a letter, as the stem under a C, an S or a V does.
- An O with a dot below can't sit in the spine, so it's bridged to a neighbor, as in Ngọc. In Lộ its
  bridge goes to the dot, and looks like a stalk.
- A child is known by her name and her place among her namesakes. So regrowths and finer cuts can pass
  to a namesake when the list is edited, or typed over without Clear.
- A pasted register needs one plain name to a child, since "Smith, Olivia" is two.
- A name that fills its arm gains little from laciness, and has few unlike designs. Each namesake who
  finds none takes twelve times as long to grow.
- The tip of a spike can be narrower than the minimum width, and so can a neck between two firm
  points, by about a quarter of a millimeter. A thin rib between two slits can go with the scraps.
- Thread holes about double the time that a class takes to grow, and can leave little of a notch at
  the tip. They can also make two namesakes look alike, and then both keep their designs and the later
  pane says so.
- With wider margins than the print dialog's default, the browser may shrink a sheet. Its 5 cm ruler
  shows whether it has.
- A long label is made smaller, down to half its size, and is then cut short, though it keeps a
  namesake's number. The folded square has room for about 25 letters, and the head of the sheet for
  about 75.

## The code

It's all in site/src. To follow a name on its way to a flake, start at `grow` in growing.stet. Most of
the claims are in cutout.stet.

| Files | What they do |
|-|-|
| roster, dials, finer_cuts, recipe, fit | They turn what's typed into a recipe for each child. |
| growing, plan, flake, outline | They choose a design for a recipe, and trace it into lines. |
| alphabet, spelling, lettering, dotted_u, arm, ornaments, notches, design | They compose a design round a name. |
| vector, shape, wedge, bridges, slits, cutout, eyelet | They shape the paper, and make a design fit to cut. |
| lattice, grid, region, unfolding, gap, strip | They model the paper for the proofs, whose lemmas are in proofs/. |
| silhouette, likeness | They say which flakes look alike. |
| saved_class, saved_class_v1 | They hold the class as it's saved, and open an old one. |
| classroom, nursery, grower | They keep the page's state, and grow its flakes in a worker. |
| app, controls, workbench, fit_note, window, drawing, how_to, print_buttons | They draw the screen. |
| printout, card_lines, ruler | They choose the printout, and draw what both kinds have. |
| sheet, square, name_tag, sheet_folds, sheet_steps, packet | They make a fold-and-cut sheet. |
| tape_on, tape_on_steps | They make the tape-on templates. |

The tests share five files of helpers. driving.tests works the page, and reading.tests reads it back.
samples.tests has small designs, specimens.tests grows flakes, and measuring.tests measures them.
pinned_outlines.tests fails if one of the flakes that it records has changed.

The page uses Stet's look, tabs, toasts, tooltips and icons. It leaves out extra/zoomable, since a
flake already fills the workbench and has no finer detail to find. It also leaves out extra/undo, since
the names' field has the browser's own undo, and Clear and Regrow each have a way back.
