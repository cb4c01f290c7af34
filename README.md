# Names in Paper Snowflakes

A web page that makes a different paper snowflake for every child in a class, with the child's name
along each arm. It prints a sheet for each child to fold and cut, or else templates to tape onto
folded paper, with a picture of the opened flake.

Type or paste the names, set the laciness and the scissor skill, and press Print. Choose a flake in
the window to see it up close, regrow it, or watch what would fall without its bridges. Print at
100%. The names, the dials and "Print as" are kept in the browser, and are sent nowhere.

    stet run --watch    # serves it at http://127.0.0.1:8080
    stet test --scripts # runs the tests
    stet prove          # proves the claims

It's written in Stet, whose pages are experimental. It has been tried only in Chromium, and nobody
has yet folded or cut one of its printouts in real paper.

## The rules

A flake starts as a *design*, which is a name and its ornaments on one wedge of the folded paper. The
page then adds *bridges*, which are strips of paper that hold loose parts, and *slits*, which let
scissors into closed holes. Paper is *firm* where it's at least half the minimum width from any cut.

The proofs treat the paper as a lattice of points, a *step* apart, which is 0.5 mm on A4. They hold
for any design at all, and each flake is proved to come from one of that child's designs, at her
dials. **They stop at the lattice: turning it into the lines that are drawn and printed is only
tested.** Most of the claims are in [cutout.stet](site/src/cutout.stet).

**The opened paper is exactly one piece, with twelve copies of the wedge.**
- Proved: from any paper in any of the twelve copies, there's a walk over paper to the center. The
  copies meet only along the folds.
- Only tested: the twelve copies cover the sheet, and the page draws all twelve.

**Loose parts are joined by the shortest bridge that meets the minimum width.**
- Proved: bridges are laid one at a time, and each is the shortest line from firm paper that's held
  to firm paper that's loose, even counting lines across a fold. In the end all firm paper is joined
  to the center through firm paper, so a part that hung by too thin a neck has a bridge too.
- Proved: no point within half the minimum width of a bridge's middle line is cut. That width is the
  dial's millimeters, rounded up to a hundredth of a step, for each skill and paper size.
- Only tested: measuring which of a design's paper is firm, and the width of a bridge near the rim.

**In scissors-only mode, every cut can be reached from an edge.**
- Proved: from every cut, there's a way through other cuts to a fold or the rim of the folded paper.
  That way can be as narrow as a single snip, at any skill. Each slit, when it was cut, was the
  shortest way into a hole, such as an O's or one that bridges would wall in. A knife gets no slits.
- Checked on every flake: no hole is still closed, unless it's a *pinprick*, less than a step wide,
  which is left uncut. Sometimes the shortest bridge goes back over a slit, and then that design is
  refused and another is tried, up to ten. The last five have no frame round the name.
- Only tested: one of the ten passes, as it did for each of 24,000 random names in a trial. A knife
  is proved always to get a design.

**Making a design fit to cut doesn't lose the name.**
- Proved: only the slits, and loose crumbs with no firm paper in them, are taken from a design. Only
  the bridges, and pinpricks that scissors can't reach, are added.
- Only tested: the design has the name's strokes in it. On sixteen names, the slits are short, and
  the pinpricks and the dropped crumbs each come to twelve points or fewer. Other names can lose
  more, and the most that was seen is 44 points of a thin rib, between slits.
- Not proved: that the name can still be read (see Limits). Look at each flake before you print.

**A name that doesn't fit is cut as its first words, or else its initial.**
- Proved: given how many letters there's room for, a name that's shortened stops at the end of a
  word or goes no further than its initial, and keeps that initial if there's room for it.
- Only tested: how many letters there's room for, that it keeps as many words as fit, and that each
  letter is tall enough for its accents, with at least half the usual cut between an E's bars.

**No child is cut finer than the class's skill, or than the one that the teacher allowed her.** "Cut
just this one at Steady" allows Steady, and nothing finer. Of the skills from the class's to that one,
she's cut at the easiest that gives the most of her name, or at the class's if that's finer. Her pane
names her skill whenever it's finer than the class's, and "Match the class" takes back all that was
allowed. In a class that was saved before the skill was kept, the one that she had counts as allowed.
- Proved, in [finer_cuts.stet](site/src/finer_cuts.stet): given how many letters fit at each skill,
  that's the one which is chosen. It's also proved that no flake is asked for at a skill finer than the
  class's, or than the one that's saved as allowed.
- Only tested: that the buttons, Clear and Undo save what they say, that her flake gets the skill which
  was chosen, how an old class opens, and what her pane says.

**Finer cuts or larger paper, when they're suggested, do cut more of the name.** A child is offered the
easiest finer skill that cuts more than she has now, even if that isn't all of it, and then the next.
If there's none, larger paper is suggested, but only if it would cut more at her present skill.
- Proved: given how many letters fit at each skill and paper, that's the advice, and there's some
  whenever either would help.
- Only tested: that the page shows it, and that taking an offer cuts those letters.

**Two children's flakes never look alike unless the page says so.** They look alike if they're cut
with the same letters, or none, and the paper that only one has is under 15% of the paper that either
has. Letters that are cut the same, such as a Latin and a Cyrillic M, are the same.

If a child's design looks like an earlier child's, the page tries up to eleven substitutes, and takes
the first that looks like none of them. Failing that she keeps her own, and her pane says whose it
looks like. She's compared with the earlier children's flakes as they'd be with no regrowths, and at
her own skill, so a regrowth, finer cuts or a name at the end changes nobody else's flake. Adding,
renaming or removing an earlier child who's cut with the same letters can change hers.
Designs are chosen as they'd look without thread holes, but a pane goes by the flakes as they're drawn.
- Proved: a child keeps her own design if it looks like none that it's compared with, and gets a
  look-alike only if all her substitutes are look-alikes too, or can't be grown. The search for whose
  flake hers looks like finds the first such earlier child, whenever there is one.
- Only tested: measuring how alike two flakes are, which agrees with a second method to a tenth of a
  percent. So are which flakes are compared, what the pane says, and that a reload, a regrowth, finer
  cuts or a name at the end leaves the other flakes alone.

A name that fills its arm has few unlike designs: about three for Daniel at Beginner. Each child who
finds none costs twelve flakes' work, so thirty Daniels take some eight seconds, in place of one.

**No word is cut with a letter left out.** A name stops before the first word that has a letter which
the alphabet lacks. If that's its first word, it's cut as its initial, or with no name if the initial
is lacking. It's then shortened to fit. Words end at spaces and hyphens, and a number or a mark
before the initial goes with it.
- Proved: given the letters up to the one that's lacking, the name stops at the end of a word or goes
  no further than its initial, and is empty just when it has no initial.
- Only tested: finding that letter, for every character up to U+1FFFF, and keeping every word before it.

**An O or a D has no tail, and a Q has one.** This is only tested, by measuring the outline at the
foot of each. O, D, U and their kin sit in the spine, so they need no bridge, and of two slits that
are as short the higher is cut. The tests leave out an O with a dot below (see Limits).

**An accent doesn't turn its letter into another.** Its bridge can make one line of the two, so some
accents are drawn another way. Those of Ú, Ù and Ќ stand over one stroke, and those of Ć, Ĉ, Č, Ź and Ẑ
are narrow. Others are left out, and the page says how the name is cut, as in "Cut as RUTA". Those are
any other on a U but its two dots, any above an H, a J, an L or a Г, any below a V, a tail under an O or
a D, and a circumflex or a bar on a Y or a У.
- Checked on the first five designs that are tried: bridges haven't made a roof of a Ü's dots. If they
  have, that design is refused. The last five have the dots further apart.
- Only tested: no accent makes a roof across the middle of a U, an H, an L or a J, and a U has no
  stalk. Nor has an O or a D, unless it has a dot below.
- Judged by eye: which other letters needed this, and that the rest can be read. That those are drawn
  as they always were is only tested, on sixteen names.

**One child's flake never holds up the class.** This is only tested. If a flake can't be grown, or
growing it panics, the page names that child and offers to regrow it, and the rest can be printed.

**What's drawn and printed is only tested.** For generated names and dials, the outline that
a flake is drawn with is one shape that never crosses itself, has no closed hole in scissors-only
mode, is wide enough at each bridge, and shows the name's strokes and the cuts round them. Page tests
check that the dials reach the flake, read the drawings and figures back, and measure a printed
template in Chromium.

**After Clear, the browser holds only the dials and "Print as".** This is only tested. The names go,
with every regrowth and finer cut, even those of a child who was already off the list. Undo brings
them all back, for ten seconds and not past a reload, and keeps any children who were typed in the
meantime.

## Fold-and-cut sheets

"Print as" chooses sheets, which are the default, or tape-on templates. It changes no flake. Both ask
for upright paper, and leave its size to the teacher, which is only tested, in Chromium's PDFs. A sheet
is one page, with a square of 20 or 27 cm that has the template, four numbered fold lines and the
child's label. Above it are her card's words, the preview, the ruler and the steps.

The square is folded corner to corner, in thirds, and in half. Each time the side with the number goes
behind, so the print stays outside. The last fold is the one under the name, and takes all the layers
at once, so none can stop short of it.

**Folding a sheet as its steps say, and cutting away the gray, gives exactly the flake in its
preview.**
- Proved, in [folds.stet](site/src/folds.stet), for exact folds in paper of no thickness: the template
  stays on the outside, with the other eleven layers exactly behind it. Cutting through them all
  leaves the opened flake's paper and no other. Each fold's line is still in sight at its turn.
- Only tested: that the printed sheet has those folds. A test reads the lines and numbers off it,
  folds by them, and compares the layers with the preview. It also checks that each line and number
  is in sight at its turn, and the label after the last.

**No word, number or shading ends up in the flake.** Only thin fold lines and the outline may. This
is only tested, by measuring that every word and number is outside the hexagon that any flake fits in.
The template has no outline along its folds, where a child would take that for a line to cut.

**Every child whose flake has grown gets exactly one sheet, with the flake that she has today.** This
is only tested. The notices about the others come after the last sheet, on a new page. A sheet fits
both papers that it's named for, 4 mm or more from each edge, which [a script](test/pages.mjs)
measures in Chromium's PDFs. A long label is made smaller, down to half its size, and then cut short.
It keeps a namesake's number.

## Thread holes

"Hole for a thread" is a dial, and is off at first. With it on, each arm ends in an *eyelet*, which is
a ring of paper round a 3 mm hole. It's on the fold under the name, so a child cuts half a circle from
the edge. It's as far out as the paper allows, where it's clear of the letters. It may take the end
off a notch, and isn't counted as one. Each sheet or card says "With thread holes".

The eyelet goes into the design, and then the slits and bridges are found again, so the rules above
hold with it there. That about doubles the time that a class takes to grow.

**With the switch on, every flake has its six holes, and a thread can't slip out of one.**
- Checked on every flake: all of the hole is cut, and none of the paper within the minimum width of
  it. A flake that failed would be reported as one that couldn't be grown.
- Proved, in [eyelet.stet](site/src/eyelet.stet): a flake that passes has that hole on each of its six
  arms, with no gap in the ring round it. The hole is 3 mm across on both papers, and its center is on
  the arm's middle line, within 12 mm of the tip.
- Only tested: that every flake passes, as each of 60,000 did in a trial where most names filled
  their arms. So are the ring's being firm, and the drawn hole, a polygon from 2.9 to 3.1 mm across.

**A flake keeps its design and its letters,** and changes only within 20 mm of a tip.
- Proved: it's cut from the design that it has with the switch off, and the eyelet changes that design
  only within 8 mm of the hole's center.
- Only tested: that the eyelet stays clear of the letters, that the flake gets the same slits and
  bridges, as all in that trial did, and that its outline moves by 0.1 mm at most beyond those 20 mm.

**With the switch off, every flake is what it was before there was a switch.** It's proved that no
eyelet is added. That the rest is the same is only tested, on 34 outlines recorded from the old code.

## Limits

- **Whether a letter reads well is judged by eye.** A bridge can blur one, as the stem under a C, an S
  or a V does.
- **A child is known by her name and her place among her namesakes.** So regrowths and finer cuts can
  pass to a namesake when the list is edited, or typed over without Clear.
- **A pasted register needs one plain name to a child:** "Smith, Olivia" is two.
- **Laciness does little for a name that fills its arm.**
- **An O with a dot below can't sit in the spine,** so it's bridged to a neighbor, as in Ngọc, Thọ and
  Lộc. At the end of a name and after an L, as in Lộ, it keeps its dot and its shortest bridge, which
  goes to the dot and looks like a stalk.
- **Thread holes can make two namesakes look alike,** if they only just differed, since the eyelets
  are paper that they share. Both keep their designs, and the later child's pane says so.
- **An eyelet can leave little of a small notch** that's right at the tip. That still counts as one.
- **A sheet needs the print dialog's default margins,** since it sets its own. With wider ones the
  browser may shrink it, which the ruler shows.
- **A packet's label has room for about 25 letters.** Two longer names that begin alike differ only
  at the head of the sheet, which has room for about 75.

## What the brief left open

- **The minimum width** is 2.5, 2, 1.5 or 1 mm, by scissor skill. It's measured on the opened flake,
  so paper along a fold is half that while it's folded. A bridge is drawn 1.2 steps wider, so that it
  meets the minimum in every direction. The tip of a spike can be narrower, and so can a neck in the
  design that falls between two firm points, by up to about a quarter of a millimeter.
- **A bridge ends in firm paper,** since one that ended on a spike would be no stronger than that.
  A loose crumb with no firm paper in it goes with the scraps.
- **A hole is never filled in** to make a design suit scissors, unless it's a pinprick. The child
  gets another design instead.
- **The room for a name** on A4 is about six letters at Beginner, and thirteen at Expert. The page
  says when a name isn't cut in full, on the screen and on its sheet or card.
- **The alphabet** has the English, Greek and Russian capitals, a few others such as Ø, Ł, Ə, Ґ
  and Љ, digits, apostrophes and the common accents. A letter can have one accent above it and one
  below. Any other accent, emoji or mark is left out, and the page says so. Greek capitals are written
  without their accent, so that's left out with no note. The two dots of Ϊ and Ϋ stay.
- **Names** are separated by lines, commas or semicolons, including the Chinese and Arabic ones
  (， 、 ； ، ؛), and a tab counts as a space. One list marker is dropped from the start of each:
  digits and then "." or ")", or one of - – • *.
- **A flake depends on** the name, the dials, its regrowths, and the earlier names that are cut with
  the same letters. Children who share a name are numbered in order.
- **The center is never cut,** since that's where the twelve layers meet.

## The code

It's all in site/src.

| Files | What they do |
|-|-|
| lattice, grid, region, unfolding, gap, strip | The lattice, walks over it, its twelve copies, the shortest gap and what a strip covers. Lemmas are in proofs/ |
| vector, shape, wedge, bridges, slits, cutout, eyelet | Shape the paper, and make a design fit to cut |
| alphabet, spelling, lettering, arm, ornaments, notches, design | Compose a snowflake round a name |
| roster, dials, finer_cuts, outline, flake | Go from what's typed to lines that can be drawn |
| silhouette, likeness | Say which flakes look alike |
| folds | Fold a sheet into twelve layers |
| classroom, nursery, grower | The page's state, and the worker that grows the flakes |
| app, controls, workbench, fit_note, window, drawing, how_to, folding, printout, card_lines | The views |
| handout, square, name_tag, sheet_steps, packet | A fold-and-cut sheet, and its steps |

The page uses Stet's look, tabs, toasts, tooltips and icons. It leaves out extra/zoomable, since a
flake already fills the workbench and has no finer detail to find, and extra/undo, since the names'
field has the browser's own undo, Clear has a toast, and a regrowth has its own button to go back.
