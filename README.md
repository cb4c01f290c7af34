# Names in Paper Snowflakes

A web page that makes a different paper snowflake for every child in a class, with the child's name
along each arm. It prints a cutting template for each, beside a picture of the opened flake.

Type or paste the names, set the laciness and the scissor skill, and press Print. Choose a flake in
the window to see it up close, regrow it, or watch what would fall without its bridges. Print at
100%. The names and dials are kept in the browser, and are sent nowhere.

    stet run --watch    # serves it at http://127.0.0.1:8080
    stet test           # runs the tests
    stet prove          # proves the claims

It's written in Stet, whose pages are experimental. It has been tried only in Chromium, and nobody
has yet cut one of its templates out of real paper.

## The rules

The paper is modeled as a triangular lattice, with 200 steps from the center to a tip, so a step is
0.5 mm on A4. Paper is *firm* where it's at least half the minimum width from any cut. The proofs
are about that lattice, and hold for any design at all. Most are claims on the type `Cutout`, in
[cutout.stet](site/src/cutout.stet), from which every template is traced.

**The opened paper is exactly one piece, with twelve copies of the wedge.**
- Proved: from any paper in any of the twelve copies, there's a walk over paper to the center. The
  copies meet only along the folds. Once any slits are cut, no firm paper is thrown away to get one
  piece.
- Only tested: the twelve copies cover the sheet, and the page draws all twelve. The slits take only
  short, thin lines out of the design, and the crumbs that are dropped are tiny.

**Loose parts are joined by the shortest bridge that meets the minimum width.**
- Proved: the search for a bridge finds the shortest line from firm paper that's held to firm paper
  that's loose, and no line across a fold is shorter. In the end, all firm paper is joined to the
  center through firm paper, so a part that hung by a thread has a bridge too.
- Checked on every flake: no point within half the minimum width of a bridge's middle line is cut.
  If one were, the page would stop growing flakes rather than show that one.
- Only tested: each bridge is laid where the search found it, and bridging comes to an end. So are
  the distances that say which paper is firm, and turning the dial's millimeters into steps.

**In scissors-only mode, every cut can be reached from an edge.**
- Proved: from every cut, there's a way through other cuts to a fold or the rim of the folded paper.
- Only tested: a closed hole, as in an O, gets a slit. Only a pinprick is left uncut instead.

**What's drawn and printed is only tested.** For generated names and dials, the smooth outline is one
shape that never crosses itself, has no hole in scissors-only mode, and is wide enough at each
bridge. Page tests read the drawings and figures back, and measure a printed template in Chromium.
That children get different flakes is tested on thirty who share a name.

## What the brief left open

- **The minimum width** is 2.5, 2, 1.5 or 1 mm, by scissor skill. It's measured on the opened flake,
  so paper along a fold is half that while it's folded. A bridge is drawn 1.2 steps wider, so that it
  meets the minimum in every direction. The tip of a spike can be narrower.
- **A bridge ends in firm paper,** since one that ended on a spike would be no stronger than that.
  A loose crumb with no firm paper in it goes with the scraps.
- **A name that doesn't fit** is cut as its first words, or else its initial, and never as part of a
  word. On A4, Beginner has room for about six letters and Expert for thirteen. The page says when
  a name is shortened, and offers finer cuts for just that child.
- **The alphabet** has Latin, Greek and Cyrillic capitals, digits and the common accents. Anything
  else is left out, and the page says so.
- **Names** are separated by lines, commas or semicolons. A flake depends on the name and the dials,
  and not on the rest of the class, except that children who share a name are numbered in order.
- **The center is never cut,** since that's where the twelve layers meet.

## The code

It's all in site/src.

| Files | What they do |
|-|-|
| lattice, grid, region, unfolding, gap | The lattice, walks over it, its twelve copies and the shortest gap. Lemmas are in proofs/ |
| vector, shape, wedge, bridges, slits, cutout | Shape the paper, and make any design fit to cut |
| alphabet, spelling, lettering, arm, ornaments, notches, design | Compose a snowflake round a name |
| roster, dials, outline, flake | Go from what's typed to lines that can be drawn |
| classroom, nursery | The page's state, and the worker that grows the flakes |
| app, controls, workbench, fit_note, window, drawing, folding, printout | The views |

The page uses Stet's look, tabs, toasts and icons. It leaves out extra/zoomable, since a flake already
fills the workbench and has no finer detail to find, and extra/undo, since the names' field has the
browser's own undo, Clear has a toast, and a regrowth has its own button to go back.
