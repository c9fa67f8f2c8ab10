# lots

`lots` divides land into house lots. It's for a developer who has drawn the streets, and needs to know how many homes fit between them. You give it the blocks' outlines, any drainage strips, your house types and the local minimums. It prints each lot's corners, a house for each lot, the land that's left over, and the mix of houses that results.

## A first plan

Run `stet build` in this folder, which writes the program to tmp/main. Then give it a site file. This one has a single block of 56 by 28, with streets along its bottom and its left side, and a ditch along its right side.

```console
$ cat examples/lane.json
{
  "rules": {
    "min_area": 280,
    "min_frontage": 10,
    "setbacks": {"front": 5, "side": 1.2, "rear": 6, "street_side": 4, "drainage": 1}
  },
  "houses": [
    {"name": "Cottage", "width": 7.5, "depth": 10, "share": 70},
    {"name": "Villa", "width": 14, "depth": 14, "share": 30, "cap": 2}
  ],
  "blocks": [
    {"name": "A", "outline": [[0, 0], [56, 0], [56, 28], [0, 28]], "not_street": [1, 2]}
  ],
  "drainage": [
    {"line": [[56, -5], [56, 35]], "width": 3}
  ]
}
```

```console
$ tmp/main examples/lane.json
Lot  House    Corner  Frontage    Area  Outline
A-1  Cottage  yes       14.200  397.60  14.2,28 0,28 0,0 14.2,0
A-2  Villa              17.800  498.40  32,28 14.2,28 14.2,0 32,0
A-3  Cottage            11.400  319.20  43.4,28 32,28 32,0 43.4,0
A-4  Cottage            12.600  352.80  43.4,0 56,0 56,28 43.4,28

House    Homes  Cap  Achieved  Wanted
Cottage      3    -     75.0%   70.0%
Villa        1    2     25.0%   30.0%

4 homes. Lots cover 1568.00, and 0.00 is left over.
```

The block holds four homes. A-1 is wider than the other Cottages' lots because it's on the corner, and A-4 because its house has to stay clear of the ditch. Land that gets no lot is listed in a table of its own, with the reason.

`--format json` also gives each house's corners, and `--format svg` draws the plan. examples/meadow.json is a larger site, with curved streets and 143 homes.

```console
$ tmp/main examples/meadow.json --format json > tmp/plan.json
$ tmp/main examples/meadow.json --format svg > tmp/plan.svg
```

A site named `-` is read from standard input. The exit code is 0 for a plan, even one with no homes. It's 1 for a mistake in the site or the kept lots, 2 for a wrong option or a file that can't be read, 3 if output was lost, and 141 if the pipe that it prints to was closed.

## The site file

Use one unit throughout, such as meters or feet. Numbers are rounded to 0.001 of it.

| Field | Meaning |
|-|-|
| `min_area` | The least area that a lot may have. |
| `min_frontage` | The least length of street that a lot may have. The way from there to the house is never narrower than a quarter of this. |
| `min_corner_frontage` | The same for a corner lot, beside `min_frontage`. By default it's more by `street_side` less `side`. |
| `front`, `side`, `rear` | The setbacks: how far a house has to stay from its street, and from its lot's side and rear lines. |
| `street_side` | The setback from a street beside the house. By default it's `front`. |
| `setbacks.drainage` | The setback from a strip's edge. By default it's 0. |
| `width`, `depth` | A house's footprint. Its width faces the street. |
| `share` | A type's part of the wanted mix, in any scale. A type with 0 only goes on a lot that can't have a wanted one. |
| `cap` | The most houses of the type on the whole site. By default there's no cap. |
| `outline` | A block's corners, in either direction. Give a curve as short edges. |
| `not_street` | The edges that aren't on a street. Edge 0 goes from the first point to the second. By default every edge is on one. The site is refused if another block runs along any part of a street edge, less than 0.1 away. |
| `tracts` | A block's parks and ponds, if any, each with a `name` and an `outline`. No lot covers one. It has to share a stretch of the block's outline, and isn't a street. |
| `drainage` | Strips that can't be built on, if any. Each is a `line` with a `width`, or an `outline`. |

## Frontage and corners

A lot's frontage is the length of street that it has. Street doesn't count where a line of that lot runs straight behind it, within 20 degrees of parallel, and less than a quarter of `min_frontage` away. So a spike in front of a park adds nothing, for a new lot or a kept one. Where that breaks a stretch of street, the two sides don't add up. Only the longest unbroken stretch on the lot's street counts, and that's the figure that's printed.

A lot is a corner lot if it comes nearer to a corner's point than a quarter of `min_frontage`, whatever lies between. So two lots may share a corner, as G-9 and G-10 do in examples/meadow.json, and both need `min_corner_frontage`.

## Keeping lots

Once some lots are sold, `--keep FILE` holds them in place, and lays out the rest of the site around them.

```console
$ cat examples/sold.json
{"lots": [
  {"id": "Show home", "block": "A", "house": "Cottage", "outline": [[20, 0], [32, 0], [32, 28], [20, 28]]}
]}
```

```console
$ tmp/main examples/lane.json --keep examples/sold.json
Lot        House    Corner  Frontage    Area  Outline
Show home  Cottage            12.000  336.00  20,0 32,0 32,28 20,28
A-1        Villa    yes       20.000  560.00  0,0 20,0 20,28 0,28
A-2        Cottage            11.400  319.20  43.4,28 32,28 32,0 43.4,0
A-3        Cottage            12.600  352.80  43.4,0 56,0 56,28 43.4,28

House    Homes  Cap  Achieved  Wanted
Cottage      3    -     75.0%   70.0%
Villa        1    2     25.0%   30.0%

4 homes. Lots cover 1568.00, and 0.00 is left over.
```

The file may also be a plan as `--format json` prints it, in which you may have deleted, edited or added lots. Only its `lots` count. The option can be given only once, so put all the lots in one file.

Each lot needs the four fields above. With a `footprint`, counterclockwise from the front wall as it's printed, the house stays exactly there. Without one, the program places it. `is_corner`, `frontage` and `area` are worked out afresh, and any other field is refused.

A kept lot has to obey every rule, and its house counts toward the caps and the mix. Kept lots are listed first in their block, and the picture gives them a darker color and their whole id. One run reports every faulty lot and tract, a line each.

The outlines of kept lots and tracts may go either way around. A corner that misses the block's outline or its neighbor by less than 0.003 is taken as rounding, and may move to meet it. Where it stays, the printed areas can miss the block's by that hairline. A lot that's given back as it was printed doesn't move, so leave its `footprint` and `frontage` in.

## Larger houses

A lot's house is chosen before the lot gets its spare land, so a large lot may carry a small house. With `--upsize`, the site is laid out just the same, and then each new lot gets the largest house that fits it, by width times depth. That house faces the same street as the old one, and a house that doesn't change doesn't move. In examples/meadow.json, that turns three Cottages into Families.

```console
$ tmp/main examples/meadow.json | tail -n 6
House    Homes  Cap  Achieved  Wanted
Cottage     44    -     30.8%   30.0%
Family      74    -     51.7%   50.0%
Villa       25   25     17.5%   20.0%

143 homes. Lots cover 61384.40, and 0.00 is left over.
$ tmp/main examples/meadow.json --upsize | tail -n 6
House    Homes  Cap  Achieved  Wanted
Cottage     41    -     28.7%   30.0%
Family      77    -     53.8%   50.0%
Villa       25   25     17.5%   20.0%

143 homes. Lots cover 61384.40, and 0.00 is left over.
```

- The wanted mix holds no lot back, so the mix that results may be far from it. No lot changes to a type with a share of 0, or to one of the same area as its own. Of two larger types with the same area, the one that's listed first wins.
- Caps still hold. If more lots have room for a type than its cap allows, those that are listed first get it.
- A kept lot keeps its house.
- Leftover land stays as it was, and so does its reason. It may say "caps reached" for a type that's now below its cap. To fill it, run again with `--keep` and the upsized plan.

## Finding room for a house

If a house fits square to its lot's frontage, with 0.1 to spare beyond every setback, then `--upsize`, a kept lot and a leftover piece that's taken as one lot all find room for it. A tighter fit may be missed, and so may one that needs the house turned. Then `--upsize` leaves a smaller house, land is left over as "no house fits", or a kept lot is refused for having no room. Giving that kept lot a `footprint` gets around it.

The lots in a row are drawn with a quicker search, so one may be a little wider than its house needs.

## How it works

Each street gets a row of lots, reaching back to the middle of the block. Each lot goes to the type that's most behind its share and fits, and is only as wide as that house needs. Spare frontage is then shared along the row, and scraps are added to their neighbors. Several row depths and street orders are tried for each block. Inside a curved street, such as a loop road, rows of several lengths are tried too, which meet on the lines that halve its bends. Each piece of land that tracts and kept lots leave is laid out by itself in the same way.

A run takes under a second for 1,000 homes on straight streets, about twice that inside a curved street, and longer on finely drawn curves.

## Limits

A hairline slit within one block counts as street, unless its edges are listed in `not_street`. Only a narrow gap between two blocks is refused.

The program searches for a good layout, so a better one may exist. Look over the areas where it's weak:
- On a curve, each row can waste part of a lot. So the same block can get a few homes more or fewer when it's turned, or drawn in other steps.
- A round block whose radius is under about one and a half lots' depth can get half the homes that would fit. So can one of up to about two and a half, if it's drawn in 8 steps or fewer, which makes each side a street of its own.
- The tip of a teardrop, or the end of a loop that's too narrow for two rows, may become one large lot or be left over.

Three things can cost more homes than you'd expect:
- **The mix comes before the count,** however many homes that costs. To see how many one type would get, give the other types a share of 0.
- **A gap between kept lots may not get the type that it had.** If an earlier gap takes the last of a small, capped type, a gap that only fits that type is left over.
- **A slanted block needs about 0.01 of spare depth for two rows,** because corners are rounded to 0.001. With lots that need a depth of 100, a block of 620 by 200 gets 20 homes when it's square to the axes, and 13 when it's turned 17 degrees.

## What's proved, and what's only tested

The search for a layout isn't proved. Instead, the program checks each finished plan before it prints it. If a check ever fails, it stops with exit code 101 and prints no plan. So there are three ways that we know a rule holds:

- **Checked** means that the rule is checked on every run, by src/audit.stet and src/zoning.stet. It's proved that no table, JSON or picture is made from a plan that hasn't passed, and that no site is laid out before its tracts and kept lots have been through their own checks.
- **Proved** means that `stet prove` shows it for every input. Most of the proofs say what passing a check means. src/rulebook.stet words the rules for them, apart from the code.
- **Tested** means that `stet test` tries it on chosen and random sites. The main test is the *survey*, in src/survey.tests, which measures a printed plan again and shares no geometry with the program. Its random sites have up to three blocks, with curves, cul-de-sacs, loop roads, narrow waists, varied rules and caps, and coordinates up to the limit.

### The rules that must always hold

These have the same numbers as in NOTES.md. The survey tests the first seven, besides what's said here.

1. **The land is covered with no gap or overlap.** This is checked, with some room for rounding. A lot's corner on a slanted edge may be less than 0.001 off that edge. A sliver along a tract or a kept lot stays within 0.004 of one line. It's proved that a block with neither has no slivers, and that in any other, each of a sliver's lines inside the block was measured as within 0.02 of that land. That this measure never comes out too short is only tested. So is the check itself, which is compared with a count of cells on small blocks.

2. **Every lot has its frontage.** This is checked. It's proved that a lot that passes has the minimum, or the corner minimum if it's near a corner, along one unbroken run of its lines on one street. It's also proved that a frontage is never measured as longer than those lines. That spikes are left out of it is only tested, and so is where that leaves its two ends, which give it its direction.

3. **Every lot has the minimum area.** This is checked, and it's proved that a lot that passes has it.

4. **Every house is on its lot, clear of setbacks and strips.** This is checked. It's proved that all of a house that passes is inside its lot, outside every strip's outline, and no nearer than its setback to any lot line, street of its block, or strip. It's also proved that the house faces its frontage to within 45 degrees, and has its type's walls to within 0.0015 and its diagonals to within 0.002.

5. **No type is over its cap.** This is checked, and it's proved that the printed counts of a plan that passes are within the caps.

6. **The mix is that of the listed lots.** The counts are proved. The percentages are only tested.

7. **No house is behind a narrow neck.** This is checked, to within a billionth of a unit, and it's proved that no lot skips the check. That the check finds every neck is only tested, by trying lines between many places on winding lots.

8. **Kept lots and tracts stay as they were given.** It's proved that moving a corner to meet its neighbors takes it less than 0.003, and that judging a kept lot doesn't change its land, its house type or its footprint. It's checked that each accepted lot comes first in its block's plan, unchanged, and that the land that was judged is the land that's printed, to within 0.003. That every lot and tract in your files is printed as you gave it, or else refused, is only tested.

9. **A printed lot can be kept, and comes back exactly.** This is only tested. Lots are kept from random plans, with and without tracts, hairlines and `--upsize`, and then again from the plan that this gives.

10. **`--upsize` changes only houses.** It's proved that the plan has the same lots in the same order, each with the same land and street, and the same leftovers. That their ids, frontages and corner marks are then printed the same is only tested.

11. **`--upsize` makes no house smaller.** It's proved that each house stays where it was, or changes to a strictly larger type that has a share.

12. **A house that fits squarely with 0.1 to spare is found.** This is only tested. Houses are grown until they fit that tightly on random lots, with ditches, ponds and necks.

### Everything else

Two more things are proved. After `--upsize`, the search can't find room on any new lot for a larger type that has a share and no cap. And a block's new lots get rising numbers that skip a list of taken ids, though it's only tested that the list is complete and the numbers are the lowest.

The proofs start from the site as it was read, with its corners and streets already found and its tracts and kept lots in place. They take a lot's word for which of its lines are on which street. The check for rule 1 tests that word, and that no outline crosses itself, but it looks at one block at a time, so only the reader keeps blocks from overlapping. The proofs don't say that a lawful lot passes, and don't follow the plan's coordinates into the output.

The rest is only tested:
- The reader is compared with generated files, field by field. Its refusals of overlaps, and of gaps that are too narrow for a street, are compared with arithmetic on rectangles. Faulty tracts and kept lots are tested too.
- A block's corners and streets are found on curves that are drawn coarsely, finely and with extra points.
- The search ends with a plan that passes on every site that's tried. Its homes are counted on loop roads, round blocks, teardrops and blocks with parks. The tests also see that a type with no share is a last resort, and that the first blocks get the capped houses.
- `--upsize` gives each lot the same house as a slow model, on sites with caps, ties and kept lots. The model uses the program's own search for a place.
- A leftover's reason is tested exactly for "no street". The other two are tested where it's plain whether a house fits, against the program's own search, and against the plan without caps.
- The printed coordinates and areas are measured by the survey, and the picture is tested on small sites.

`stet prove --thorough` runs the proofs, and `stet test --thorough --scripts` runs the tests. Each module's tests are beside it in src/, and src/command/ has those that run the whole command, by subject. test/readme.sh runs the examples on this page.
