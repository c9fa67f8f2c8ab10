# lots

`lots` divides land into house lots. It's for a developer who has drawn the streets, and needs to know how many homes fit between them. You give it the blocks' outlines, any drainage strips, your house types and the local minimums. It prints each lot's corners, a house for each lot, the land that's left over, and the mix of houses that results.

## A first plan

Run `stet build` in this folder, which writes the program to tmp/main. Then give it a site file. This one has a single block of 56 by 28, with streets along its bottom and its left side, and a ditch along its right side.

```console
$ cat examples/lane.json
{
  "rules": {
    "min_area": 280,
    "min_frontage": 10,
    "setbacks": {"front": 5, "side": 1.2, "rear": 6, "street_side": 4, "drainage": 1}
  },
  "houses": [
    {"name": "Cottage", "width": 7.5, "depth": 10, "share": 70},
    {"name": "Villa", "width": 14, "depth": 14, "share": 30, "cap": 2}
  ],
  "blocks": [
    {"name": "A", "outline": [[0, 0], [56, 0], [56, 28], [0, 28]], "not_street": [1, 2]}
  ],
  "drainage": [
    {"line": [[56, -5], [56, 35]], "width": 3}
  ]
}
```

```console
$ tmp/main examples/lane.json
Lot  House    Corner  Frontage    Area  Outline
A-1  Cottage  yes       14.200  397.60  14.2,28 0,28 0,0 14.2,0
A-2  Villa              17.800  498.40  32,28 14.2,28 14.2,0 32,0
A-3  Cottage            11.400  319.20  43.4,28 32,28 32,0 43.4,0
A-4  Cottage            12.600  352.80  43.4,0 56,0 56,28 43.4,28

House    Homes  Cap  Achieved  Wanted
Cottage      3    -     75.0%   70.0%
Villa        1    2     25.0%   30.0%

4 homes. Lots cover 1568.00, and 0.00 is left over.
```

The block holds four homes. A-1 is wider than the other Cottages' lots because it's on the corner, and A-4 because its house has to stay clear of the ditch. Land that gets no lot is listed in a table of its own, with the reason.

`--format json` also gives each house's corners, and `--format svg` draws the plan. examples/meadow.json is a larger site, with curved streets and 143 homes.

```console
$ tmp/main examples/meadow.json --format json > tmp/plan.json
$ tmp/main examples/meadow.json --format svg > tmp/plan.svg
```

A site named `-` is read from standard input. The exit code is 0 for a plan, even one with no homes. It's 1 for a mistake in the site or the kept lots, 2 for a wrong option or a file that can't be read, 3 if output was lost, and 141 if the pipe that it prints to was closed.

## The site file

Use one unit throughout, such as meters or feet. Numbers are rounded to 0.001 of it.

| Field | Meaning |
|-|-|
| `min_area` | The least area that a lot may have. |
| `min_frontage` | The least length of street that a lot may have. The way from there to the house is never narrower than a quarter of this. |
| `min_corner_frontage` | The same for a corner lot, beside `min_frontage`. By default it's more by `street_side` less `side`. |
| `front`, `side`, `rear` | The setbacks: how far a house has to stay from its street, and from its lot's side and rear lines. |
| `street_side` | The setback from a street beside the house. By default it's `front`. |
| `setbacks.drainage` | The setback from a strip's edge. By default it's 0. |
| `width`, `depth` | A house's footprint. Its width faces the street. |
| `share` | A type's part of the wanted mix, in any scale. A type with 0 only goes on a lot that can't have a wanted one. |
| `cap` | The most houses of the type on the whole site. By default there's no cap. |
| `outline` | A block's corners, in either direction. Give a curve as short edges. |
| `not_street` | The edges that aren't on a street. Edge 0 goes from the first point to the second. By default every edge is on one. The site is refused if another block runs along any part of a street edge, less than 0.1 away. |
| `tracts` | A block's parks and ponds, if any, each with a `name` and an `outline`. No lot covers one. It has to share a stretch of the block's outline, and isn't a street. |
| `drainage` | Strips that can't be built on, if any. Each is a `line` with a `width`, or an `outline`. |

## Frontage and corners

A lot's frontage is the length of street that it has. Street doesn't count where a line of that lot runs straight behind it, within 20 degrees of parallel, and less than a quarter of `min_frontage` away. So a spike in front of a park adds nothing, for a new lot or a kept one. Where that breaks a stretch of street, the two sides don't add up. Only the longest unbroken stretch on the lot's street counts, and that's the figure that's printed.

A lot is a corner lot if it comes nearer to a corner's point than a quarter of `min_frontage`, whatever lies between. So two lots may share a corner, as G-9 and G-10 do in examples/meadow.json, and both need `min_corner_frontage`.

## Keeping lots

Once some lots are sold, `--keep FILE` holds them in place, and lays out the rest of the site around them.

```console
$ cat examples/sold.json
{"lots": [
  {"id": "Show home", "block": "A", "house": "Cottage", "outline": [[20, 0], [32, 0], [32, 28], [20, 28]]}
]}
```

```console
$ tmp/main examples/lane.json --keep examples/sold.json
Lot        House    Corner  Frontage    Area  Outline
Show home  Cottage            12.000  336.00  20,0 32,0 32,28 20,28
A-1        Villa    yes       20.000  560.00  0,0 20,0 20,28 0,28
A-2        Cottage            11.400  319.20  43.4,28 32,28 32,0 43.4,0
A-3        Cottage            12.600  352.80  43.4,0 56,0 56,28 43.4,28

House    Homes  Cap  Achieved  Wanted
Cottage      3    -     75.0%   70.0%
Villa        1    2     25.0%   30.0%

4 homes. Lots cover 1568.00, and 0.00 is left over.
```

The file may also be a plan as `--format json` prints it, in which you may have deleted, edited or added lots. Only its `lots` count. The option can be given only once, so put all the lots in one file.

Each lot needs the four fields above. With a `footprint`, counterclockwise from the front wall as it's printed, the house stays exactly there. Without one, the program places it. `is_corner`, `frontage` and `area` are worked out afresh, and any other field is refused.

A kept lot has to obey every rule, and its house counts toward the caps and the mix. Kept lots are listed first in their block, and the picture gives them a darker color and their whole id. One run reports every faulty lot and tract, a line each.

The outlines of kept lots and tracts may go either way around. A corner that misses the block's outline or its neighbor by less than 0.003 is taken as rounding, and may move to meet it. Where it stays, the printed areas can miss the block's by that hairline. A lot that's given back as it was printed doesn't move, so leave its `footprint` and `frontage` in.

## Larger houses

A lot's house is chosen before the lot gets its spare land, so a large lot may carry a small house. With `--upsize`, the site is laid out just the same, and then each new lot gets the largest house that fits it, by width times depth. That house faces the same street as the old one. In examples/meadow.json, that turns three Cottages into Families.

```console
$ tmp/main examples/meadow.json | tail -n 6
House    Homes  Cap  Achieved  Wanted
Cottage     44    -     30.8%   30.0%
Family      74    -     51.7%   50.0%
Villa       25   25     17.5%   20.0%

143 homes. Lots cover 61384.40, and 0.00 is left over.
$ tmp/main examples/meadow.json --upsize | tail -n 6
House    Homes  Cap  Achieved  Wanted
Cottage     41    -     28.7%   30.0%
Family      77    -     53.8%   50.0%
Villa       25   25     17.5%   20.0%

143 homes. Lots cover 61384.40, and 0.00 is left over.
```

- The wanted mix holds no lot back, so the mix that results may be far from it. No lot changes to a type with a share of 0, or to one of the same area as its own. Of two larger types with the same area, the one that's listed first wins.
- Caps still hold. If more lots have room for a type than its cap allows, those that are listed first get it.
- A kept lot keeps its house.
- Leftover land stays as it was, and so does its reason. It may say "caps reached" for a type that's now below its cap. To fill it, run again with `--keep` and the upsized plan.

## Finding room for a house

If a house fits square to its lot's frontage, with 0.1 to spare beyond every setback, then `--upsize`, a kept lot and a leftover piece that's taken as one lot all find room for it. A tighter fit may be missed, and so may one that needs the house turned. Then `--upsize` leaves a smaller house, land is left over as "no house fits", or a kept lot is refused for having no room. Giving that kept lot a `footprint` gets around it.

The lots in a row are drawn with a quicker search, so one may be a little wider than its house needs.

## How it works

Each street gets a row of lots, reaching back to the middle of the block. Each lot goes to the type that's most behind its share and fits, and is only as wide as that house needs. Spare frontage is then shared along the row, and scraps are added to their neighbors. Several row depths and street orders are tried for each block. Inside a curved street, such as a loop road, rows of several lengths are tried too, which meet on the lines that halve its bends. Each piece of land that tracts and kept lots leave is laid out by itself in the same way.

A run takes under a second for 1,000 homes on straight streets, about twice that inside a curved street, and longer on finely drawn curves.

## Limits

A hairline slit within one block counts as street, unless its edges are listed in `not_street`. Only a narrow gap between two blocks is refused.

The program searches for a good layout, so a better one may exist. Look over the areas where it's weak:
- On a curve, each row can waste part of a lot. So the same block can get a few homes more or fewer when it's turned, or drawn in other steps.
- A round block whose radius is under about one and a half lots' depth can get half the homes that would fit. So can one of up to about two and a half, if it's drawn in 8 steps or fewer, which makes each side a street of its own.
- The tip of a teardrop, or the end of a loop that's too narrow for two rows, may become one large lot or be left over.

Three things can cost more homes than you'd expect:
- **The mix comes before the count,** however many homes that costs. To see how many one type would get, give the other types a share of 0.
- **A gap between kept lots may not get the type that it had.** If an earlier gap takes the last of a small, capped type, a gap that only fits that type is left over.
- **A slanted block needs about 0.01 of spare depth for two rows,** because corners are rounded to 0.001. With lots that need a depth of 100, a block of 620 by 200 gets 20 homes when it's square to the axes, and 13 when it's turned 17 degrees.

## What's proved, checked and tested

**Checked on every run,** by src/audit.stet and src/zoning.stet:
- Lots, tracts and leftovers cover each block, with no gap or overlap. A lot's corner on a slanted edge is rounded, and may be less than 0.001 off that edge. Slivers of rounding are only allowed along a tract or a kept lot. Each is within 0.004 of one line, and however many there are, their lines inside the block stay within 0.02 of that land's. A block with neither has none.
- Each kept lot is in the plan as it was accepted, and the land that the rules were checked on is the land that's printed, to within 0.003.
- Every lot has its area, and its frontage without counting a spike. One that's near a corner has the corner minimum.
- Every house is its type's size, faces its street, and is inside its lot and clear of setbacks and strips.
- Every house can be reached from its frontage, through no neck narrower than a quarter of `min_frontage`. Necks are measured to within a billionth of a unit.
- No type is over its cap.

If a check ever fails, the program stops with exit code 101 and prints no plan.

**Proved:** the search itself isn't. The proofs say that the checks can't be skipped, and what passing them means. src/rulebook.stet words the rules for them, apart from the code.
- The tables, the JSON and the picture are only made from a plan that has passed the checks.
- A lot that passes has at least the minimum area. Its frontage lies along one unbroken run of its lines on one street, and is at least the minimum, or the corner minimum if any place on the lot's lines is nearer to a corner than a quarter of `min_frontage`. It's never measured as longer than those lines. That spikes are left out of it is only tested, and so is where that leaves its two ends, which give it its direction.
- Its house has its type's walls to within 0.0015 and diagonals to within 0.002, and faces that frontage to within 45 degrees.
- Every place under the roof is inside the lot, and outside every strip that's given as an outline.
- No place in the house is nearer than its setback to any place on a lot line, on a street of its block, or on a strip. Which setback applies to which line is as NOTES.md says.
- Every lot has been through the check for necks between its house and that frontage, or another stretch of its street that has the minimum. That this check finds every neck is only tested.
- No site is laid out until its tracts and kept lots have been through their checks. Each block's kept lots come first in its plan, as they were accepted, and pass the same checks as new lots.
- Moving a corner to meet its neighbors takes it less than 0.003. Judging a kept lot doesn't change its land, its house type or any footprint. That every lot in your file is then printed as you gave it, or refused, is only tested.
- A block with no tract and no kept lot passes the coverage check with just its lots and leftovers. In any other, each line of a sliver that's inside the block has been measured as within 0.02 of a tract or a kept lot. That this measure never comes out too short is only tested.
- With `--upsize`, the plan has the same lots in the same order, each with the same land and street, and the same leftovers. Each house stays where it was, or changes to a strictly larger type that has a share. That ids, frontages and corner marks are then printed the same is only tested.
- After upsizing, the search can't find room on any new lot for a larger type that has a share and no cap. That the option turns upsizing on, which lots get a capped type, and which of two types wins a tie are only tested.
- A block's new lots get rising numbers, which skip a list of taken ids. That the list has every kept lot's id, and that the numbers are the lowest, is only tested.
- The mix counts the lots that are listed, and those counts are the plan's own, so none is over its cap.

**Where the proofs stop.** They start from the site as it was read, with its corners and streets already found and its tracts and kept lots in place, and take a lot's word for which of its lines are on which street. The coverage check tests that word, and that no outline crosses itself. It looks at one block at a time, so only the reader keeps blocks from overlapping. They don't say that a lawful lot passes or that the search finds room for a house, and don't follow the plan's coordinates into the output.

**Only tested:**
- That the coverage check is right. It's compared with a count of cells on small blocks.
- That the check for necks, in src/access.stet, is right. On winding lots, it's compared with trying lines between many places on the boundary.
- Which street counts as frontage. It's measured again by the survey, beside tracts that just miss the street, and compared with arithmetic on notched lots.
- That a house is found if it fits squarely with 0.1 to spare. Houses are grown until they fit that tightly on random lots, with ditches, ponds and necks.
- Reading the site, which is compared with generated files field by field, and refusing a bad one. Finding overlaps, and gaps that are too narrow for a street, is compared with arithmetic on rectangles.
- That any of a plan's lots can be kept and come back exactly, on random sites with and without tracts and hairlines, and again from the plan that this gives.
- Reading kept lots, and refusing faulty lots and tracts. Their overlaps are compared with arithmetic on rectangles.
- That `--upsize` gives each lot the house that a slow model does, on random sites with caps, ties and kept lots. The model tries each lot in turn, with the program's own search for a place. The lots of an upsized plan also come back exactly when they're kept.
- That a block with a park gets about as many homes as one with the park cut out of its outline.
- Finding a block's corners and streets, on curves that are drawn coarsely, finely and with extra points.
- That the search ends with a plan that passes, and how good that plan is. Homes are counted on loop roads, round blocks and teardrops of many sizes.
- That a type with no share is a last resort, and that the first blocks get the capped houses.
- The printed coordinates, areas and percentages, and the picture.
- A leftover's reason. `no_street` is tested exactly, and the other two where it's plain whether a house fits, against the program's own search for a place, and against the plan that a block gets without caps.

src/survey.tests measures plans again by the first seven of NOTES.md's rules that must always hold, and shares no geometry with the program. Its sites come from src/towns.tests, and have up to three blocks, with curves, cul-de-sacs, loop roads and narrow waists, varied rules and caps, and coordinates up to the limit.
