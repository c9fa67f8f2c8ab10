# Reviews

## 2027-01-09, at 2903411

Two bugs. Each input below uses the `rules` of examples/meadow.json, and has no drainage.

### 1. A hairline in front of a park counts as a lot's frontage

With the example's `houses`, and a park that's drawn to the centimeter on a slanted street:

```json
{"name": "A", "outline": [[0, 0], [89.22, 40.54], [72.67, 76.96], [-16.55, 36.42]],
 "not_street": [1, 2, 3],
 "tracts": [{"name": "Park", "outline": [[0, 0], [9.1, 4.14], [1.66, 20.52], [-7.45, 16.39]]}]}
```

**Right answer:** lots that are each at least 10 wide at the street, as SPEC.md requires, or a refusal of the park. Its second corner is 0.005 short of the street. With that corner at `[9.104, 4.137]`, the block gets 7 homes, all lawful.

**What it did:** 8 homes, exit 0 and no warning. A-1 is printed with a frontage of 12.734, but is only 2.74 wide at the street. The other 10 is a spike in front of the park, from 0.005 wide down to nothing. NOTES.md's wording of frontage doesn't rule this out, but nobody could sell that lot as having it.

Of 1,495 accepted rectangular blocks with a corner park, turned at random and written to two decimals, 56 such lots had under 9 of real frontage. The worst was printed as 58.554, and had under 3.

### 2. `--upsize` misses a house that fits, and `--keep` says that it has no room

With a Cottage of 7.5 by 10 (share 70), a Family of 10 by 12 (share 30), and a block of one lot:

```json
{"name": "A", "outline": [[0, 0], [10, 0], [15, 26], [-4, 39]], "not_street": [1, 2, 3]}
```

**Right answer:** a Family with `--upsize`, since README.md and NOTES.md give each lot the largest house that fits it. One fits square to the street, at `[[0.4, 9.5], [10.4, 9.5], [10.4, 21.5], [0.4, 21.5]]`. It's 1.37 from the nearer side and 6.31 from the rear, and `--keep` accepts it with that `footprint`.

**What it did:**
- `--upsize` leaves the Cottage.
- Keeping the lot as a Family with no `footprint` exits 1, with "lot A-1 has no room for its house".
- With Family as the only type, there are 0 homes, and the reason is "no house fits".

On 500 random sites with 8,999 lots, 10 lots kept a smaller house than one that `--keep` then accepted. One was a plain rectangle crossed by a ditch, with 2 to spare in width.

### For the owner to decide
These follow the notes or a convention, and could still hurt.
- **A small tract on a corner turns off the corner rule.** Take a block of 100 by 30 with `not_street` `[1, 2]`, only Cottages, and a `min_corner_frontage` of 20. A-1 is a corner lot of 20. Add a tract for a sign, `[[0, 0], [1, 0], [0, 1]]`, and A-1 is 13.5 wide and unmarked, though it's still on both streets.
- **`--keep a.json --keep b.json` ignores a.json,** with exit 0. Its sold lots are laid out afresh.
- **"caps reached" can be untrue after `--upsize`,** as NOTES.md asks. I got it beside a mix of 0 Cottages with a cap of 1. Keeping the plan and running again did fill the land.
- **Turning a block can cost nearly half its homes,** as README.md warns. With only Cottages and a `min_area` of 200, a block of 200 by 42 gets 38, and 21 when it's turned 17 degrees. The output gives no hint of it.

### Tried, and found right
- 4,000 random sites of 11 shapes, with ditches, caps and tracts. Each was upsized, and then kept in part three times over, without footprints, and with corners nudged by 0.001. Areas added up, caps held, upsizing changed only houses, and kept lots came back exactly.
- 2,350 sites with sloppy tracts. None tripped the stricter check on slivers, and their lots came back exactly.
- A plan that's cut short, doubled, piped back in or swapped with its site, and a full disk. Blocks that are nested or repeated, a tract that fills its block, odd names, and numbers at their limits.
- Time: a block of 20 km took 4 s, a round one of 2,000 points 11 s, and 40 house types 9 s.

The picture parses as XML. I didn't look at it.

## 2027-01-09, at ba595b0

One new bug. I didn't try the two above again. Each input below uses the `rules` and the house sizes of examples/meadow.json, and has no drainage unless it says so.

### 1. A corner lot is printed too narrow and unmarked, and `--keep` then refuses it

With only the Cottage, and an L-shaped block that's turned 82 degrees and written to two decimals. It has no tracts.

```json
{"name": "A", "not_street": [1, 5], "outline":
 [[0, 0], [9.74, 69.32], [-19.97, 73.49], [-28.32, 14.08], [-38.22, 15.47], [-39.61, 5.57]]}
```

**Right answer:** the lot at the street corner `[-38.22, 15.47]` is marked as a corner lot and has at least 12.8 of frontage, by NOTES.md's rule 2. The printed plan can be kept, by rule 9. Square to the axes, as `[[0, 0], [70, 0], [70, 30], [10, 30], [10, 40], [0, 40]]`, the block gets a marked corner lot of 14, and its plan can be kept.

**What it did:**
- It exits 0, and prints A-1 unmarked, with a frontage of 10.000. A-1 runs for 10 along each of the two streets that meet at that corner. One of those stretches is credited to A-2, as a spike that's 10 long and at most 0.0014 wide.
- Giving that plan back unchanged to `--keep`, or just A-1, exits 1 with "lot A-1 has less than the minimum frontage". So a lot that was sold from this plan can't be kept. README.md only warns of this beside a tract.

It's rare: 7 of 8,000 turned L-shaped blocks in round sizes had a plan that was refused, with two decimals or three. So did 3 of the 32,500 mixed sites below, and in one more a kept lot came back with its corner mark changed.

### For the owner to decide
These follow the notes or README.md, and could still hurt.
- **A gap of 0.005 between two blocks counts as a street.** Take two blocks of 100 by 50, one above the other, with only Cottages and no `not_street`. If they touch, the site is refused for the missing `not_street`. If they're 0.005 apart, it gets 32 homes with no warning, and 12 of them only touch that gap.
- **A narrow strip of other land turns off the corner rule, even without a tract.** In the square L above, change both 10s to 10.02. A-1 is then 10 wide and unmarked, and A-2 gets a tail of 10 by 0.02 along the side street. A kept lot that's drawn 0.005 off a side street escapes the rule too.
- **A house type that's never built can turn off a corner.** Take a block with a street corner that's rounded to a radius of 18, and only Cottages. It has a corner lot. Add a type of 4 by 5 with a share and a cap of 0, and it has none.
- **Finely drawn drainage is slow where it's in the houses' way.** On a block of 400 by 100, an oval pond of 300 by 90 took 1.5 s with 200 points, 29 s with 2,000 and 93 s with 4,000, for the same 38 homes. A round pond of 4,000 points on a block of 400 by 60 took 146 s.
- **Shares are rounded to 0.001,** though they may be "in any scale". Shares of 0.0004 and 0.0006 are wanted as 0% and 100%.

### Tried, and found right
- 32,500 random sites, with the rules varied too: setbacks of 0, frontages of 4 to 30, and areas of 0 to 2,000. The blocks were stars, steps, waves, rounded and skewed, drawn either way around, some at survey coordinates. I measured areas, frontage, and distances to streets and ditches in a script of my own. Then I kept each plan whole, and in part with `--upsize`. There was no panic, and no fault but the one above.
- 20,000 turned, stepped blocks. No lot had a hairline for its frontage. Two more plans didn't come back when kept.
- Counts on rectangles against arithmetic, with lots of up to 20,000, and behind roadside strips up to 80 deep.
- Repeated JSON keys, a byte order mark, nulls, points with a height, and control characters in names.
- 1,600 blocks with 24,003 homes took 13 s.
- I looked at the shapes in 26 pictures, including the example's, through a small renderer of my own. It doesn't draw words, so the labels and the legend are still unseen.
