# Reviews

## 2027-01-09, at 2903411

Two bugs. Each input below uses the `rules` of examples/meadow.json, and has no drainage.

### 1. A hairline in front of a park counts as a lot's frontage

With the example's `houses`, and a park that's drawn to the centimeter on a slanted street:

```json
{"name": "A", "outline": [[0, 0], [89.22, 40.54], [72.67, 76.96], [-16.55, 36.42]],
 "not_street": [1, 2, 3],
 "tracts": [{"name": "Park", "outline": [[0, 0], [9.1, 4.14], [1.66, 20.52], [-7.45, 16.39]]}]}
```

**Right answer:** lots that are each at least 10 wide at the street, as SPEC.md requires, or a refusal of the park. Its second corner is 0.005 short of the street. With that corner at `[9.104, 4.137]`, the block gets 7 homes, all lawful.

**What it did:** 8 homes, exit 0 and no warning. A-1 is printed with a frontage of 12.734, but is only 2.74 wide at the street. The other 10 is a spike in front of the park, from 0.005 wide down to nothing. NOTES.md's wording of frontage doesn't rule this out, but nobody could sell that lot as having it.

Of 1,495 accepted rectangular blocks with a corner park, turned at random and written to two decimals, 56 such lots had under 9 of real frontage. The worst was printed as 58.554, and had under 3.

### 2. `--upsize` misses a house that fits, and `--keep` says that it has no room

With a Cottage of 7.5 by 10 (share 70), a Family of 10 by 12 (share 30), and a block of one lot:

```json
{"name": "A", "outline": [[0, 0], [10, 0], [15, 26], [-4, 39]], "not_street": [1, 2, 3]}
```

**Right answer:** a Family with `--upsize`, since README.md and NOTES.md give each lot the largest house that fits it. One fits square to the street, at `[[0.4, 9.5], [10.4, 9.5], [10.4, 21.5], [0.4, 21.5]]`. It's 1.37 from the nearer side and 6.31 from the rear, and `--keep` accepts it with that `footprint`.

**What it did:**
- `--upsize` leaves the Cottage.
- Keeping the lot as a Family with no `footprint` exits 1, with "lot A-1 has no room for its house".
- With Family as the only type, there are 0 homes, and the reason is "no house fits".

On 500 random sites with 8,999 lots, 10 lots kept a smaller house than one that `--keep` then accepted. One was a plain rectangle crossed by a ditch, with 2 to spare in width.

### For the owner to decide
These follow the notes or a convention, and could still hurt.
- **A small tract on a corner turns off the corner rule.** Take a block of 100 by 30 with `not_street` `[1, 2]`, only Cottages, and a `min_corner_frontage` of 20. A-1 is a corner lot of 20. Add a tract for a sign, `[[0, 0], [1, 0], [0, 1]]`, and A-1 is 13.5 wide and unmarked, though it's still on both streets.
- **`--keep a.json --keep b.json` ignores a.json,** with exit 0. Its sold lots are laid out afresh.
- **"caps reached" can be untrue after `--upsize`,** as NOTES.md asks. I got it beside a mix of 0 Cottages with a cap of 1. Keeping the plan and running again did fill the land.
- **Turning a block can cost nearly half its homes,** as README.md warns. With only Cottages and a `min_area` of 200, a block of 200 by 42 gets 38, and 21 when it's turned 17 degrees. The output gives no hint of it.

### Tried, and found right
- 4,000 random sites of 11 shapes, with ditches, caps and tracts. Each was upsized, and then kept in part three times over, without footprints, and with corners nudged by 0.001. Areas added up, caps held, upsizing changed only houses, and kept lots came back exactly.
- 2,350 sites with sloppy tracts. None tripped the stricter check on slivers, and their lots came back exactly.
- A plan that's cut short, doubled, piped back in or swapped with its site, and a full disk. Blocks that are nested or repeated, a tract that fills its block, odd names, and numbers at their limits.
- Time: a block of 20 km took 4 s, a round one of 2,000 points 11 s, and 40 house types 9 s.

The picture parses as XML. I didn't look at it.
