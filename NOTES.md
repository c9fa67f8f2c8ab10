# Notes

## Rules that must always hold
1. Lots, tracts and marked leftover land cover each block, with no gaps and no overlaps. Slivers of rounding are only allowed along a tract or a kept lot.
2. Every lot, kept or new, has at least the minimum frontage without counting a spike, and a corner lot has the corner minimum.
3. No lot is smaller than the minimum area.
4. Every lot holds its whole house, clear of every setback and every drainage strip.
5. There are never more houses of a type than its cap, counting kept ones.
6. The mix that's reported is the mix of the lots that are listed.
7. Every house can be reached from its lot's frontage, through no neck narrower than a quarter of the minimum frontage.
8. A kept lot or a tract keeps its name and its land, to within a rounding of less than 0.003, and a kept lot keeps its house, even with `--upsize`.
9. Keeping any of a printed plan's lots, on the same site, is never refused, and gives them back exactly.
10. `--upsize` moves no lot line, and changes no lot's id, frontage or corner mark.
11. No lot gets a smaller house with `--upsize` than it has without it.
12. No lot is said to lack room for a house that fits it squarely with 0.1 to spare.

## Other rules
These are the ones that SPEC.md and README.md don't give.

### Corners and frontage
- A corner is where two street edges meet at 135 degrees or less, with one degree allowed for rounding. A clipped corner, or a curve that's tighter than the shallowest lot is deep, is one corner, halfway around, unless it turns by more than 200 degrees. A turn of 60 degrees at one point is never part of a curve. The edges between two corners are one street.
- Corners are found without the points that are within 0.015 of a straight line, so extra points and rounding don't hide one. A curve whose radius is near the shallowest lot's depth may be a corner or not, by how its points are spaced.
- Only the corners of a lot's own block make it a corner lot, and the distance that it has to keep from them is rounded up to 0.001.
- Frontage is measured at the street line, on the street that the house faces. Less than 0.001 of shallow land at the end of a lot line is rounding, and doesn't shorten it.
- A frontage's direction is from its one end to its other, without the street that doesn't count. One that goes all the way around its block has no direction, so all of its street counts as behind it, and its house may face any way.

### Where a house stands
- A house faces its street to within 45 degrees, and stands as near to it as the search finds room for. It's never turned sideways to fit.
- A lot line is a rear line if it's within 45 degrees of facing the lot's frontage, and otherwise a side line. A wedge that comes to a point has only side lines, and so no rear setback.
- A street behind a lot, by the same 45 degrees, has the larger of the front and rear setbacks, even if it's the lot's own street that has looped around. Elsewhere the lot's own street has the front setback, or the street-side setback if that's larger and the street has turned more than 45 degrees from the frontage. Any other street has the street-side setback. Each holds for every house on the block, even with other land in between.
- A neck is a straight line across a lot that parts the whole house from the whole frontage, though it may touch either. It may be exactly a quarter of `min_frontage`, which is the figure for corner lots too, and a lot may be narrower behind its house. Where shallow land breaks a stretch of street, the way to the house may start from any side that has the lot's minimum frontage.
- Lots may cover a strip, and it counts toward their area. One that's given as a line has round ends.

### The layout
- The mix is a goal, and only caps are limits, so land that the wanted type doesn't fit gets another type. Of two layouts, the better has more homes within their types' shares of the total, and then more homes.
- Kept houses are counted before any block gets new ones. When caps run out, the blocks that are listed first get the houses. A block only gives up a capped type if that makes the whole site's layout better.
- There's no maximum lot size. Rows grow deeper rather than leave a strip that's shallower than a row. Where lots would take up less than half of a row, as behind a roadside ditch, it's also tried at up to three times its usual depth.
- A leftover piece that holds a wanted house becomes one lot. One that's smaller than two of the smallest lots joins a neighboring new lot, if they share a sixth of its boundary and the lot stays lawful. Kept lots and tracts never gain land.
- Without `--upsize`, only a house of a type with no share is changed when its lot gains land. With it, a house that one lot gives up no longer counts toward its cap, so any other lot may have it.
- The pieces that tracts and kept lots leave have the streets and corners of the whole block. Where that land breaks up a street, each stretch gets its own row. A piece is first parted at each waist that's narrower than `min_frontage` and has land for a lot on both sides.

### What's printed
- Kept lots are listed in the file's order. New lots are named by block and number, as in A-1, a street at a time, with the lowest numbers whose ids no kept lot on the site has. Areas and frontages are rounded down.
- A leftover piece is listed whole, with one reason. That's `no_street` if it touches none. It's `caps_reached` if a type at its cap fits it as one lot, or if the search, run on that piece with the caps lifted, would put such a type on any part of it. Otherwise it's `no_room`, as for land that only holds a house behind a narrow neck.

### Tracts and kept lots
- A tract has no house and no minimums. It has to share more than 0.006 of its block's outline, which needn't be a street. One that's less than 0.003 wide along that outline, for 0.1 or more, is refused as touching itself. Its part of the outline is never a lot's, however thin the tract is there.
- Tracts move to meet the outline and each other in the site's order, and never for a lot.
- A kept lot gets the first of these outlines that works. A hairline that this leaves beside a neighbor is neither land nor a fault.
  1. It stays as it's drawn if it's lawful there with its `footprint`. If a line of it runs just off the block's outline for 0.1 or more, it also has to have just the `frontage` that it gives, as a printed lot does.
  2. It moves to meet the outline and its neighbors, unless that would break a rule or make an overlap.
  3. It stays as it's drawn, except that it moves onto the outline if it runs just off it for 0.1 or more.
- A spike of a tract or a kept lot that's less than 0.004 wide is rounding, and doesn't count as an overlap.
- A kept lot with a `footprint` is on the street that its house faces. One without is on the longest street that its house fits. If two parallel streets put its house in the very same place, its `frontage` settles the tie.
- The faults are a repeated lot id or tract name, an unknown block or house type, an outline that touches itself or leaves its block, an overlap, a tract without access, a kept lot that breaks a rule or has no room for its house, and more kept houses than a cap. An overlap is on the lines of both, and a broken cap on a line for the house type. Of the rules for lots, only the first that a lot breaks is named.

### The site file
- A site is refused if it has an unknown field, a repeated name, an outline that touches itself, or blocks that overlap. An overlap of less than 0.003 is taken as rounding, and a wedge that's twice as wide may be.
- A block runs along another's street edge, across a gap, if it's within 5 degrees of parallel for more than 0.006. So it may still point a corner at a street.
- A repeated point in any outline, such as one that closes it, is dropped.
- Coordinates go up to 100,000,000 either way, and so does `min_area` from 0. Footprints and frontages are 1 to 10,000, and setbacks, strip widths and shares are 0 to 10,000. These ranges keep the arithmetic exact.
