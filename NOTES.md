# Notes

## Rules that must always hold
1. Lots, tracts and marked leftover land cover each block, with no gaps and no overlaps. Slivers of rounding are only allowed along a tract or a kept lot.
2. Every lot, kept or new, has at least the minimum frontage without counting a spike, and a corner lot has the corner minimum.
3. No lot is smaller than the minimum area.
4. Every lot holds its whole house, clear of every setback and every drainage strip.
5. There are never more houses of a type than its cap, counting kept ones.
6. The mix that's reported is the mix of the lots that are listed.
7. Every house can be reached from its lot's frontage, through no neck narrower than a quarter of the minimum frontage.
8. A kept lot or a tract keeps its name and its land, to within a rounding of less than 0.003, and a kept lot keeps its house, even with `--upsize`.
9. Keeping any of a printed plan's lots, on the same site, is never refused, and gives them back exactly.
10. `--upsize` moves no lot line, and changes no lot's id, frontage or corner mark.
11. No lot gets a smaller house with `--upsize` than it has without it.
12. No lot is said to lack room for a house that fits it squarely with 0.1 to spare.

## Other rules
- A corner is where two street edges meet at 135 degrees or less, with one degree allowed for rounding. A clipped corner, or a curve that's tighter than the shallowest lot is deep, is one corner, halfway around, unless it turns by more than 200 degrees. A turn of 60 degrees at one point is never part of a curve. The edges between two corners are one street.
- Corners are found without the points that are within 0.015 of a straight line, so extra points and rounding don't hide one. A curve whose radius is near the shallowest lot's depth may be a corner or not, by how its points are spaced.
- Frontage is measured at the street line, in one unbroken stretch of one street. Street that has too little of the lot behind it, as README.md says, breaks the stretch, and has no part in the frontage's direction. The two sides of a break don't add up, and only the longer counts. The way to the house may start from any side of the break that has the lot's minimum frontage. Less than 0.001 of it at the end of a lot line is rounding, and counts.
- Only the corners of a lot's own block make it a corner lot, and the quarter of `min_frontage` that it has to keep from them is rounded up to 0.001. A corner lot's frontage is counted on the street that its house faces.
- A lot line is a rear line if it's within 45 degrees of facing the lot's frontage, and otherwise a side line. The frontage's direction is from its one end to its other. A wedge that comes to a point has only side lines, and so no rear setback.
- A street behind a lot, by the same 45 degrees, has the larger of the front and rear setbacks, even if it's the lot's own street that has looped around. Any other street but the lot's own has the street-side setback.
- A lot's own street has the front setback. Where it has turned more than 45 degrees from the frontage, it has the street-side setback if that's larger.
- A lot whose frontage goes all the way around its block has no direction, so all of its street counts as behind it, and its house may face any way.
- A street's setback holds for every house on the block, even with other land in between.
- A house faces its street to within 45 degrees, and stands as near to it as the search finds room for. It's never turned sideways to fit.
- A neck is a straight line across a lot that parts the whole house from the whole frontage, though it may touch either. It may be exactly a quarter of `min_frontage`, which is the figure for corner lots too, and a lot may be narrower behind its house. Land that only holds a house behind a narrower neck is left over as `no_room`.
- A strip counts toward a lot's area. Lots may cover it, and houses may not.
- A strip that's given as a line has round ends.
- The mix is a goal, and only caps are limits, so land that the wanted type doesn't fit gets another type.
- Of two layouts, the better has more homes within their types' shares of the total, and then more homes. So the mix outranks the count, without limit.
- Kept houses count toward the caps and the mix before any block gets new ones. When caps run out, the blocks that are listed first get the houses. A block only gives up a capped type if that makes the whole site's layout better.
- There's no maximum lot size. Rows grow deeper rather than leave a strip that's shallower than a row, and a leftover piece that holds a wanted house becomes one lot.
- Where lots would take up less than half of a row, as behind a roadside ditch, the row is also tried at up to three times its usual depth.
- A lot's house is chosen before the lot is given spare land. Without `--upsize`, only a type with no share is changed afterward.
- With `--upsize`, each new lot then gets the type with the most width times depth that fits it and is below its cap, whatever the wanted mix. It only changes to a type that's strictly larger and has a share. Of two such types with the same area, the one that's listed first wins.
- A larger house faces the street that the old one did, and is placed like any other. A house that doesn't change doesn't move.
- Where more lots could change to a type than its cap allows, those that are listed first do. A house that one lot gives up no longer counts toward its cap, so any other lot may have it.
- Leftover land that's smaller than two of the smallest lots joins a neighboring new lot, if they share a sixth of its boundary and the lot stays lawful. Kept lots and tracts never gain land.
- A leftover's reason is `no_street` if it touches none. It's `caps_reached` if a type at its cap fits it as one lot, or if the search, run on that piece with the caps lifted, would put such a type on any part of it. Otherwise it's `no_room`. The piece is listed whole, with one reason. That tells why it was left when the site was laid out, so `--upsize` doesn't change it.
- Each block lists its kept lots first, in the file's order. New lots are named by block and number, as in A-1, a street at a time, with the lowest numbers whose ids no kept lot on the site has. Areas and frontages are printed rounded down.
- A tract has no house and no minimums, and isn't a street. It has to share more than 0.006 of its block's outline, which needn't be a street. One that's less than 0.003 wide along that outline, for 0.1 or more, is refused as touching itself.
- The land around tracts and kept lots is laid out piece by piece, with the streets and corners of the whole block. Where they break up a street, each stretch gets its own row. A piece is first parted at each waist that's narrower than `min_frontage` and has land for a lot on both sides.
- A corner of a tract or a kept lot that misses the block's outline, a tract or a kept lot by less than 0.003 is taken as rounding, and may move that far to meet it. Tracts move in the site's order, and never for a lot. A lot's line that runs along the outline for 0.1 or more moves onto it, unless the lot is lawful as it's drawn, with its `footprint`, and has just the `frontage` that it gives, as a printed lot does. Otherwise a lot stays as it's drawn if it's lawful with its `footprint`, or if moving would break a rule. The hairline that this leaves beside a neighbor is neither land nor a fault. A tract's stretch of the outline is never a lot's, however thin the tract is there.
- A spike of a tract or a kept lot that's less than 0.004 wide is rounding too, and doesn't count as an overlap.
- A repeated point in an outline, such as one that closes it, is dropped.
- A kept lot with a `footprint` is on the street that its house faces. One without is on the longest street that its house fits. Its `frontage` is never trusted. Besides showing that a lot is as it was printed, it only settles a tie between two parallel streets that put its house in the very same place.
- A repeated lot id or tract name, an unknown block or house type, an outline that touches itself or leaves its block, an overlap, a tract without access, a kept lot that breaks a rule or has no room for its house, and more kept houses than a cap are all reported in one run. Each faulty lot, tract or house type gets one line, so an overlap gets two. Of the rules for lots, only the first that a lot breaks is named.
- A site is refused if it has an unknown field, a repeated name, an outline that touches itself, blocks that overlap, or a street edge that another block runs along. Across a gap of less than 0.1, that means within 5 degrees of parallel, for more than 0.006, so a block may still point a corner at a street. An overlap of less than 0.003 is taken as rounding, and a wedge that's twice as wide may be.
- Coordinates go up to 100,000,000 either way, and so does `min_area` from 0. Footprints and frontages are 1 to 10,000, and setbacks, strip widths and shares are 0 to 10,000. These ranges keep the arithmetic exact.
