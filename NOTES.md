# Notes

## Open questions
SPEC.md is a short brief. These are the readings that most change the answer.
- **Does a drainage strip count toward a lot's area?** Taken as yes. A strip is an easement: lots may cover it, and houses may not.
- **Is the mix a limit or a goal?** Taken as a goal. Only caps are limits, so land that the wanted type doesn't fit gets another type.
- **Where is frontage measured?** Along the street line, in one unbroken stretch of one street. Some codes measure at the setback line, which allows narrower lots on a cul-de-sac.

## Rules that must always hold
1. Lots and marked leftover land cover each block, with no gaps and no overlaps.
2. Every lot touches a street for at least the minimum frontage, and a corner lot for the corner minimum.
3. No lot is smaller than the minimum area.
4. Every lot holds its whole house, clear of every setback and every drainage strip.
5. There are never more houses of a type than its cap.
6. The mix that's reported is the mix of the lots that are listed.
