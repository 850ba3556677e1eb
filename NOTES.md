# Notes

## Open questions
None.

## Rules that must always hold
1. Every link points to the particle's nearest surviving ancestor in the same event, or says that there is none.
2. An ancestor marked for retention stays, even when it fails a cut. Any other particle stays only if it passes every cut.
3. An event is dropped exactly when it's left too small.
4. A surviving particle keeps its own value in every field, and particles and events keep their order.
5. Every particle is accounted for once: it survived, one cut removed it, or it went with a dropped event.
6. The output equals that of a plain particle-by-particle version, on any number of cores.
7. Whether a particle passes a condition depends only on the fields and links of its own event as handed in: never on what the cuts remove, the order of the cuts, the order of the particles, or another event.
8. The time for a family condition grows about in step with the number of particles, however long the chains, however many products a particle has, and in whatever order they come. Nesting family conditions adds their costs.

## Other rules
- A particle has at most one parent, and is neither its own ancestor nor its own descendant.
- A marked particle needs no surviving descendant.
- A marked particle counts toward its event's size, and goes with an event that's too small.
- A particle that fails several cuts is counted by the first, in the analysis's order.
- Conditions nest 10,000 deep at most. Each that holds another is one level, so "first copy" and "last copy" aren't.
- A relative counts even if a cut removes it. Thinning a result again goes by that result's links.
- A family condition passes or marks only the particle that it's asked about, and not the relative that made it pass.
- Copies have exactly equal values, so 13 and -13 differ.
- A NaN fails every limit, and so passes "not" of one.
- Momenta are 32-bit floats.
- The beam runs along z. `pt` is `sqrt(px² + py²)`, worked out in 64 bits and then rounded to 32, so the momenta may be in any unit.
- `abs_eta` is compared as `pz² / pt²` against the square of the limit's sinh, in 64 bits, so a particle within rounding error of the limit may fall on either side.
- A particle along the beam has infinite `abs_eta`. One at rest has none, and fails any limit on it.
- An empty `all_of` passes every particle, and an empty `any_of` passes none.
