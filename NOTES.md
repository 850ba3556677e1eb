# Notes

## Open questions
None.

## Rules that must always hold
1. Every link points to the particle's nearest surviving ancestor in the same event, or says that there is none.
2. An ancestor marked for retention stays, even when it fails a cut or its event is over the limit. Any other particle stays only if it passes every cut.
3. An event is dropped exactly when it's left too small, after the cuts and the limit.
4. A surviving particle keeps its own value in every field, and particles and events keep their order.
5. Every particle is accounted for once: it survived, one cut removed it, the limit removed it, or it went with a dropped event.
6. The output equals that of a plain particle-by-particle version, on any number of cores.
7. Whether a particle passes a condition depends only on the fields and links of its own event as handed in: never on what the cuts remove, the order of the cuts, the order of the particles, or another event.
8. The time for a family condition grows about in step with the number of particles, however long the chains, however many products a particle has, and in whatever order they come. Nesting family conditions adds their costs.
9. If the cuts leave an event with more than N particles, the limit removes the softest unmarked ones, until N are left or all that are left are marked.
10. The limit removes nothing from an event that the cuts leave with N particles or fewer, and never takes an event below N.
11. A selection without a limit doesn't pay for the limit in time.
12. Any selection is either answered or refused with a reason, in a library as in a program, and the number of events never decides which.
13. The time for `one_of` or `none_of` grows about in step with the particles plus the list's length, for any values in any order, and wherever the condition is. A short list doesn't pay for that.

## Other rules
- A particle has at most one parent, and is neither its own ancestor nor its own descendant.
- A marked particle needs no surviving descendant.
- A marked particle takes one of the limit's N places (`max_particles`), counts toward its event's size, and goes with an event that's too small.
- A particle that fails several cuts is counted by the first, in the analysis's order.
- Softer means a smaller `pt`, by the 32-bit value that a cut sees. A NaN is softer than any number. Of two equal values, or two NaNs, the later particle is the softer.
- The limit's count includes the particles that it removed from events that were then dropped. The report's text ends with that count, unless it's 0.
- An N below the least size isn't refused.
- Conditions nest 10,000 deep at most, in every build. Each that holds another is one level, so "first copy" and "last copy" aren't.
- A relative counts even if a cut or the limit removes it. Thinning a result again goes by that result's links.
- A family condition passes or marks only the particle that it's asked about, and not the relative that made it pass.
- Copies have exactly equal values, so 13 and -13 differ.
- A NaN fails every limit, and so passes "not" of one.
- Momenta are 32-bit floats.
- The beam runs along z. `pt` is `sqrt(px² + py²)`, worked out in 64 bits and then rounded to 32, so the momenta may be in any unit.
- `abs_eta` is compared as `pz² / pt²` against the square of the limit's sinh, in 64 bits, so a particle within rounding error of the limit may fall on either side.
- A particle along the beam has infinite `abs_eta`. One at rest has none, and fails any limit on it.
- An empty `all_of` passes every particle, and an empty `any_of` passes none.
