# Notes

## Open questions
None.

## Rules that must always hold
1. Every link points to the particle's nearest surviving ancestor in the same event, or says that there is none.
2. A particle that's marked for retention is removed by neither a cut nor `max_particles`. Any other particle stays only if it passes every cut.
3. `max_particles` removes an event's softest unmarked particles, only while the event has more than that many after the cuts, and until it has that many or all that are left are marked.
4. An event is dropped exactly when the cuts and `max_particles` leave it too small.
5. A surviving particle keeps its own value in every field, and particles and events keep their order.
6. Every particle is accounted for once: it survived, one cut removed it, `max_particles` removed it, or it went with a dropped event.
7. The output equals that of a plain particle-by-particle version, on any number of cores.
8. Whether a particle passes a condition depends only on the fields and links of its own event as handed in: never on what the cuts remove, the order of the cuts, the order of the particles, or another event.
9. Any selection is either answered or refused with a reason, in a library as in a program, and the number of events never decides which.
10. The time for a family condition grows about in step with the number of particles, however long the chains, however many products a particle has, and in whatever order they come. Nesting family conditions adds their costs.
11. The time for `one_of` or `none_of` grows about in step with the particles plus the list's length, for any values in any order, and wherever the condition is.

## Other rules
- A marked particle needs no surviving descendant.
- The beam runs along z. `pt` is `sqrt(px² + py²)`, worked out in 64 bits from the 32-bit momenta and then rounded to 32, so the momenta may be in any unit.
- `abs_eta` is compared as `pz² / pt²` against the square of the threshold's sinh, in 64 bits, so a particle within rounding error of the threshold may fall on either side.
- A particle along the beam has infinite `abs_eta`. One at rest has none, and fails any threshold on it.
- An empty `all_of` passes every particle, and an empty `any_of` passes none.
