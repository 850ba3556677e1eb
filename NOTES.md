# Notes

## Open questions
- Does a marked particle stay if none of its descendants does? The spec says that it "stays even when it fails a cut", with no exception, so it does, even if it never had a descendant.
- Does a marked particle save an event that's too small? It doesn't. It counts toward the event's size, and if that's still too small, the whole event goes, with the marked particle in it.
- Which cut removed a particle that fails several? The first in the analysis's order, as in a cut-flow table, so that the counts add up.
- How precise are the momenta? They're 32-bit floats, as in the usual columnar formats.
- How deeply may conditions be nested? The spec doesn't say, and each level takes stack and memory, so `thin` refuses more than 10,000 levels. With no limit, they would have to be evaluated without recursion.

## Rules that must always hold
1. Every link points to the particle's nearest surviving ancestor in the same event, or says that there is none.
2. An ancestor marked for retention stays, even when it fails a cut. Any other particle stays only if it passes every cut.
3. An event is dropped exactly when it's left too small.
4. A surviving particle keeps its own value in every field, and particles and events keep their order.
5. Every particle is accounted for once: it survived, one cut removed it, or it went with a dropped event.
6. The output equals that of a plain particle-by-particle version, on any number of cores.

## Other rules
- A particle has at most one parent.
- The beam runs along z. `pt` is `sqrt(px² + py²)`, worked out in 64 bits and then rounded to 32, so the momenta may be in any unit.
- `abs_eta` is compared as `pz² / pt²` against the square of the limit's sinh, in 64 bits, so a particle within rounding error of the limit may fall on either side.
- A particle along the beam has infinite `abs_eta`. One at rest has none, and fails any limit on it.
- An empty `all_of` passes every particle, and an empty `any_of` passes none.
