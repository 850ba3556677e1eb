# Reviews

## 2027-01-09, at 05ebde5
No wrong answer, lost data or panic was found. One kind of cut is far too slow.

### Bug: a long list in `:one_of` or `:none_of` takes minutes
- **Input.** The README's own size: 2 million events of 60 particles, with no parents and zero momenta. An int field "event" holds each particle's event number. The one cut is `:none_of("event", vetoed)`, where `vetoed` is 0, 5, 10 and so on, 400,000 numbers in all. An analysis does this to veto the events that another dataset already has.
- **Right answer.** `removed by each cut: [24000000]; dropped: 400,000 events, with 0 particles left`, in a few seconds. README.md says "A list may be of any length", and names no cost for that. Making a field of flags with a Set, on one core, and cutting on it gives the same report in 1.8 s in all.
- **What it did.** It gave that report after 238 s, on four cores with AVX-512. A list of 40,000 took 23 s, and one of 4,000 took 2.6 s. `:one_of` is as slow: 18 s for a list of 200,000 on 20 million particles.

### For the owner to decide
Both are as README.md and NOTES.md describe, but could cost an analysis particles that it wanted.
- **Retained ancestors can crowd out every particle that the analysis asked for.** Take the README's first event (gluon, Higgs, two Zs, four leptons), a cut for leptons, and two of its recipes together: `retain: [:ancestor_of(:all_of(cuts))]` and `max_particles: 4`. The gluon, the Higgs and the Zs stay, and all four leptons go. The only sign is `over the limit: 4`. This follows from the second open question in NOTES.md.
- **A marked particle goes with an event that's too small.** With the Higgs retained, a cut that all fail and `min_particles: 2`, that event is dropped, Higgs and all. SPEC.md asks both that a marked ancestor stays and that small events are dropped, and doesn't say which wins.

### What was tried
All from a separate project that added the package with `stet add`. The README's example prints what it says, and that project's release passes.
- 60,000 random selections against a new, independent version, with AVX-512 and without. They mixed every condition, retention, and limits from 0 to 2^56. The events had ties, NaNs, infinities, the extreme i32s, shuffled parents, sizes around a block's, 70,000 empty events in a row, and up to 10 million particles in a call. Floats were compared by their bits.
- `compact` on Bool, i16, i128, arrays, tuples, optionals, variants, an empty record, and records of about 200 bytes and 16 KB.
- Each of the seven nesting conditions at 10,000, 10,001 and a million levels, in optimized and development builds. The deepest that's accepted also ran in tasks and in parallel work.
- Times on an event of 4 million particles, in five shapes and four orders, and on 20 million particles in events of 1, 2 and 50. None took a second, apart from the long lists.
- No offsets, extreme offsets and links, and cycles. Each was refused with the right reason.
