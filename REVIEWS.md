# Reviews

## 2027-01-09, second review, at ff13722
No wrong answer or lost data was found. One kind of accepted selection aborts, if the importer is built as a library.

### Bug: conditions nested 4,722 to 10,000 deep abort an importer that Python or C calls
- **Input.** A project adds the package, and has an `export fn` that thins some events. It's built with `stet release --lib python` or `stet build --lib c`, and no other options. There are 20,000 events of 60 particles, with no parents and zero momenta, and an int field "event" holds each particle's event number. The one cut is built in a loop, as it might be for a list of runs, and is 4,999 levels deep:
  ```stet
  var wanted = Condition.one_of("event", [0])
  for i in 1..5000 { wanted = :any_of([wanted, :one_of("event", [i32(i)])]) }
  thinned = thinner.thin(events, Selection { cuts: [wanted] })
  ```
- **Right answer.** `removed by each cut: [900000]; dropped: 15,000 events, with 0 particles left`, which the same library gives for one flat `:any_of`. README.md and NOTES.md allow 10,000 levels, and promise an `InvalidSelection` beyond that. README.md says that the stack is only tested for that depth, but not that it depends on how the importer is built.
- **What it did.** The call stopped, and the `catch` around `thin` never ran. Python raised `TooDeepStop: Depth at deps/physics.thinner/conditions.stet:77`. A C program that called the function directly printed the same place and was aborted, with exit code 134.
- **When.** On every run, on one core or four, and likewise for `:all_of`, `:not` and `:descends_from`. 4,721 levels work, and 10,001 are properly refused. The same cut works on 477 such events and aborts on 478, so a trial on a small sample passes. Building the library with `--stack 67108864` gives the right report. It's a narrow case, since few analyses nest so deeply.

### Still open from the first review
The long lists are unchanged, and many separate conditions are slow too. Retaining 10,000 `:all_of`s of a `:one_of` and a limit took 19 s on 120 million particles, and 1,000 took 1.9 s. That's how a list of (run, event) pairs would be written, so making `:one_of` quick wouldn't mend it.

### What was tried
All from separate projects that added the package, and in places that the first review doesn't list.
- The largest inputs, built from a known answer: one event of 2^31 - 1 particles, and 4.5 billion particles in one call, with a cut on energy. Links, values, counts and `compact` were right, in 6 s and 3 s. An event of 2^31 was refused.
- `pt` and `abs_eta` against Python's `hypot` and `asinh`, on 3,000 particles with zeros, subnormals, infinities, NaNs and random bits. There were 21 limits on each side, including negative ones, -0 and those where sinh overflows. None differed.
- 300 random selections with family conditions, retention and a limit gave one checksum on 1, 2, 3, 7 and 64 threads, without AVX-512, and in development, `--min` and release builds. `compact` was right on nine types, including Char, Duration, a ranged Int and a 3-byte record.
- Six Python threads calling at once, thousands of times. The answers were the same, and memory leveled off.
- Times on 120 million particles in events of 2 to 6,000, with every `pt` tied or every particle marked, and with 1,000 cuts. None took 3 s. On a shuffled chain of 30 million, `Events` took up to 5 s and `thin` 2 s.
- Seven ways for an importer to make or change an `Events` without its check. None compiled.
- The three demos run, and the benchmark is within the README's times and peak memory.

Not tried: the JavaScript and Wasm builds compile, but weren't run. This toolchain couldn't build for ARM.

## 2027-01-09, at 05ebde5
No wrong answer, lost data or panic was found. One kind of cut is far too slow.

### Bug: a long list in `:one_of` or `:none_of` takes minutes
- **Input.** The README's own size: 2 million events of 60 particles, with no parents and zero momenta. An int field "event" holds each particle's event number. The one cut is `:none_of("event", vetoed)`, where `vetoed` is 0, 5, 10 and so on, 400,000 numbers in all. An analysis does this to veto the events that another dataset already has.
- **Right answer.** `removed by each cut: [24000000]; dropped: 400,000 events, with 0 particles left`, in a few seconds. README.md says "A list may be of any length", and names no cost for that. Making a field of flags with a Set, on one core, and cutting on it gives the same report in 1.8 s in all.
- **What it did.** It gave that report after 238 s, on four cores with AVX-512. A list of 40,000 took 23 s, and one of 4,000 took 2.6 s. `:one_of` is as slow: 18 s for a list of 200,000 on 20 million particles.

### For the owner to decide
Both are as README.md and NOTES.md describe, but could cost an analysis particles that it wanted.
- **Retained ancestors can crowd out every particle that the analysis asked for.** Take the README's first event (gluon, Higgs, two Zs, four leptons), a cut for leptons, and two of its recipes together: `retain: [:ancestor_of(:all_of(cuts))]` and `max_particles: 4`. The gluon, the Higgs and the Zs stay, and all four leptons go. The only sign is `over the limit: 4`. This follows from the second open question in NOTES.md.
- **A marked particle goes with an event that's too small.** With the Higgs retained, a cut that all fail and `min_particles: 2`, that event is dropped, Higgs and all. SPEC.md asks both that a marked ancestor stays and that small events are dropped, and doesn't say which wins.

### What was tried
All from a separate project that added the package with `stet add`. The README's example prints what it says, and that project's release passes.
- 60,000 random selections against a new, independent version, with AVX-512 and without. They mixed every condition, retention, and limits from 0 to 2^56. The events had ties, NaNs, infinities, the extreme i32s, shuffled parents, sizes around a block's, 70,000 empty events in a row, and up to 10 million particles in a call. Floats were compared by their bits.
- `compact` on Bool, i16, i128, arrays, tuples, optionals, variants, an empty record, and records of about 200 bytes and 16 KB.
- Each of the seven nesting conditions at 10,000, 10,001 and a million levels, in optimized and development builds. The deepest that's accepted also ran in tasks and in parallel work.
- Times on an event of 4 million particles, in five shapes and four orders, and on 20 million particles in events of 1, 2 and 50. None took a second, apart from the long lists.
- No offsets, extreme offsets and links, and cycles. Each was refused with the right reason.
