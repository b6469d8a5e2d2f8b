# Reviews

## 2027-01-07
### What was tried
- In a new project, about 100 declarations: each way to write a range, bounds at an Int's ends, layered, distinct and private types, and a record's `where`. No bound was misread.
- 200 reports under 40 drawn declarations, with widths from 0 to 64 bits, in an optimized build. Their bytes matched an encoder written from README.md, and all read back.
- README.md's lemma and a user's release for 12 records, and a release under each `must` line about proofs, panics and ending.
- The largest reports. A million packets took about 0.1 s and at most 75 MB, and time grew in step with size.
- Every cut and every flipped bit of README.md's report, and a minute of `stet test --for`.

No wrong answer, and no panic in the package, was found.

### Bugs
Both are now fixed.
1. **A field of 63 bits can't be declared in README.md's style.** `start_tick` as `Int where 0 <= it < 1 << 63`, or `u64 where it < 1 << 63`, should take 63 bits, since it's a range and an Int holds all of its values. The build stopped with "Write only ranges".
2. **A declaration is refused for a reason that isn't true,** so the developer can't tell what to change. `u64 where it < 1 << 64` and `Int where 0 <= it <= Int.max_value()` are ranges, but got "Write only ranges". A record's `where span <= 10 and start_tick <= 7` only bounds its numbers, but got "can only bound its numbers". Each should be told what's really in the way.

### Settled by the owner
Each of these is deliberate, and was seen by trying it. The owner has since decided that they all stay, and that catching damage and telling streams apart are the transport's jobs.
- **Damage and mismatched bounds can give wrong arrivals, with no error.** Of the 104 single flipped bits in README.md's report, 64 decode. If the sender's deltas are -32 to 223 where the receiver's are -16 to 239, the ticks 5,000, 5,020 and 5,080 are read as 4,984, 4,988 and 5,032. A checksum over the bounds and the bytes would catch both, but would cost bits that the spec doesn't allow.
- **Some ranges can't be declared:** a span above 1,048,576, a run's length that doesn't start at 1, and anything past an Int, such as a 64-bit NTP time. The spec sets no such limits. All stop the build.
- **A bound can't call a function,** even `Int.max_value()`, since `type_parts` gives no range for it.
- **An out-of-range number that's put straight into the record panics,** as in `report.span = 1_300`. Only `summarize`, `from_draft` and `decode` refuse it by field and rule.
- **A report that `encode` and `decode` accept can still be refused by `expand`,** if its deltas add up past an Int. That takes very wide bounds, or a `start_tick` near an Int's limit.

## 2027-01-07, after the calls for any arrivals and for datagrams
### What was tried
- 2.4 million calls in a user's optimized build, against a model written from README.md, under about 260 drawn declarations with widths from 0 to 64 bits. They included limits at each edge, numbers at an Int's ends, tied hints, and datagrams that were cut, flipped, extended or random. Every answer and every message matched.
- 57 more ways to declare a record. Each was read correctly or stopped the build.
- One and two million packets through all four calls, for three records, five patterns of arrival and three limits. All read back, in at most 1.3 s, and time grew in step with size. Deltas of no bits were tried on each side of 1,048,576 arrivals.
- README.md's advice for a sender that doesn't know the receiver's clock, with lost and reordered datagrams, and silences of over two cycles. All 2.4 million packets that were reported came out right.
- README.md's example and lemma in a user's release, and their proof under each `must` line about proofs and panics. The lemma rightly failed once a mistake was put into the copying of its record's `u32`.

### Bugs
None was found.

### For the owner to decide
Each of these follows from what README.md said, and was seen by trying it. They use README.md's bounds unless they say otherwise. The owner has since decided that all four stay, as do the two answers that NOTES.md asked about. README.md now gives the hints' limit, and warns of padding.
- **The suggested hints can be too far off, even if feedback comes at once.** They're measured from a report's start, but README.md suggests the last packet sent and the receiver's clock. Hand packets 0 to 39,999 to `summarize_all`, and give the hint 39,999: 8 of the 40 reports are wrong by 65,536, with no error. One report can do it too. If `start_tick` is a `u16`, 200 packets that arrive from tick 0 to 39,800 are read as starting at 65,536. Should the advice warn of that, or should a report end before half a cycle?
- **Zeros after a datagram can read as losses.** Eight zero bytes are a valid report that packet 0 was lost. The ticket's 20-byte datagram with 1,176 zeros after it gives 149 reports, with no error. That would catch a transport that pads its datagrams, or a sender that passes its whole buffer. README.md doesn't mention padding.
- **A datagram that's cut between two reports loses the rest, with no error.** The first 10 bytes of that datagram read as one report. Catching damage was settled as the transport's job, before reports shared a datagram.
- **The span limits each report, and not a datagram.** If a span and a run may be 1,048,576, a peer's 1,199 bytes stand for 114 million lost packets. Expanding them one report at a time took 0.1 s, before the sender did anything with them.

## 2027-01-07, other targets, long runs and more declarations
### What was tried
This looked where the last review didn't, and didn't check "What's proved" again.
- About 130 more declarations: bounds from typed, imported and computed constants, each operator, a field's own `where`, generic and private types, and refined records, runs and lists. No bound was misread. Those that should have been read and weren't are below.
- One program as a development build, an optimized one and JavaScript, for 26 records with widths from 0 to 64 bits and numbers around 2^31, 2^53 and an Int's ends. Its 8,559 datagrams were read whole, flipped and cut, and all three printed the same.
- A user's library around the four newer calls, built as JavaScript and as Wasm, and called from node. Both gave the ticket's 20-byte datagram. Up to 400,000 packets read back, and time grew in step with size.
- 3.2 million rounds of sending, reading and refusing, in one loop, in 16 tasks and on several threads. Every round read back, and memory stayed under 15 MB.
- The longest encoding, 16 MB with a run and a 64-bit delta for each of 1,048,576 packets. Reading and expanding it took 68 MB, which is within README.md's figure.
- README.md's lemma under `must not panic` and `must terminate`, for records of `u64`s, of fields with no bits and of distinct 64-bit numbers. Also a user's generated tests, a report kept as JSON, and the package's own release.

No wrong answer, and no panic in the package, was found.

### Bugs
Both are now fixed: the first's bounds get advice that mends them, and the second's types are read. Both stopped the build, so neither could give wrong arrivals. To try one, put a line below in place of that type's in README.md's example. Stet accepts each type by itself, with the range that it has in README.md.
1. **Some bounds that use only constants and arithmetic are refused.** README.md says "A bound can use numbers, constants and arithmetic, but can't call a function", so these should take 8, 10 and 24 bits:
   - `type DeltaTicks = Int where -16 <= it < max_delta`, with `const max_delta = 60ms / 250us`. With `60_000 / 250`, it works.
   - `type Span = Int where 1 <= it <= video.max_span`, with `data Profile { max_span: Int }` and `const video = Profile { max_span: 1_000 }`.
   - `type Tick = Bits<24>`, with `type Bits<n> = Int where 0 <= it < 1 << n`.

   Each gets "can't be read as a range. Compare one number with its bounds by `<` or `<=`, work those out without calling a function, and put commas between ranges." They already do all of that, so the developer can't tell what to change. The owner has only settled that a bound can't call a function.
2. **Two of Stet's integer types are refused, even with bounds that fit an Int.** README.md asks only for "an integer type with both bounds", so these should take 24 bits:
   - `type Tick = WideInt where 0 <= it < 1 << 24` gets "`start_tick` has the rule `true`, which can't be read as a range". The developer wrote no such rule. `WideInt` is the Int that Stet offers for numbers that go to JavaScript.
   - `type Tick = i128 where 0 <= it < 1 << 24` gets "A report's fields are bounded integers, a List of Run, and a List of bounded integers", though it is one.

### For the owner to decide
The owner has since decided that this stays as it is.
- **A user's library can't pass the package's types to Python, Rust or Go.** An `export fn` that takes `Arrivals`, or returns a report, stops the build with `not-exportable`. So does one for Python that only passes on `summarize_all`'s and `encode_all`'s failures. The same functions build for C, JavaScript and Wasm. README.md only promises a Stet package. Should transports in those languages be able to use its types?
