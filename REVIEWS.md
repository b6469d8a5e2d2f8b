# Reviews

## 2027-01-07
### What was tried
- In a new project, about 100 declarations: each way to write a range, bounds at an Int's ends, layered, distinct and private types, and a record's `where`. No bound was misread.
- 200 reports under 40 drawn declarations, with widths from 0 to 64 bits, in an optimized build. Their bytes matched an encoder written from README.md, and all read back.
- README.md's lemma and a user's release for 12 records, and a release under each `must` line about proofs, panics and ending.
- The largest reports. A million packets took about 0.1 s and at most 75 MB, and time grew in step with size.
- Every cut and every flipped bit of README.md's report, and a minute of `stet test --for`.

No wrong answer, and no panic in the package, was found.

### Bugs
Both are now fixed.
1. **A field of 63 bits can't be declared in README.md's style.** `start_tick` as `Int where 0 <= it < 1 << 63`, or `u64 where it < 1 << 63`, should take 63 bits, since it's a range and an Int holds all of its values. The build stopped with "Write only ranges".
2. **A declaration is refused for a reason that isn't true,** so the developer can't tell what to change. `u64 where it < 1 << 64` and `Int where 0 <= it <= Int.max_value()` are ranges, but got "Write only ranges". A record's `where span <= 10 and start_tick <= 7` only bounds its numbers, but got "can only bound its numbers". Each should be told what's really in the way.

### Settled by the owner
Each of these is deliberate, and was seen by trying it. The owner has since decided that they all stay, and that catching damage and telling streams apart are the transport's jobs.
- **Damage and mismatched bounds can give wrong arrivals, with no error.** Of the 104 single flipped bits in README.md's report, 64 decode. If the sender's deltas are -32 to 223 where the receiver's are -16 to 239, the ticks 5,000, 5,020 and 5,080 are read as 4,984, 4,988 and 5,032. A checksum over the bounds and the bytes would catch both, but would cost bits that the spec doesn't allow.
- **Some ranges can't be declared:** a span above 1,048,576, a run's length that doesn't start at 1, and anything past an Int, such as a 64-bit NTP time. The spec sets no such limits. All stop the build.
- **A bound can't call a function,** even `Int.max_value()`, since `type_parts` gives no range for it.
- **An out-of-range number that's put straight into the record panics,** as in `report.span = 1_300`. Only `summarize`, `from_draft` and `decode` refuse it by field and rule.
- **A report that `encode` and `decode` accept can still be refused by `expand`,** if its deltas add up past an Int. That takes very wide bounds, or a `start_tick` near an Int's limit.
