# Notes

## Open questions about the spec
- The spec sets no limit on a bound, but a few bytes can stand for a whole span, and with a huge one they used up all memory. So `span`'s upper bound is now at most 1,048,576, and a wider one, such as a plain `u32`, stops the build. A limit on each call would allow any bound, but would refuse some reports that are within it, against rule 1. Is that the right limit?
- The spec names three bounded fields: sequence span, run length and delta ticks. Those alone don't say which packets a report is about, or what its first delta is measured from. So a report also has `first_sequence` and `start_tick`, and a record has exactly these five fields. Should a developer be able to add others, such as a stream's id?
- A value of a bounded type can't be out of range, so the declared record can never hold an out-of-range report. Such a report is refused where it can exist: as plain numbers, as arrival times, or as bytes.
- The spec allows no spare bits, so nothing detects a flipped bit or a peer with other bounds, and either can give wrong arrivals with no error. Does the transport catch those, or should a report have a checksum?
- The spec allows any declared range, but a run's length has to start at 1, and every value has to fit an Int. That rules out a 64-bit NTP time as `start_tick`. Is either needed?

## Rules that must always hold
1. I get back exactly the report that I encoded, for every report within my bounds.
2. The sender learns exactly which packets arrived, and at which tick.
3. Each field takes the fewest bits that can tell the values of its range apart.
4. The runs of a report add up to the packets that it covers, and each packet that arrived has one delta.
5. A report that breaks a rule gives me no bytes, and I'm told a field and a rule that it really broke.
6. No bytes from the network can crash `decode` or `expand`, make them hold more packets than my `span` allows, which is at most 1,048,576, or give me a report that breaks a rule.

## Other rules
- If a report breaks several rules, the refusal names the first that's found, going through the fields in the order that they're sent. The runs' lengths come before their sum, and the number of deltas before their values.
- The fields are sent in one order, whatever their order in the record.
- Neighboring runs may have the same status even where one run would do, and they're decoded as they were sent.
- A report of no packets is allowed if `span`'s lower bound is 0.
- Only `start_tick` and the deltas are bounded, so an arrival's tick may be past `start_tick`'s range. `expand` refuses deltas that lead to a tick that an Int can't hold, though `encode` and `decode` carry them.
- `decode` refuses spare bytes after a report, and padding that isn't zero, so a report has just one encoding.
- A field's values have to fit an Int, so a `u64` field needs an upper bound of its own, which is at most `it < 1 << 63`. A looser condition is harmless beside a tighter one.
