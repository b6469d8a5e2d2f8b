# Notes

## Open questions about the spec
None.

## Rules that must always hold
1. I get back exactly the report that I encoded, for every report within my bounds.
2. The sender learns exactly which packets arrived, and at which tick.
3. Each field takes the fewest bits that can tell the values of its range apart.
4. The runs of a report add up to the packets that it covers, and each packet that arrived has one delta.
5. A report that breaks a rule gives me no bytes, and I'm told a field and a rule that it really broke.
6. No bytes from the network can crash `decode`, `expand` or `expand_near`, make them hold more packets than my `span` allows, which is at most 1,048,576, or give me a report that breaks a rule. The same goes for `decode_all`, except that the span limits each report. In all, it returns no more runs and deltas than the datagram has bits, apart from at most 1,048,576 deltas that take none.
7. Every packet that I hand to `summarize_all` is in exactly one report, and no report encodes to more than my limit.
8. Any one of those reports gives the sender its packets' true sequence numbers, losses and ticks, if each hint is less than half a cycle from the report's full number.
9. Reading my datagrams in order gives back exactly the reports that I handed to `encode_all`.
10. No datagram is longer than my limit.
11. If I follow README.md's advice within the limits that it gives, the sender learns the true sequence numbers and ticks. If it doesn't know the receiver's clock, every arrival is off by the same whole number of cycles.
12. A declaration that README.md allows takes exactly the bits that its range needs. A range is never guessed.
13. If my declaration stops the build, the reason that I'm given is true.

## Other rules
- If a report breaks several rules, the refusal names the first that's found, going through the fields in the order that they're sent. The runs' lengths come before their sum, and the number of deltas before their values.
- The fields are sent in one order, whatever their order in the record.
- Neighboring runs may have the same status even where one run would do, and they're decoded as they were sent.
- A report of no packets is allowed if `span`'s lower bound is 0.
- Only `start_tick` and the deltas are bounded, so an arrival's tick may be past `start_tick`'s range. `expand` refuses deltas that lead to a tick that an Int can't hold, though `encode` and `decode` carry them.
- `decode` refuses spare bytes after a report, and padding that isn't zero, so a report has just one encoding.
- A field's values have to fit an Int, so a `u64` field needs an upper bound of its own, which is at most `it < 1 << 63`. A looser condition is harmless beside a tighter one.
- `summarize_all` checks the limit, then every packet's sequence number, and then each report in order, its full start tick before its span.
- If any packet's full sequence number won't fit an Int, the refusal names `first_sequence`, with the range that would leave room for them all. A full start tick that won't fit is refused as `start_tick`, with an Int's range.
- `expand_near` checks the report's own rules before its full numbers. Only the full ticks have to fit an Int, so it may accept a report whose wrapped ticks `expand` would refuse, or the other way around.
- `summarize_all`'s least limit is the size of one run and one delta after the first three fields, even if `span`'s bounds allow no report of one packet.
- If `span`'s upper bound is 0, `summarize_all` refuses any packets, as a span of 1.
- `encode_all` checks every report's rules before the limit. With no reports, it accepts any limit, even a negative one.
- `decode_all` checks each report and its padding before it counts that report's deltas or reads the next. A refusal doesn't say which report it's about.
