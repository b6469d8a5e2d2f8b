# Notes

## Open questions about the spec
None.

## Rules that must always hold
1. I get back exactly the reports that I sent, for every report within my bounds, whether I decode one report's bytes or read my datagrams in order.
2. The sender learns exactly which packets arrived, and at which tick. Every packet that I hand to `summarize_all` is in exactly one report.
3. Any one of those reports gives the true sequence numbers and ticks, if each hint is less than half a cycle from the report's full number. README.md's advice keeps them so, within the limits that it gives. If the sender doesn't know the receiver's clock, every arrival is off by the same whole number of cycles.
4. In every declaration that README.md allows, each field takes the fewest bits that can tell the values of its range apart. A range is never guessed.
5. The runs of a report add up to the packets that it covers, and each packet that arrived has one delta.
6. No report from `summarize_all`, and no datagram, is longer than my limit.
7. A report that breaks a rule gives me no bytes, and I'm told a field and a rule that it really broke. If my declaration stops the build, that reason is true too.
8. No bytes from the network can crash `decode`, `decode_all`, `expand` or `expand_near`, or give me a report that breaks a rule. They can't make one report hold more packets than my `span` allows, which is at most 1,048,576. In all, `decode_all` returns no more runs and deltas than the datagram has bits, apart from at most 1,048,576 deltas that take none.

## Other rules
### Declarations
- A declaration with several faults is told of one. Each field's bounds are read, in the order that they're sent, before the span's sign, then its limit, and then the runs' lower bound are checked.
- A looser condition is harmless beside a tighter one, so `u64 where it < 1 << 63` fits an Int.
- A library of my own can't export the package's types to Python, Rust or Go, though it can to C, JavaScript and Wasm.

### One report
- Among several broken rules, the runs' lengths come before their sum, and the number of deltas before their values.
- Neighboring runs may have the same status even where one run would do, and they're decoded as they were sent.
- A report of no packets is allowed if `span`'s lower bound is 0.
- Only `start_tick` and the deltas are bounded, so an arrival's tick may be past `start_tick`'s range. `encode` and `decode` even carry deltas that lead past an Int, which `expand` refuses.
- If a report has both spare bytes after it and padding that isn't zero, `decode` names the spare bytes.

### Any arrivals
- `summarize_all` checks the limit, then every packet's sequence number, and then each report in order, its full start tick before its span.
- Its least limit is the size of one run and one delta after the first three fields, even if `span`'s bounds allow no report of one packet.
- If `span`'s upper bound is 0, it refuses any packets, as a span of 1.
- If any packet's full sequence number won't fit an Int, the refusal names `first_sequence`, with the range that would leave room for them all. A full start tick that won't fit is refused as `start_tick`, with an Int's range.
- `expand_near` checks the report's own rules before its full numbers. Only the full ticks have to fit an Int, so it may accept a report whose wrapped ticks `expand` would refuse, or the other way around.

### Datagrams
- With no reports, `encode_all` accepts any limit, even a negative one.
- `decode_all` checks each report and its padding before it counts that report's deltas or reads the next. A refusal doesn't say which report it's about.
