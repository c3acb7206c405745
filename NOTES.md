# Notes

## Open questions about the spec
- **May a range hold padding?** The spec only rules out bytes of other fields, so a range spans the padding between its fields. That is harmless for a copy or a clear, but a block comparison would read it, so the report says how much padding each group's ranges hold.
- **How small is a "small conflicting set"?** Taken to mean that no group can be left out of it. A set with fewer groups may exist elsewhere in the record.
- **How far must padding be reduced?** Finding the least is NP-hard, so the search is bounded, and the report says when its size is known to be the least.

## Rules that must always hold
1. Every field is placed once, at a multiple of its alignment, inside the record, and shares no byte with another.
2. A group's ranges contain all of its fields and no byte of any other field.
3. A group is split only if it can't be kept whole alongside the higher-ranked groups that were kept. Every other group has exactly one range.
4. The conflicting set of a split group names only higher-ranked groups that were kept. They really do rule it out, and wouldn't if any one of them were dropped.
5. Saving padding never splits a group, and a size that's called the least possible is.
6. If the order that I listed already keeps the same groups whole, I never get a larger record than that.
