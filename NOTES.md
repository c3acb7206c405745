# Notes

## Open questions about the spec
- **May a range hold padding?** The spec only rules out bytes of other fields, so a range spans the padding between its fields. That is harmless for a copy or a clear, but a block comparison would read it, so the report says how much padding each group's ranges hold. Nothing is done to move that padding out, even where it would cost no bytes: fields of 8, 1 and 4 bytes with the last two grouped keep that order, with 3 bytes of padding in the group, though 8, 4, 1 is no larger. Should that come before keeping the listed order?
- **Should a split group get as few ranges as it can?** Nothing is done for that. In about one in ten small records with a split group, another layout of the same size has fewer.
- **How small is a "small conflicting set"?** Taken to mean that no group can be left out of it. A set with fewer groups may exist, such as three where four are named.
- **How far must padding be reduced?** Finding the least is NP-hard, so the search is bounded, and the report says when its size is known to be the least. Otherwise a record with over-aligned fields is sometimes a line or a page larger than it has to be.

## Rules that must always hold
1. Every field is placed once, at a multiple of its alignment, inside the record, and shares no byte with another.
2. A group's ranges contain all of its fields and no byte of any other field. Each starts and ends with a field of the group, and no two overlap.
3. A group is split only if it can't be kept whole alongside the higher-ranked groups that were kept. Every other group has exactly one range.
4. The conflicting set of a split group names only higher-ranked groups that were kept. They really do rule it out, and wouldn't if any one of them were dropped.
5. Saving padding never splits a group, and if a size is called the least possible, no smaller layout keeps the same groups whole.
6. If the order that I listed already keeps the same groups whole, I never get a larger record than that.
7. The record's alignment is the largest of its fields', and its size is a multiple of it, so that records can form an array.
8. Every line of the report is true of the input, including the amounts of padding and the reason for each split.

## Other rules
- The listed order is kept as it is, unless another is smaller or keeps another group whole.
- The record starts at a multiple of its alignment, and its size is rounded up to the next one, as in C.
- A size is at least 1 and needn't be a multiple of the alignment, which is a power of two. There are no bit fields.
- A record is refused if it has no fields, or if its size could exceed 2^56 bytes with the most padding before every field.
- A line ends at LF, CR LF or a lone CR.
- A name is any word without `#` or control characters. No two fields share a name, and no two groups do, but a field and a group may.
- A group may name a field that's declared below it. It's refused if it's empty or names a field twice.
