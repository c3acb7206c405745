# Notes

## Open questions about the spec
None.

## Rules that must always hold
1. Every field is placed once, at a multiple of its alignment, inside the record, and shares no byte with another.
2. A group's ranges contain all of its fields and no byte of any other field. Each starts and ends with a field of the group, and no two overlap.
3. A group is split only if it can't be kept whole alongside the higher-ranked groups that were kept. Every other group has exactly one range.
4. The conflicting set of a split group names only higher-ranked groups that were kept. They really do rule it out, and wouldn't if any one of them were dropped.
5. Saving padding never splits a group, and if a size is called the least possible, no smaller layout keeps the same groups whole and begins with my `first` field, if I named one.
6. If the order that I listed already keeps the same groups whole, and begins with my `first` field if I named one, I never get a larger record than that.
7. The record's alignment is the largest of its fields', and its size is a multiple of it, so that records can form an array.
8. Every line of the report is true of the input, including the amounts of padding and the reason for each split.
9. A header's equal reads every byte of its group's fields and no other byte. Its clear and copy write every byte of them and no byte of any other field.
10. The header has the report's layout, and its members account for every byte, so inserting a field anywhere stops my build. So does changing the offset or size of any member, padding included.
11. Types never change the layout or the report.
12. Whenever a layout is printed, the field that I put first is at offset 0.
13. A record with no `first` line prints as it always did, except for a smaller layout, the assertions for padding, and the names and groups that are now mistakes.
14. If a record is accepted, a group that has a field's name contains that field.
15. If a record's layout already begins with a field, naming that field in a `first` line never makes the record larger.

## Other rules
- A range may span padding. Nothing is done to move that padding out of a group, even where it would cost no bytes.
- A split group needn't get the fewest ranges of any layout.
- A conflicting set is small enough if it has no group to spare, even if a set with fewer groups exists.
- The search for less padding is bounded, so a size that isn't called the least may be larger than it has to be.
- The listed order is kept as it is, unless another is smaller or keeps another group whole, or it doesn't begin with the `first` field.
- `first FIELD` may stand anywhere in the record, and adds no line to the report or the header. It's a mistake if it has no name, several, or one that no field has, or if it's the second such line.
- A `first` line never changes which groups are whole. If the kept ones don't let the field come first, the record is refused, however low they rank.
- Scalars and arrays nearly always fill the gap between a `first` field and one over-aligned field, if any selection of them can. But the line can still make the least size harder to find, in a record with few bytes to spare that has several over-aligned fields, or one in a group.
- The groups that are named when a `first` line is refused are kept ones. They really do rule it out, and wouldn't if any one of them were dropped.
- The record starts at a multiple of its alignment, and its size is rounded up to the next one, as in C.
- A size is at least 1 and needn't be a multiple of the alignment, which is a power of two. There are no bit fields.
- A record is refused if it has no fields, or if its size could exceed 2^56 bytes with the most padding before every field.
- A line ends at LF, CR LF or a lone CR.
- Without `--header`, a name is any word without `#`, control characters or any of Unicode's white space. A comment may have them. A field can't be named `(padding)`, though a group can. No two fields share a name, and no two groups do.
- A group may name a field that's declared below it. It's refused if it's empty or names a field twice.
- A field's line may end with `as TYPE`. Anything else after the alignment is a mistake, with or without `--header`. Only a type's first word has to begin with a letter or `_`, and any run of spaces or tabs counts as one space.
- With `--header NAME`, names have only ASCII letters, digits and `_`. NAME and a field's name can't begin with a digit or be a keyword, but a group's can. NAME is checked before the record is read.
- The keywords are only the 59 in the lists of C11, C17 and C23 themselves, so `asm` and `_Float32` are accepted as names.
- In a header, each gap is a member named `padding_OFFSET`, with `_` added until no field has that name. It's asserted as a field is, and the assertions go in the members' order.
- Clear and copy make one block operation for each of a group's ranges. Equal makes one comparison for each longest stretch of its fields with no other byte between them. All go by ascending offset.
