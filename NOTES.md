# Notes

## Rules that must always hold
1. Every field is placed once, at a multiple of its alignment, inside the record, and shares no byte with another.
2. The record's alignment is the largest of its fields'. As in C, the record starts at a multiple of that, and its size is rounded up to the next one, so that records can form an array.
3. A group's ranges contain all of its fields and no byte of any other field. Each starts and ends with a field of the group, and no two overlap.
4. A group is split only if it can't be kept whole alongside the higher-ranked groups that were kept. Every other group has exactly one range.
5. The groups that are named against a split group, or against a refused `first` line, were all kept, and outrank the split group if there is one. They really do rule it out, and wouldn't if any one of them were dropped, though a set with fewer groups may exist.
6. Saving padding never splits a group, and if a size is called the least possible, no smaller layout keeps the same groups whole and begins with my `first` field, if I named one.
7. If the order that I listed already keeps the same groups whole, and begins with my `first` field if I named one, I get that order or a smaller record.
8. Whenever a layout is printed, the field that I put first is at offset 0, and the same groups are whole as without that line. If the kept ones don't let the field come first, the record is refused, however low they rank.
9. If a record's layout already begins with a field, naming that field in a `first` line never makes the record larger.
10. If a record is accepted, a group that has a field's name contains that field.
11. Every line of the report is true of the input, including the amounts of padding and the reason for each split.
12. Types never change the layout or the report.
13. A header's equal reads every byte of its group's fields and no other byte. Its clear and copy write every byte of them and no byte of any other field.
14. The header has the report's layout, and its members account for every byte, so inserting a field that has a size stops my build, wherever it goes. So does changing the offset or size of any member, padding included.

## Other rules
- Nothing is done to move padding out of a group's range, even where that would cost no bytes.
- A size is at least 1 and needn't be a multiple of the alignment, which is a power of two. There are no bit fields.
- A record is refused if it has no fields, or if its size could exceed 2^56 bytes with the most padding before every field.
- A line ends at LF, CR LF or a lone CR.
- Without `--header`, a name is any word without `#`, control characters or any of Unicode's white space. A comment may have them. A field can't be named `(padding)`, though a group can. No two fields share a name, and no two groups do.
- A group may name a field that's declared below it. It's refused if it's empty or names a field twice.
- A `first` line is a mistake if it has no name, several, or one that no field has. It adds no line to the report or the header.
- Anything but `as TYPE` after a field's alignment is a mistake, with or without `--header`. In a type, any run of spaces or tabs counts as one space.
- With `--header NAME`, NAME is checked before the record is read.
- In a header, a gap's member is named `padding_OFFSET`, with `_` added until no field has that name. The assertions go in the members' order.
- A header's equal makes one comparison for each longest stretch of its group's fields with no other byte between them. Clear, copy and equal all go by ascending offset.
