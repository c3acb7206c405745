# Reviews

## 2027-01-09, at d106d0f: no bug found

### What was tried
- 460,000 drawn records of up to 17 fields, with alignments up to 2^40 and with and without `first`, against a separate exact search. There was no needless split or refusal, no group to spare in a conflict or a refusal, no false "least possible", and no loss to the listed order.
- 26,000 records of 18 to 400 fields, each with its fields listed in three orders. They never panicked, kept the same groups, and never undercut a size that was called the least.
- 63,000 records of 20 to 300 scalars and arrays, with a tag first and no groups. All got their least size.
- 2,000 records with no `first` line. Reports and headers are byte for byte as before that line existed.
- Speed, on 30 shapes of up to 100,000 fields, and on 25,000 records with conflicts inside nested groups. None took over 3 s. One group of 100,000 fields took 8 s with alignments up to 4,096, and 18 s up to 2^30. A million fields and groups took 12 s.
- Mistakes in `first`, fields named like keywords, mixed line endings, odd Unicode, sizes at the limit, links, pipes, closed streams, a full disk, and the program's own output as input.
- A header with awkward names and another header's record as a field, built as C11, C17 and C2x.

### For the owner to decide
README.md or NOTES.md allows each of these, but a user could be hurt by it.

1. **Any kept group outranks `first`, however low its rank.** With `group xy x y`, `group yz y z` and `first y`, there's no layout, and the exit code is 1. This is the open question in NOTES.md.
2. **Equal can say that equal records differ, if a field is a struct with padding.** Make `struct in` from a `char` and an `int`, and use it in `field r 8 4 as struct in`. Two records with the same `char` and `int`, but different bytes between them, compare as unequal. That's so even if this program made `struct in`.
3. **A size marked "less may be possible" can be well above the least.** One drawn record of 62 fields, some aligned to a page, got 20,480 bytes or 16,384, depending on how its fields were listed. That was the worst of 1,500, and only 5 varied.
4. **`first` can enlarge a record even if that field was already first.** These 22 fields (size/alignment, no groups) get 384 bytes, with the fourth at offset 0. Naming the fourth in a `first` line gives 448, "less may be possible". About 1% of tight records grow like this, and as many shrink, so it doesn't break the ticket's "as reliably".

       12/32 4/4 12/4 64/64 16/32 18/64 12/4 2/64 16/64 16/16 15/1
       13/1 15/32 13/64 2/2 7/4 17/1 48/16 10/2 32/32 32/64 8/4

5. **With `first`, a size is less often certain.** Of about 230 records of 50 fields, some aligned to 128, 61 said "less may be possible" with the line and 33 without. Further searching didn't beat their sizes any more often.

One harmless exception to rule 10: `char extra[];`, added by hand as a header's last member, fails no assertion. It moves no field and is in no group's range.

## 2027-01-09, at 484305a: one bug, about size

### The bug: with `first`, some records get their least size far less reliably
**Input.** These 24 fields (size/alignment), no groups, and a `first` line for the first of them. They're a link, ordinary scalars and arrays, a page-aligned half page, and a reserve that fills the second page.

    { for f in 16/8 8/8 48/8 8/8 512/8 1/1 64/1 16/8 4/2 24/8 40/8 48/8 40/8 256/8 4/1 \
        24/2 256/4 40/8 8/4 128/8 512/8 16/8 2048/4096 4071/1
      do echo "field f$((++n)) ${f%/*} ${f#*/}"; done; echo "first f1"; } | tmp/fieldgroups

**The right answer** is 8,192 bytes with no padding: f1, f6, f24 and f2 fill the first page, and the rest follow by descending alignment. The program accepts that order if it's listed so, and it finds 8,192 by itself without the `first` line.

**The program** prints `size 12288, alignment 4096, padding 4096 (less may be possible)`, which is half as large again. Ten other listings got the same.

**Why it counts.** One miss is allowed, since the search is bounded, and the report doesn't claim the least. But the ticket and NOTES.md say that a record with `first` gets its least size as reliably as any other, and README.md says "about as often". For this kind of record it doesn't. Each drawn record below has a tag, 20 to 60 fields whose sizes are multiples of their alignments, one over-aligned field that's smaller than its alignment, and no groups. An exact search gave the least sizes.

| Records | Drawn | Missed without `first` | Missed with it |
|-|-|-|-|
| Page-aligned, with arrays, filled out to whole pages | 2,000 | 0 | 553 |
| The same, with scalars too | 2,000 | 0 | 219 |
| Page-aligned, with arrays, not filled out | 20,000 | 0 | 11 |
| Aligned to 256, with scalars too, filled out | 2,000 | 0 | 11 |
| Aligned to 64, with scalars too, filled out | 20,000 | 0 | 0 |

So it mostly takes an alignment well above a cache line, and a record with few bytes to spare. Groups show the same lean: of 60,000 records with a hidden order that has no padding, and alignments of 64 to 256, 228 missed with `first` and 82 without. This goes against item 4 above, which found that as many records shrink as grow.

### What else was tried, and held up
- Conflicts in crowds of nested and sliding groups, in 24,000 records of 30 to 300 fields, against a separate algorithm. All 800,000 conflicts and 17,000 refusals of `first` were real, and had no group to spare.
- Speed, on 16,000 more such crowds with one conflict repeated up to 1,000 times, and on up to 8,000 fields in over-aligned groups of groups. None took more than a few seconds.
- Memory for 100,000 fields, as a report, a header and a refusal: 189 MB at most, as README.md says.
- Odd options and file names, a terminal, slow non-blocking pipes at both ends, and malformed types.
- A header with `const`, `volatile`, `_Atomic`, complex and self-pointing fields, included twice, and built with `-O3 -flto`, the sanitizers and `-Wpadded`.

### For the owner to decide
These add to the five above.

6. **A group whose name is forgotten silently loses its first field.** `group a b c` is a group named `a` with only b and c, since a field and a group may share a name. So its clear leaves field a alone. Without `--header`, a pasted no-break space after a group's name does the same.
7. **A field that takes the place of padding fails no assertion.** In README.md's header, change `padding_2[2]` to `padding_2[1]` and put `char flag;` before it. That builds, and `session_clear_key` wipes the flag. Only an insertion with no other edit is caught.
8. **Equal can say that two equal `long double`s differ,** as on x86-64, where 6 of the 16 bytes are unused. It's item 2 again, for a type that README.md's limits don't name.
9. **Small alignments can also cost a lot, with or without `first`.** Take the fields 3/8, 3/1, 2/2, 8/8, 6/8 and 2/2, with the middle two in a group and the last two in another. In a shuffled listing, 16 copies get their least size, but 32 get 896 bytes, "less may be possible", where 768 would do.
