# Reviews

## 2027-01-09, at d106d0f: no bug found

### What was tried
- 460,000 drawn records of up to 17 fields, with alignments up to 2^40 and with and without `first`, against a separate exact search. There was no needless split or refusal, no group to spare in a conflict or a refusal, no false "least possible", and no loss to the listed order.
- 26,000 records of 18 to 400 fields, each with its fields listed in three orders. They never panicked, kept the same groups, and never undercut a size that was called the least.
- 63,000 records of 20 to 300 scalars and arrays, with a tag first and no groups. All got their least size.
- 2,000 records with no `first` line. Reports and headers are byte for byte as before that line existed.
- Speed, on 30 shapes of up to 100,000 fields, and on 25,000 records with conflicts inside nested groups. None took over 3 s. One group of 100,000 fields took 8 s with alignments up to 4,096, and 18 s up to 2^30. A million fields and groups took 12 s.
- Mistakes in `first`, fields named like keywords, mixed line endings, odd Unicode, sizes at the limit, links, pipes, closed streams, a full disk, and the program's own output as input.
- A header with awkward names and another header's record as a field, built as C11, C17 and C2x.

### For the owner to decide
README.md or NOTES.md allows each of these, but a user could be hurt by it.

1. **Any kept group outranks `first`, however low its rank.** With `group xy x y`, `group yz y z` and `first y`, there's no layout, and the exit code is 1. This is the open question in NOTES.md.
2. **Equal can say that equal records differ, if a field is a struct with padding.** Make `struct in` from a `char` and an `int`, and use it in `field r 8 4 as struct in`. Two records with the same `char` and `int`, but different bytes between them, compare as unequal. That's so even if this program made `struct in`.
3. **A size marked "less may be possible" can be well above the least.** One drawn record of 62 fields, some aligned to a page, got 20,480 bytes or 16,384, depending on how its fields were listed. That was the worst of 1,500, and only 5 varied.
4. **`first` can enlarge a record even if that field was already first.** These 22 fields (size/alignment, no groups) get 384 bytes, with the fourth at offset 0. Naming the fourth in a `first` line gives 448, "less may be possible". About 1% of tight records grow like this, and as many shrink, so it doesn't break the ticket's "as reliably".

       12/32 4/4 12/4 64/64 16/32 18/64 12/4 2/64 16/64 16/16 15/1
       13/1 15/32 13/64 2/2 7/4 17/1 48/16 10/2 32/32 32/64 8/4

5. **With `first`, a size is less often certain.** Of about 230 records of 50 fields, some aligned to 128, 61 said "less may be possible" with the line and 33 without. Further searching didn't beat their sizes any more often.

One harmless exception to rule 10: `char extra[];`, added by hand as a header's last member, fails no assertion. It moves no field and is in no group's range.
