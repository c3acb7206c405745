#!/usr/bin/env python3
"""Runs the built program on large records of awkward shapes, and checks what it prints."""
import bisect
import functools
import os
import random
import re
import subprocess

rng = random.Random(1)


def check_reasons(title, report, groups):
    """Each line's groups have to lead from one of the other two fields to the other, around it."""
    members = functools.cache(lambda rank: frozenset(groups[rank]))
    touch = functools.cache(lambda one, other: not members(one).isdisjoint(members(other)))
    reasons = re.findall(
        r"^group g(\d+): split.*\n  conflicts with (.*)\n  one of (.*) must lie.*\n((?:    .*\n){3})",
        report, re.M,
    )
    assert len(reasons) == report.count(": split,"), title
    for split, rivals, fields, lines in reasons:
        three, blamed = numbers(fields), set()
        assert len(set(three)) == 3, title
        for at, line in enumerate(lines.splitlines()):
            middle, *ranks = numbers(line)
            assert middle == three[at] and not any(middle in members(rank) for rank in ranks), title
            one, other = three[at - 2], three[at - 1]
            assert one in members(ranks[0]) and other in members(ranks[-1]), title
            assert all(map(touch, ranks, ranks[1:])), title
            blamed.update(ranks)
        assert blamed == {int(split), *numbers(rivals)}, title


def numbers(text):
    return [int(digits) for digits in re.findall(r"\d+", text)]


def check_header(title, header, report, groups):
    """The members, and each group's blocks, have to be the ones that the report's table gives."""
    table = re.findall(r"^ *(\d+) +(\d+) +\d*  (\S+)$", report, re.M)
    members = [(name.replace("(padding)", f"padding_{at}"), size) for at, size, name in table]
    assert re.findall(r"^  .*unsigned char (\w+)\[(\d+)\];$", header, re.M) == members, title
    assertions = [(name, at, size) for (name, size), (at, _, _) in zip(members, table)]
    assert re.findall(r", (\w+)\) == (\d+) && .* == (\d+),", header) == assertions, title

    field_rows = [(name, at, size) for at, size, name in table if name != "(padding)"]
    bytes_of = {int(name[1:]): (int(at), int(at) + int(size)) for name, at, size in field_rows}
    lines = re.findall(r"^group .*", report, re.M)
    for group, line, section in zip(groups, lines, header.split("\n\n")[3:-1], strict=True):
        assert section.startswith(f"/* {line}"), title
        ranges = [(int(start), int(end)) for start, end in re.findall(r"(\d+)\.\.(\d+)", line)]
        assert blocks(r"r \+ (\d+), 0, (\d+)", section) == ranges, title
        assert blocks(r"to \+ (\d+), .*from \+ \1, (\d+)", section) == ranges, title
        starts, ends = map(set, zip(*(bytes_of[id] for id in group)))
        stretches = list(zip(sorted(starts - ends), sorted(ends - starts)))
        assert blocks(r"a \+ (\d+), .*b \+ \1, (\d+)", section) == stretches, title


def blocks(pattern, section):
    return [(int(at), int(at) + int(size)) for at, size in re.findall(pattern, section)]


# Each run takes a second or two. Work that had become quadratic would take far longer.
def run(lines, *args):
    return subprocess.run(
        [os.environ["PROGRAM"], *args], input="\n".join(lines), stdout=subprocess.PIPE, text=True,
        check=True, timeout=60,
    ).stdout


def describe(count, groups, first):
    fields = [(rng.randint(1, 24), rng.choice([1, 2, 4, 8])) for _ in range(count)]
    lines = [f"field f{id} {size} {align}" for id, (size, align) in enumerate(fields)]
    rng.shuffle(lines)
    for rank, members in enumerate(groups):
        lines.append(f"group g{rank} " + " ".join(f"f{id}" for id in members))
    return fields, lines + ([] if first is None else [f"first f{first}"])


def check(title, count, groups, split_count=None, rival_count=None, with_header=False, first=None):
    fields, lines = describe(count, groups, first)
    report = run(lines)
    rows = re.findall(r"^ *(\d+) +\d+ +\d+  f(\d+)$", report, re.M)
    order = [int(id) for _, id in rows]
    assert sorted(order) == list(range(count)), title
    assert first is None or rows[0] == ("0", str(first)), title
    starts, ends = [int(offset) for offset, _ in rows], []
    for start, id in zip(starts, order):
        assert start % fields[id][1] == 0 and (not ends or ends[-1] <= start), title
        ends.append(start + fields[id][0])
    size, align, padding = numbers(report[:report.index("\n")])
    assert align == 8 and size % 8 == 0 and size - 8 < ends[-1] <= size, title
    assert padding == size - sum(field_size for field_size, _ in fields), title

    outcomes = re.findall(r"^group g\d+: (\w+), bytes([ \d.]+)(.*)\n(  conflicts.*)?", report, re.M)
    assert len(outcomes) == len(groups), title
    whole = set()
    for rank, (verdict, ranges, note, conflict) in enumerate(outcomes):
        covered, padding = [], -sum(fields[id][0] for id in groups[rank])
        for text in ranges.split():
            start, end = map(int, text.split(".."))
            low, after = bisect.bisect_right(ends, start), bisect.bisect_left(starts, end)
            assert starts[low] == start and ends[after - 1] == end, title
            covered += order[low:after]
            padding += end - start
        assert sorted(covered) == sorted(groups[rank]), title
        assert note == (f", including {padding} of padding" if padding else ""), title
        assert (verdict == "whole") == (len(ranges.split()) == 1) == (not conflict), title

        rivals = {int(rival) for rival in re.findall(r"g(\d+)", conflict)}
        assert rivals <= whole, title
        if verdict == "whole":
            whole.add(rank)
        elif rival_count is not None:
            assert len(rivals) == rival_count, title
    assert split_count in (None, len(groups) - len(whole)), title
    check_reasons(title, report, groups)
    if with_header:
        check_header(title, run(lines, "--header", "s"), report, groups)


def check_refusal(title, count, groups, first, rivals):
    _, lines = describe(count, groups, first)
    ran = subprocess.run(
        [os.environ["PROGRAM"]], input="\n".join(lines), capture_output=True, text=True, timeout=60,
    )
    assert ran.returncode == 1 and not ran.stdout, title
    assert numbers(ran.stderr) == [len(lines), first, *rivals], title


def random_groups(count, group_count, size):
    return [rng.sample(range(count), size) for _ in range(group_count)]


n = 100_000
ring = [[id, (id + 1) % n] for id in range(n)]
rng.shuffle(ring)
check("one conflict that takes every group", n, ring, split_count=1, rival_count=n - 1)
check("random groups", n, random_groups(n, n, 4), with_header=True)
check("every group has one field", n, [[0, id] for id in range(1, n)], n - 3, 2)
check("huge rivals", n, [range(n // 2), range(n // 4, n)] + random_groups(n, n, 2), with_header=True)
check("deep nesting", 2000, [range(size) for size in range(2, 2001)] + random_groups(2000, 20_000, 3))
windows = [range(first, first + 300) for first in range(4700)]
check("long conflicts in a crowd", 5000, windows + [[0, 4998]] * 2000, split_count=2000)
versions = [[0, 1], [1, 2, 3], [3, 4]] + [range(size) for size in range(6, 500)]
strays = [[2, id] for id in range(500, 30_000)]
check("short conflicts deep inside nested groups", 30_000, versions + strays, len(strays), 3)

check("a first field and no groups", n, [], with_header=True, first=7)
nests = [range(size) for size in range(2, 2001)]
check("a first field deep inside nested groups", n, nests, split_count=0, first=0)
path = [[id, id + 1] for id in range(n - 1)]
check("a first field at the end of a long chain", n, path, split_count=0, first=n - 1)
check_refusal("a first field in the middle of that chain", n, path, n // 2, [n // 2 - 1, n // 2])
tied = [range(1, n - 1), [n - 2, n - 1], [0, 1]]
check_refusal("a first field inside a huge group that's tied at both ends", n, tied, 5, [0, 1, 2])
