#!/usr/bin/env python3
"""Gives the built program's headers to a C compiler, and runs their operations on every byte."""
import os
import pathlib
import random
import re
import shutil
import subprocess
import sys

if not shutil.which("cc"):
    pathlib.Path(os.environ["SKIP_FILE"]).write_text("there's no C compiler named cc")
    sys.exit()

rng = random.Random(1)

KINDS = [
    "1 1 as _Bool", "2 2 as int16_t", "4 4 as float", "8 8 as unsigned long long", "3 1", "5 4",
    "12 2 as uint16_t [ROWS][2]", "8 4 as struct pair", "4 64 as uint32_t", "7 1 as char[7]",
]

# The compiler, and not the program, says which bytes each field has.
CHECKS = """
#include <assert.h>
#define ROWS 3
struct pair { int32_t x, y; };

enum { PADDING, OTHER, OWN };
static unsigned char owner[4096];
#define MARK(s, field, kind) \\
  memset(owner + offsetof(struct s, field), kind, sizeof(((struct s *)0)->field))

#define CHECK(s, group) do { \\
  struct s one, two; \\
  unsigned char *a = (unsigned char *)&one, *b = (unsigned char *)&two; \\
  for (size_t at = 0; at < sizeof one; at++) { \\
    memset(a, 1, sizeof one); \\
    memset(b, 1, sizeof two); \\
    b[at] = 2; \\
    assert(s##_equal_##group(&one, &two) == (owner[at] != OWN)); \\
    if (owner[at] == PADDING) continue; \\
    s##_copy_##group(&one, &two); \\
    assert(a[at] == (owner[at] == OWN ? 2 : 1) && b[at] == 2); \\
    s##_clear_##group(&two); \\
    assert(b[at] == (owner[at] == OWN ? 0 : 2)); \\
  } \\
} while (0)
"""


def header(name, lines):
    return subprocess.run(
        [os.environ["PROGRAM"], "--header", name], input="\n".join(lines), stdout=subprocess.PIPE,
        text=True, check=True,
    ).stdout


def compile_c(source, *flags):
    command = ["cc", "-Wall", "-Wextra", "-pedantic", "-Werror", *flags, "-x", "c", "-"]
    return subprocess.run(
        command, input=f"#include <stdint.h>\n{CHECKS}{source}", capture_output=True, text=True,
    )


def check_operations():
    headers, body = [], []
    for number in range(20):
        name, fields = f"s{number}", [f"f{id}" for id in range(rng.randint(1, 12))]
        groups = [rng.sample(fields, rng.randint(1, len(fields))) for _ in range(rng.randrange(8))]
        lines = [f"field {field} {rng.choice(KINDS)}" for field in fields]
        lines += [f"group {rank} {' '.join(members)}" for rank, members in enumerate(groups)]
        headers.append(header(name, lines))
        for rank, members in enumerate(groups):
            body.append("memset(owner, PADDING, sizeof owner);")
            body += [f"MARK({name}, {f}, {'OWN' if f in members else 'OTHER'});" for f in fields]
            body.append(f"CHECK({name}, {rank});")

    # Each header is there twice, to try its include guard.
    source = "".join(headers * 2) + "int main(void) {\n" + "\n".join(body) + "\n}\n"
    assert ": split," in source and "of padding" in source
    for standard in ["c11", "c17", "c2x"]:
        built = compile_c(source, f"-std={standard}", "-o", "checks")
        assert built.returncode == 0, built.stderr
        subprocess.run(["./checks"], check=True)


def stops_the_build(source):
    built = compile_c(source, "-std=c11", "-fsyntax-only", "-w")
    assert built.returncode == 0 or "has changed" in built.stderr, built.stderr
    return built.returncode != 0


def check_insertions():
    fields = [f"field f{id} {kind}" for id, kind in enumerate(KINDS)]
    text = header("s", fields + ["group a f0 f3", "group b f3 f5", "group c f5 f8"])
    assert text.count("padding_") > 1 and not stops_the_build(text)
    lines = text.splitlines(keepends=True)
    for at in range(lines.index("struct s {\n") + 1, lines.index("};\n") + 1):
        for member in ["char inserted;\n", "unsigned inserted : 1;\n"]:
            assert stops_the_build("".join(lines[:at] + [member] + lines[at:])), lines[at]


def check_each_member():
    """Shortens each member in turn, to make room for a flag beside it."""
    padding_count = 0
    for _ in range(10):
        fields = [f"field f{id} {rng.randint(2, 9)} {1 << rng.randrange(5)}" for id in range(4)]
        text = header("s", fields)
        assert not stops_the_build(text)
        for line, start, size in re.findall(r"^(  (.*unsigned char \w+)\[(\d+)\];)$", text, re.M):
            padding_count += "padding_" in line
            shorter = f"{start}[{int(size) - 1}];"
            for edited in [f"char flag; {shorter}", f"{shorter} char flag;"]:
                assert stops_the_build(text.replace(line, edited)), edited
    assert padding_count >= 10


def check_flag_in_padding():
    fields = ["field port 2 2 as uint16_t", "field retries 4 4 as uint32_t", "field token 8 1"]
    text = header("session", fields + ["group key port retries"])
    edited = text.replace("unsigned char padding_2[2];", "char flag; unsigned char padding_2[1];")
    assert not stops_the_build(text) and stops_the_build(edited)


def check_wrong_sizes():
    # The short type would leave every offset, and the record's size, as they should be.
    for c_type, is_wrong in [("uint16_t", True), ("uint32_t", False), ("uint32_t[2]", True)]:
        text = header("s", [f"field a 4 4 as {c_type}", "field b 4 4"])
        assert stops_the_build(text) == is_wrong, c_type


check_operations()
check_insertions()
check_each_member()
check_flag_in_padding()
check_wrong_sizes()
