// The reports that the command prints.
import server/scenarios { CommandResult }
import ./tool { run_tool }

with scenarios

test "README.md's first example prints the report that it shows" {
  input = """
    field is_open   1 1
    field peer     16 4
    field sent      8 8
    field port      2 2
    field received  8 8
    field retries   4 4

    group reset     sent received retries   # cleared on reconnect
    group identity  peer port               # compared in lookups
    group snapshot  is_open sent            # copied to the monitor
    group backoff   retries port
    group billing   received peer
    """
  stdout = """
    size 48, alignment 8, padding 9 (the least possible)

    offset    size   align  field
         0      16       4  peer
        16       2       2  port
        18       2          (padding)
        20       4       4  retries
        24       8       8  received
        32       8       8  sent
        40       1       1  is_open
        41       7          (padding)

    group reset: whole, bytes 20..40
    group identity: whole, bytes 0..18
    group snapshot: whole, bytes 32..41
    group backoff: whole, bytes 16..24, including 2 of padding
    group billing: split, bytes 0..16 24..32
      conflicts with reset, identity and backoff
      one of port, sent and peer must lie between the other two, but
        port in the middle would split reset or billing
        sent in the middle would split identity
        peer in the middle would split backoff or reset

    """
  expect run_tool("", input) == CommandResult { stdout }
}

test "a split group is shown with its ranges and what it conflicts with" {
  input = """
    field a 4 4
    field b 4 4
    field c 4 4
    group ab a b
    group all a b c
    group bc b c
    group ac a c
    """
  groups = """
    group ab: whole, bytes 0..8
    group all: whole, bytes 0..12
    group bc: whole, bytes 4..12
    group ac: split, bytes 0..4 8..12
      conflicts with ab and bc
      one of c, a and b must lie between the other two, but
        c in the middle would split ab
        a in the middle would split bc
        b in the middle would split ac

    """
  result = run_tool("", input)
  expect result.exit_code == 0 and result.stdout.ends_with(groups)
}

// Names and types

test "a type isn't shown in the report" {
  input = """
    field next-hop 16 4 as struct in6_addr
    field int 2 2 as uint16_t  # a port
    group by-route next-hop int

    """
  stdout = """
    size 20, alignment 4, padding 2 (the least possible)

    offset    size   align  field
         0      16       4  next-hop
        16       2       2  int
        18       2          (padding)

    group by-route: whole, bytes 0..18

    """
  expect run_tool("", input) == CommandResult { stdout }
}

test "a group that contains a field may have its name" {
  input = "field flags 2 2\nfield state 1 1\nfield id 4 4\ngroup flags state flags\n"
  stdout = """
    size 8, alignment 4, padding 1 (the least possible)

    offset    size   align  field
         0       2       2  flags
         2       1       1  state
         3       1          (padding)
         4       4       4  id

    group flags: whole, bytes 0..3

    """
  expect run_tool("", input) == CommandResult { stdout }
}

test "a group can be named (padding), and a field can have a name like that" {
  input = """
    field größe 4 4   # in\u{a0}bytes
    field (spare) 2 2
    field padding 1 1
    group (padding) (spare) padding

    """
  stdout = """
    size 8, alignment 4, padding 1 (the least possible)

    offset    size   align  field
         0       4       4  größe
         4       2       2  (spare)
         6       1       1  padding
         7       1          (padding)

    group (padding): whole, bytes 4..7

    """
  expect run_tool("", input) == CommandResult { stdout }
}

// A first line

test "the first field is at offset 0, and small fields fill the gap after it" {
  input = """
    first kind   # the tag
    field payload 8 8
    field length 4 4
    field port 2 2
    field kind 1 1

    """
  stdout = """
    size 16, alignment 8, padding 1 (the least possible)

    offset    size   align  field
         0       1       1  kind
         1       1          (padding)
         2       2       2  port
         4       4       4  length
         8       8       8  payload

    """
  expect run_tool("", input) == CommandResult { stdout }
}

test "a first field may cost bytes" {
  input = """
    field count 4 4
    field kind 1 1
    field stamp 8 8
    group key kind stamp
    first kind

    """
  stdout = """
    size 24, alignment 8, padding 11 (the least possible)

    offset    size   align  field
         0       1       1  kind
         1       7          (padding)
         8       8       8  stamp
        16       4       4  count
        20       4          (padding)

    group key: whole, bytes 0..16, including 7 of padding

    """
  expect run_tool("", input) == CommandResult { stdout }
}

test "a listed order that begins with the first field stays" {
  input = """
    field first 4 4
    field last 4 4
    field flags 2 2
    field state 1 1
    field total 4 4
    first first
    group status flags state

    """
  stdout = """
    size 16, alignment 4, padding 1 (the least possible)

    offset    size   align  field
         0       4       4  first
         4       4       4  last
         8       2       2  flags
        10       1       1  state
        11       1          (padding)
        12       4       4  total

    group status: whole, bytes 8..11

    """
  expect run_tool("", input) == CommandResult { stdout }
}

test "overlapping groups are turned round to suit the first field" {
  input = """
    field sent 8 8
    field retries 4 4
    field port 2 2
    field next 8 8
    group reset sent retries
    group backoff retries port
    group link next port
    first next

    """
  stdout = """
    size 24, alignment 8, padding 2 (the least possible)

    offset    size   align  field
         0       8       8  next
         8       2       2  port
        10       2          (padding)
        12       4       4  retries
        16       8       8  sent

    group reset: whole, bytes 12..24
    group backoff: whole, bytes 8..16, including 2 of padding
    group link: whole, bytes 0..10

    """
  expect run_tool("", input) == CommandResult { stdout }
}
