// The reports that the command prints.
import server/scenarios { CommandResult }
import ./tool { run_tool }

with scenarios

test "README.md's first example prints the report that it shows" {
  input = """
    field is_open   1 1
    field peer     16 4
    field sent      8 8
    field port      2 2
    field received  8 8
    field retries   4 4

    group reset     sent received retries   # cleared on reconnect
    group identity  peer port               # compared in lookups
    group snapshot  is_open sent            # copied to the monitor
    group backoff   retries port
    group billing   received peer
    """
  stdout = """
    size 48, alignment 8, padding 9 (the least possible)

    offset    size   align  field
         0      16       4  peer
        16       2       2  port
        18       2          (padding)
        20       4       4  retries
        24       8       8  received
        32       8       8  sent
        40       1       1  is_open
        41       7          (padding)

    group reset: whole, bytes 20..40
    group identity: whole, bytes 0..18
    group snapshot: whole, bytes 32..41
    group backoff: whole, bytes 16..24, including 2 of padding
    group billing: split, bytes 0..16 24..32
      conflicts with reset, identity and backoff
      one of port, sent and peer must lie between the other two, but
        port in the middle would split reset or billing
        sent in the middle would split identity
        peer in the middle would split backoff or reset

    """
  expect run_tool("", input) == CommandResult { stdout }
}

test "a split group is shown with its ranges and what it conflicts with" {
  input = """
    field a 4 4
    field b 4 4
    field c 4 4
    group ab a b
    group all a b c
    group bc b c
    group ac a c
    """
  groups = """
    group ab: whole, bytes 0..8
    group all: whole, bytes 0..12
    group bc: whole, bytes 4..12
    group ac: split, bytes 0..4 8..12
      conflicts with ab and bc
      one of c, a and b must lie between the other two, but
        c in the middle would split ab
        a in the middle would split bc
        b in the middle would split ac

    """
  result = run_tool("", input)
  expect result.exit_code == 0 and result.stdout.ends_with(groups)
}

test "a ring of four groups is broken at the last, which conflicts with the other three" {
  input = """
    field state 1 1
    field port 2 2
    field retries 4 4
    field sent 8 8
    group key state port
    group backoff port retries
    group reset retries sent
    group snapshot sent state

    """
  stdout = """
    size 16, alignment 8, padding 1 (the least possible)

    offset    size   align  field
         0       1       1  state
         1       1          (padding)
         2       2       2  port
         4       4       4  retries
         8       8       8  sent

    group key: whole, bytes 0..4, including 1 of padding
    group backoff: whole, bytes 2..8
    group reset: whole, bytes 4..16
    group snapshot: split, bytes 0..1 8..16
      conflicts with key, backoff and reset
      one of retries, state and port must lie between the other two, but
        retries in the middle would split key
        state in the middle would split backoff
        port in the middle would split reset or snapshot

    """
  expect run_tool("ring.txt", files: [("ring.txt", input)]) == CommandResult { stdout }
}

test "a byte-order mark and mixed line endings change nothing in the report" {
  input =
    "\u{feff}field hits 4 64 # its own line\rfield name 13 1\r\nfield id 8 8\rgroup key id name\r"
  stdout = """
    size 64, alignment 64, padding 39 (the least possible)

    offset    size   align  field
         0       4      64  hits
         4      13       1  name
        17       7          (padding)
        24       8       8  id
        32      32          (padding)

    group key: whole, bytes 4..32, including 7 of padding

    """
  expect run_tool("-", input) == CommandResult { stdout }
}

// Names and types

test "a type isn't shown in the report" {
  input = """
    field next-hop 16 4 as struct in6_addr
    field int 2 2 as uint16_t  # a port
    group by-route next-hop int

    """
  stdout = """
    size 20, alignment 4, padding 2 (the least possible)

    offset    size   align  field
         0      16       4  next-hop
        16       2       2  int
        18       2          (padding)

    group by-route: whole, bytes 0..18

    """
  expect run_tool("", input) == CommandResult { stdout }
}

test "a group that contains a field may have its name" {
  input = "field flags 2 2\nfield state 1 1\nfield id 4 4\ngroup flags state flags\n"
  stdout = """
    size 8, alignment 4, padding 1 (the least possible)

    offset    size   align  field
         0       2       2  flags
         2       1       1  state
         3       1          (padding)
         4       4       4  id

    group flags: whole, bytes 0..3

    """
  expect run_tool("", input) == CommandResult { stdout }
}

test "a group can be named (padding), and a field can have a name like that" {
  input = """
    field größe 4 4   # in\u{a0}bytes
    field (spare) 2 2
    field padding 1 1
    group (padding) (spare) padding

    """
  stdout = """
    size 8, alignment 4, padding 1 (the least possible)

    offset    size   align  field
         0       4       4  größe
         4       2       2  (spare)
         6       1       1  padding
         7       1          (padding)

    group (padding): whole, bytes 4..7

    """
  expect run_tool("", input) == CommandResult { stdout }
}

// A first line

test "the first field is at offset 0, and small fields fill the gap after it" {
  input = """
    first kind   # the tag
    field payload 8 8
    field length 4 4
    field port 2 2
    field kind 1 1

    """
  stdout = """
    size 16, alignment 8, padding 1 (the least possible)

    offset    size   align  field
         0       1       1  kind
         1       1          (padding)
         2       2       2  port
         4       4       4  length
         8       8       8  payload

    """
  expect run_tool("", input) == CommandResult { stdout }
}

test "a first field may cost bytes" {
  input = """
    field count 4 4
    field kind 1 1
    field stamp 8 8
    group key kind stamp
    first kind

    """
  stdout = """
    size 24, alignment 8, padding 11 (the least possible)

    offset    size   align  field
         0       1       1  kind
         1       7          (padding)
         8       8       8  stamp
        16       4       4  count
        20       4          (padding)

    group key: whole, bytes 0..16, including 7 of padding

    """
  expect run_tool("", input) == CommandResult { stdout }
}

test "a listed order that begins with the first field stays" {
  input = """
    field first 4 4
    field last 4 4
    field flags 2 2
    field state 1 1
    field total 4 4
    first first
    group status flags state

    """
  stdout = """
    size 16, alignment 4, padding 1 (the least possible)

    offset    size   align  field
         0       4       4  first
         4       4       4  last
         8       2       2  flags
        10       1       1  state
        11       1          (padding)
        12       4       4  total

    group status: whole, bytes 8..11

    """
  expect run_tool("", input) == CommandResult { stdout }
}

test "overlapping groups are turned round to suit the first field" {
  input = """
    field sent 8 8
    field retries 4 4
    field port 2 2
    field next 8 8
    group reset sent retries
    group backoff retries port
    group link next port
    first next

    """
  stdout = """
    size 24, alignment 8, padding 2 (the least possible)

    offset    size   align  field
         0       8       8  next
         8       2       2  port
        10       2          (padding)
        12       4       4  retries
        16       8       8  sent

    group reset: whole, bytes 12..24
    group backoff: whole, bytes 8..16, including 2 of padding
    group link: whole, bytes 0..10

    """
  expect run_tool("", input) == CommandResult { stdout }
}

test "fields that add up to the gap after a first field fill it, before a page" {
  input = """
    field f1 16 8
    field f2 8 8
    field f3 48 8
    field f4 8 8
    field f5 512 8
    field f6 1 1
    field f7 64 1
    field f8 16 8
    field f9 4 2
    field f10 24 8
    field f11 40 8
    field f12 48 8
    field f13 40 8
    field f14 256 8
    field f15 4 1
    field f16 24 2
    field f17 256 4
    field f18 40 8
    field f19 8 4
    field f20 128 8
    field f21 512 8
    field f22 16 8
    field f23 2048 4096
    field f24 4071 1
    first f1

    """
  stdout = """
    size 8192, alignment 4096, padding 0 (the least possible)

    offset    size   align  field
         0      16       8  f1
        16       1       1  f6
        17    4071       1  f24
      4088       4       1  f15
      4092       4       2  f9
      4096    2048    4096  f23
      6144      40       8  f18
      6184      40       8  f13
      6224      40       8  f11
      6264      24       8  f10
      6288      48       8  f12
      6336      48       8  f3
      6384      16       8  f22
      6400      16       8  f8
      6416     128       8  f20
      6544     256       8  f14
      6800     512       8  f21
      7312     512       8  f5
      7824       8       8  f4
      7832       8       8  f2
      7840     256       4  f17
      8096       8       4  f19
      8104      24       2  f16
      8128      64       1  f7

    """
  expect run_tool("", input) == CommandResult { stdout }
}

test "the layout without a first line is printed if it begins with that field and is smaller" {
  input = """
    field f1 12 32
    field f2 4 4
    field f3 12 4
    field f4 64 64
    field f5 16 32
    field f6 18 64
    field f7 12 4
    field f8 2 64
    field f9 16 64
    field f10 16 16
    field f11 15 1
    field f12 13 1
    field f13 15 32
    field f14 13 64
    field f15 2 2
    field f16 7 4
    field f17 17 1
    field f18 48 16
    field f19 10 2
    field f20 32 32
    field f21 32 64
    field f22 8 4
    first f4

    """
  stdout = """
    size 384, alignment 64, padding 0 (the least possible)

    offset    size   align  field
         0      64      64  f4
        64      32      64  f21
        96      32      32  f20
       128      16      64  f9
       144      48      16  f18
       192      18      64  f6
       210       2       2  f15
       212      12       4  f3
       224      16      32  f5
       240      16      16  f10
       256       2      64  f8
       258      10       2  f19
       268       7       4  f16
       275      13       1  f12
       288      15      32  f13
       303      17       1  f17
       320      13      64  f14
       333      15       1  f11
       348       4       4  f2
       352      12      32  f1
       364      12       4  f7
       376       8       4  f22

    """
  expect run_tool("", input) == CommandResult { stdout }
}
