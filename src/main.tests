// These tests run the real main on a simulated machine.
import server/scenarios { CommandResult, run_command, start_command, write_file }

const pair = "field b 4 4\nfield a 1 1\ngroup both a b\n"

fn with_tool(scene: fn()) {
  scenarios.run(main, autostart: false, files: [("pair", pair)], scene)
}

test "reads a file or standard input" with scenarios {
  with_tool(() => {
    stdout = """
      size 8, alignment 4, padding 3 (the least possible)

      offset    size   align  field
           0       4       4  b
           4       1       1  a
           5       3          (padding)

      group both: whole, bytes 0..5

      """
    expected = CommandResult { stdout }
    expect run_command("pair") == expected
    expect run_command("", input: pair) == expected
    expect run_command("-", input: pair) == expected
  })
}

test "a split group is shown with its ranges and what it conflicts with" with scenarios {
  input = """
    field a 4 4
    field b 4 4
    field c 4 4
    group ab a b
    group all a b c
    group bc b c
    group ac a c
    """
  groups = """
    group ab: whole, bytes 0..8
    group all: whole, bytes 0..12
    group bc: whole, bytes 4..12
    group ac: split, bytes 0..4 8..12
      conflicts with ab and bc
      one of c, a and b must lie between the other two, but
        c in the middle would split ab
        a in the middle would split bc
        b in the middle would split ac

    """
  with_tool(() => {
    result = run_command("", input: input)
    expect result.exit_code == 0 and result.stdout.ends_with(groups)
  })
}

test "the example in README.md" with scenarios {
  input = """
    field is_open   1 1
    field peer     16 4
    field sent      8 8
    field port      2 2
    field received  8 8
    field retries   4 4

    group reset     sent received retries   # cleared on reconnect
    group identity  peer port               # compared in lookups
    group snapshot  is_open sent            # copied to the monitor
    group backoff   retries port
    group billing   received peer
    """
  stdout = """
    size 48, alignment 8, padding 9 (the least possible)

    offset    size   align  field
         0      16       4  peer
        16       2       2  port
        18       2          (padding)
        20       4       4  retries
        24       8       8  received
        32       8       8  sent
        40       1       1  is_open
        41       7          (padding)

    group reset: whole, bytes 20..40
    group identity: whole, bytes 0..18
    group snapshot: whole, bytes 32..41
    group backoff: whole, bytes 16..24, including 2 of padding
    group billing: split, bytes 0..16 24..32
      conflicts with reset, identity and backoff
      one of port, sent and peer must lie between the other two, but
        port in the middle would split reset or billing
        sent in the middle would split identity
        peer in the middle would split backoff or reset

    """
  with_tool(() => {
    expect run_command("", input: input) == CommandResult { stdout }
  })
}

test "a type isn't shown in the report, and a bad one is a mistake" with scenarios {
  input = """
    field next-hop 16 4 as struct in6_addr
    field int 2 2 as uint16_t  # a port
    group by-route next-hop int

    """
  stdout = """
    size 20, alignment 4, padding 2 (the least possible)

    offset    size   align  field
         0      16       4  next-hop
        16       2       2  int
        18       2          (padding)

    group by-route: whole, bytes 0..18

    """
  with_tool(() => {
    expect run_command("", input: input) == CommandResult { stdout }
    refused = run_command("", input: "field id 4 4\nfield run 8 8 as void (*)(void)\n")
    expect refused.exit_code == 1 and refused.stdout == "" and refused.stderr.contains("line 2")
  })
}

test "a header declares each field and each gap, under a name that no field has" with scenarios {
  input = """
    field names 16 8 as const char * [2]
    field padding_17 1 1
    field grid 8 2 as uint16_t[ROWS][2]
    field padding_17_ 3 1

    """
  stdout = """
    /* Made by fieldgroups, for C11 to C23. Don't edit it: make it again. */
    #ifndef FIELDGROUPS_table
    #define FIELDGROUPS_table
    #include <stddef.h>
    #include <stdint.h>
    #include <string.h>

    /* size 32, alignment 8, padding 4 (the least possible) */
    struct table \{
      _Alignas(8) const char * names[2];
      _Alignas(1) unsigned char padding_17[1];
      unsigned char padding_17__[1];
      _Alignas(2) uint16_t grid[ROWS][2];
      _Alignas(1) unsigned char padding_17_[3];
      unsigned char padding_29[3];
    };

    _Static_assert(sizeof(struct table) == 32 && _Alignof(struct table) == 8, "table has changed");
    _Static_assert(offsetof(struct table, names) == 0 && sizeof(((struct table *)0)->names) == 16, "table.names has changed");
    _Static_assert(offsetof(struct table, padding_17) == 16 && sizeof(((struct table *)0)->padding_17) == 1, "table.padding_17 has changed");
    _Static_assert(offsetof(struct table, padding_17__) == 17 && sizeof(((struct table *)0)->padding_17__) == 1, "table.padding_17__ has changed");
    _Static_assert(offsetof(struct table, grid) == 18 && sizeof(((struct table *)0)->grid) == 8, "table.grid has changed");
    _Static_assert(offsetof(struct table, padding_17_) == 26 && sizeof(((struct table *)0)->padding_17_) == 3, "table.padding_17_ has changed");
    _Static_assert(offsetof(struct table, padding_29) == 29 && sizeof(((struct table *)0)->padding_29) == 3, "table.padding_29 has changed");

    #endif

    """
  with_tool(() => {
    expect run_command("--header table", input: input) == CommandResult { stdout }
  })
}

test "a header asserts each member's offset and size, padding included, in order" with scenarios {
  input = """
    field tag 1 1 as char
    field id 4 4 as uint32_t
    field padding_1 1 1
    group key tag id
    group tail id padding_1

    """
  stdout = """
    /* Made by fieldgroups, for C11 to C23. Don't edit it: make it again. */
    #ifndef FIELDGROUPS_slot
    #define FIELDGROUPS_slot
    #include <stddef.h>
    #include <stdint.h>
    #include <string.h>

    /* size 12, alignment 4, padding 6 (the least possible) */
    struct slot \{
      _Alignas(1) char tag;
      unsigned char padding_1_[3];
      _Alignas(4) uint32_t id;
      _Alignas(1) unsigned char padding_1[1];
      unsigned char padding_9[3];
    };

    _Static_assert(sizeof(struct slot) == 12 && _Alignof(struct slot) == 4, "slot has changed");
    _Static_assert(offsetof(struct slot, tag) == 0 && sizeof(((struct slot *)0)->tag) == 1, "slot.tag has changed");
    _Static_assert(offsetof(struct slot, padding_1_) == 1 && sizeof(((struct slot *)0)->padding_1_) == 3, "slot.padding_1_ has changed");
    _Static_assert(offsetof(struct slot, id) == 4 && sizeof(((struct slot *)0)->id) == 4, "slot.id has changed");
    _Static_assert(offsetof(struct slot, padding_1) == 8 && sizeof(((struct slot *)0)->padding_1) == 1, "slot.padding_1 has changed");
    _Static_assert(offsetof(struct slot, padding_9) == 9 && sizeof(((struct slot *)0)->padding_9) == 3, "slot.padding_9 has changed");

    /* group key: whole, bytes 0..8, including 3 of padding */
    static inline void slot_clear_key(struct slot *r) \{
      memset((char *)r + 0, 0, 8);
    }
    static inline void slot_copy_key(struct slot *to, const struct slot *from) \{
      memcpy((char *)to + 0, (const char *)from + 0, 8);
    }
    static inline int slot_equal_key(const struct slot *a, const struct slot *b) \{
      return memcmp((const char *)a + 0, (const char *)b + 0, 1) == 0
        && memcmp((const char *)a + 4, (const char *)b + 4, 4) == 0;
    }

    /* group tail: whole, bytes 4..9 */
    static inline void slot_clear_tail(struct slot *r) \{
      memset((char *)r + 4, 0, 5);
    }
    static inline void slot_copy_tail(struct slot *to, const struct slot *from) \{
      memcpy((char *)to + 4, (const char *)from + 4, 5);
    }
    static inline int slot_equal_tail(const struct slot *a, const struct slot *b) \{
      return memcmp((const char *)a + 4, (const char *)b + 4, 5) == 0;
    }

    #endif

    """
  with_tool(() => {
    expect run_command("--header slot", input: input) == CommandResult { stdout }
  })
}

test "a header clears and copies a group's padding, but never compares it" with scenarios {
  input = """
    field is_open 1 1 as _Bool
    field sent 8 8 as uint64_t
    field port 2 2 as unsigned   short
    field token 5 4
    field retries 4 4 as uint32_t
    group key retries port
    group reset port sent is_open
    group snapshot is_open token

    """
  stdout = """
    /* Made by fieldgroups, for C11 to C23. Don't edit it: make it again. */
    #ifndef FIELDGROUPS_conn
    #define FIELDGROUPS_conn
    #include <stddef.h>
    #include <stdint.h>
    #include <string.h>

    /* size 24, alignment 8, padding 4 (the least possible) */
    struct conn \{
      _Alignas(4) unsigned char token[5];
      _Alignas(1) _Bool is_open;
      unsigned char padding_6[2];
      _Alignas(8) uint64_t sent;
      _Alignas(2) unsigned short port;
      unsigned char padding_18[2];
      _Alignas(4) uint32_t retries;
    };

    _Static_assert(sizeof(struct conn) == 24 && _Alignof(struct conn) == 8, "conn has changed");
    _Static_assert(offsetof(struct conn, token) == 0 && sizeof(((struct conn *)0)->token) == 5, "conn.token has changed");
    _Static_assert(offsetof(struct conn, is_open) == 5 && sizeof(((struct conn *)0)->is_open) == 1, "conn.is_open has changed");
    _Static_assert(offsetof(struct conn, padding_6) == 6 && sizeof(((struct conn *)0)->padding_6) == 2, "conn.padding_6 has changed");
    _Static_assert(offsetof(struct conn, sent) == 8 && sizeof(((struct conn *)0)->sent) == 8, "conn.sent has changed");
    _Static_assert(offsetof(struct conn, port) == 16 && sizeof(((struct conn *)0)->port) == 2, "conn.port has changed");
    _Static_assert(offsetof(struct conn, padding_18) == 18 && sizeof(((struct conn *)0)->padding_18) == 2, "conn.padding_18 has changed");
    _Static_assert(offsetof(struct conn, retries) == 20 && sizeof(((struct conn *)0)->retries) == 4, "conn.retries has changed");

    /* group key: whole, bytes 16..24, including 2 of padding */
    static inline void conn_clear_key(struct conn *r) \{
      memset((char *)r + 16, 0, 8);
    }
    static inline void conn_copy_key(struct conn *to, const struct conn *from) \{
      memcpy((char *)to + 16, (const char *)from + 16, 8);
    }
    static inline int conn_equal_key(const struct conn *a, const struct conn *b) \{
      return memcmp((const char *)a + 16, (const char *)b + 16, 2) == 0
        && memcmp((const char *)a + 20, (const char *)b + 20, 4) == 0;
    }

    /* group reset: whole, bytes 5..18, including 2 of padding */
    static inline void conn_clear_reset(struct conn *r) \{
      memset((char *)r + 5, 0, 13);
    }
    static inline void conn_copy_reset(struct conn *to, const struct conn *from) \{
      memcpy((char *)to + 5, (const char *)from + 5, 13);
    }
    static inline int conn_equal_reset(const struct conn *a, const struct conn *b) \{
      return memcmp((const char *)a + 5, (const char *)b + 5, 1) == 0
        && memcmp((const char *)a + 8, (const char *)b + 8, 10) == 0;
    }

    /* group snapshot: whole, bytes 0..6 */
    static inline void conn_clear_snapshot(struct conn *r) \{
      memset((char *)r + 0, 0, 6);
    }
    static inline void conn_copy_snapshot(struct conn *to, const struct conn *from) \{
      memcpy((char *)to + 0, (const char *)from + 0, 6);
    }
    static inline int conn_equal_snapshot(const struct conn *a, const struct conn *b) \{
      return memcmp((const char *)a + 0, (const char *)b + 0, 6) == 0;
    }

    #endif

    """
  with_tool(() => {
    expect run_command("--header conn", input: input) == CommandResult { stdout }
  })
}

test "a split group has its operations too, and a comment on what it conflicts with"
    with scenarios {
  input = """
    field x 4 4 as float
    field y 4 4 as float
    field z 4 4 as float
    group xy x y
    group yz y z
    group default z x

    """
  stdout = """
    /* Made by fieldgroups, for C11 to C23. Don't edit it: make it again. */
    #ifndef FIELDGROUPS_point
    #define FIELDGROUPS_point
    #include <stddef.h>
    #include <stdint.h>
    #include <string.h>

    /* size 12, alignment 4, padding 0 (the least possible) */
    struct point \{
      _Alignas(4) float x;
      _Alignas(4) float y;
      _Alignas(4) float z;
    };

    _Static_assert(sizeof(struct point) == 12 && _Alignof(struct point) == 4, "point has changed");
    _Static_assert(offsetof(struct point, x) == 0 && sizeof(((struct point *)0)->x) == 4, "point.x has changed");
    _Static_assert(offsetof(struct point, y) == 4 && sizeof(((struct point *)0)->y) == 4, "point.y has changed");
    _Static_assert(offsetof(struct point, z) == 8 && sizeof(((struct point *)0)->z) == 4, "point.z has changed");

    /* group xy: whole, bytes 0..8 */
    static inline void point_clear_xy(struct point *r) \{
      memset((char *)r + 0, 0, 8);
    }
    static inline void point_copy_xy(struct point *to, const struct point *from) \{
      memcpy((char *)to + 0, (const char *)from + 0, 8);
    }
    static inline int point_equal_xy(const struct point *a, const struct point *b) \{
      return memcmp((const char *)a + 0, (const char *)b + 0, 8) == 0;
    }

    /* group yz: whole, bytes 4..12 */
    static inline void point_clear_yz(struct point *r) \{
      memset((char *)r + 4, 0, 8);
    }
    static inline void point_copy_yz(struct point *to, const struct point *from) \{
      memcpy((char *)to + 4, (const char *)from + 4, 8);
    }
    static inline int point_equal_yz(const struct point *a, const struct point *b) \{
      return memcmp((const char *)a + 4, (const char *)b + 4, 8) == 0;
    }

    /* group default: split, bytes 0..4 8..12; conflicts with xy and yz */
    static inline void point_clear_default(struct point *r) \{
      memset((char *)r + 0, 0, 4);
      memset((char *)r + 8, 0, 4);
    }
    static inline void point_copy_default(struct point *to, const struct point *from) \{
      memcpy((char *)to + 0, (const char *)from + 0, 4);
      memcpy((char *)to + 8, (const char *)from + 8, 4);
    }
    static inline int point_equal_default(const struct point *a, const struct point *b) \{
      return memcmp((const char *)a + 0, (const char *)b + 0, 4) == 0
        && memcmp((const char *)a + 8, (const char *)b + 8, 4) == 0;
    }

    #endif

    """
  with_tool(() => {
    write_file("point.txt", input)
    expect run_command("--header point point.txt") == CommandResult { stdout }
  })
}

test "the first field is at offset 0, and small fields fill the gap after it" with scenarios {
  input = """
    first kind   # the tag
    field payload 8 8
    field length 4 4
    field port 2 2
    field kind 1 1

    """
  stdout = """
    size 16, alignment 8, padding 1 (the least possible)

    offset    size   align  field
         0       1       1  kind
         1       1          (padding)
         2       2       2  port
         4       4       4  length
         8       8       8  payload

    """
  with_tool(() => {
    expect run_command("", input: input) == CommandResult { stdout }
  })
}

test "a first field may cost bytes" with scenarios {
  input = """
    field count 4 4
    field kind 1 1
    field stamp 8 8
    group key kind stamp
    first kind

    """
  stdout = """
    size 24, alignment 8, padding 11 (the least possible)

    offset    size   align  field
         0       1       1  kind
         1       7          (padding)
         8       8       8  stamp
        16       4       4  count
        20       4          (padding)

    group key: whole, bytes 0..16, including 7 of padding

    """
  with_tool(() => {
    expect run_command("", input: input) == CommandResult { stdout }
  })
}

test "a listed order that begins with the first field stays" with scenarios {
  input = """
    field first 4 4
    field last 4 4
    field flags 2 2
    field state 1 1
    field total 4 4
    first first
    group status flags state

    """
  stdout = """
    size 16, alignment 4, padding 1 (the least possible)

    offset    size   align  field
         0       4       4  first
         4       4       4  last
         8       2       2  flags
        10       1       1  state
        11       1          (padding)
        12       4       4  total

    group status: whole, bytes 8..11

    """
  with_tool(() => {
    expect run_command("", input: input) == CommandResult { stdout }
  })
}

test "overlapping groups are turned round to suit the first field" with scenarios {
  input = """
    field sent 8 8
    field retries 4 4
    field port 2 2
    field next 8 8
    group reset sent retries
    group backoff retries port
    group link next port
    first next

    """
  stdout = """
    size 24, alignment 8, padding 2 (the least possible)

    offset    size   align  field
         0       8       8  next
         8       2       2  port
        10       2          (padding)
        12       4       4  retries
        16       8       8  sent

    group reset: whole, bytes 12..24
    group backoff: whole, bytes 8..16, including 2 of padding
    group link: whole, bytes 0..10

    """
  with_tool(() => {
    expect run_command("", input: input) == CommandResult { stdout }
  })
}

test "a header begins with the first field too" with scenarios {
  input = """
    field x 4 4 as float
    field y 4 4 as float
    field z 4 4 as float
    group xy x y
    group yz y z
    group zx z x
    first z

    """
  stdout = """
    /* Made by fieldgroups, for C11 to C23. Don't edit it: make it again. */
    #ifndef FIELDGROUPS_point
    #define FIELDGROUPS_point
    #include <stddef.h>
    #include <stdint.h>
    #include <string.h>

    /* size 12, alignment 4, padding 0 (the least possible) */
    struct point \{
      _Alignas(4) float z;
      _Alignas(4) float y;
      _Alignas(4) float x;
    };

    _Static_assert(sizeof(struct point) == 12 && _Alignof(struct point) == 4, "point has changed");
    _Static_assert(offsetof(struct point, z) == 0 && sizeof(((struct point *)0)->z) == 4, "point.z has changed");
    _Static_assert(offsetof(struct point, y) == 4 && sizeof(((struct point *)0)->y) == 4, "point.y has changed");
    _Static_assert(offsetof(struct point, x) == 8 && sizeof(((struct point *)0)->x) == 4, "point.x has changed");

    /* group xy: whole, bytes 4..12 */
    static inline void point_clear_xy(struct point *r) \{
      memset((char *)r + 4, 0, 8);
    }
    static inline void point_copy_xy(struct point *to, const struct point *from) \{
      memcpy((char *)to + 4, (const char *)from + 4, 8);
    }
    static inline int point_equal_xy(const struct point *a, const struct point *b) \{
      return memcmp((const char *)a + 4, (const char *)b + 4, 8) == 0;
    }

    /* group yz: whole, bytes 0..8 */
    static inline void point_clear_yz(struct point *r) \{
      memset((char *)r + 0, 0, 8);
    }
    static inline void point_copy_yz(struct point *to, const struct point *from) \{
      memcpy((char *)to + 0, (const char *)from + 0, 8);
    }
    static inline int point_equal_yz(const struct point *a, const struct point *b) \{
      return memcmp((const char *)a + 0, (const char *)b + 0, 8) == 0;
    }

    /* group zx: split, bytes 0..4 8..12; conflicts with xy and yz */
    static inline void point_clear_zx(struct point *r) \{
      memset((char *)r + 0, 0, 4);
      memset((char *)r + 8, 0, 4);
    }
    static inline void point_copy_zx(struct point *to, const struct point *from) \{
      memcpy((char *)to + 0, (const char *)from + 0, 4);
      memcpy((char *)to + 8, (const char *)from + 8, 4);
    }
    static inline int point_equal_zx(const struct point *a, const struct point *b) \{
      return memcmp((const char *)a + 0, (const char *)b + 0, 4) == 0
        && memcmp((const char *)a + 8, (const char *)b + 8, 4) == 0;
    }

    #endif

    """
  with_tool(() => {
    expect run_command("--header point", input: input) == CommandResult { stdout }
  })
}

fn refusal(exit_code: u8, message: Str) -> CommandResult {
  CommandResult { exit_code, stderr: "fieldgroups: {message}\n" }
}

test "a first line has to name one field, once" with scenarios {
  (input, message) = each(
    (
      "field kind 1 1\nfield id 4 4\ngroup key kind id\nfirst key\n",
      "line 4: there's no field named 'key'",
    ),
    (
      "field kind 1 1\nfirst kind\nfield id 4 4\nfirst kind\n",
      "line 4: there's already a 'first' line",
    ),
    (
      "field kind 1 1\nfield id 4 4\nfirst kind id\n",
      "line 3: expected 'first FIELD', with just one field",
    ),
  )
  with_tool(() => { expect run_command("", input: input) == refusal(1, message) })
}

test "no group is split to put a field first, and no layout is printed without it there"
    with scenarios {
  input = """
    field x 4 4
    field y 4 4
    field z 4 4
    first y
    group xy x y
    group yz y z
    group zx z x
    """
  with_tool(() => {
    expect run_command(each("", "--header point"), input: input)
      == refusal(1, "line 4: 'y' can't come first, since that would split xy or yz")
  })
}

test "a group may have a field's name only if it contains that field" with scenarios {
  advice = "which isn't in this group: a group's own name comes first"
  (input, message) = each(
    (
      "field sent 8 8\nfield received 8 8\nfield retries 4 4\ngroup sent received retries\n",
      "line 4: 'sent' is the name of a field, {advice}",
    ),
    (
      "field id 4 4\ngroup port id\nfield port 2 2\n",
      "line 2: 'port' is the name of a field, {advice}",
    ),
  )
  with_tool(() => {
    expect run_command(each("", "--header conn"), input: input) == refusal(1, message)
  })
}

test "a group that contains a field may have its name" with scenarios {
  input = "field flags 2 2\nfield state 1 1\nfield id 4 4\ngroup flags state flags\n"
  stdout = """
    size 8, alignment 4, padding 1 (the least possible)

    offset    size   align  field
         0       2       2  flags
         2       1       1  state
         3       1          (padding)
         4       4       4  id

    group flags: whole, bytes 0..3

    """
  with_tool(() => {
    expect run_command("", input: input) == CommandResult { stdout }
  })
}

test "a no-break space after a group's name doesn't hide its first field" with scenarios {
  input = "field sent 8 8\nfield received 8 8\nfield retries 4 4\ngroup reset\u{a0}sent received retries\n"
  with_tool(() => {
    expect run_command("", input: input)
      == refusal(1, "line 4: a name can't contain white space, but 'reset\u{a0}sent' has U+00A0")
    result = run_command("--header conn", input: input)
    expect result.exit_code == 1 and result.stdout == "" and result.stderr.contains("line 4: ")
  })
}

test "a field can't have the name that the report gives a gap" with scenarios {
  with_tool(() => {
    result = run_command(each("", "--header s"), input: "field id 4 4\nfield (padding) 1 1\n")
    expect result.exit_code == 1 and result.stdout == ""
    expect result.stderr.contains("line 2: '(padding)' ")
  })
}

test "a group can, and a field can have one like it" with scenarios {
  input = """
    field größe 4 4   # in\u{a0}bytes
    field (spare) 2 2
    field padding 1 1
    group (padding) (spare) padding

    """
  stdout = """
    size 8, alignment 4, padding 1 (the least possible)

    offset    size   align  field
         0       4       4  größe
         4       2       2  (spare)
         6       1       1  padding
         7       1          (padding)

    group (padding): whole, bytes 4..7

    """
  with_tool(() => {
    expect run_command("", input: input) == CommandResult { stdout }
  })
}

test "a type without its 'as' isn't refused as if types weren't allowed" with scenarios {
  with_tool(() => {
    expect run_command(each("", "--header s"), input: "field id 4 4 uint32_t\n")
      == refusal(1, "line 1: expected 'field NAME SIZE ALIGNMENT', which may end with 'as TYPE'")
  })
}

test "a header needs names that C allows, and the report doesn't" with scenarios {
  not_a_word = "can't be a name in a header: a name is made of ASCII letters, digits and _"
  (input, message) = each(
    (
      "field id 4 4\nfield signed 1 1\ngroup all id signed\n",
      "line 2: 'signed' can't be a name in a header: it's a keyword of C",
    ),
    (
      "group all 3d\n\nfield 3d 4 4\n",
      "line 3: '3d' can't be a name in a header: it begins with a digit",
    ),
    ("field id 4 4\nfield done 1 1\ngroup on-reset id done\n", "line 3: 'on-reset' {not_a_word}"),
    ("field größe 4 4\n", "line 1: 'größe' {not_a_word}"),
  )
  with_tool(() => {
    expect run_command("--header job", input: input) == refusal(1, message)
    expect run_command("", input: input).exit_code == 0
  })
}

test "a name with a control character is quoted with an escape" with scenarios {
  with_tool(() => {
    result = run_command("--header job", input: each("field a\u{1b} 1 1", "{pair}group a\u{1b} b"))
    expect result.exit_code == 1 and result.stdout == ""
    expect result.stderr.contains(`'a\x1b' can't be a name`)
  })
}

test "a bad NAME exits with 2, whatever the record" with scenarios {
  with_tool(() => {
    expect run_command("--header 2fast", input: "field id 4 4\n")
      == refusal(2, "'2fast' can't be a name in a header: it begins with a digit")
    expect run_command("--header bool", input: "nonsense")
      == refusal(2, "'bool' can't be a name in a header: it's a keyword of C")
    expect run_command("pair --header").exit_code == 2
  })
}

test "a mistake in the record exits with 1, and one in the command with 2" with scenarios {
  with_tool(() => {
    expect run_command("", input: "field a 1 1\ngroup g b")
      == CommandResult { exit_code: 1, stderr: "fieldgroups: line 2: there's no field named 'b'\n" }
    expect run_command("")
      == CommandResult { exit_code: 1, stderr: "fieldgroups: the record has no fields\n" }
    expect run_command("x")
      == CommandResult { exit_code: 2, stderr: "fieldgroups: \"x\": no such file or folder\n" }
    expect run_command("pair pair").exit_code == 2
    expect run_command("--help").stdout.contains("field NAME SIZE ALIGNMENT")
  })
}

test "a reader that goes away ends the tool with 141" with scenarios {
  with_tool(() => {
    process = start_command("pair")
    process.close_output()
    expect process.wait_for_exit(1m) == 141
  })
}
