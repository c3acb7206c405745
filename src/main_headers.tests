// The headers that the command prints, each in full.
import server/scenarios { CommandResult }
import ./tool { run_tool }

with scenarios

test "a header declares each field and each gap, under a name that no field has" {
  input = """
    field names 16 8 as const char * [2]
    field padding_17 1 1
    field grid 8 2 as uint16_t[ROWS][2]
    field padding_17_ 3 1

    """
  stdout = """
    /* Made by fieldgroups, for C11 to C23. Don't edit it: make it again. */
    #ifndef FIELDGROUPS_table
    #define FIELDGROUPS_table
    #include <stddef.h>
    #include <stdint.h>
    #include <string.h>

    /* size 32, alignment 8, padding 4 (the least possible) */
    struct table \{
      _Alignas(8) const char * names[2];
      _Alignas(1) unsigned char padding_17[1];
      unsigned char padding_17__[1];
      _Alignas(2) uint16_t grid[ROWS][2];
      _Alignas(1) unsigned char padding_17_[3];
      unsigned char padding_29[3];
    };

    _Static_assert(sizeof(struct table) == 32 && _Alignof(struct table) == 8, "table has changed");
    _Static_assert(offsetof(struct table, names) == 0 && sizeof(((struct table *)0)->names) == 16, "table.names has changed");
    _Static_assert(offsetof(struct table, padding_17) == 16 && sizeof(((struct table *)0)->padding_17) == 1, "table.padding_17 has changed");
    _Static_assert(offsetof(struct table, padding_17__) == 17 && sizeof(((struct table *)0)->padding_17__) == 1, "table.padding_17__ has changed");
    _Static_assert(offsetof(struct table, grid) == 18 && sizeof(((struct table *)0)->grid) == 8, "table.grid has changed");
    _Static_assert(offsetof(struct table, padding_17_) == 26 && sizeof(((struct table *)0)->padding_17_) == 3, "table.padding_17_ has changed");
    _Static_assert(offsetof(struct table, padding_29) == 29 && sizeof(((struct table *)0)->padding_29) == 3, "table.padding_29 has changed");

    #endif

    """
  expect run_tool("--header table", input) == CommandResult { stdout }
}

test "a header asserts each member's offset and size, padding included, in order" {
  input = """
    field tag 1 1 as char
    field id 4 4 as uint32_t
    field padding_1 1 1
    group key tag id
    group tail id padding_1

    """
  stdout = """
    /* Made by fieldgroups, for C11 to C23. Don't edit it: make it again. */
    #ifndef FIELDGROUPS_slot
    #define FIELDGROUPS_slot
    #include <stddef.h>
    #include <stdint.h>
    #include <string.h>

    /* size 12, alignment 4, padding 6 (the least possible) */
    struct slot \{
      _Alignas(1) char tag;
      unsigned char padding_1_[3];
      _Alignas(4) uint32_t id;
      _Alignas(1) unsigned char padding_1[1];
      unsigned char padding_9[3];
    };

    _Static_assert(sizeof(struct slot) == 12 && _Alignof(struct slot) == 4, "slot has changed");
    _Static_assert(offsetof(struct slot, tag) == 0 && sizeof(((struct slot *)0)->tag) == 1, "slot.tag has changed");
    _Static_assert(offsetof(struct slot, padding_1_) == 1 && sizeof(((struct slot *)0)->padding_1_) == 3, "slot.padding_1_ has changed");
    _Static_assert(offsetof(struct slot, id) == 4 && sizeof(((struct slot *)0)->id) == 4, "slot.id has changed");
    _Static_assert(offsetof(struct slot, padding_1) == 8 && sizeof(((struct slot *)0)->padding_1) == 1, "slot.padding_1 has changed");
    _Static_assert(offsetof(struct slot, padding_9) == 9 && sizeof(((struct slot *)0)->padding_9) == 3, "slot.padding_9 has changed");

    /* group key: whole, bytes 0..8, including 3 of padding */
    static inline void slot_clear_key(struct slot *r) \{
      memset((char *)r + 0, 0, 8);
    }
    static inline void slot_copy_key(struct slot *to, const struct slot *from) \{
      memcpy((char *)to + 0, (const char *)from + 0, 8);
    }
    static inline int slot_equal_key(const struct slot *a, const struct slot *b) \{
      return memcmp((const char *)a + 0, (const char *)b + 0, 1) == 0
        && memcmp((const char *)a + 4, (const char *)b + 4, 4) == 0;
    }

    /* group tail: whole, bytes 4..9 */
    static inline void slot_clear_tail(struct slot *r) \{
      memset((char *)r + 4, 0, 5);
    }
    static inline void slot_copy_tail(struct slot *to, const struct slot *from) \{
      memcpy((char *)to + 4, (const char *)from + 4, 5);
    }
    static inline int slot_equal_tail(const struct slot *a, const struct slot *b) \{
      return memcmp((const char *)a + 4, (const char *)b + 4, 5) == 0;
    }

    #endif

    """
  expect run_tool("--header slot", input) == CommandResult { stdout }
}

test "a header clears and copies a group's padding, but never compares it" {
  input = """
    field is_open 1 1 as _Bool
    field sent 8 8 as uint64_t
    field port 2 2 as unsigned   short
    field token 5 4
    field retries 4 4 as uint32_t
    group key retries port
    group reset port sent is_open
    group snapshot is_open token

    """
  stdout = """
    /* Made by fieldgroups, for C11 to C23. Don't edit it: make it again. */
    #ifndef FIELDGROUPS_conn
    #define FIELDGROUPS_conn
    #include <stddef.h>
    #include <stdint.h>
    #include <string.h>

    /* size 24, alignment 8, padding 4 (the least possible) */
    struct conn \{
      _Alignas(4) unsigned char token[5];
      _Alignas(1) _Bool is_open;
      unsigned char padding_6[2];
      _Alignas(8) uint64_t sent;
      _Alignas(2) unsigned short port;
      unsigned char padding_18[2];
      _Alignas(4) uint32_t retries;
    };

    _Static_assert(sizeof(struct conn) == 24 && _Alignof(struct conn) == 8, "conn has changed");
    _Static_assert(offsetof(struct conn, token) == 0 && sizeof(((struct conn *)0)->token) == 5, "conn.token has changed");
    _Static_assert(offsetof(struct conn, is_open) == 5 && sizeof(((struct conn *)0)->is_open) == 1, "conn.is_open has changed");
    _Static_assert(offsetof(struct conn, padding_6) == 6 && sizeof(((struct conn *)0)->padding_6) == 2, "conn.padding_6 has changed");
    _Static_assert(offsetof(struct conn, sent) == 8 && sizeof(((struct conn *)0)->sent) == 8, "conn.sent has changed");
    _Static_assert(offsetof(struct conn, port) == 16 && sizeof(((struct conn *)0)->port) == 2, "conn.port has changed");
    _Static_assert(offsetof(struct conn, padding_18) == 18 && sizeof(((struct conn *)0)->padding_18) == 2, "conn.padding_18 has changed");
    _Static_assert(offsetof(struct conn, retries) == 20 && sizeof(((struct conn *)0)->retries) == 4, "conn.retries has changed");

    /* group key: whole, bytes 16..24, including 2 of padding */
    static inline void conn_clear_key(struct conn *r) \{
      memset((char *)r + 16, 0, 8);
    }
    static inline void conn_copy_key(struct conn *to, const struct conn *from) \{
      memcpy((char *)to + 16, (const char *)from + 16, 8);
    }
    static inline int conn_equal_key(const struct conn *a, const struct conn *b) \{
      return memcmp((const char *)a + 16, (const char *)b + 16, 2) == 0
        && memcmp((const char *)a + 20, (const char *)b + 20, 4) == 0;
    }

    /* group reset: whole, bytes 5..18, including 2 of padding */
    static inline void conn_clear_reset(struct conn *r) \{
      memset((char *)r + 5, 0, 13);
    }
    static inline void conn_copy_reset(struct conn *to, const struct conn *from) \{
      memcpy((char *)to + 5, (const char *)from + 5, 13);
    }
    static inline int conn_equal_reset(const struct conn *a, const struct conn *b) \{
      return memcmp((const char *)a + 5, (const char *)b + 5, 1) == 0
        && memcmp((const char *)a + 8, (const char *)b + 8, 10) == 0;
    }

    /* group snapshot: whole, bytes 0..6 */
    static inline void conn_clear_snapshot(struct conn *r) \{
      memset((char *)r + 0, 0, 6);
    }
    static inline void conn_copy_snapshot(struct conn *to, const struct conn *from) \{
      memcpy((char *)to + 0, (const char *)from + 0, 6);
    }
    static inline int conn_equal_snapshot(const struct conn *a, const struct conn *b) \{
      return memcmp((const char *)a + 0, (const char *)b + 0, 6) == 0;
    }

    #endif

    """
  expect run_tool("--header conn", input) == CommandResult { stdout }
}

test "a header gives a split group its operations, and a comment on what it conflicts with" {
  input = """
    field x 4 4 as float
    field y 4 4 as float
    field z 4 4 as float
    group xy x y
    group yz y z
    group default z x

    """
  stdout = """
    /* Made by fieldgroups, for C11 to C23. Don't edit it: make it again. */
    #ifndef FIELDGROUPS_point
    #define FIELDGROUPS_point
    #include <stddef.h>
    #include <stdint.h>
    #include <string.h>

    /* size 12, alignment 4, padding 0 (the least possible) */
    struct point \{
      _Alignas(4) float x;
      _Alignas(4) float y;
      _Alignas(4) float z;
    };

    _Static_assert(sizeof(struct point) == 12 && _Alignof(struct point) == 4, "point has changed");
    _Static_assert(offsetof(struct point, x) == 0 && sizeof(((struct point *)0)->x) == 4, "point.x has changed");
    _Static_assert(offsetof(struct point, y) == 4 && sizeof(((struct point *)0)->y) == 4, "point.y has changed");
    _Static_assert(offsetof(struct point, z) == 8 && sizeof(((struct point *)0)->z) == 4, "point.z has changed");

    /* group xy: whole, bytes 0..8 */
    static inline void point_clear_xy(struct point *r) \{
      memset((char *)r + 0, 0, 8);
    }
    static inline void point_copy_xy(struct point *to, const struct point *from) \{
      memcpy((char *)to + 0, (const char *)from + 0, 8);
    }
    static inline int point_equal_xy(const struct point *a, const struct point *b) \{
      return memcmp((const char *)a + 0, (const char *)b + 0, 8) == 0;
    }

    /* group yz: whole, bytes 4..12 */
    static inline void point_clear_yz(struct point *r) \{
      memset((char *)r + 4, 0, 8);
    }
    static inline void point_copy_yz(struct point *to, const struct point *from) \{
      memcpy((char *)to + 4, (const char *)from + 4, 8);
    }
    static inline int point_equal_yz(const struct point *a, const struct point *b) \{
      return memcmp((const char *)a + 4, (const char *)b + 4, 8) == 0;
    }

    /* group default: split, bytes 0..4 8..12; conflicts with xy and yz */
    static inline void point_clear_default(struct point *r) \{
      memset((char *)r + 0, 0, 4);
      memset((char *)r + 8, 0, 4);
    }
    static inline void point_copy_default(struct point *to, const struct point *from) \{
      memcpy((char *)to + 0, (const char *)from + 0, 4);
      memcpy((char *)to + 8, (const char *)from + 8, 4);
    }
    static inline int point_equal_default(const struct point *a, const struct point *b) \{
      return memcmp((const char *)a + 0, (const char *)b + 0, 4) == 0
        && memcmp((const char *)a + 8, (const char *)b + 8, 4) == 0;
    }

    #endif

    """
  expect run_tool("--header point point.txt", files: [("point.txt", input)])
    == CommandResult { stdout }
}

test "a header begins with the first field" {
  input = """
    field x 4 4 as float
    field y 4 4 as float
    field z 4 4 as float
    group xy x y
    group yz y z
    group zx z x
    first z

    """
  stdout = """
    /* Made by fieldgroups, for C11 to C23. Don't edit it: make it again. */
    #ifndef FIELDGROUPS_point
    #define FIELDGROUPS_point
    #include <stddef.h>
    #include <stdint.h>
    #include <string.h>

    /* size 12, alignment 4, padding 0 (the least possible) */
    struct point \{
      _Alignas(4) float z;
      _Alignas(4) float y;
      _Alignas(4) float x;
    };

    _Static_assert(sizeof(struct point) == 12 && _Alignof(struct point) == 4, "point has changed");
    _Static_assert(offsetof(struct point, z) == 0 && sizeof(((struct point *)0)->z) == 4, "point.z has changed");
    _Static_assert(offsetof(struct point, y) == 4 && sizeof(((struct point *)0)->y) == 4, "point.y has changed");
    _Static_assert(offsetof(struct point, x) == 8 && sizeof(((struct point *)0)->x) == 4, "point.x has changed");

    /* group xy: whole, bytes 4..12 */
    static inline void point_clear_xy(struct point *r) \{
      memset((char *)r + 4, 0, 8);
    }
    static inline void point_copy_xy(struct point *to, const struct point *from) \{
      memcpy((char *)to + 4, (const char *)from + 4, 8);
    }
    static inline int point_equal_xy(const struct point *a, const struct point *b) \{
      return memcmp((const char *)a + 4, (const char *)b + 4, 8) == 0;
    }

    /* group yz: whole, bytes 0..8 */
    static inline void point_clear_yz(struct point *r) \{
      memset((char *)r + 0, 0, 8);
    }
    static inline void point_copy_yz(struct point *to, const struct point *from) \{
      memcpy((char *)to + 0, (const char *)from + 0, 8);
    }
    static inline int point_equal_yz(const struct point *a, const struct point *b) \{
      return memcmp((const char *)a + 0, (const char *)b + 0, 8) == 0;
    }

    /* group zx: split, bytes 0..4 8..12; conflicts with xy and yz */
    static inline void point_clear_zx(struct point *r) \{
      memset((char *)r + 0, 0, 4);
      memset((char *)r + 8, 0, 4);
    }
    static inline void point_copy_zx(struct point *to, const struct point *from) \{
      memcpy((char *)to + 0, (const char *)from + 0, 4);
      memcpy((char *)to + 8, (const char *)from + 8, 4);
    }
    static inline int point_equal_zx(const struct point *a, const struct point *b) \{
      return memcmp((const char *)a + 0, (const char *)b + 0, 4) == 0
        && memcmp((const char *)a + 8, (const char *)b + 8, 4) == 0;
    }

    #endif

    """
  expect run_tool("--header point", input) == CommandResult { stdout }
}
