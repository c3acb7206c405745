// Sums up where a fixed sequence of fields ends, for every offset at which it could start.
import ./record { Alignment, Field }

// Alignments are powers of two, so however many fields a sequence has, it acts like `head` bytes,
// then padding up to its largest alignment, and then `tail` bytes.
pub data Shape { align: Alignment, head: Int, tail: Int }

pub const empty_shape = Shape { align: 1, head: 0, tail: 0 }

pub fn Shape.of(field: Field) -> Shape { Shape { align: field.align, head: 0, tail: field.size } }

// Never decreases as `start` increases. So of two ways to begin a sequence, the one that ends
// sooner is at least as good, whatever follows.
pub fn Shape.end(self, start: Int) -> Int { align_up(start + @head, @align) + @tail }

// The fewest bytes that it takes from any start.
pub fn Shape.length(self) -> Int { @head + @tail }

// Returns the latest start that gives the same end as this one.
pub fn Shape.latest_start(self, start: Int) -> Int { @end(start) - @length() }

// Returns the shape of this sequence followed by another.
pub fn Shape.then(self, next: Shape) -> Shape {
  between = @tail + next.head
  if next.align <= @align {
    return Shape { align: @align, head: @head, tail: align_up(between, next.align) + next.tail }
  }

  // Whole multiples of the alignment move to the tail, so that sequences that act alike look alike.
  head = @head + align_up(between, @align)
  odd_part = head & (next.align - 1)
  Shape { align: next.align, head: odd_part, tail: head - odd_part + next.tail }
}

// A mask is several times as fast as the division in `round_up`.
fn align_up(offset: Int, align: Alignment) -> Int { (offset + align - 1) & ~(align - 1) }
