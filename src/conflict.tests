import ./record { Field, Group }

// The groups 0 to 3 form a ring of the fields 0 to 3, and group 4 has them all.
fn ring() -> Record {
  members: List<List<FieldId>> = [[0, 1], [1, 2], [2, 3], [0, 3], [0, 1, 2, 3]]
  Record {
    fields: List.filled(4, Field { name: "f", size: 1, align: 1 }),
    groups: members.map(ids => Group { name: "g", members: ids }),
  }
}

fn ring_conflict() -> Conflict {
  long_way: List<Link> = [Link { group: 2, field: 3 }, Link { group: 3, field: 0 }]
  Conflict {
    split: 3,
    rivals: [0, 1, 2],
    ties: [
      Tie { from: 0, to: 1, avoided: 2, links: [Link { group: 0, field: 1 }] },
      Tie { from: 1, to: 2, avoided: 0, links: [Link { group: 1, field: 2 }] },
      Tie { from: 2, to: 0, avoided: 1, links: long_way },
    ],
  }
}

test "a ring is a conflict" { expect ring_conflict().is_valid(ring()) }

test "evidence with any one flaw is rejected" {
  var conflict = ring_conflict()
  match each(0..8) {
    0 => {
      conflict.rivals.push(4)
      conflict.ties[0].links[0].group = 4  // It has the avoided field.
    }
    1 => conflict.ties[0].links[0].group = 3  // It lacks the field that it leads to.
    2 => conflict.ties[2].links.remove(0)     // The tie has a gap.
    3 => conflict.ties[2].links.truncate(1)   // The tie stops short.
    4 => conflict.ties[1].links[0].group = 9
    5 => conflict.ties[1].avoided = 3
    6 => conflict.rivals.truncate(2)
    else => conflict.ties.fill(Tie { from: 0, to: 0, avoided: 0, links: [] })
  }

  expect not conflict.is_valid(ring())
}
