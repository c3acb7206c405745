import random
import ./brute_force { expect_conflict_with_none_to_spare }
import ./parse { parse }
import ./plan { plan }
import ./record { Field, FieldId, Group }
import ./samples { random_record }

fn numbers(from: Int, to: Int) -> List<Int> { List.filled_by(to - from, i => from + i) }

// Returns the rivals of the last group, which has to be the only one that's split.
fn last_rivals(field_count: Int, sets: [List<Int>]) -> List<Rank> {
  fields = List.filled(field_count, Field { name: "f", size: 1, align: 1 })
  groups = sets.map(set => Group { name: "g", members: set.map(id => FieldId(id)).sorted() })
  outcomes = plan(Record { fields, groups }).outcomes
  expect outcomes.count(outcome => outcome.conflict is not none) == 1
  outcomes[sets.size - 1].conflict?.rivals else []
}

test "a conflicting set has only kept groups of higher rank, and needs each one" (seed: u64) {
  var rng = random.new(seed)
  field_count = 3 + rng.below(20)
  record = random_record(edit rng, field_count, 25)
  outcomes = plan(record).outcomes
  for rank, outcome in outcomes {
    expect (outcome.conflict is none) == (outcome.ranges.size == 1)
    conflict = outcome.conflict else continue
    rivals = conflict.rivals
    expect rivals.all(rival => rival < rank and outcomes[rival].ranges.size == 1)
    sets = rivals.map(rival => record.groups[rival].members)
    expect_conflict_with_none_to_spare(field_count, record.groups[rank].members, sets)
  }
}

test "each of Tucker's five smallest conflicts is found whole, whichever group ranks last" {
  n = each(3, 4, 40)
  path = numbers(1, n).map(id => [id - 1, id].list())
  families: List<List<List<Int>>> = [
    path + [[0, n - 1]],
    path + [numbers(0, n - 1) + [n], numbers(1, n + 1)],
    path + [numbers(1, n - 1) + [n]],
    [[0, 1], [2, 3], [4, 5], [1, 3, 5]],
    [[0, 1], [2, 3], [0, 1, 2, 3], [0, 3, 4]],
  ]
  for sets in families {
    for last in 0..sets.size {
      ranked = sets[last + 1..].list() + sets[..last + 1]
      expect last_rivals(n + 3, ranked).size == sets.size - 1
    }
  }
}

test "a short conflict is preferred to a long one" {
  path = numbers(1, 41).map(id => [id - 1, id].list())
  expect last_rivals(41, path + [numbers(0, 21), numbers(20, 41), [0, 40]]) == [40, 41]
}

test "a split without a good reason is caught" {
  record = parse("field a 1 1\nfield b 1 1\nfield c 1 1\ngroup ab a b\ngroup bc b c\ngroup ac a c")
  good = plan(record).outcomes
  expect is_justified(record, good, 2)

  var unexplained = copy good, outranking = copy good, blaming_a_split = copy good
  unexplained[2].conflict = none
  outranking[1].conflict =
    good[2].conflict.map(conflict => Conflict { ..conflict, split: 1, rivals: [0, 2] })
  outranking[2].ranges = good[1].ranges
  blaming_a_split[0].ranges = good[2].ranges
  expect not is_justified(record, unexplained, 2)
  expect not is_justified(record, outranking, 1)
  expect not is_justified(record, blaming_a_split, 2)
}
