import ./parse { parse }
import ./plan { plan }

test "a split without a good reason is caught" {
  record = parse("field a 1 1\nfield b 1 1\nfield c 1 1\ngroup ab a b\ngroup bc b c\ngroup ac a c")
  good = plan(record).outcomes
  expect is_justified(record, good, 2)

  var unexplained = copy good, outranking = copy good, blaming_a_split = copy good
  unexplained[2].conflict = none
  outranking[1].conflict =
    good[2].conflict.map(conflict => Conflict { ..conflict, split: 1, rivals: [0, 2] })
  outranking[2].ranges = good[1].ranges
  blaming_a_split[0].ranges = good[2].ranges
  expect not is_justified(record, unexplained, 2)
  expect not is_justified(record, outranking, 1)
  expect not is_justified(record, blaming_a_split, 2)
}
