// Decides which groups stay whole, and lays the record out.
import ./first_field { place_with_first }
import ./layout { Layout }
import ./outcomes { Outcome, checked_outcomes, is_whole_or_ruled_out }
import ./placement { Placement, is_listed_or_smaller, place }
import ./ranking { Ranking, rank_groups }
import ./record { Record }

pub data Plan {
  layout: Layout,

  // By rank.
  outcomes: List<Outcome>,

  // Whether it's certain that no smaller layout keeps the same groups whole, and begins with any
  // field that has to come first.
  is_smallest: Bool,
}

// A first field never costs a group. If the kept ones don't let it come first, there's no plan.
pub fn plan(record: Record) -> Plan {
  claim if record.first is none { succeeds }
  claim if succeeds {
    result.layout.holds(record.fields) and result.layout.is_aligned_for(record.fields)
  }

  claim if succeeds { result.outcomes.size == record.groups.size }
  claim if succeeds {
    every rank, group in record.groups {
      result.layout.is_covered(group.members, result.outcomes[rank].ranges)
        and result.layout.is_fitted(group.members, result.outcomes[rank].ranges)
    }
  }

  claim if succeeds
      and result.layout.size - record.fields.sum(field => field.size) < result.layout.align {
    result.is_smallest and result.layout.is_least_of_all(record.fields)
  }

  claim if succeeds and record.may_begin_with(0) and is_whole_as_listed(record, result.outcomes) {
    is_listed_or_smaller(result.layout, record)
  }

  // Naming the field that the layout would begin with anyway never makes the record larger.
  claim if succeeds
      and record.first is some(first)
      and plan(record.without_first()) returns unforced {
    if unforced.layout.bytes[first.field].start == 0 { result.layout.size <= unforced.layout.size }
  }

  // These hold because every plan is checked before it's returned.
  claim if succeeds and record.first is some(first) { result.layout.bytes[first.field].start == 0 }
  claim if fails blocked { record.first == blocked.first and blocked.is_real(record) }
  claim if succeeds {
    every rank in 0..record.groups.size { is_whole_or_ruled_out(record, result.outcomes, rank) }
  }

  claim if succeeds {
    every outcome in result.outcomes {
      if outcome.conflict is none { outcome.ranges.size == 1 } else { outcome.ranges.size > 1 }
    }
  }

  Ranking { orderings, verdicts } = rank_groups(record.fields.size, record.groups)
  Placement { layout, is_smallest } = match record.first {
    some(first) => place_with_first(record, first, orderings, verdicts)
    none => place(record, orderings.tree, verdicts)
  }

  outcomes = checked_outcomes(layout, record, verdicts)
  Plan { layout, outcomes, is_smallest }
}

// Whether every group that's whole would be in the listed order too.
spec fn is_whole_as_listed(record: Record, outcomes: [Outcome]) -> Bool {
  every rank, group in record.groups {
    if rank < outcomes.size and outcomes[rank].ranges.size == 1 { group.is_whole_as_listed() }
  }
}
