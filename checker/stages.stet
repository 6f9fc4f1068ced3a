// Runs each stage of the work at a point through the gate.
//
// The proof of these claims follows `meter` through every loop that it's passed to, and only
// finishes if there aren't too many and the function has no other claims. So each stage has a
// function of its own, and claims about the report go on the stage itself or on its caller.
import random { Rng }
import ./alone { search_forward_alone, search_transposed_alone }
import ./blocks { Limit }
import ./causes { find_causes }
import ./direction { Axis, Direction }
import ./gate { Call, Gate, is_within }
import ./linearity { retest_linearity, test_linearity }
import ./pairs { PairId }
import ./regions { Region, compare_forms }
import ./report { Entry, PointReport }
import ./search { search_groups, search_ridges }
import ./site { Site }

pub fn search_through<E>(
  edit meter: Gate,
  edit report: PointReport,
  site: Site,
  groups: [Direction],
  one_by_one: Bool,
  user: fn(Call, [F64], [F64]) -> List<F64> fails E,
) {
  proved require report.kink is none

  claim meter.spent == old meter.spent + gate.call_user.calls.size
    and meter.budget == old meter.budget
  claim before gate.call_user(_, position, _, _) { is_within(position, old meter.bounds) }
  claim before gate.call_user {
    old meter.spent + gate.call_user.calls.size < old meter.budget
  }

  claim identical(meter.bounds, old meter.bounds)

  search_groups(
    edit report,
    site,
    :forward,
    groups,
    site.outputs(),
    one_by_one,
    (call, at, vector) => { meter.call(call, at, vector, user) },
  )
}

pub fn test_linearity_through<E>(
  edit meter: Gate,
  edit report: PointReport,
  site: Site,
  parts: [Direction],
  user: fn(Call, [F64], [F64]) -> List<F64> fails E,
) {
  claim meter.spent == old meter.spent + gate.call_user.calls.size
    and meter.budget == old meter.budget
  claim before gate.call_user(_, position, _, _) { is_within(position, old meter.bounds) }
  claim before gate.call_user {
    old meter.spent + gate.call_user.calls.size < old meter.budget
  }

  claim identical(meter.bounds, old meter.bounds)

  test_linearity(edit report, site, parts, (call, at, vector) => {
    meter.call(call, at, vector, user)
  })
}

pub fn compare_forms_through<E>(
  edit meter: Gate,
  edit report: PointReport,
  site: Site,
  axes: [Axis],
  regions: [Region],
  one_by_one: Bool,
  limit: Limit?,
  edit rng: Rng,
  user: fn(Call, [F64], [F64]) -> List<F64> fails E,
) -> List<Region> {
  claim meter.spent == old meter.spent + gate.call_user.calls.size
    and meter.budget == old meter.budget
  claim before gate.call_user(_, position, _, _) { is_within(position, old meter.bounds) }
  claim before gate.call_user {
    old meter.spent + gate.call_user.calls.size < old meter.budget
  }

  claim identical(meter.bounds, old meter.bounds)

  compare_forms(
    edit report,
    site,
    axes,
    regions,
    one_by_one,
    limit,
    edit rng,
    (call, at, vector) => { meter.call(call, at, vector, user) },
  )
}

pub fn search_transposed_alone_through<E>(
  edit meter: Gate,
  edit report: PointReport,
  site: Site,
  groups: [Direction],
  ids: [PairId],
  limit: Limit,
  edit rng: Rng,
  user: fn(Call, [F64], [F64]) -> List<F64> fails E,
) {
  claim meter.spent == old meter.spent + gate.call_user.calls.size
    and meter.budget == old meter.budget
  claim before gate.call_user(_, position, _, _) { is_within(position, old meter.bounds) }
  claim before gate.call_user {
    old meter.spent + gate.call_user.calls.size < old meter.budget
  }

  claim identical(meter.bounds, old meter.bounds)

  search_transposed_alone(edit report, site, groups, ids, limit, edit rng, (call, at, vector) => {
    meter.call(call, at, vector, user)
  })
}

pub fn search_forward_alone_through<E>(
  edit meter: Gate,
  edit report: PointReport,
  site: Site,
  groups: [Direction],
  user: fn(Call, [F64], [F64]) -> List<F64> fails E,
) {
  claim meter.spent == old meter.spent + gate.call_user.calls.size
    and meter.budget == old meter.budget
  claim before gate.call_user(_, position, _, _) { is_within(position, old meter.bounds) }
  claim before gate.call_user {
    old meter.spent + gate.call_user.calls.size < old meter.budget
  }

  claim identical(meter.bounds, old meter.bounds)

  search_forward_alone(edit report, site, groups, (call, at, vector) => {
    meter.call(call, at, vector, user)
  })
}

pub fn search_ridges_through<E>(
  edit meter: Gate,
  edit report: PointReport,
  site: Site,
  groups: [Direction],
  entries: [Entry],
  user: fn(Call, [F64], [F64]) -> List<F64> fails E,
) {
  claim meter.spent == old meter.spent + gate.call_user.calls.size
    and meter.budget == old meter.budget
  claim before gate.call_user(_, position, _, _) { is_within(position, old meter.bounds) }
  claim before gate.call_user {
    old meter.spent + gate.call_user.calls.size < old meter.budget
  }

  claim identical(meter.bounds, old meter.bounds)

  search_ridges(edit report, site, groups, entries, (call, at, vector) => {
    meter.call(call, at, vector, user)
  })
}

pub fn retest_through<E>(
  edit meter: Gate,
  edit report: PointReport,
  site: Site,
  parts: [Direction],
  has_transposed: Bool,
  edit rng: Rng,
  user: fn(Call, [F64], [F64]) -> List<F64> fails E,
) {
  claim meter.spent == old meter.spent + gate.call_user.calls.size
    and meter.budget == old meter.budget
  claim before gate.call_user(_, position, _, _) { is_within(position, old meter.bounds) }
  claim before gate.call_user {
    old meter.spent + gate.call_user.calls.size < old meter.budget
  }

  claim identical(meter.bounds, old meter.bounds)

  retest_linearity(edit report, site, parts, has_transposed, edit rng, (call, at, vector) => {
    meter.call(call, at, vector, user)
  })
}

pub fn find_causes_through<E>(
  edit meter: Gate,
  edit report: PointReport,
  site: Site,
  groups: [Direction],
  edit rng: Rng,
  user: fn(Call, [F64], [F64]) -> List<F64> fails E,
) {
  claim meter.spent == old meter.spent + gate.call_user.calls.size
    and meter.budget == old meter.budget
  claim before gate.call_user(_, position, _, _) { is_within(position, old meter.bounds) }
  claim before gate.call_user {
    old meter.spent + gate.call_user.calls.size < old meter.budget
  }

  claim identical(meter.bounds, old meter.bounds)

  find_causes(edit report, site, groups, edit rng, (call, at, vector) => {
    meter.call(call, at, vector, user)
  })
}
