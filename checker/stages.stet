// Runs each stage of the work at a point through the gate.
//
// The proof of Meter's claims follows the gate through every loop that it's passed to, and only
// finishes if there aren't too many and the method has no other claims. So each stage has a method
// of its own, and claims about the report go on the stage itself or on its caller. One method that
// took the stage as a closure wouldn't do, since a proof can't count the calls of a closure that
// it's given.
import random { Rng }
import ./alone { search_forward_alone, search_transposed_alone }
import ./blocks { Limit }
import ./causes { find_causes }
import ./direction { Axis, Direction }
import ./gate { Bounds, Call, Gate, is_within }
import ./linearity { retest_linearity, test_linearity }
import ./pairs { PairId }
import ./regions { Region, compare_forms }
import ./report { Entry, PointReport }
import ./search { search_groups, search_ridges }
import ./site { Site }

// The gate, as the stages use it. A stage's method has its name, and takes the user's code in place
// of `ask`.
pub unique type Meter { pub readonly gate: Gate }
  // Each call of the user's code is counted, and the budget and the bounds stay as they were.
  claim every method {
    @gate.spent == old @gate.spent + gate.call_user.calls.size and @gate.budget == old @gate.budget
  }

  claim every method { identical(@gate.bounds, old @gate.bounds) }

  // No call is out of bounds, or over the budget.
  claim every method {
    before gate.call_user(_, position, _, _) { is_within(position, old @gate.bounds) }
  }

  claim every method {
    before gate.call_user {
      old @gate.spent + gate.call_user.calls.size < old @gate.budget
    }
  }

pub fn Meter.new(bounds: [Bounds], budget: Size) -> Meter { Meter { gate: Gate(bounds, budget) } }

// Returns none if the position is out of bounds.
pub fn Meter.values_at<E>(
  edit self,
  position: [F64],
  user: fn(Call, [F64], [F64]) -> List<F64> fails E,
) -> List<F64>? {
  @gate.call(:function, position, [], user)
}

pub fn Meter.search_groups<E>(
  edit self,
  edit report: PointReport,
  site: Site,
  groups: [Direction],
  one_by_one: Bool,
  user: fn(Call, [F64], [F64]) -> List<F64> fails E,
) {
  proved require report.kink is none

  search_groups(
    edit report,
    site,
    :forward,
    groups,
    site.outputs(),
    one_by_one,
    (call, at, vector) => { @gate.call(call, at, vector, user) },
  )
}

pub fn Meter.test_linearity<E>(
  edit self,
  edit report: PointReport,
  site: Site,
  parts: [Direction],
  user: fn(Call, [F64], [F64]) -> List<F64> fails E,
) {
  test_linearity(edit report, site, parts, (call, at, vector) => {
    @gate.call(call, at, vector, user)
  })
}

pub fn Meter.compare_forms<E>(
  edit self,
  edit report: PointReport,
  site: Site,
  axes: [Axis],
  regions: [Region],
  one_by_one: Bool,
  limit: Limit?,
  edit rng: Rng,
  user: fn(Call, [F64], [F64]) -> List<F64> fails E,
) -> List<Region> {
  compare_forms(
    edit report,
    site,
    axes,
    regions,
    one_by_one,
    limit,
    edit rng,
    (call, at, vector) => { @gate.call(call, at, vector, user) },
  )
}

pub fn Meter.search_transposed_alone<E>(
  edit self,
  edit report: PointReport,
  site: Site,
  groups: [Direction],
  ids: [PairId],
  limit: Limit,
  edit rng: Rng,
  user: fn(Call, [F64], [F64]) -> List<F64> fails E,
) {
  search_transposed_alone(edit report, site, groups, ids, limit, edit rng, (call, at, vector) => {
    @gate.call(call, at, vector, user)
  })
}

pub fn Meter.search_forward_alone<E>(
  edit self,
  edit report: PointReport,
  site: Site,
  groups: [Direction],
  user: fn(Call, [F64], [F64]) -> List<F64> fails E,
) {
  search_forward_alone(edit report, site, groups, (call, at, vector) => {
    @gate.call(call, at, vector, user)
  })
}

pub fn Meter.search_ridges<E>(
  edit self,
  edit report: PointReport,
  site: Site,
  groups: [Direction],
  entries: [Entry],
  user: fn(Call, [F64], [F64]) -> List<F64> fails E,
) {
  search_ridges(edit report, site, groups, entries, (call, at, vector) => {
    @gate.call(call, at, vector, user)
  })
}

pub fn Meter.retest_linearity<E>(
  edit self,
  edit report: PointReport,
  site: Site,
  parts: [Direction],
  has_transposed: Bool,
  edit rng: Rng,
  user: fn(Call, [F64], [F64]) -> List<F64> fails E,
) {
  retest_linearity(edit report, site, parts, has_transposed, edit rng, (call, at, vector) => {
    @gate.call(call, at, vector, user)
  })
}

pub fn Meter.find_causes<E>(
  edit self,
  edit report: PointReport,
  site: Site,
  groups: [Direction],
  edit rng: Rng,
  user: fn(Call, [F64], [F64]) -> List<F64> fails E,
) {
  find_causes(edit report, site, groups, edit rng, (call, at, vector) => {
    @gate.call(call, at, vector, user)
  })
}
