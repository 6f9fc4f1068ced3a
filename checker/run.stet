// Runs a whole check: it tests what it was given, and then examines each point in turn.
import random { Rng }
import ./blocks { Layout, Limit }
import ./direction { Direction, axes_of, can_move, group_axes, movable_inputs }
import ./disputes { blamed_places }
import ./gate { Bounds, Call, Gate, OutOfBudget, is_within }
import ./judge { Tolerance }
import ./nudge { Distance, are_nearby_points, nearby_points }
import ./options { Options }
import ./pairs { PairId, pair_of, pairs_among }
import ./probe { Form, is_kink_seen, is_passed }
import ./refusals { BadInput, distance_for, layout_for, validate }
import ./regions { Region, is_compared }
import ./report { Near, PointReport, Report, adds_only_confirmed, is_confirmed, same_findings }
import ./search { is_faulted, search_groups }
import ./site { Site }
import ./slips { suggest_slips }
import ./stages { Meter }

pub fn run<E>(
  points: [List<F64>],
  options: Options,
  has_transposed: Bool,
  user: fn(Call, [F64], [F64]) -> List<F64> fails E,
) -> Report {
  // The user's code is never called out of bounds.
  claim before gate.call_user(_, position, _, _) { is_within(position, options.bounds) }

  // Nor is it called more often than the budget allows, and the report has the true count.
  claim before gate.call_user { gate.call_user.calls.size < options.budget }
  claim if succeeds { result.evaluations == gate.call_user.calls.size }
  claim if succeeds { result.evaluations <= options.budget }

  // There's no way round the gate.
  claim never uses gate.call_user except [Gate.call, user]

  // The report holds what was found at these points, with these options.
  claim if succeeds {
    check_points.calls.size == 1
      and last check_points(_, given, distance, chosen) returned found
      and identical(result.points, found)
      and identical(given, points)
      and identical(chosen, options)
      and not points.is_empty()
      and (distance is none) == (options.nudge is none)
  }

  validate(points, options.bounds)
  layout = layout_for(points, options)
  distance = distance_for(options)

  var meter = Meter(options.bounds, options.budget)
  reports = check_points(edit meter, points, distance, options, layout, has_transposed, user)
  Report { points: reports, evaluations: meter.gate.spent }
}

// Checks the test points, and then those that a nudge adds.
fn check_points<E>(
  edit meter: Meter,
  points: [List<F64>],
  distance: Distance?,
  options: Options,
  layout: Layout,
  has_transposed: Bool,
  user: fn(Call, [F64], [F64]) -> List<F64> fails E,
) -> List<PointReport> {
  // Each point is checked once, in order, and only the guesses are added to what was found there.
  claim before check_point(_, index, point, origin) {
    index == check_point.calls.size
      and (origin is none) == (index < points.size)
      and (index >= points.size or identical(point, points[index]))
  }

  claim if succeeds {
    result.size >= points.size
      and check_point.calls.size == result.size
      and every check_point(_, index) returned found {
        index < result.size and same_findings(result[index], found)
      }
  }

  // With a nudge, each test point that's nonsmooth gets one nearby point. Nothing else is added.
  claim if succeeds and not points.is_empty() {
    any nearby_points returned added {
      are_nearby_points(added, result, points.size, distance is not none)
        and result.size == points.size + added.size
        and are_in_order(result, points.size, added)
    }
  }

  var reports = List<PointReport>(), nearby = List<Near>()
  while reports.size < points.size + nearby.size {
    invariant check_point.calls.size == reports.size <= points.size + nearby.size
    invariant every check_point(_, done) returned found {
      done < reports.size and identical(reports[done], found)
    }

    invariant if reports.size < points.size or points.is_empty() {
      nearby.is_empty()
    } else {
      are_nearby_points(nearby, reports, points.size, distance is not none)
        and any nearby_points returned added { identical(added, nearby) }
    }

    invariant are_in_order(reports, points.size, nearby)

    index = reports.size
    (point, origin): ([F64], Size?) = if index < points.size {
      (points[index], none)
    } else {
      near = nearby[index - points.size]
      (near.coordinates, near.point)
    }

    reports.push(
      check_point(edit meter, index, point, origin, options, layout, has_transposed, user)
    )

    if reports.size == points.size { nearby = nearby_points(points, reports, distance, options) }
  }

  suggest_slips(edit reports, points)
  reports
}

// Whether the reports so far are those of `count` test points, and then of these nearby points.
spec fn are_in_order(reports: [PointReport], count: Int, nearby: [Near]) -> Bool {
  opaque

  reports.size <= count + nearby.size and every i, found in reports {
    if i < count { found.near is none } else { identical(found.near, nearby[i - count]) }
  }
}

// `origin` is the test point that this one is near, if a nudge added it.
fn check_point<E>(
  edit meter: Meter,
  index: Size,
  point: [F64],
  origin: Size?,
  options: Options,
  layout: Layout,
  has_transposed: Bool,
  user: fn(Call, [F64], [F64]) -> List<F64> fails E,
) -> PointReport {
  // A point that the budget cut short always has a doubt that says so, and is never blamed.
  claim if succeeds and (meter.gate.has_run_out or examine failed _) {
    result.doubts.has(:out_of_budget)
      and result.entries.is_empty()
      and result.pairs.is_empty()
      and result.verdict() == if result.kink is none { :inconclusive } else { :nonsmooth }
  }

  // Only such a point has suspects, and only if it has no kink.
  claim if succeeds and not result.has_no_suspects() {
    (meter.gate.has_run_out or examine failed _) and result.kink is none
  }

  // A kink that any probe finds marks the point, even if the budget then runs out.
  claim if succeeds and is_kink_seen() { result.kink is not none }

  // Each entry or suspect was confirmed by a probe of its coordinate alone, and every probe is at
  // this point.
  claim if succeeds {
    (every entry in result.entries { is_confirmed(entry) }) and every doubt in result.doubts {
      if doubt is :suspect(entry) { is_confirmed(entry) }
    }
  }

  claim before probe.probe(site) { identical(site.point, point) }

  // A point only agrees if every entry that can be measured was passed, and the forms were
  // compared.
  claim if succeeds and result.verdict() == :agrees { is_all_passed(point, options.bounds) }
  claim if succeeds and result.verdict() == :agrees and has_transposed {
    is_compared(Region.whole(layout))
  }

  // The same goes for each pair of the forward form, however early the search stopped anywhere.
  claim if succeeds {
    every pair in result.pairs {
      if pair.verdict == :agrees and pair.form == :forward {
        is_pair_passed(pair.id(), layout, point, options.bounds)
      }
    }
  }

  // A nearby point is reported with the very coordinates that were probed.
  claim if succeeds {
    if result.near is some(near) {
      origin == near.point and identical(near.coordinates, point)
    } else {
      origin is none
    }
  }

  var report = PointReport(layout), is_cut_short = false
  examine(
    edit meter,
    edit report,
    index,
    point,
    options,
    has_transposed,
    user,
  ) catch OutOfBudget(_) {
    is_cut_short = true
  }

  report.keep_to_limit()

  // The gate is asked as well, so that a helper that caught its failure couldn't hide it.
  if is_cut_short or meter.gate.has_run_out {
    report.cut_short()
  } else if layout.has_pairs() {
    prove every id: PairId {
      if id.form == :forward and report.kink is none and not report.faults(id) {
        is_pair_passed(id, layout, point, options.bounds)
      }
    }

    report.judge_pairs(movable_pairs(layout, point, options.bounds, has_transposed))
  }

  report.set_near(origin.map(number => Near { point: number, coordinates: point }))
  report
}

fn movable_pairs(
  layout: Layout,
  point: [F64],
  bounds: [Bounds],
  has_transposed: Bool,
) -> List<PairId> {
  forms = Form.all.filter(form => form == :forward or has_transposed)
  input_blocks = layout.inputs.holding_any(movable_inputs(point.size, bounds))
  pairs_among(forms, layout.outputs.numbers(), input_blocks)
}

fn examine<E>(
  edit meter: Meter,
  edit report: PointReport,
  index: Size,
  point: [F64],
  options: Options,
  has_transposed: Bool,
  user: fn(Call, [F64], [F64]) -> List<F64> fails E,
) {
  proved require report.is_clear(), report.pairs.is_empty()

  claim if is_kink_seen() { report.kink is not none }
  claim every entry in report.entries { is_confirmed(entry) }
  claim report.has_no_suspects() and report.pairs.is_empty()
  claim identical(report.layout, (old report).layout)
  claim every id: PairId {
    if succeeds and id.form == :forward and report.kink is none and not report.faults(id) {
      is_pair_passed(id, report.layout, point, options.bounds)
    }
  }

  claim before probe.probe(site) { identical(site.point, point) }
  claim if succeeds and report.is_clear() { is_all_passed(point, options.bounds) }
  claim if succeeds and report.is_clear() and has_transposed {
    is_compared(Region.whole(report.layout))
  }

  values = meter.values_at(point, user) else panic("the point was found to be in bounds")
  if values.is_empty() { fail BadInput.no_outputs(index) }
  if not report.layout.outputs.add_up_to(values.size) { fail BadInput.outputs_size(index) }
  if values.find_where(value => not value.is_finite()) is some(output) {
    return report.doubt(:not_finite(output))
  }

  var rng = random.stream(options.seed, index)
  groups = group_axes(point, options.bounds, edit rng)
  if groups.is_empty() { return report.doubt(:no_room) }

  tolerance = Tolerance { relative: options.tolerance, absolute: options.absolute_tolerance }
  site = Site { point, values, tolerance }
  meter.search_groups(edit report, site, groups, options.one_by_one, user)
  if report.kink is not none { return }

  prove every input, x in point {
    every output in 0..site.values.size {
      if can_move(x, options.bounds, input) {
        is_passed(input, output) or is_faulted(report, input, output)
      }
    }
  }

  prove if report.is_clear() { is_all_passed(point, options.bounds) }

  parts = if options.one_by_one { groups.flat_map(group => group.singles()) } else { copy groups }
  meter.test_linearity(edit report, site, parts, user)
  if has_transposed {
    examine_transposed(edit meter, edit report, site, groups, options.one_by_one, edit rng, user)
  }

  if not report.layout.has_pairs() or report.verdict() is :agrees | :nonsmooth { return }
  meter.retest_linearity(edit report, site, parts, has_transposed, edit rng, user)
  meter.find_causes(edit report, site, groups, edit rng, user)
}

// Checks the transposed form against the forward form, and looks for a tie behind each new entry.
fn examine_transposed<E>(
  edit meter: Meter,
  edit report: PointReport,
  site: Site,
  groups: [Direction],
  one_by_one: Bool,
  edit rng: Rng,
  user: fn(Call, [F64], [F64]) -> List<F64> fails E,
) {
  claim if is_kink_seen() { report.kink is not none }
  claim adds_only_confirmed(report, old report)
  claim if succeeds and report.is_clear() { is_compared(Region.whole(report.layout)) }

  (axes, whole) = (axes_of(groups), Region.whole(report.layout))
  searched = blamed_places(report)
  limit = if one_by_one { none } else { report.layout.limit }
  given_up =
    meter.compare_forms(edit report, site, axes, [whole], one_by_one, limit, edit rng, user)

  prove if given_up.is_empty() and report.kink is none { is_compared(whole) }

  if limit is some(most) {
    examine_forms_alone(edit meter, edit report, site, groups, given_up, most, edit rng, user)
  }

  unsearched = report.entries.filter(entry => not searched.has((entry.output, entry.input)))
  meter.search_ridges(edit report, site, groups, unsearched, user)
}

// Under a limit, one form of a pair can be too far off to be compared with the other. The other is
// then held to the function itself. `given_up` has the regions in which the comparison stopped.
fn examine_forms_alone<E>(
  edit meter: Meter,
  edit report: PointReport,
  site: Site,
  groups: [Direction],
  given_up: [Region],
  limit: Limit,
  edit rng: Rng,
  user: fn(Call, [F64], [F64]) -> List<F64> fails E,
) {
  claim if is_kink_seen() { report.kink is not none }
  claim adds_only_confirmed(report, old report)
  claim if succeeds and report.is_clear() and not given_up.is_empty() {
    is_compared(Region.whole(report.layout))
  }

  unsettled = given_up.filter_map(region => region.only_pair(:transposed))
  meter.search_transposed_alone(edit report, site, groups, unsettled, limit, edit rng, user)

  // What made the forms differ may be too slight for a group's probe, or may not be linear.
  rest = if report.verdict() == :agrees and not given_up.is_empty() {
    [Region.whole(report.layout)][..]
  } else {
    unsettled
      .filter(id => not report.is_full(id) and not report.is_full(id.twin()))
      .map(id => Region.of(id))
  }

  axes = axes_of(groups)
  _ = meter.compare_forms(edit report, site, axes, rest, one_by_one: false, none, edit rng, user)
  prove if report.is_clear() and not given_up.is_empty() {
    is_compared(Region.whole(report.layout))
  }

  meter.search_forward_alone(edit report, site, groups, user)
}

// Whether a probe has passed the forward form for each output, by each coordinate that can move.
spec fn is_all_passed(point: [F64], bounds: [Bounds]) -> Bool {
  any search_groups(_, site) returned _ {
    every input, x in point {
      every output in 0..site.values.size {
        if can_move(x, bounds, input) { is_passed(input, output) }
      }
    }
  }
}

// The same, for just the entries of one pair.
spec fn is_pair_passed(id: PairId, layout: Layout, point: [F64], bounds: [Bounds]) -> Bool {
  any search_groups(_, site) returned _ {
    every input: Size, output: Size {
      if input < point.size
          and output < site.values.size
          and can_move(point[input], bounds, input)
          and pair_of(layout, :forward, output, input) == id {
        is_passed(input, output)
      }
    }
  }
}
