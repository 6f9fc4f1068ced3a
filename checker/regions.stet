// Compares the two forms when the entries are limited. Comparing them throughout takes a few calls
// for each row and column in which they differ, and says nothing of a pair in which the forward
// form's search stopped early. So such a region is halved until just those pairs are left.
import random { Rng }
import ./blocks { Layout, Limit }
import ./direction { Axis }
import ./pairs { PairId }
import ./probe { Form, is_kink_seen }
import ./report { PointReport, adds_only_confirmed }
import ./site { Ask, Site }
import ./transposed { search_transposed }

// The blocks from `start` up to `end`.
data Span { start: Size, end: Size }

fn Span.has(self, block: Size) -> Bool { @start <= block < @end }

fn Span.is_single(self) -> Bool { @end - @start == 1 }

fn Span.halves(self) -> List<Span> {
  middle = (@start + @end) / 2
  [Span { start: @start, end: middle }, Span { start: middle, end: @end }]
}

// The pairs of some output blocks and some input blocks, in both forms.
pub type Region { outputs: Span, inputs: Span }

pub fn Region.whole(layout: Layout) -> Region {
  Region {
    outputs: Span { start: 0, end: layout.outputs.count() },
    inputs: Span { start: 0, end: layout.inputs.count() },
  }
}

pub fn Region.of(id: PairId) -> Region {
  Region {
    outputs: Span { start: id.output_block, end: id.output_block + 1 },
    inputs: Span { start: id.input_block, end: id.input_block + 1 },
  }
}

pub fn Region.has(self, id: PairId) -> Bool {
  @outputs.has(id.output_block) and @inputs.has(id.input_block)
}

pub fn Region.outputs_of(self, site: Site, layout: Layout) -> List<Size> {
  site.outputs().filter(output => @outputs.has(layout.outputs.holding(output)))
}

pub fn Region.axes_among(self, axes: [Axis], layout: Layout) -> List<Axis> {
  axes.filter(axis => @inputs.has(layout.inputs.holding(axis.input)))
}

// Its pair in this form, unless it has several.
pub fn Region.only_pair(self, form: Form) -> PairId? {
  if not @outputs.is_single() or not @inputs.is_single() { return none }
  PairId { form, output_block: @outputs.start, input_block: @inputs.start }
}

// One pair has none.
fn Region.halves(self) -> List<Region> {
  if not @outputs.is_single() {
    return @outputs.halves().map(outputs => Region { ..self, outputs })
  }

  if not @inputs.is_single() {
    return @inputs.halves().map(inputs => Region { ..self, inputs })
  }

  []
}

// Returns the regions that it gave up on. With no `limit`, there are none.
pub fn compare_forms<E>(
  edit report: PointReport,
  site: Site,
  axes: [Axis],
  regions: [Region],
  one_by_one: Bool,
  limit: Limit?,
  edit rng: Rng,
  ask: Ask<E>,
) -> List<Region> {
  claim if is_kink_seen() { report.kink is not none }
  claim adds_only_confirmed(report, old report)
  claim if succeeds and limit is none { result.is_empty() }
  claim if succeeds and result.is_empty() and report.kink is none {
    every region in regions { is_compared(region) }
  }

  var pending = copy regions, given_up = List<Region>()
  while report.kink is none and pending.pop() is some(region) {
    invariant (report.kink is not none or not is_kink_seen())
      and adds_only_confirmed(report, old report)
    invariant limit is not none or given_up.is_empty()
    invariant not given_up.is_empty() or every first in regions {
      is_compared(first) or any other in pending { identical(other, first) }
    }

    region_axes = region.axes_among(axes, report.layout)
    if search_transposed(edit report, site, region, region_axes, one_by_one, limit, edit rng, ask) {
      continue
    }

    given_up.push(region)
    pending.extend(
      region.halves().filter(half => not half.axes_among(axes, report.layout).is_empty())
    )
  }

  given_up
}

// Whether the comparison of the two forms ran to its end, over all of this region at once.
pub spec fn is_compared(region: Region) -> Bool {
  any search_transposed(_, _, compared) returned is_finished {
    is_finished and identical(compared, region)
  }
}
