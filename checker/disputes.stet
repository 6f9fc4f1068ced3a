// Reads the two forms entry by entry, and picks out the entries that a probe has to decide.
import ./agreement { Mismatch }
import ./detail { entry_needs_detail }
import ./direction { Axis }
import ./judge { Tolerance }
import ./pairs { pair_of }
import ./probe { Form, Trial }
import ./regions { Region }
import ./report { PointReport }
import ./site { Ask, Site }

// An output and an input.
type Place = (Size, Size)

pub fn blamed_places(report: PointReport) -> Set<(Size, Size)> {
  Set.of(report.entries.map(entry => (entry.output, entry.input)))
}

// The rows and columns to read, and the entries among them that are blamed already.
pub type Scope { outputs: Set<Size>, inputs: Set<Size>, blamed: Set<Place> }

// Where the forms differ, and where they may share a slip.
pub fn Scope.of(mismatch: Mismatch, report: PointReport, region: Region) -> Scope {
  blamed = blamed_places(report)
    .filter(((output, input)) => region.has(pair_of(report.layout, :forward, output, input)))
  var outputs = Set.of(mismatch.outputs), inputs = Set.of(mismatch.inputs)
  for (output, input) in blamed {
    outputs.add(output)
    inputs.add(input)
  }

  Scope { outputs, inputs, blamed }
}

pub fn Scope.widen(edit self, outputs: [Size], axes: [Axis]) {
  @outputs.extend(outputs)
  @inputs.extend(axes.map(axis => axis.input))
}

// What the probe of one coordinate is to try.
pub data Column { trials: List<Trial> = [], seeks_detail: Bool = false }

// `columns` is by input. `has_difference` says that the forms differ in at least one entry.
pub data Disputes { columns: Map<Size, Column> = Map(), has_difference: Bool = false }

pub fn find_disputes<E>(site: Site, scope: Scope, report: PointReport, ask: Ask<E>) -> Disputes {
  forward = forward_entries(site, scope.outputs, scope.inputs, ask)
  known = Known { forward, judged: judged_places(report), tolerance: site.tolerance }
  var disputes = Disputes {}
  for output in scope.outputs {
    disputes.add_row(output, site.row(output, ask), scope, known)
  }

  disputes
}

// What each row of the transposed form is read against.
data Known { forward: Map<Place, F64>, judged: Set<(Form, Size, Size)>, tolerance: Tolerance }

// An entry is in dispute if the forms differ in it, or if it's blamed. It gets a trial in each form
// that the report doesn't speak of yet.
fn Disputes.add_row(edit self, output: Size, row: [F64], scope: Scope, known: Known) {
  claim if old @has_difference { @has_difference }

  for input in scope.inputs {
    (transposed, forward) = (row[input], known.forward.get((output, input)) else 0.0)
    is_blamed = scope.blamed.has((output, input))
    if not shares_verdict(transposed, forward, known.tolerance) {
      @has_difference = true
    } else if not is_blamed {
      continue
    }

    edit column = @columns.get_or_insert(input, Column {})
    if entry_needs_detail(transposed, forward, is_blamed, known.tolerance) {
      column.seeks_detail = true
    }

    for (form, claimed) in [(Form.transposed, transposed), (Form.forward, forward)] {
      if not known.judged.has((form, output, input)) {
        column.trials.push(Trial { form, output, claimed })
      }
    }
  }
}

// The forward entry may have used up the tolerance, so one that shares its verdict gets little
// more.
fn shares_verdict(transposed: F64, forward: F64, tolerance: Tolerance) -> Bool {
  forward.is_finite() and transposed.is_near(forward, tolerance.relative / 100.0 * forward.abs())
}

// Zeros are left out, since a large Jacobian is mostly those.
fn forward_entries<E>(
  site: Site,
  outputs: Set<Size>,
  inputs: Set<Size>,
  ask: Ask<E>,
) -> Map<Place, F64> {
  var entries = Map<Place, F64>()
  for input in inputs {
    column = site.column(input, ask)
    for output in outputs {
      if column[output] != 0.0 { entries[(output, input)] = column[output] }
    }
  }

  entries
}

// The entries that the report already speaks of.
fn judged_places(report: PointReport) -> Set<(Form, Size, Size)> {
  var places = Set.of(report.entries.map(entry => (entry.form, entry.output, entry.input)))
  places.extend(report.unmeasured().map(entry => (entry.form, entry.output, entry.input)))
  places
}
