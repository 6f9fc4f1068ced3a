// Reads the two forms entry by entry, and picks out the entries that a probe has to decide.
import ./agreement { Mismatch }
import ./detail { entry_needs_detail }
import ./direction { Axis }
import ./judge { Tolerance }
import ./pairs { pair_of }
import ./probe { Form, Trial }
import ./regions { Region }
import ./report { PointReport }
import ./site { Ask, Site }

// An output and an input.
type Place = (Size, Size)

pub fn blamed_places(report: PointReport) -> Set<(Size, Size)> {
  Set.of(report.entries.map(entry => (entry.output, entry.input)))
}

// The rows and columns to read, and the entries among them that are blamed already.
pub type Scope { outputs: Set<Size>, inputs: Set<Size>, blamed: Set<Place> }

// Where the forms differ, and where they may share a slip.
pub fn Scope.of(mismatch: Mismatch, report: PointReport, region: Region) -> Scope {
  blamed = blamed_places(report)
    .filter(((output, input)) => region.has(pair_of(report.layout, :forward, output, input)))
  var outputs = Set.of(mismatch.outputs), inputs = Set.of(mismatch.inputs)
  for (output, input) in blamed {
    outputs.add(output)
    inputs.add(input)
  }

  Scope { outputs, inputs, blamed }
}

pub fn Scope.widen(edit self, outputs: [Size], axes: [Axis]) {
  @outputs.extend(outputs)
  @inputs.extend(axes.map(axis => axis.input))
}

// What the probe of one coordinate is to try.
pub data Column { trials: List<Trial> = [], seeks_detail: Bool = false }

// `columns` is by input. `has_difference` says that the forms differ in at least one entry.
pub data Disputes { columns: Map<Size, Column> = Map(), has_difference: Bool = false }

// An entry is in dispute if the forms differ in it, or if it's blamed. It gets a trial in each form
// that the report doesn't speak of yet.
pub fn find_disputes<E>(site: Site, scope: Scope, report: PointReport, ask: Ask<E>) -> Disputes {
  forward_claims = forward_entries(site, scope.outputs, scope.inputs, ask)
  judged = judged_places(report)
  var disputes = Disputes {}
  for output in scope.outputs {
    row = site.row(output, ask)
    for input in scope.inputs {
      (transposed, forward) = (row[input], forward_claims.get((output, input)) else 0.0)
      is_blamed = scope.blamed.has((output, input))
      if not shares_verdict(transposed, forward, site.tolerance) {
        disputes.has_difference = true
      } else if not is_blamed {
        continue
      }

      edit column = disputes.columns.get_or_insert(input, Column {})
      if entry_needs_detail(transposed, forward, is_blamed, site.tolerance) {
        column.seeks_detail = true
      }

      for (form, claimed) in [(Form.transposed, transposed), (Form.forward, forward)] {
        if not judged.has((form, output, input)) {
          column.trials.push(Trial { form, output, claimed })
        }
      }
    }
  }

  disputes
}

// The forward entry may have used up the tolerance, so one that shares its verdict gets little
// more.
fn shares_verdict(transposed: F64, forward: F64, tolerance: Tolerance) -> Bool {
  forward.is_finite() and transposed.is_near(forward, tolerance.relative / 100.0 * forward.abs())
}

// Zeros are left out, since a large Jacobian is mostly those.
fn forward_entries<E>(
  site: Site,
  outputs: Set<Size>,
  inputs: Set<Size>,
  ask: Ask<E>,
) -> Map<Place, F64> {
  var entries = Map<Place, F64>()
  for input in inputs {
    column = site.column(input, ask)
    for output in outputs {
      if column[output] != 0.0 { entries[(output, input)] = column[output] }
    }
  }

  entries
}

// The entries that the report already speaks of.
fn judged_places(report: PointReport) -> Set<(Form, Size, Size)> {
  var places = Set.of(report.entries.map(entry => (entry.form, entry.output, entry.input)))
  places.extend(report.unmeasured().map(entry => (entry.form, entry.output, entry.input)))
  places
}
