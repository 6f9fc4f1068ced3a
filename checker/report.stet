// What a check found.
import ./blocks { Layout }
import ./causes { Cause }
import ./judge { Break }
import ./ladder { Slope }
import ./pairs { Pair, PairId, pair_of, touched_by }
import ./probe { Form, Probe }
import ./ridge { Ridge }
import ./slips { Slip }
import ./wording { describe_report }

// One wrong entry of the Jacobian: the derivative of `output` by `input`, both counted from 0.
pub data Entry {
  form: Form,
  output: Size,
  input: Size,
  claimed: F64,
  measured: Slope,
  slip: Slip = :unclear,
}

fn Entry.is_excused_by(self, ridge: Ridge) -> Bool {
  ridge.excuses(@output, @claimed - @measured.value)
}

// Where the function has no derivative. Moving `inputs` shows it in `output`.
pub data Kink { output: Size, inputs: List<Size>, shape: Break }

// An entry that could be neither passed nor blamed.
pub data Unmeasured { form: Form, output: Size, input: Size, claimed: F64, measured: Slope? }

// A reason why the check couldn't finish its job at a point.
pub type Doubt =
  | out_of_budget
  // An entry that was confirmed before the budget ran out. More calls might have found a kink.
  | suspect(Entry)
  | not_finite(Size)  // This output has no finite value at the point itself.
  | no_room           // The bounds let no coordinate move.
  | unmeasured(Unmeasured)
  // This output is off for these inputs together, but for no part of them.
  | unexplained(Size, List<Size>)
  | not_linear(Size)  // This output of the forward form isn't linear in the direction.
  | forms_disagree    // They do for random vectors, but in no entry, so one of them isn't linear.
  | overflow          // A form's result was too large for an F64, so a test of it showed nothing.

// Where a point that `nudge` added is, and the number of the nonsmooth point that it's near.
pub data Near { point: Size, coordinates: List<F64> }

// From best to worst.
pub type Verdict = agrees | nonsmooth | inconclusive | wrong

pub type PointReport {
  pub readonly entries: List<Entry> = [],
  pub readonly doubts: List<Doubt> = [],
  pub readonly kink: Kink? = none,
  // Those that have a verdict, in order of form, output block and input block.
  pub readonly pairs: List<Pair> = [],
  pub readonly near: Near? = none,  // It's none at each of the test points.
  internal readonly layout: Layout,
  counts: Map<PairId, Int> = Map(),  // How many entries were found in each pair that has any.
  doubted: Set<PairId> = Set(),
  is_all_doubted: Bool = false,
  causes: Map<PairId, Cause> = Map(),
  // The widest so far. It becomes the kink as soon as an entry that it excuses would be blamed.
  ridge: Ridge? = none,
}
  // Nothing is blamed on the derivative at a nonsmooth point.
  claim @kink is none or @entries.is_empty()

  // Nor is an entry blamed where slopes that don't add up excuse it, whichever was found first.
  claim if @ridge is some(ridge) {
    every entry in @entries { not entry.is_excused_by(ridge) }
  }

  // Nor does any pair have a verdict there.
  claim @kink is none or @pairs.is_empty()

  // A pair is only faulted for something that the point shows.
  claim every id: PairId {
    if @counts.has(id) or @doubted.has(id) or @is_all_doubted {
      not @entries.is_empty() or not @doubts.is_empty()
    }
  }

PointReport is Equal

// `points` has the test points in order, and then those that are near them. `evaluations` counts
// every call of the user's code.
pub data Report { points: List<PointReport>, evaluations: Size }

Report is Shown {
  fn text(self) -> Text { describe_report(self) }
}

internal fn PointReport.new(layout: Layout) -> PointReport { PointReport { layout } }

internal spec fn PointReport.is_clear(self) -> Bool {
  @kink is none and @entries.is_empty() and @doubts.is_empty()
}

internal spec fn PointReport.has_no_suspects(self) -> Bool {
  every doubt in @doubts { doubt is not :suspect(_) }
}

pub fn PointReport.verdict(self) -> Verdict {
  claim (result == :agrees) == @is_clear()

  if @kink is not none { return :nonsmooth }
  if not @entries.is_empty() { return :wrong }
  if @doubts.is_empty() { :agrees } else { :inconclusive }
}

// What would have been the entries, at a point that the budget cut short.
pub fn PointReport.suspects(self) -> List<Entry> {
  @doubts.filter_map(doubt => if doubt is :suspect(entry) { entry } else { none })
}

// Finds a pair by the names of its blocks. Returns none if it has no verdict at this point.
pub fn PointReport.pair(self, form: Form, outputs: Str, inputs: Str) -> read Pair? {
  @pairs.first_where(
    pair => pair.form == form and pair.outputs == outputs and pair.inputs == inputs
  )
}

// Whether the pair has an entry, or a doubt could touch it.
internal fn PointReport.faults(self, id: PairId) -> Bool { @counts.has(id) or @is_doubted(id) }

fn PointReport.is_doubted(self, id: PairId) -> Bool { @is_all_doubted or @doubted.has(id) }

internal fn PointReport.is_full(self, id: PairId) -> Bool {
  @counts.get(id) is some(count) and @layout.reaches_limit(count)
}

internal fn PointReport.full_pairs(self) -> List<PairId> {
  @counts.keys().filter(id => @is_full(id))
}

internal fn PointReport.unmeasured(self) -> List<Unmeasured> {
  @doubts.filter_map(doubt => if doubt is :unmeasured(entry) { entry } else { none })
}

// The worst of the points' verdicts, except that nonsmooth points are left out if there are others.
pub fn Report.verdict(self) -> Verdict {
  // A pass needs a point that was checked, and leaves no entry and no doubt unmentioned.
  claim (result == :agrees)
    == ((any point in @points { point.kink is none }) and every point in @points {
      point.entries.is_empty() and (point.doubts.is_empty() or point.kink is not none)
    })

  if @points.any(point => point.verdict() == :wrong) { return :wrong }
  if @points.any(point => point.verdict() == :inconclusive) { return :inconclusive }
  if @points.any(point => point.verdict() == :agrees) { :agrees } else { :nonsmooth }
}

// Writes down what a probe of one coordinate found. It's the only way for an entry to be reported.
internal fn PointReport.record(edit self, probe: Probe) {
  proved require probe.direction.is_single(), @kink is none

  claim only_adds(self, old self)

  // Anything but a match, or a difference within the tolerance, faults its pair.
  claim @kink is not none or every trial in probe.trials {
    trial.finding is :matches(_) | :close(_)
      or @faults(pair_of(@layout, trial.form, trial.output, probe.direction.axes[0].input))
  }

  // Anything but a match, or a difference within the tolerance, leaves an entry or a doubt.
  claim @is_clear()
    == ((old self).is_clear()
      and every trial in probe.trials { trial.finding is :matches(_) | :close(_) })

  // Each new entry is one that this probe found wrong, and is in the column that it moved.
  claim every entry in @entries {
    (any kept in old @entries { identical(entry, kept) })
      or (entry.input == probe.direction.axes[0].input and any trial in probe.trials {
        trial.form == entry.form
          and trial.output == entry.output
          and identical(trial.claimed, entry.claimed)
          and identical(trial.finding, :wrong(entry.measured))
      })
  }

  input = probe.direction.axes[0].input
  for trial in probe.trials {
    (form, output, claimed) = (trial.form, trial.output, trial.claimed)
    match trial.finding {
      :wrong(measured) => {
        entry = Entry { form, output, input, claimed, measured }
        if @ridge is some(ridge) and entry.is_excused_by(ridge) {
          return @mark_nonsmooth(ridge.kink)
        }

        @entries.push(entry)
        @counts.increment(pair_of(@layout, form, output, input))
      }
      :unsure(measured) =>
        @doubt(:unmeasured(Unmeasured { form, output, input, claimed, measured }))
      :matches(_) | :close(_) => {}
      :nonsmooth(_) => panic("a kink is marked before its probe is recorded")
    }
  }
}

// Whether the probe moved just this entry's coordinate, and found its claim wrong by this slope.
internal spec fn confirms(found: Probe, entry: Entry) -> Bool {
  found.direction.axes.size == 1
    and found.direction.axes[0].input == entry.input
    and any trial in found.trials {
      trial.form == entry.form
        and trial.output == entry.output
        and identical(trial.claimed, entry.claimed)
        and identical(trial.finding, :wrong(entry.measured))
    }
}

internal spec fn is_confirmed(entry: Entry) -> Bool {
  any probe.probe returned found { confirms(found, entry) }
}

internal spec fn adds_only_confirmed(now: PointReport, was: PointReport) -> Bool {
  only_adds(now, was) and every entry in now.entries {
    is_confirmed(entry) or any kept in was.entries { identical(entry, kept) }
  }
}

// Whether `now` has no new suspects, and still has every fault of `was`, unless a kink excuses
// them.
internal spec fn only_adds(now: PointReport, was: PointReport) -> Bool {
  (now.has_no_suspects() or not was.has_no_suspects())
    and identical(now.layout, was.layout)
    and (now.pairs.is_empty() or not was.pairs.is_empty())
    and (was.is_clear() or not now.is_clear())
    and (now.kink is not none
      or (was.kink is none and every id: PairId {
        if was.faults(id) { now.faults(id) }
      }))
}

// Whether two reports differ in nothing but their guesses.
internal spec fn same_findings(a: PointReport, b: PointReport) -> Bool {
  identical(a.kink, b.kink)
    and identical(a.layout, b.layout)
    and identical(a.pairs, b.pairs)
    and identical(a.near, b.near)
    and a.entries.size == b.entries.size
    and (every i, entry in a.entries { same_entry(entry, b.entries[i]) })
    and a.doubts.size == b.doubts.size
    and every i, doubt in a.doubts { same_doubt(doubt, b.doubts[i]) }
}

spec fn same_entry(a: Entry, b: Entry) -> Bool { identical(a, Entry { ..b, slip: a.slip }) }

spec fn same_doubt(a: Doubt, b: Doubt) -> Bool {
  if a is :suspect(one) and b is :suspect(other) { same_entry(one, other) } else { identical(a, b) }
}

internal fn PointReport.set_slips(edit self, guess: fn(Entry) -> Slip) {
  claim same_findings(self, old self)

  for edit entry in @entries { entry.slip = guess(entry) }
  for edit doubt in @doubts {
    if edit doubt is :suspect(entry) { entry.slip = guess(entry) }
  }
}

// Several tests can meet the same overflow or disagreement, but it's only mentioned once.
internal fn PointReport.doubt(edit self, take doubt: Doubt) {
  claim if doubt is not :suspect(_) { only_adds(self, old self) }
  claim if doubt is :unmeasured(entry) {
    @faults(pair_of(@layout, entry.form, entry.output, entry.input))
  }

  claim not @doubts.is_empty()
  claim if doubt is :not_finite(_) | :no_room {
    every id: PairId { @faults(id) }
  }

  if doubt is :overflow | :forms_disagree and @doubts.has(doubt) { return }
  if touched_by(doubt, @layout) is some(ids) {
    @doubted.extend(ids)
  } else {
    @is_all_doubted = true
  }

  @doubts.push(doubt)
}

internal fn PointReport.set_near(edit self, take near: Near?) { @near = near }

internal fn PointReport.explain(edit self, id: PairId, cause: Cause) { @causes[id] = cause }

// Drops the entries that are beyond the limit. Until then a tie can excuse them, as it would with
// no limit, and they can rule out a cause.
internal fn PointReport.keep_to_limit(edit self) {
  claim identical(self, PointReport { ..old self, entries: @entries })
  claim @entries.is_empty() == (old @entries).is_empty()
  claim every entry in @entries {
    any found in old @entries { identical(entry, found) }
  }

  // Each pair keeps as many as it may.
  claim every id: PairId {
    if @layout.limit is some(most) {
      count_in(@entries, @layout, id) == min(count_in(old @entries, @layout, id), most)
    }
  }

  limit = @layout.limit else return
  var kept = List<Entry>(), counts = Map<PairId, Int>()
  for done, entry in @entries {
    invariant (done == 0) == kept.is_empty() and (done > 0 or counts.is_empty())
    invariant every other: PairId {
      count_in(kept, @layout, other) == (counts.get(other) else 0)
        and (counts.get(other) else 0) == min(count_in(@entries[..done], @layout, other), limit)
    }

    id = pair_of(@layout, entry.form, entry.output, entry.input)
    if (counts.get(id) else 0) < limit {
      kept.push(entry)
      counts.increment(id)
    }
  }

  @entries = kept
}

spec fn count_in(entries: [Entry], layout: Layout, id: PairId) -> Int {
  entries.count(entry => pair_of(layout, entry.form, entry.output, entry.input) == id)
}

// Gives these pairs their verdicts, at a point that was finished.
internal fn PointReport.judge_pairs(edit self, ids: [PairId]) {
  claim identical(self, PointReport { ..old self, pairs: @pairs })
  claim @kink is not none
    or every pair in @pairs { (pair.verdict == :agrees) == not @faults(pair.id()) }

  if @kink is none { @pairs = ids.map(id => @judged(id)) }
}

fn PointReport.judged(self, id: PairId) -> Pair {
  found = @counts.get(id) else 0
  Pair {
    form: id.form,
    outputs: @layout.output_name(id.output_block),
    inputs: @layout.input_name(id.input_block),
    output_block: id.output_block,
    input_block: id.input_block,
    verdict: if found > 0 { :wrong } else if @faults(id) { :inconclusive } else { :agrees },
    count: min(found, @layout.limit else found),
    may_have_more: @is_doubted(id) or @is_full(id),
    cause: @causes.get(id),
  }
}

// Ends a point that the budget cut short. Its entries become suspects.
internal fn PointReport.cut_short(edit self) {
  // No entry is lost, and none is changed.
  claim every i, entry in old @entries { identical(@doubts[i], :suspect(entry)) }

  @doubts = @entries.map(entry => Doubt.suspect(entry)) + @doubts
  @doubts.push(:out_of_budget)
  @entries.clear()
}

// Marks the point if the ridge excuses an entry, and otherwise keeps it for those that are to come.
internal fn PointReport.note_ridge(edit self, take ridge: Ridge) {
  if @entries.any(entry => entry.is_excused_by(ridge)) { return @mark_nonsmooth(ridge.kink) }
  if ridge.width > (@ridge?.width else 0.0) { @ridge = ridge }
}

// Withdraws whatever else was found at the point.
internal fn PointReport.mark_nonsmooth(edit self, take kink: Kink) {
  self = PointReport { kink, layout: @layout }
}
