// Runs both definitions over the sheet, and gives each row that changes to one step of the walk.
import ./amounts { Amount }
import ./meanings
import ./pairs { Pair, Side }
import ./reports { Report }
import ./setups { Clause, Setup }
import ./sheets { Sheet }
import ./verdicts { Verdicts }
import ./walks { Share, Walk }
import ./ways { Place, Way }

pub data Run { report: Report, carriers: List<Size> }

pub type Comparison {
  // Step n of the walk changes difference n from the left side's wording to the right's.
  pub readonly differences: List<Clause>,
  pub readonly walk: Walk,
  // For each row, the steps that have a say in what it adds.
  pub readonly causes: List<List<Size>>,
  pub readonly runs: Pair<Run>,
  pub readonly verdicts: Verdicts,
}

// The setup has to have been fitted to the sheet.
pub fn Comparison.new(setup: Setup, sheet: Sheet) -> Comparison {
  // The walk's ends are the totals that each definition gives by itself.
  claim result.walk.start == meanings.total(setup.definition(:left), sheet)
  claim result.walk.end == meanings.total(setup.definition(:right), sheet)
  claim result.differences == setup.differences()
  claim result.walk.steps.size == result.differences.size

  differences = setup.differences()
  judge = Judge {
    verdicts: Verdicts(setup, sheet, differences),
    step_count: Place(differences.size),
    counting_place: verdicts.place_of(:counting, differences),
  }

  runs = judge.run_both(setup, sheet)
  left = runs.left.report.shares(runs.left.carriers)
  right = runs.right.report.shares(runs.right.carriers)
  (shares, causes) = judge.trace(left, right, runs)
  Comparison {
    walk: Walk(shares, differences.size),
    differences,
    causes,
    runs,
    verdicts: judge.verdicts,
  }
}

// The row that stands for this row's unit, if it has a unit.
pub fn Run.carrier_of(self, row: Size) -> Size? { @carriers[try @report.unit_of(row)] }

// What the row adds by this way of counting, when the filters and the dates let it in.
fn Run.worth_of(self, row: Size) -> Amount {
  unit = @report.unit_of(row) else return 0
  if @carriers[unit] == row { @report.units[unit].worth } else { 0 }
}

type Judge { verdicts: Verdicts, step_count: Place, counting_place: Place? }
  claim if @counting_place is some(place) { not @verdicts.has_place(place) }

fn Judge.run_both(self, setup: Setup, sheet: Sheet) -> Pair<Run> {
  left = Report(setup.definition(:left), sheet)
  right = Report(setup.definition(:right), sheet)
  (on_left, on_right) = reports.choose_carriers(left, right, sheet.rows_by_cells, row => {
    Side.all.sum(side => @verdicts.refusals(row, side).size)
  })

  Pair {
    left: Run { report: left, carriers: on_left },
    right: Run { report: right, carriers: on_right },
  }
}

fn Judge.trace(
  self,
  left: [Amount],
  right: [Amount],
  runs: Pair<Run>,
) -> (List<Share>, List<List<Size>>) {
  require left.size == right.size
  claim result.0.sum(share => share.left) == left.sum()
  claim result.0.sum(share => share.right) == right.sum()

  var shares = List<Share>(), all_causes = List<List<Size>>()
  for row in 0..left.size {
    (step, causes) = @explain(row, left[row], right[row], runs)
    depends_on_order = step is not none and causes.size > 1
    shares.push(Share { left: left[row], right: right[row], step, depends_on_order })
    all_causes.push(causes)
  }

  (shares, all_causes)
}

// Returns the row's step and its causes.
fn Judge.explain(
  self,
  row: Size,
  left: Amount,
  right: Amount,
  runs: Pair<Run>,
) -> (Size?, List<Size>) {
  if left != right and left != 0 and right != 0 { return (@counting_step(), [@counting_step()]) }

  found = @ways_to_count(row, runs)
  var causes = ways.causes(found, @step_count)

  // The ways only say whether a row counts. If it's in just one total, how much it counts for
  // matters too.
  is_revalued = left != right and runs.left.worth_of(row) != runs.right.worth_of(row)
  if is_revalued and not causes.has(@counting_step()) {
    causes.push(@counting_step())
    causes.sort()
  }

  (ways.settling_step(found, @step_count), causes)
}

fn Judge.counting_step(self) -> Size {
  @counting_place else panic("only the way of counting changes what a row is worth")
}

// A row counts if it carries a unit, and any row of that unit is kept.
fn Judge.ways_to_count(self, row: Size, runs: Pair<Run>) -> List<Way> {
  var found = Set<Way>()
  for side in Side.all {
    run = runs.on(side)
    unit = run.report.unit_of(row) else continue
    if run.carriers[unit] != row { continue }
    given = Way {}.taking(@counting_place, side)
    for member in run.report.units[unit].rows { @verdicts.add_ways(edit found, member, given) }
  }

  found.keys()
}
