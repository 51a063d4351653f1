// A small linear program, solved by the simplex method. It finds how much to do of each activity to
// gain the most, without going over any limit.

// Anything nearer to zero than this is taken for rounding error.
const tolerance = 1e-9

// One step of a delicate program may go over a limit by this much.
const leeway = 1e-6

// In a delicate program, an entry that falls below this share of itself has canceled out. What's
// left of it would spread through every row, and slow each step.
const noise = 1e-11

// One unit of an activity gains `gain`, and uses up an amount of each limit that it lists.
pub data Activity { gain: F64, usage: List<(Size, F64)> }

pub type Program { limits: List<F64>, activities: List<Activity> }

pub fn Program.new() -> Program { Program { limits: [], activities: [] } }

// No limit is negative, so doing nothing is always allowed, and the search can start from there.
pub fn Program.add_limit(edit self, most: F64) -> Size {
  require most >= 0.0

  @limits.push(most)
  @limits.size - 1
}

pub fn Program.add_activity(edit self, take activity: Activity) { @activities.push(activity) }

// Returns the amount of each activity, in the order that they were added. A program is delicate if
// it has long chains of limits, which tie at zero and multiply into tiny entries. Taking care over
// those can change which of several equally good answers is found.
pub fn Program.solve(self, is_delicate: Bool = false) -> List<F64> {
  var tableau = Tableau.of(self)
  if is_delicate { tableau.break_ties() }

  // Ties can in theory send the method round in a circle. Every step keeps within the limits, so
  // stopping early would only give a poorer answer.
  for _ in 0..20 * @limits.size {
    column = tableau.best_column() else break
    found = if is_delicate { tableau.steadiest_row(column) } else { tableau.tightest_row(column) }
    row = found else break

    // A row that has gone just below zero would otherwise take the search backward.
    if is_delicate { tableau.rows[row][@activities.size] = tableau.value(row) }
    tableau.pivot(row, column, negligible: if is_delicate { noise } else { 0.0 })
  }

  var amounts = List.filled(@activities.size, 0.0)
  for row, variable in tableau.row_variables {
    if variable < amounts.size { amounts[variable] = tableau.value(row) }
  }

  amounts
}

// The variables are the activities, and then the unused part of each limit. Those in columns are
// zero, and those in rows have their value at the row's end. The last row has the columns' gains.
type Tableau { rows: List<List<F64>>, row_variables: List<Int>, column_variables: List<Int> }

fn Tableau.of(program: Program) -> Tableau {
  (height, width) = (program.limits.size, program.activities.size)
  var rows = List.filled(height + 1, List.filled(width + 1, 0.0))
  for row, most in program.limits { rows[row][width] = most }
  for column, activity in program.activities {
    rows[height][column] = activity.gain
    for (row, amount) in activity.usage { rows[row][column] += amount }
  }

  Tableau {
    rows,
    row_variables: List.filled_by(height, row => width + row),
    column_variables: List.filled_by(width, column => column),
  }
}

fn Tableau.value(self, row: Size) -> F64 { max(0.0, @rows[row][@column_variables.size]) }

fn Tableau.best_column(self) -> Size? {
  gains = @rows[@row_variables.size]
  var best: Size? = none, best_gain = tolerance
  for column in 0..@column_variables.size {
    if gains[column] > best_gain { (best, best_gain) = (column, gains[column]) }
  }

  best
}

fn Tableau.tightest_row(self, column: Size) -> Size? {
  var tightest: Size? = none, least = 0.0
  for row in 0..@row_variables.size {
    if @rows[row][column] <= tolerance { continue }
    allowed = @value(row) / @rows[row][column]
    if tightest is none or allowed < least { (tightest, least) = (row, allowed) }
  }

  tightest
}

// Loosens each limit by a slightly different amount.
fn Tableau.break_ties(edit self) {
  for row in 0..@row_variables.size {
    @rows[row][@column_variables.size] += leeway * (10.0 + F64(row * 37 % 101) / 10.0)
  }
}

// Of the rows that are all but the tightest, returns the one with the largest entry, since dividing
// by a tiny one would blow up the rounding errors.
fn Tableau.steadiest_row(self, column: Size) -> Size? {
  rows =
    List.filled_by(@row_variables.size, row => row).filter(row => @rows[row][column] > tolerance)
  furthest = try rows.map(row => (@value(row) + leeway) / @rows[row][column]).min()
  rows.filter(row => @value(row) / @rows[row][column] <= furthest).max_by(row => @rows[row][column])
}

// Raises the column's variable until the row's falls to zero, and has them change places.
fn Tableau.pivot(edit self, row: Size, column: Size, negligible: F64) {
  corner = replace(edit @rows[row][column], 1.0)
  scaled = @rows[row].map(entry => entry / corner)
  used = List.filled_by(scaled.size, at => at).filter(at => scaled[at] != 0.0)
  for edit other in @rows {
    factor = replace(edit other[column], 0.0)
    if factor == 0.0 { continue }
    for at in used {
      left = other[at] - factor * scaled[at]
      other[at] = if left.abs() < negligible * other[at].abs() { 0.0 } else { left }
    }
  }

  @rows[row] = scaled
  (@row_variables[row], @column_variables[column]) =
    (@column_variables[column], @row_variables[row])
}

test "it finds the best mix, which isn't the activity that gains most" {
  var program = Program()
  (wood, hours) = (program.add_limit(24.0), program.add_limit(6.0))
  program.add_activity(Activity { gain: 5.0, usage: [(wood, 6.0), (hours, 1.0)] })
  program.add_activity(Activity { gain: 4.0, usage: [(wood, 4.0), (hours, 2.0)] })
  program.add_activity(Activity { gain: -1.0, usage: [] })
  expect program.solve().map(amount => amount.to_fixed(6)) == ["3.000000", "1.500000", "0.000000"]
}

expect Program().solve().is_empty()
