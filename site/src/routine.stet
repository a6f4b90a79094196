import ./step { Step }

pub const step_count = 30

pub type Position = Int where 0 <= it < step_count

// A morning's steps, in the order in which they first happened. A step may come more than once.
pub type Schedule = [Step; step_count]

// A choice of steps from a schedule. It only says which are kept, so it has no way to reorder them.
pub data Routine { kept: [Bool; step_count] }

pub fn Routine.whole() -> Routine {
  claim every is_kept in result.kept { is_kept }

  Routine { kept: [true; step_count] }
}

pub fn Routine.empty() -> Routine {
  claim every is_kept in result.kept { not is_kept }

  Routine { kept: [false; step_count] }
}

// Numbers that aren't positions are ignored.
pub fn Routine.keeping(positions: [Int]) -> Routine {
  claim every at in 0..step_count { result.kept[at] == positions.has(at) }

  var routine = Routine.empty()
  for at in 0..step_count { routine.kept[at] = positions.has(at) }
  routine
}

pub fn Routine.size(self) -> Int { @kept.count(is_kept => is_kept) }

pub fn Routine.positions(self) -> List<Position> {
  claim every at in 0..step_count { result.has(at) == @kept[at] }
  claim every i in 1..result.size { result[i - 1] < result[i] }
  claim result.size == @size()
  claim every i, at in result { @kept[at] and @kept[..at].count(is_kept => is_kept) == i }

  var positions = List<Position>()
  for at in 0..step_count {
    invariant positions.size == @kept[..at].count(is_kept => is_kept)

    if @kept[at] { positions.push(at) }
  }

  positions
}

pub fn Routine.without(self, position: Position) -> Routine {
  claim every at in 0..step_count { result.kept[at] == (@kept[at] and at != position) }

  var rest = copy self
  rest.kept[position] = false
  rest
}

// Keeps or drops every step between these two, which may be given in either order.
pub fn Routine.with_run(self, from: Position, to: Position, is_kept: Bool) -> Routine {
  var changed = copy self
  for at in min(from, to)..=max(from, to) { changed.kept[at] = is_kept }
  changed
}

// The earlier and the later half of the kept steps. An odd one goes in the earlier.
pub fn Routine.halves(self) -> (Routine, Routine) {
  positions = @positions().map(at => Int(at))
  middle = positions.size.ceil_div(2)
  (Routine.keeping(positions[..middle]), Routine.keeping(positions[middle..]))
}

// The steps that a trial performs: the kept ones, in their original order.
pub fn Routine.steps(self, schedule: Schedule) -> List<Step> {
  claim result.size == @size()
  claim result == @positions().map(at => schedule[at])
  claim every at in 0..step_count {
    if @kept[at] {
      result.get(@kept[..at].count(is_kept => is_kept)) == schedule[at]
    }
  }

  var steps = List<Step>()
  for at, is_kept in @kept {
    invariant steps.size == @kept[..at].count(was_kept => was_kept)

    if is_kept { steps.push(schedule[at]) }
  }

  prove every i, at in @positions() { steps[i] == schedule[at] }
  steps
}
