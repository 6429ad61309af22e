// Works out which branches a diff's edits change, and the order that they're reported in.
import ./diff { Edit }
import ./hunks { Span }
import ./places { Place }
import ./selection { Outcome, Plan }

pub type Distance = Int where it >= 0

// What gets a line in the answer. The numbers are positions.
pub type Change =
  | branch(Size)      // among the changed branches
  | edit_alone(Size)  // among the edits, for one that changes no branch

pub data Impact { branches: List<Text>, changes: List<Change> }

// An edit changes the branches on its lines, and those within `around` lines of them.
pub fn Impact.of(edits: [Edit], all: [Place], around: Distance) -> Impact {
  // A file of places is mostly about other files, which needn't be sorted.
  paths = Set.of(edits.map(each_edit => each_edit.path))
  in_order = all
    .filter(place => paths.has(place.path))
    .sorted_by(place => (place.path, place.line, place.branch))

  var branches = Set<Text>(), changes = List<Change>()
  for position, each_edit in edits {
    changed = changed_by(each_edit, in_order, around)
    if changed.is_empty() { changes.push(:edit_alone(position)) }
    for place in changed {
      if branches.add(place.branch) { changes.push(:branch(branches.size - 1)) }
    }
  }

  Impact { branches: branches.keys(), changes }
}

// Takes the plan for the changed branches, and returns the same run with each change's outcome.
pub fn Impact.full_plan(self, take plan: Plan) -> Plan {
  outcomes = @changes.map(change => match change {
    :branch(position) => plan.outcomes[position]
    :edit_alone(_) => Outcome.untested
  })

  Plan { ..plan, outcomes }
}

// The places are sorted by path, and then by line.
fn changed_by(one: Edit, in_order: [Place], around: Distance) -> [Place] {
  span = one.lines else return in_order[..0]
  near = widened(span, around)
  start = in_order.partition_point(place => (place.path, place.line) < (one.path[..], near.first))
  end = in_order.partition_point(place => (place.path, place.line) <= (one.path[..], near.last))
  in_order[start..end]
}

// No line's number is below 1, or too large for an Int.
pub fn widened(span: Span, around: Distance) -> Span {
  Span { first: max(span.first - around, 1), last: span.last.saturating_add(around) }
}
