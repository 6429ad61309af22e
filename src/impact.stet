// Works out which branches a diff's edits change, and the order that they're reported in.
import ./diff { Edit }
import ./hunks { Span }
import ./places { Place }
import ./selection { Outcome, Plan }

pub type Distance = Int where it >= 0

// What gets a line in the answer. The numbers are positions.
pub type Change =
  | branch(Size)      // among the changed branches
  | edit_alone(Size)  // among the edits, for one that changes no branch

pub data Impact { branches: List<Text>, changes: List<Change> }

// An edit changes the branches on its lines, and those within `around` lines of them.
pub fn Impact.of(edits: [Edit], all: [Place], around: Distance) -> Impact {
  claim result.branches.all_distinct(name => name)
  claim every name: Text {
    result.branches.has(name) == is_changed(name, edits, all, around)
  }

  // No edit goes unreported: each changed branch has a line, and so has each edit that has none.
  claim lists_each_once(result.changes, result.branches.size)
  claim lists_edits_alone(result.changes, edits, all, around)

  // A file of places is mostly about other files, which needn't be sorted.
  paths = Set.of(edits.map(each_edit => each_edit.path))
  in_order = all
    .filter(place => paths.has(place.path))
    .sorted_by(place => (place.path, place.line, place.branch))

  var branches = Set<Text>(), changes = List<Change>()
  for position, each_edit in edits {
    invariant every name: Text {
      branches.has(name) == is_changed(name, edits[..position], all, around)
    }

    invariant lists_each_once(changes, branches.size)
    invariant lists_edits_alone(changes, edits[..position], all, around)

    changed = changed_by(each_edit, in_order, around)
    if changed.is_empty() { changes.push(:edit_alone(position)) }
    for k, place in changed {
      invariant every name: Text {
        branches.has(name)
          == (is_changed(name, edits[..position], all, around)
            or any seen in changed[..k] { seen.branch == name })
      }

      invariant lists_each_once(changes, branches.size)
      invariant lists_edits_alone(changes, edits[..position + 1], all, around)

      if branches.add(place.branch) { changes.push(:branch(branches.size - 1)) }
    }
  }

  Impact { branches: branches.keys(), changes }
}

// Takes the plan for the changed branches, and returns the same run with each change's outcome.
pub fn Impact.full_plan(self, take plan: Plan) -> Plan {
  claim result.runs == plan.runs and result.time == plan.time and result.budget == plan.budget
  claim result.asked == plan.asked
  claim result.outcomes.size == @changes.size
  claim every i, change in @changes {
    match change {
      :branch(position) => plan.outcomes.get(position) == result.outcomes[i]
      :edit_alone(_) => result.outcomes[i] is :untested
    }
  }

  outcomes = @changes.map(change => match change {
    :branch(position) => plan.outcomes[position]
    :edit_alone(_) => Outcome.untested
  })

  Plan { ..plan, outcomes }
}

// The places are sorted by path, and then by line.
fn changed_by(one: Edit, in_order: [Place], around: Distance) -> [Place] {
  proved require in_order.sorted((a, b) => (a.path, a.line) < (b.path, b.line))
  claim every place in result {
    in_order.has(place) and is_on(one, place.path, place.line, around)
  }

  claim every place in in_order {
    if is_on(one, place.path, place.line, around) { result.has(place) }
  }

  span = one.lines else return in_order[..0]
  near = widened(span, around)
  start = in_order.partition_point(place => (place.path, place.line) < (one.path[..], near.first))
  end = in_order.partition_point(place => (place.path, place.line) <= (one.path[..], near.last))
  in_order[start..end]
}

// No line's number is below 1, or too large for an Int.
pub fn widened(span: Span, around: Distance) -> Span {
  claim every line: Int {
    (result.first <= line <= result.last)
      == (line >= 1 and span.first - around <= line <= span.last + around)
  }

  Span { first: max(span.first - around, 1), last: span.last.saturating_add(around) }
}

// The edit changes whatever is on this line.
pub spec fn is_on(one: Edit, path: Str, line: Int, around: Int) -> Bool {
  one.path == path and one.lines is some(span) and span.first - around <= line <= span.last + around
}

spec fn is_changed(name: Str, edits: [Edit], all: [Place], around: Int) -> Bool {
  any one in edits {
    any place in all {
      place.branch == name and is_on(one, place.path, place.line, around)
    }
  }
}

spec fn lists_each_once(changes: [Change], branch_count: Int) -> Bool {
  every position: Size {
    changes.count_of(Change.branch(position)) == if position < branch_count { 1 } else { 0 }
  }
}

spec fn lists_edits_alone(changes: [Change], edits: [Edit], all: [Place], around: Int) -> Bool {
  every position: Size {
    changes.has(Change.edit_alone(position))
      == (position < edits.size
        and every place in all { not is_on(edits[position], place.path, place.line, around) })
  }
}
