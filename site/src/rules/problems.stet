// Finds the dead ends, the premature mentions and the rows that can never be heard.
import ./evidence { Event, can_happen, is_possible }
import ./facts { FactId, meets }
import ./flow { DeadEnd, Visit }
import ./reach { Reach, is_reachable }
import ./rows { Row, branch_end, parent_of }

pub type Problem = dead_end(DeadEnd) | too_early(FactId) | unreachable

// What a sample route has to end with to show the problem. For an unreachable row, that's coming up
// and being passed over.
pub fn Problem.event(self) -> Event {
  match self {
    :dead_end(cause) => :dead_end(cause)
    :too_early(fact) => :too_early(fact)
    :unreachable => :arrives
  }
}

pub fn problems_at(reach: Reach, at: Size, mentioned: [FactId]) -> List<Problem> {
  require at < reach.flow.nodes.size

  // A row is called unreachable if, and only if, no reachable set of facts permits it.
  claim result.has(:unreachable) == (every visit: Visit {
    if visit.at == at and is_reachable(reach.flow, visit) {
      not meets(visit.facts, reach.flow.nodes[at].needs)
    }
  })

  claim every cause: DeadEnd {
    result.has(:dead_end(cause)) == is_possible(reach.flow, :dead_end(cause), at)
  }

  claim every fact: FactId {
    result.has(:too_early(fact))
      == (mentioned.has(fact) and is_possible(reach.flow, :too_early(fact), at))
  }

  var found = List<Problem>()
  if not can_happen(reach, :heard, at) { found.push(:unreachable) }
  for fact in mentioned {
    if can_happen(reach, :too_early(fact), at) { found.push(:too_early(fact)) }
  }

  // Without this step, only the long search shows that no dead end is left out.
  prove every cause: DeadEnd { DeadEnd.all.has(cause) and not found.has(:dead_end(cause)) }
  for cause in DeadEnd.all {
    if can_happen(reach, :dead_end(cause), at) { found.push(:dead_end(cause)) }
  }

  found
}

// An entry in the list of problems. `more_rows` counts those below it that are lost along with it.
pub data Finding { at: Size, problem: Problem, more_rows: Size = 0 }

// Lists each row's problems in order, with one entry for a run of rows that one mistake cuts off.
pub fn findings_of(rows: [Row], reach: Reach, problems: [List<Problem>]) -> List<Finding> {
  // Nothing is made up, and nothing is left out.
  claim every finding in result {
    finding.at < problems.size and problems[finding.at].has(finding.problem)
  }

  claim every at, found in problems { are_listed(result, at, found) }
  claim every finding in result { finding.problem == :unreachable or finding.more_rows == 0 }

  var findings = List<Finding>(), covered_until = 0
  for at, found in problems {
    invariant every above in 0..at { are_listed(findings, above, problems[above]) }
    invariant every below in at..covered_until { is_listed(findings, below, :unreachable) }

    for problem in found {
      invariant every above in 0..at { are_listed(findings, above, problems[above]) }

      if problem != :unreachable {
        findings.push(Finding { at, problem })
      } else if at >= covered_until {
        covered_until = end_of_loss(rows, reach, at)
        findings.push(Finding { at, problem, more_rows: covered_until - at - 1 })
      }
    }
  }

  findings
}

spec fn are_listed(findings: [Finding], at: Int, problems: [Problem]) -> Bool {
  every problem in problems { is_listed(findings, at, problem) }
}

spec fn is_listed(findings: [Finding], at: Int, problem: Problem) -> Bool {
  any finding in findings {
    finding.problem == problem and finding.at <= at <= finding.at + finding.more_rows
  }
}

// A row that's always passed over takes its branch with it. If nothing even arrives at it, then
// nothing arrives at its later siblings either.
fn end_of_loss(rows: [Row], reach: Reach, at: Size) -> Size {
  claim at < result

  if can_happen(reach, :arrives, at) { return branch_end(rows, at) }
  branch_end(rows, parent_of(rows, at) else at)
}
