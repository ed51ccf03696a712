// Each condition makes far more terms to search, so a spare one can put a proof out of reach. If
// the tries take long or find nothing, there's one *detour*, to look without the spare conditions.
import ./descent
import ./effort { Allowance, Effort, Stopped }
import ./expression { Point }
import ./grid
import ./inequality { Inequality }
import ./problem { Problem }
import ./spare
import ./tries { Proposal }

// A search is long after this many steps. That takes over a second, and usually under four.
const patience = 1.5e9

// Makes the tries, with the detour if it's called for.
pub fn propose(inequality: Inequality, problem: Problem) -> Proposal? {
  var detour = Detour { inequality, problem }
  found = with Effort = edit detour {
    tries.make_all(inequality, problem) catch Stopped {} { none }
  }

  if found is not none { return found }
  detour.make()
  detour.found
}

type Detour {
  inequality: Inequality,
  problem: Problem,
  steps: F64 = 0.0,  // that the tries have spent so far
  is_made: Bool = false,
  found: Proposal? = none,
}

// If the detour finds nothing, the search goes on from where it was, and so loses none of its work.
Detour is Effort {
  fn spend(edit self, steps: F64) {
    @steps += steps
    if @steps > patience { @make() }
    if @found is not none { fail Stopped {} }
  }
}

fn Detour.make(edit self) {
  if @is_made { return }
  @found = prove_without_spares(@inequality, @problem)
  @is_made = true
}

// An equation can help a proof even if it's spare, so at first only bounds are dropped.
fn prove_without_spares(inequality: Inequality, problem: Problem) -> Proposal? {
  var tried: List<Problem> = [problem]
  for kind in spare.Kind.all {
    found = with Effort = Allowance { steps: patience } {
      fewer = spare.dropped_selectively(problem, kind)
      if tried.has(fewer) { continue }
      tried.push(fewer)
      tries.make_all(inequality, fewer)
    } catch _ {
      continue
    }

    if found is some(:proof(mix, divisor, _)) {
      return :proof(mix, divisor, quick_example(problem))
    }
  }

  none
}

// An example has to meet the spare conditions too.
fn quick_example(problem: Problem) -> Point? {
  with Effort = Allowance { steps: patience } {
    (grid.example(problem) else descent.example(problem)) catch _ { none }
  }
}
