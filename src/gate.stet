// Decides whether a service may be deployed.
import ./budget { Budget, Counts, Target }

// What's known about a service's rolling month.
pub data Evidence { target: Target, counts: Counts }

pub type Objection =
  | no_requests  // No request has been counted.
  | exhausted    // The budget can't afford another failure.

fn Objection.applies(self, evidence: Evidence) -> Bool {
  match self {
    :no_requests => evidence.counts.total() == 0
    :exhausted =>
      evidence.counts.total() > 0 and Budget(evidence.target, evidence.counts).remaining <= 0
  }
}

// A deploy is allowed if there are none.
pub fn objections(evidence: Evidence) -> List<Objection> {
  spec counts = evidence.counts
  spec can_afford_a_failure = budget.keeps_promise(evidence.target, counts.good - 1, counts.bad + 1)

  claim result.is_empty() == can_afford_a_failure

  Objection.all.filter(objection => objection.applies(evidence))
}
