// Whether a route's total is within the operator's budget, as it stands or with a plan.
import ./year { Seconds }

// The report and the exit code both follow this, and don't compare the total with the budget again.
pub type Verdict = within(spare: Seconds) | over(excess: Seconds)

pub spec fn is_verdict_on(verdict: Verdict, total: Seconds, budget: Seconds) -> Bool {
  (verdict is :within(_)) == (total <= budget) and match verdict {
    :within(spare) => total + spare == budget
    :over(excess) => total == budget + excess
  }
}

pub fn Verdict.on(total: Seconds, budget: Seconds) -> Verdict {
  claim is_verdict_on(result, total, budget)

  if total <= budget { :within(budget - total) } else { :over(total - budget) }
}

// `subject` begins the sentence, as in "The route".
pub fn Verdict.line(self, subject: Str, budget: Seconds) -> Text {
  claim match self {
    :within(_) => result.starts_with("{subject} is within its budget")
    :over(_) => result.starts_with("{subject} is over its budget")
  }

  match self {
    :within(spare) =>
      "{subject} is within its budget of {budget} s a year, with {spare} s to spare.\n"
    :over(excess) => "{subject} is over its budget of {budget} s a year by {excess} s.\n"
  }
}
