// Checks what was matched and suggested against the treasurer's decisions. Every search has to heed
// them, and this stops a report if one didn't.
import ./decisions { Decisions }
import ./pool { Match }
import ./suggestions { Finding, Suggestion }

pub spec fn are_obeyed(decided: Decisions, matches: [Match], suggested: [Suggestion]) -> Bool {
  together = every ids in decided.together {
    any found in matches { found.basis == :confirmed and found.ids == ids }
  }

  apart = (every found in matches { no_two_are_apart(decided, found.ids) })
    and every each in suggested { no_two_are_apart(decided, each.ids + each.evidence) }
  right = every each in suggested {
    if each.ids.first() is some(subject) and decided.right.has(subject) {
      each.finding is not :miscopied(_, _)
        | :miscopied_in_batch(_, _)
        | :other_amount(_)
        | :entered_twice
    }
  }

  together and apart and right
}

spec fn no_two_are_apart(decided: Decisions, ids: [Int]) -> Bool {
  every id in ids {
    if decided.apart.get(id) is some(others) {
      every other in ids { not others.has(other) }
    }
  }
}

// The confirmed groups have to be the first matches, in their order.
pub fn check(decided: Decisions, matches: [Match], suggested: [Suggestion]) -> Bool {
  claim if result { are_obeyed(decided, matches, suggested) }

  for at, ids in decided.together {
    found = matches.get(at) else return false
    if found.basis != :confirmed or found.ids != ids { return false }
  }

  matches.all(found => keeps_apart(decided, found.ids)) and suggested.all(each => {
    is_right = each.ids.first() is some(subject) and decided.right.has(subject)
    keeps_apart(decided, each.ids + each.evidence) and not (is_right and blames(each.finding))
  })
}

fn keeps_apart(decided: Decisions, ids: [Int]) -> Bool {
  claim result == no_two_are_apart(decided, ids)

  ids.all(id => not (decided.apart.get(id) is some(others) and ids.any(other => others.has(other))))
}

// Whether a finding says that its subject was entered wrongly.
fn blames(finding: Finding) -> Bool {
  match finding {
    :miscopied(_, _) | :miscopied_in_batch(_, _) | :other_amount(_) | :entered_twice => true
    :ask_bank | :same_amount | :from_before_opening | :openings_differ(_) => false
    :deposit_differs(_) | :maybe_batch | :not_entered | :discrepancy | :overdue(_) => false
  }
}
