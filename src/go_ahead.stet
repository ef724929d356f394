// A conditional verdict lets the workshop go ahead with that revision, while a new one is made.
import time { Date }
import ./answering { Answers, unanswered }
import ./document { Document }
import ./history { History, Round, Verdict }

pub type State = revoked | suspended | in_force

// The revision that got the verdict, the transmittal that has its copy, and the day it came back.
pub data GoAhead { revision: Text, transmittal: Size, returned: Date, state: State }

// A revision that was sent after this one has the verdict.
spec fn is_followed_by(past: History, at: Int, verdict: Verdict) -> Bool {
  any later, round in past.rounds {
    later > at and round.review is some(review) and review.verdict == verdict
  }
}

// It's the latest conditional revision, and no later one has been approved.
spec fn has_go_ahead(past: History, at: Int) -> Bool {
  0 <= at < past.rounds.size
    and past.rounds[at].review is some(review)
    and review.verdict == :conditional
    and not is_followed_by(past, at, :conditional)
    and not is_followed_by(past, at, :approved)
}

spec fn is_all_answered(past: History, answers: Answers) -> Bool {
  past.comments.all(comment => answers.has(comment.id) or history.is_settled(past, comment))
}

pub spec fn is_in_force(past: History, answers: Answers) -> Bool {
  is_all_answered(past, answers) and any at in 0..past.rounds.size {
    has_go_ahead(past, at) and not is_followed_by(past, at, :rejected)
  }
}

// The workshop works from the issued copy, so the listed revision and its file have no say.
pub fn find(past: History, answers: Answers) -> GoAhead? {
  claim (result is not none) == any at in 0..past.rounds.size { has_go_ahead(past, at) }
  claim (result?.state == :in_force) == is_in_force(past, answers)

  // It's for the revision that got the verdict, and only a later rejection revokes it.
  claim every at, round in past.rounds {
    if has_go_ahead(past, at) {
      result is some(found)
        and found.revision == round.revision
        and found.transmittal == round.transmittal
        and round.review?.returned == found.returned
        and (found.state == :revoked) == is_followed_by(past, at, :rejected)
    }
  }

  // The workshop is never sent to a copy that the customer has since turned down or replaced.
  claim every at, round in past.rounds {
    if result is some(found) and found.state == :in_force and found.revision == round.revision {
      round.review?.verdict == :conditional and every verdict: Verdict {
        verdict == :withdrawn or not is_followed_by(past, at, verdict)
      }
    }
  }

  latest = try past.rounds.find_last_where(round => has_verdict(round, :conditional))
  later = past.rounds[latest + 1..]
  if later.any(round => round.is_approved()) { return none }

  state: State = if later.any(round => has_verdict(round, :rejected)) {
    :revoked
  } else if not unanswered(past, answers).is_empty() {
    :suspended
  } else {
    :in_force
  }

  given = past.rounds[latest]
  GoAhead {
    revision: given.revision,
    transmittal: given.transmittal,
    returned: given.last_date(),
    state,
  }
}

fn has_verdict(round: Round, verdict: Verdict) -> Bool { round.review?.verdict == verdict }

// Correcting an earlier verdict never tells the workshop to start, or to use another copy, and it
// stops the work on the revision that it names.
pub proof fn taking_back_starts_no_work(
  listed: Document,
  answers: Answers,
  was: History,
  now: History,
  revision: Text,
  returned: Date,
) {
  require history.takes_back(was, now, revision, returned)

  claim if find(now, answers) is some(found) {
    (found.revision != revision or found.returned != returned)
      and if found.state == :in_force { find(was, answers) == found }
  }

  claim every comment in was.comments { now.is_open(comment) == was.is_open(comment) }
  claim document.has_approval(listed, now) == document.has_approval(listed, was)
}
