import ./samples { comment_on, day, review_of, reviewed_once, round_of }

// Revision n went out in transmittal n on day 2n, and came back a day later.
fn history_with(verdicts: [Verdict]) -> History {
  var past = History.new()
  for at, verdict in verdicts {
    number = at + 1
    past.submit(Round { ..round_of("{number}", 2 * number), transmittal: number })
    past.record_review("{number}", review_of(verdict, 2 * number + 1))
  }

  past
}

fn after(verdicts: [Verdict]) -> GoAhead? { find(history_with(verdicts), Answers()) }

test "the latest conditional revision has the go-ahead, until a later one is approved" {
  expect after([]) is none and after([:approved, :rejected, :withdrawn]) is none
  expect after([each(Verdict.all), :conditional, :withdrawn])
    == GoAhead { revision: "2", transmittal: 2, returned: day(5), state: :in_force }
  expect after([:conditional, :approved, :rejected]) is none
  expect after([:conditional, :rejected, :approved]) is none
}

test "a rejection revokes it, whatever is withdrawn or unanswered afterward" {
  var past = history_with([:conditional, :rejected, :withdrawn])
  if each(false, true) { past.record_comment(comment_on("2")) }
  expect find(past, Answers())
    == GoAhead { revision: "1", transmittal: 1, returned: day(3), state: :revoked }
}

test "an unanswered comment on any revision suspends it" {
  var past = history_with([:approved, :conditional, :withdrawn]), answers = Answers()
  comment = comment_on(each("1", "2", "3"))
  past.record_comment(comment)
  expect find(past, answers)?.state == :suspended

  answers[comment.id] = "Changed"
  expect find(past, answers)?.state == :in_force
}

test "an answer that has gone out is still needed, unless its comment has closed" {
  var past = reviewed_once(:rejected)
  past.record_comment(comment_on("A"))
  replies: List<history.Reply> = [history.Reply { comment: comment_on("A"), answer: "Changed" }]
  verdict = each(Verdict.all)
  past.submit(Round { ..round_of("B", 6), replies })
  past.record_review("B", review_of(verdict, 7))
  past.submit(Round { ..round_of("C", 8), replies })
  past.record_review("C", review_of(:conditional, 9))
  expect find(past, Answers())?.state
    == if verdict == :approved { State.in_force } else { :suspended }
}
