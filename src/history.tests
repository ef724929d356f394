import ./samples { comment_on, day, review_of, reviewed_once, round_of, sent_once }

test "a review has to name a revision that had been sent by then" {
  var past = sent_once()
  expect past.record_review("B", review_of(:approved, 5)) fails :never_sent
  expect past.record_review("A", review_of(:approved, 0)) fails :returned_before_issued(_)
  expect past.is_with_customer()

  past.record_review("A", review_of(:approved, 1))
  expect past.rounds[0].is_approved() and past.ends_by(day(1)) and not past.ends_by(day(0))
}

test "a review can be read again, but not contradicted" {
  var past = reviewed_once(:rejected)
  past.record_review("A", review_of(:rejected, 5))
  expect past.record_review("A", review_of(:approved, 5)) fails :other_review(_, _)
  expect past.record_review("A", review_of(:rejected, 6)) fails :other_review(_, _)
  expect past == reviewed_once(:rejected)
}

test "a comment needs a verdict, and is recorded once" {
  var past = sent_once()
  expect past.record_comment(comment_on("A")) fails :no_verdict

  past.record_review("A", review_of(:rejected, 5))
  past.record_comment(comment_on("A"))
  past.record_comment(comment_on("A"))
  expect past.record_comment(Comment { ..comment_on("A"), text: "Other" }) fails :other_text(_)
  expect past.comments == [comment_on("A")]
}

test "only the approval of its answer closes a comment" {
  var past = reviewed_once(each(Verdict.all))
  past.record_comment(comment_on("A"))
  past.submit(Round {
    ..round_of("B", 7),
    replies: [Reply { comment: comment_on("A"), answer: "Done" }],
  })

  expect past.is_open(comment_on("A"))

  late = comment_on("A", "2")
  past.record_comment(late)
  verdict = each(Verdict.all)
  past.record_review("B", review_of(verdict, 9))
  expect past.is_open(comment_on("A")) == (verdict != :approved)
  expect past.is_open(late)
}

test "forgetting a review keeps the earlier ones, and reopens the comments that it closed" {
  var past = reviewed_once(:rejected)
  past.record_comment(comment_on("A"))
  past.submit(Round {
    ..round_of("B", 7),
    replies: [Reply { comment: comment_on("A"), answer: "Done" }],
  })

  unreviewed = copy past
  past.record_review("B", review_of(:approved, 9))
  past.record_comment(comment_on("B"))
  expect past.open_comments() == [comment_on("B")]

  // A second time doesn't reach any further back.
  for _ in 0..2 {
    past.forget_latest_review()
    expect past == unreviewed and past.open_comments() == [comment_on("A")]
  }
}

test "leading zeros don't make a new revision, however many digits it has" {
  digits = each("0", "1", "100", "20270107120000000000001")
  var past = History.new()
  past.submit(round_of("0{digits}", 1))
  for zeros in ["", "0", "00"] { expect past.spelling_of("{zeros}{digits}") == "0{digits}" }
  for other in ["", "{digits}5", "0{digits}A", "0.{digits}"] {
    expect past.spelling_of(other) == other
  }
}
