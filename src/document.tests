import ./samples { comment_on, listed_at, review_of, reviewed_once, round_of, sent_once }

test "an approval covers one revision and one file" {
  past = reviewed_once(:approved)
  expect listed_at("A").standing(past) == :approved
  expect listed_at("B").standing(past) == :ready("hash of B")
  expect Document { ..listed_at("A"), content: :present("edited") }.standing(past)
    == :held(:changed_since_approval)
  expect Document { ..listed_at("A"), content: :missing }.standing(past) == :held(:no_file)
}

test "going back to an earlier revision doesn't revive its approval" {
  var past = reviewed_once(:approved)
  past.submit(round_of("B", 7))
  past.record_review("B", review_of(each(history.Verdict.all), 9))
  expect listed_at("A").standing(past) == :held(:superseded)
}

test "a new revision waits for the one that the customer has" {
  expect listed_at(each("A", "B")).standing(sent_once()) == :with_customer
}

test "a revision that came back isn't sent again, even under a new name" {
  past = reviewed_once(each(:rejected, :withdrawn, :conditional))
  expect listed_at("A").standing(past) == :held(:needs_new_revision)
  expect Document { ..listed_at("A"), revision: "B" }.standing(past) == :held(:same_file_as("A"))
}

test "a document needs a revision and a file" {
  expect listed_at("").standing(History.new()) == :held(:no_revision)
  without_file = Document { ..listed_at("A"), content: each(:not_named, :missing, :empty) }
  expect without_file.standing(History.new()) == :held(:no_file)
}

test "every open comment needs an answer, whatever the verdict was" {
  var past = reviewed_once(each(history.Verdict.all)), next = listed_at("B")
  for number in ["1", "2"] { past.record_comment(comment_on("A", number)) }

  next.answers[comment_on("A", "1").id] = "Changed"
  expect next.standing(past) == :held(:unanswered_comments)
  expect next.unanswered(past) == [comment_on("A", "2")]

  next.answers[comment_on("A", "2").id] = "Kept"
  expect next.standing(past) == :ready("hash of B")
  expect next.replies(past).map(reply => reply.answer) == ["Changed", "Kept"]
}

test "an approved answer doesn't close a later revision's comment that has the same number" {
  var past = reviewed_once(:rejected), next = listed_at("B")
  past.record_comment(comment_on("A"))
  next.answers[comment_on("A").id] = "Changed"
  past.submit(history.Round { ..round_of("B", 7), replies: next.replies(past) })
  past.record_review("B", review_of(:approved, 9))
  past.submit(round_of("C", 10))
  past.record_review("C", review_of(:rejected, 11))
  past.record_comment(comment_on("C"))

  next = Document { ..listed_at("D"), answers: next.answers }
  expect past.open_comments() == [comment_on("C")]
  expect next.standing(past) == :held(:unanswered_comments)
}
