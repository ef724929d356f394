import ./samples { comment_on, listed_at, review_of, reviewed_once, round_of, sent_once }

test "an approval covers one revision and one file" {
  past = reviewed_once(:approved)
  expect listed_at("A").standing(past, Answers()) == :approved
  expect listed_at("B").standing(past, Answers()) == :ready("hash of B")
  expect Document { ..listed_at("A"), content: :present("edited") }.standing(past, Answers())
    == :held(:changed_since_approval)
  expect Document { ..listed_at("A"), content: :missing }.standing(past, Answers())
    == :held(:no_file)
}

test "going back to an earlier revision doesn't revive its approval" {
  var past = reviewed_once(:approved)
  past.submit(round_of("B", 7))
  past.record_review("B", review_of(each(history.Verdict.all), 9))
  expect listed_at("A").standing(past, Answers()) == :held(:superseded)
}

test "a new revision waits for the one that the customer has" {
  expect listed_at(each("A", "B")).standing(sent_once(), Answers()) == :with_customer
}

test "a revision that came back isn't sent again, even under a new name" {
  past = reviewed_once(each(:rejected, :withdrawn, :conditional))
  expect listed_at("A").standing(past, Answers()) == :held(:needs_new_revision)
  expect Document { ..listed_at("A"), revision: "B" }.standing(past, Answers())
    == :held(:same_file_as("A"))
}

test "a document needs a revision and a file" {
  expect listed_at("").standing(History.new(), Answers()) == :held(:no_revision)
  without_file = Document { ..listed_at("A"), content: each(:not_named, :missing, :empty) }
  expect without_file.standing(History.new(), Answers()) == :held(:no_file)
}

test "every open comment needs an answer, whatever the verdict was" {
  var past = reviewed_once(each(history.Verdict.all)), answers = Answers()
  for number in ["1", "2"] { past.record_comment(comment_on("A", number)) }

  answers[comment_on("A", "1").id] = "Changed"
  expect listed_at("B").standing(past, answers) == :held(:unanswered_comments)
  expect unanswered(past, answers) == [comment_on("A", "2")]

  answers[comment_on("A", "2").id] = "Kept"
  expect listed_at("B").standing(past, answers) == :ready("hash of B")
  expect answering.replies(past, answers).map(reply => reply.answer) == ["Changed", "Kept"]
}

test "an approved answer doesn't close a later revision's comment that has the same number" {
  var past = reviewed_once(:rejected), answers = Answers()
  past.record_comment(comment_on("A"))
  answers[comment_on("A").id] = "Changed"
  past.submit(history.Round { ..round_of("B", 7), replies: answering.replies(past, answers) })
  past.record_review("B", review_of(:approved, 9))
  past.submit(round_of("C", 10))
  past.record_review("C", review_of(:rejected, 11))
  past.record_comment(comment_on("C"))

  expect past.open_comments() == [comment_on("C")]
  expect listed_at("D").standing(past, answers) == :held(:unanswered_comments)
}
