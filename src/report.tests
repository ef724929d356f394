import ./project { Step }
import ./samples {
  comment_on, contract, day, listed_at, no_answers, one_answer, project_on, review_of,
}

test "a step names its blockers side by side" {
  numbers: List<Text> = ["1", "2", "GA-1", "3", "4", "5"]
  var state = project_on(9, numbers.map(number => listed_at("A", number)))
  state.steps = [Step { name: "Weld", start: day(20), needs: numbers }]
  expect steps(state) == """

    MANUFACTURING STEPS
    Start       Step  State    Waiting for
    2021-03-20  Weld  BLOCKED  customer: GA-1
                               supplier: 1, 2, 3, 4
                               supplier: 5

    """
}

test "a review is overdue from the day after its last" {
  expect next_action(project_on(15, []), listed_at("A")) == "review rev A from T-0001, due in 1 day"
  expect next_action(project_on(16, []), listed_at("A")) == "review rev A from T-0001, due today"
  expect next_action(project_on(17, []), listed_at("B"))
    == "review rev A from T-0001, 1 day overdue (rev B waits)"
}

test "a review's period starts on the day that its bundle went out" {
  (today, due) = each((6, "due in 14 days"), (20, "due today"), (21, "1 day overdue"))
  state = Project { ..project_on(today, []), dispatches: Map.of_pairs([(1, day(6))]) }
  expect next_action(state, listed_at("A")) == "review rev A from T-0001, {due}"
}

test "a rejected revision asks for its answers too" {
  var state = project_on(9, [])
  state.book.record_review("GA-1", "A", review_of(:rejected, 5))
  expect next_action(state, listed_at("A")) == "replace rev A"

  state.book.record_comment("GA-1", comment_on("A"))
  expect next_action(state, listed_at("A")) == "replace rev A, and answer 1 comment"
  expect next_action(state, listed_at("B")) == "answer 1 comment"
}

test "a document that's taken off the list keeps its days" {
  expect one_line(days_held(project_on(9, [])))
    .ends_with("GA-1 7 0 (no longer on the document list)")
}

test "the comments of documents that are off the list come last, until they're answered" {
  var state = project_on(9, [listed_at("A", "WP-1")])
  _ = state.book.issue(
    contract,
    [listed_at("A", "DS-1"), listed_at("A", "WP-1")],
    no_answers,
    day(3),
  )
  for number in ["DS-1", "GA-1", "WP-1"] {
    state.book.record_review(number, "A", review_of(:rejected, 5))
    for each in ["1", "2"] { state.book.record_comment(number, comment_on("A", each)) }
  }

  state.answers = one_answer(comment_on("A"), "Changed")
  expect open_comments(state) == """

    OPEN COMMENTS
    Document  Rev  No.  State       Comment
    WP-1      A    1    UNANSWERED  Check the seal
    WP-1      A    2    UNANSWERED  Check the seal
    GA-1      A    2    UNANSWERED  Check the seal
    DS-1      A    1    UNANSWERED  Check the seal
    DS-1      A    2    UNANSWERED  Check the seal

    """
}

expect one_line("Too thin.\r\n See\u{1b}[2J") == "Too thin. See\u{fffd}[2J"

test "each thing that holds a document back has its remedy" {
  var state = project_on(9, [])
  state.book.record_review("GA-1", "A", review_of(:approved, 5))
  expect next_action(state, listed_at("")) == "write it, and list its revision"
  expect next_action(state, Document { ..listed_at("B"), content: :not_named })
    == "list the file of rev B"
  expect next_action(state, Document { ..listed_at("A"), revision: "B" })
    == "update the file of rev B: it's still rev A"
  expect next_action(state, Document { ..listed_at("B"), revision: "A" })
    == "restore the file or list a new revision: it isn't the rev A that was approved"

  _ = state.book.issue(contract, [listed_at("B")], no_answers, day(6))
  state.book.record_review("GA-1", "B", review_of(:withdrawn, 7))
  expect next_action(state, listed_at("A")) == "correct the list: rev A has been superseded"
}

test "a history shows the days of a revision that the customer still has" {
  expect one_line(document_history(project_on(9, []), "GA-1"))
    .ends_with("A 7 0 T-0001 2021-03-02 -")
}

test "the go-aheads are the listed documents', with their steps in the report's order" {
  var state = project_on(9, [listed_at("B", "WP-1"), listed_at("", "MAN-1"), listed_at("A")])
  _ = state.book.issue(
    contract,
    [listed_at("A", "DS-1"), listed_at("A", "WP-1")],
    no_answers,
    day(3),
  )
  needs: List<Text> = ["GA-1", "MAN-1"]
  for (name, start) in [("Weld", 30), ("Coat", 30), ("Forge", 20)] {
    state.steps.push(Step { name, start: day(start), needs, accepts_go_ahead: Set.of(needs) })
  }

  expect go_aheads(state) == ""

  for number in ["DS-1", "GA-1", "WP-1"] {
    state.book.record_review(number, "A", review_of(:conditional, 5))
  }

  state.book.record_comment("GA-1", comment_on("A"))
  expect go_aheads(state) == """

    GO-AHEADS
    Document  Rev  Transmittal  State      Steps
    WP-1      A    T-0002       in force   -
    GA-1      A    T-0001       SUSPENDED  Forge, Weld, Coat

    """
}

test "resubmission is due some days after the conditional revision came back" {
  (today, due) = each((7, "due in 1 day"), (8, "due today"), (10, "2 days overdue"))
  var state = project_on(today, [])
  state.book.record_review("GA-1", "A", review_of(:conditional, 5))
  listed = Document { ..listed_at("A"), resubmit_days: 3 }
  expect next_action(state, listed) == "replace rev A (resubmission {due})"

  state.book.record_comment("GA-1", comment_on("A"))
  expect next_action(state, listed) == "replace rev A, and answer 1 comment (resubmission {due})"
}

test "a withdrawal doesn't move the resubmission's date, and a rejection removes it" {
  var state = project_on(9, [])
  state.book.record_review("GA-1", "A", review_of(:conditional, 5))
  expect next_action(state, listed_at("B"))
    == "send rev B, which the next run bundles (resubmission due in 10 days)"

  _ = state.book.issue(contract, [listed_at("B")], no_answers, day(6))
  expect next_action(state, listed_at("B")) == "review rev B from T-0002, due in 11 days"

  (verdict, ending) = each(
    (history.Verdict.withdrawn, " (resubmission due in 10 days)"),
    (history.Verdict.conditional, " (resubmission due in 13 days)"),
    (history.Verdict.rejected, ""),
  )
  state.book.record_review("GA-1", "B", review_of(verdict, 8))
  expect next_action(state, listed_at("B")) == "replace rev B{ending}"
}
