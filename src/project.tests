import ./samples { comment_on, contract, day, listed_at, no_answers, project_on, review_of }

// GA-1 revision A went out on day 2, and the others haven't been written. Reviews take 14 days.
fn plan_on(today: Int, take steps: List<Step>) -> Project {
  documents = [listed_at("", "MAN-1"), listed_at("", "WP-1"), listed_at("A")]
  Project { ..project_on(today, documents), steps }
}

fn step_on(start: Int, take needs: List<Text>) -> Step {
  Step { name: "Day {start}", start: day(start), needs }
}

fn Project.order(self) -> Text {
  @chase_list()
    .map(chase => "{chase.listed.number}:{chase.slack.map(days => "{days}") else ""}")
    .join(" ")
}

test "a step waits for its last document, and a new revision blocks it again" {
  var state = plan_on(9, [])
  expect state.state_of(step_on(20, ["GA-1", "WP-1"])) == :blocked(["GA-1", "WP-1"])

  state.book.record_review("GA-1", "A", review_of(:approved, 5))
  expect state.state_of(step_on(20, ["GA-1", "WP-1"])) == :blocked(["WP-1"])
  expect state.state_of(step_on(20, ["GA-1"])) == :released
  expect state.order() == "MAN-1: WP-1:"

  state.documents["GA-1"] = listed_at("B")
  expect state.state_of(step_on(20, ["GA-1"])) == :blocked(["GA-1"])
}

test "a document that hasn't been sent can be more urgent than one that's needed sooner" {
  state = plan_on(9, [step_on(40, ["WP-1"]), step_on(20, ["GA-1"]), step_on(22, ["WP-1"])])
  expect state.order() == "WP-1:-1 GA-1:4 MAN-1:"
}

test "an overdue review needs a whole period, and so does a revision that waits for it" {
  expect plan_on(16, [step_on(40, ["GA-1"])]).order() == "GA-1:24 MAN-1: WP-1:"

  var state = plan_on(30, [step_on(40, ["GA-1"])])
  expect state.order() == "GA-1:-4 MAN-1: WP-1:"

  state.documents["GA-1"] = listed_at("B")
  expect state.order() == "GA-1:-18 MAN-1: WP-1:"
}

// GA-1 is needed on day 40, and its cover sheet gave 14 days.
fn slack_on(today: Int, revision: Str, review_days: u16) -> Int? {
  var state = plan_on(today, [step_on(40, ["GA-1"])])
  state.documents["GA-1"] = Document { ..listed_at(revision), review_days }
  state.chase_list()[0].slack
}

test "a review under way has the longer period, and a revision that waits has the list's" {
  expect slack_on(12, "A", 5) == 24 and slack_on(12, "B", 5) == 19
  expect slack_on(12, "A", 20) == 18 and slack_on(12, "B", 20) == -2

  // Once it's overdue, it needs the whole of the longer period again.
  expect slack_on(17, "A", 5) == 9 and slack_on(17, "B", 5) == 4
  expect slack_on(23, "A", 20) == -3
}

test "a tie goes to the longer wait, and then to the document that blocks more steps" {
  expect plan_on(20, [step_on(40, ["GA-1", "WP-1"]), step_on(50, ["WP-1"])]).order()
    == "GA-1:6 WP-1:6 MAN-1:"
  expect plan_on(9, [step_on(30, ["MAN-1", "WP-1"]), step_on(40, ["WP-1"])]).order()
    == "WP-1:7 MAN-1:7 GA-1:"
  expect plan_on(9, []).order() == "GA-1: MAN-1: WP-1:"
}

fn accepting_step(start: Int, needs: List<Text>) -> Step {
  Step { ..step_on(start, needs), accepts_go_ahead: Set.of(needs) }
}

test "a go-ahead lets a step start only if it's in force and the step accepts it" {
  var state = plan_on(9, [])
  state.book.record_review("GA-1", "A", review_of(:conditional, 5))
  expect state.state_of(accepting_step(20, ["GA-1"])) == :conditional
  expect state.state_of(accepting_step(20, ["GA-1", "WP-1"])) == :blocked(["WP-1"])
  expect state.state_of(step_on(20, ["GA-1"])) == :blocked(["GA-1"])

  state.book.record_comment("GA-1", comment_on("A"))
  expect state.state_of(accepting_step(20, ["GA-1"])) == :blocked(["GA-1"])
}

test "another revision, or another file, doesn't affect a go-ahead" {
  var state = plan_on(9, [])
  state.book.record_review("GA-1", "A", review_of(:conditional, 5))
  if each(false, true) {
    expect state.book.issue(contract, [listed_at("B")], no_answers, day(6)) is not none
  }

  listed = Document { ..listed_at(each("", "A", "B")), content: each(:missing, :present("edited")) }
  expect state.go_ahead(listed)
    == GoAhead { revision: "A", transmittal: 1, returned: day(5), state: :in_force }
}

test "a document with a go-ahead is chased for just the steps that it blocks" {
  var state = plan_on(9, [accepting_step(20, ["GA-1"]), step_on(30, ["WP-1"])])
  state.book.record_review("GA-1", "A", review_of(:conditional, 5))
  expect state.order() == "WP-1:7 GA-1: MAN-1:"

  state.steps.push(step_on(40, ["GA-1"]))
  expect state.order() == "WP-1:7 GA-1:17 MAN-1:" and state.chase_list()[1].blocks == ["Day 40"]

  state.book.record_comment("GA-1", comment_on("A"))
  expect state.order() == "GA-1:-3 WP-1:7 MAN-1:"
}

test "slack and waiting count from the day that the bundle went out" {
  var state = plan_on(9, [step_on(40, ["GA-1"])])
  expect state.chase_list()[0].slack == 24 and state.chase_list()[0].waited == 7

  state.dispatches[1] = day(6)
  expect state.chase_list()[0].slack == 20 and state.chase_list()[0].waited == 3
}
