// Lays out what the commands print.
import printf
import time
import unicode { Align }
import ./answering { Answers, answers_for, unanswered }
import ./days
import ./document { Document, Hold, Standing }
import ./go_ahead
import ./history { History }
import ./project { Project }
import ./timeline { Timeline }
import ./transmittal

// Whose turn it is, unless the document is approved.
table turn(standing: Standing) -> Str {
  :approved             => "approved"
  :with_customer        => "customer"
  :ready(_) or :held(_) => "supplier"
}

pub fn status(state: Project) -> Text {
  [
    summary(state),
    steps(state),
    go_aheads(state),
    chase_list(state),
    open_comments(state),
    days_held(state),
  ].join("")
}

fn summary(state: Project) -> Text {
  turns = state.documents.map((_, listed) => copy turn(state.standing(listed)))
  "{one_line(state.contract.project)} on {state.today}\n"
    + "Documents: {turns.count(each => each == "approved")} approved, "
    + "{turns.count(each => each == "customer")} with the customer, "
    + "{turns.count(each => each == "supplier")} with the supplier.\n"
}

const blockers_per_line = 4

fn steps(state: Project) -> Text {
  turns = Map.of(
    state.documents.values(),
    listed => (copy listed.number, copy turn(state.standing(listed))),
  )
  var rows = List<List<Text>>()
  for step in state.steps.sorted_by(each => each.start) {
    (label, blockers) = match state.state_of(step) {
      :released => ("released", List<Text>())
      :conditional => ("conditional", List<Text>())
      :blocked(numbers) => ("BLOCKED", numbers)
    }

    var lines = List<Text>()
    for side in ["customer", "supplier"] {
      numbers = blockers.filter(number => turns.get(number) == side)
      for line in numbers.chunks(blockers_per_line) { lines.push("{side}: {line.join(", ")}") }
    }

    rows.push(["{step.start}", step.name, label, lines.first() else ""])
    for at in 1..lines.size { rows.push(["", "", "", lines[at]]) }
  }

  section("Manufacturing steps", ["Start", "Step", "State", "Waiting for"], rows)
}

table state_label(state: go_ahead.State) -> Str {
  :revoked   => "REVOKED"
  :suspended => "SUSPENDED"
  :in_force  => "in force"
}

fn go_aheads(state: Project) -> Text {
  var accepted_by = Map<Text, List<Text>>()
  for step in state.steps.sorted_by(each => each.start) {
    for number in step.accepts_go_ahead { accepted_by.get_or_insert(number, []).push(step.name) }
  }

  var rows = List<List<Text>>()
  for number, listed in state.documents {
    given = state.go_ahead(listed) else continue
    rows.push([
      number,
      given.revision,
      transmittal.name(given.transmittal),
      state_label(given.state),
      accepted_by.get(number)?.join(", ") else "-",
    ])
  }

  section("Go-aheads", ["Document", "Rev", "Transmittal", "State", "Steps"], rows)
}

fn chase_list(state: Project) -> Text {
  var rows = List<List<Text>>()
  for chase in state.chase_list() {
    others: Text = if chase.blocks.size > 1 { " +{chase.blocks.size - 1}" } else { "" }
    rows.push([
      chase.listed.number,
      turn(state.standing(chase.listed)),
      number_or_dash(chase.slack),
      number_or_dash(chase.waited),
      "{chase.blocks.first() else "-"}{others}",
      next_action(state, chase.listed),
    ])
  }

  section("Chase first", ["Document", "Turn", "Slack", "Waited", "Blocks", "To do"], rows, [
    :left,
    :left,
    :right,
    :right,
  ])
}

fn next_action(state: Project, listed: Document) -> Text {
  past = state.book.history_of(listed.number)
  answers = answers_for(state.answers, listed.number)
  match listed.standing(past, answers) {
    :approved => panic("an approved document isn't chased")
    :with_customer => review_action(listed, past, Timeline(past, state.dispatches), state.today)
    :ready(_) => "send rev {listed.revision}, which the next run bundles{reminder(state, listed)}"
    :held(hold) => remedy(hold, listed, past, answers) + reminder(state, listed)
  }
}

// Says when a conditional revision has to be resubmitted, unless its go-ahead has been revoked.
fn reminder(state: Project, listed: Document) -> Text {
  given = state.go_ahead(listed) else return ""
  if given.state == :revoked { return "" }
  " (resubmission {due_in(listed.resubmit_days - time.days_between(given.returned, state.today))})"
}

fn due_in(days_left: Int) -> Text {
  if days_left == 0 { return "due today" }
  span = days_left.abs().with_noun("day", "days")
  if days_left < 0 { "{span} overdue" } else { "due in {span}" }
}

fn review_action(listed: Document, past: History, dated: Timeline, today: time.Date) -> Text {
  latest = dated.trips.last() else panic("the customer has a revision")
  due = due_in(project.days_until_due(listed, latest, today))
  is_next_waiting = not listed.revision.is_empty() and not past.has_sent(listed.revision)
  waiting: Text = if is_next_waiting { " (rev {listed.revision} waits)" } else { "" }
  "review rev {latest.revision} from {transmittal.name(latest.transmittal)}, {due}{waiting}"
}

fn remedy(hold: Hold, listed: Document, past: History, answers: Answers) -> Text {
  match hold {
    :no_revision => "write it, and list its revision"
    :no_file => match listed.content {
      :not_named => "list the file of rev {listed.revision}"
      :missing => "supply {listed.file}, which is missing"
      :empty => "supply {listed.file}, which is empty"
      :present(_) => panic("a document that has a file isn't held for one")
    }
    :unanswered_comments => answer_action(past, answers)
    :needs_new_revision if unanswered(past, answers).is_empty() => "replace rev {listed.revision}"
    :needs_new_revision => "replace rev {listed.revision}, and {answer_action(past, answers)}"
    :superseded => "correct the list: rev {listed.revision} has been superseded"
    :changed_since_approval => "restore the file or list a new revision: it isn't the rev {listed.revision} that was approved"
    :same_file_as(earlier) => "update the file of rev {listed.revision}: it's still rev {earlier}"
  }
}

fn answer_action(past: History, answers: Answers) -> Text {
  "answer {unanswered(past, answers).size.with_noun("comment", "comments")}"
}

fn open_comments(state: Project) -> Text {
  var rows = List<List<Text>>()
  for each in state.open_comments() {
    comment = each.comment
    progress = if each.is_answered { "answered" } else { "UNANSWERED" }
    rows.push([each.document, comment.id.revision, comment.id.number, progress, comment.text])
  }

  section("Open comments", ["Document", "Rev", "No.", "State", "Comment"], rows)
}

fn days_held(state: Project) -> Text {
  var rows = List<List<Text>>()
  for number in state.all_numbers() {
    held = days.in_total(state.timeline_of(number), state.today)
    counts: List<Text> = [number, "{held.customer}", "{held.supplier}"]
    details: List<Text> = if state.documents.get(number) is some(listed) {
      [listed.revision, turn(state.standing(listed)), listed.title]
    } else {
      ["", "", "(no longer on the document list)"]
    }

    rows.push(counts + details)
  }

  section("Days held", ["Document", "Customer", "Supplier", "Rev", "Now", "Title"], rows, [
    :left,
    :right,
    :right,
  ])
}

// Shows what the customer has seen of one document, and where its days went.
pub fn document_history(state: Project, number: Str) -> Text {
  (past, dated, today) = (state.book.history_of(number), state.timeline_of(number), state.today)
  var revisions = List<List<Text>>()
  for at, trip in dated.trips {
    held = days.in_trip(dated, at, today)
    revisions.push([
      trip.revision,
      "{held.customer}",
      "{held.supplier}",
      transmittal.name(trip.transmittal),
      "{trip.sent}",
      trip.review.map(review => "{review.returned} {review.verdict.name}") else "-",
    ])
  }

  var comments = List<List<Text>>()
  for comment in past.comments {
    progress = if past.is_open(comment) { "open" } else { "closed" }
    comments.push([comment.id.revision, comment.id.number, progress, comment.text])
    for round in past.rounds {
      reply = round.replies.first_where(each => each.comment == comment) else continue
      comments.push(["", "", "", "Answer with rev {round.revision}: {reply.answer}"])
    }
  }

  total = days.in_total(dated, today)
  headings: List<Text> = ["Rev", "Customer", "Supplier", "Transmittal", "Sent", "Returned"]
  "{one_line(number)} on {today}\n"
    + "Days held: {total.customer} by the customer, {total.supplier} by the supplier.\n"
    + section("Revisions", headings, revisions, [:left, :right, :right])
    + section("Comments", ["Rev", "No.", "State", "Comment"], comments)
}

// A section with no rows is left out.
fn section(
  title: Str,
  take headings: List<Text>,
  rows: [List<Text>],
  alignments: [Align] = [],
) -> Text {
  if rows.is_empty() { return "" }
  var lines: List<List<Text>> = [headings]
  for row in rows { lines.push(row.map(cell => one_line(cell))) }
  "\n{title.upper_ascii()}\n{unicode.format_table(lines, alignments)}"
}

fn number_or_dash(number: Int?) -> Text { number.map(each => "{each}") else "-" }

// Makes a cell of a sheet safe to print, since it may hold line breaks or terminal codes.
pub fn one_line(text: Str) -> Text { printf.replace_control_chars(text.words().list().join(" ")) }
