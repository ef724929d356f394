// Makes up a project's story, and checks each command in it against the model.
import codec
import random { Rng }
import sha256
import server/scenarios { read_file, remove_file, run_command, write_file }
import /src/samples { cells_of, day }
import ./harness { with_project }
import ./model { Decision, Drawing, Label, Outcome, Paper, lines_of }

// The ordinary events are the likeliest, so that each drawing gets through several revisions.
table Event        | weight: Int {
  night            | 8
  revise           | 6
  rename_revision  | 1
  list_earlier     | 1
  edit_file        | 1
  restore_file     | 1
  lose_file        | 1
  change_period    | 1
  change_steps     | 2
  leave_list       | 1
  return_to_list   | 4
  decide           | 7
  contradict       | 1
  comment          | 4
  comment_on_older | 2
  answer           | 5
  look_up_answer   | 2
  remove_answer    | 1
  remove_sheet     | 3
  dispatch         | 4
  misdate_bundle   | 1
  remove_dispatch  | 1
  reread           | 1
  mend_older       | 1
  report           | 1
  run              | 7
  run_and_look     | 1
}

data Step { name: Text, start: Int, needs: List<Text> }

// By start. X begins with three days for a review and Y with five, so they often tie on slack, and
// then Y blocks more steps.
const steps: List<Step> = [
  Step { name: "Forge", start: 30, needs: ["X"] },
  Step { name: "Weld", start: 32, needs: ["X", "Y"] },
  Step { name: "Coat", start: 40, needs: ["Y"] },
  Step { name: "Test", start: 50, needs: ["Y"] },
]

type Story {
  drawings: List<Drawing>,
  rng: Rng,
  covers: List<Text> = [],
  dispatches: Map<Int, Int> = Map(),  // The day that dispatches.csv gives each bundle.
  serial: Int = 1,
}

// Each event has its own `serial`, for the names of sheets and revisions and for what files hold.
fn Story.play(edit self, event: Event, at: Int) {
  @serial += 1
  edit drawing = @drawings[at]
  match event {
    :night => for edit each in @drawings { each.pass_night() }
    :revise => {
      drawing.listed = @serial
      drawing.file = "drawn at {@serial}"
    }
    :rename_revision => drawing.listed = @serial
    :list_earlier => if @rng.choice(drawing.trips) is some(trip) {
      drawing.listed = trip.revision
      if @rng.below(3) > 0 { drawing.file = trip.file }
    }
    :edit_file => drawing.file = "edited at {@serial}"
    :restore_file => if @rng.choice(drawing.trips) is some(trip) { drawing.file = trip.file }
    :lose_file => drawing.file = if @rng.below(2) == 0 { none } else { "" }
    :change_period => {
      drawing.review_days = [0, 3, 3, 5, 5][@rng.below(5)]
      drawing.resubmit_days = @rng.below(8)
    }
    :change_steps => {
      drawing.accepted_by = []
      for step in steps {
        if @rng.below(3) > 0 { drawing.accepted_by.push(step.name) }
      }
    }
    :leave_list => drawing.is_on_list = false
    :return_to_list => drawing.is_on_list = true
    :decide => if not has_verdict(drawing) { @decide(at, drawing.trips.size - 1) }
    :contradict => @decide(at, @rng.below(drawing.trips.size))
    :comment => if has_verdict(drawing) { @comment(at, drawing.trips.size - 1) }
    :comment_on_older => if drawing.trips.size > 1 {
      @comment(at, @rng.below(drawing.trips.size - 1))
    }
    :answer => for label in drawing.open_comments() {
      if @rng.below(4) > 0 { drawing.answers[label] = "Because of {@serial}" }
    }
    :look_up_answer => if @rng.choice(drawing.open_comments()) is some(label) {
      drawing.answers[label] = ["#N/A", "#REF!", "#3", "#B2 is corrected"][@rng.below(4)]
    }
    :remove_answer => if @rng.choice(drawing.answers.keys()) is some(label) {
      _ = drawing.answers.swap_remove(label)
    }
    :remove_sheet => if @rng.choice(drawing.papers.keys()) is some(path) {
      discard(edit drawing, path)
    }
    :dispatch => if drawing.trips.last() is some(trip) {
      @dispatches[trip.bundle] = min(trip.sent + 1 + @rng.below(4), drawing.today())
    }
    :misdate_bundle =>
      @dispatches[1 + @rng.below(@covers.size + 1)] = @rng.below(drawing.today() + 2)
    :remove_dispatch => if @rng.choice(@dispatches.keys()) is some(bundle) {
      _ = @dispatches.swap_remove(bundle)
    }
    :reread => @correct_and_reread(at)
    :mend_older => if drawing.trips.size > 1 { @mend_older_verdict(at) }
    :report => @compare("report")
    :run => @compare("run")
    :run_and_look => {
      @compare("run")
      compare_history(@drawings[at].as_dispatched(@dispatches))
      cover_at = @rng.below(@covers.size)
      expect run_command("cover p {cover_at + 1}").stdout == @covers[cover_at]
    }
  }
}

// Whether the latest revision has a verdict, in the ledger or in a sheet.
fn has_verdict(drawing: Drawing) -> Bool {
  var informed = copy drawing
  _ = informed.read_papers()
  informed.holder() != :customer
}

const outcomes: List<Outcome> = [
  :approved,
  :approved,
  :conditional,
  :conditional,
  :rejected,
  :rejected,
  :withdrawn,
]

// The sheet may arrive some days after the date on it.
fn Story.decide(edit self, at: Int, trip_at: Int) {
  trip = copy @drawings[at].trips[trip_at]
  returned = max(@drawings[at].today() - @rng.below(3), trip.sent)
  outcome = outcomes[@rng.below(outcomes.size)]
  @receive(at, :verdict(trip.revision, Decision { outcome, returned }))
}

// Every revision's comments have the same few numbers, and mostly the same words.
fn Story.comment(edit self, at: Int, trip_at: Int) {
  label = Label { revision: @drawings[at].trips[trip_at].revision, number: 1 + @rng.below(2) }
  line_break = ["\n", "\r\n", "\r"][@rng.below(3)]
  question = if @rng.below(8) == 0 { "How?" } else { "Why?" }
  @receive(at, :comment(label, "Explain.{line_break}{question}"))
}

fn Story.receive(edit self, at: Int, take paper: Paper) {
  cells = match paper {
    :verdict(revision, decision) => "{revision},{day(decision.returned)},{decision.outcome.name},,"
    :comment(label, text) => "{label.revision},,,{label.number},\"{text}\""
  }

  path = "reviews/{@serial.zero_pad(4)}.csv"
  write_file(
    "p/{path}",
    "document,revision,returned,verdict,comment_no,comment\n{@drawings[at].name},{cells}",
  )
  @drawings[at].papers[path] = paper
}

fn discard(edit drawing: Drawing, path: Str) {
  remove_file("p/{path}")
  drawing.papers.retain((each, _) => each != path)
}

fn Story.correct_and_reread(edit self, at: Int) {
  for path in @drawings[at].papers.keys() {
    if @rng.below(3) > 0 { discard(edit @drawings[at], path) }
  }

  if @rng.below(3) > 0 { @decide(at, @drawings[at].trips.size - 1) }
  @compare(if @rng.below(4) == 0 { "report" } else { "run" }, reread: at)
}

// Mostly turns a go-ahead into a rejection, as --reread allows. But any part of that may be off:
// the old verdict, the new one, its day, the document that's reread, or an old sheet that's left
// behind.
fn Story.mend_older_verdict(edit self, at: Int) {
  older = copy @drawings[at].trips[..@drawings[at].trips.size - 1]
  go_aheads = older.filter(trip => trip.decision?.outcome == :conditional)
  trip = @rng.choice(if @rng.below(4) > 0 { go_aheads } else { older }) else return
  recorded = trip.decision else panic("an earlier revision has come back")
  for path, paper in copy @drawings[at].papers {
    if paper == :verdict(trip.revision, recorded) and @rng.below(3) > 0 {
      discard(edit @drawings[at], path)
    }
  }

  @receive(at, :verdict(trip.revision, Decision {
    outcome: if @rng.below(4) > 0 { :rejected } else { outcomes[@rng.below(outcomes.size)] },
    returned: if @rng.below(6) > 0 { recorded.returned } else { @drawings[at].today() },
  }))

  reread = if @rng.below(6) > 0 { at } else { 1 - at }
  @compare(if @rng.below(4) == 0 { "report" } else { "run" }, reread: reread)
}

fn Story.write_folder(self) {
  var list = "document,title,revision,file,review_days,resubmit_days\n"
  var answers = "document,revision,comment_no,answer\n"
  for drawing in @drawings {
    if drawing.is_on_list {
      periods = "{drawing.review_days},{drawing.resubmit_days}"
      list.add("{drawing.name},Part,{drawing.listed},{drawing.name}.pdf,{periods}\n")
    }

    for label, answer in drawing.answers {
      answers.add("{drawing.name},{label.revision},{label.number},{answer}\n")
    }

    write_file("p/{drawing.name}.pdf", drawing.file else "")
    if drawing.file is none { remove_file("p/{drawing.name}.pdf") }
  }

  write_file("p/documents.csv", list)
  write_file("p/answers.csv", answers)

  dates = @dispatches.map((bundle, sent) => "{bundle},{day(sent)}\n").join("")
  write_file("p/dispatches.csv", "transmittal,sent\n{dates}")
  if dates.is_empty() { remove_file("p/dispatches.csv") }

  var plan = "step,start,document,go_ahead\n"
  for step in steps_for(@drawings).reversed() {
    for name in step.needs {
      accepts = @drawings.any(each => each.name == name and each.accepted_by.has(step.name))
      plan.add("{step.name},{day(step.start)},{name},{if accepts { "yes" } else { "no" }}\n")
    }
  }

  write_file("p/steps.csv", plan)
}

// A step can only need drawings that are on the list.
fn steps_for(drawings: [Drawing]) -> List<Step> {
  steps.filter_map(step => {
    needs = step.needs.filter(name => drawings.any(each => each.name == name and each.is_on_list))
    if needs.is_empty() { none } else { Step { ..step, needs } }
  })
}

// Runs `run` or `report`. If the sheets have mistakes, it has to name them all and change nothing,
// and then they're mended and it's run again.
fn Story.compare(edit self, verb: Str, reread: Int? = none) {
  flag: Text = reread.map(at => " --reread {@drawings[at].name}") else ""
  command = "{verb} p --today {day(@drawings[0].today())}{flag}"
  @write_folder()

  expected = @predict(reread)
  if expected.mistakes.is_empty() { return @compare_success(command, verb, expected.drawings) }

  @compare_refusal(command, expected.mistakes)
  @mend(expected)
  @compare(verb, reread)
}

// What the model makes of the sheets.
data Prediction {
  drawings: List<Drawing>,  // As they are once the sheets have been read.
  mistakes: List<Text>,     // The path of the sheet that each one is in.
  misdated: List<Int>,      // The bundles whose dates are among the mistakes.
}

fn Story.predict(self, reread: Int?) -> Prediction {
  var drawings = copy @drawings
  if reread is some(at) {
    drawings[at].forget_latest_review()
    drawings[at].take_back_go_aheads()
  }

  var mistakes = List<Text>()
  for edit drawing in drawings {
    mistakes.append(drawing.read_papers())
    for label, _ in drawing.answers {
      if not drawing.comments.has(label) { mistakes.push("answers.csv") }
    }
  }

  misdated = @dispatches.keys().filter(
    bundle => bundle > @covers.size
      or drawings.any(each => each.rules_out(bundle, @dispatches[bundle]))
  )
  for _ in misdated { mistakes.push("dispatches.csv") }

  Prediction { drawings, mistakes, misdated }
}

// Removes each sheet, answer and date that's a mistake.
fn Story.mend(edit self, found: Prediction) {
  for at, edit drawing in @drawings {
    for path in found.mistakes {
      if drawing.papers.has(path) { discard(edit drawing, path) }
    }

    drawing.answers.retain((label, _) => found.drawings[at].comments.has(label))
  }

  @dispatches.retain((bundle, _) => not found.misdated.has(bundle))
}

fn Story.compare_refusal(edit self, command: Str, mistakes: [Text]) {
  ledger = read_file("p/ledger.json")
  refused = run_command(command)
  expect refused.exit_code == 1 and refused.stdout == ""
  expect refused.stderr.lines().map(line => "{line.cut(',').0}").sorted()
    == mistakes.map(path => "submittals: {path}").sorted()
  expect read_file("p/ledger.json") == ledger
  @compare_bundle([])
}

// `informed` has the drawings as they are once the sheets have been read. Only a run keeps them.
fn Story.compare_success(edit self, command: Str, verb: Str, informed: List<Drawing>) {
  ledger = read_file("p/ledger.json")
  warnings = warnings_of_dropped_comments(@drawings, informed)
  ran = run_command(command)
  expect ran.exit_code == 0 and ran.stderr == warnings

  var reported = copy informed, sent = List<Drawing>()
  if verb == "run" {
    for edit drawing in reported {
      if warnings.is_empty() and drawing.send(@covers.size + 1) { sent.push(copy drawing) }
    }

    @drawings = copy reported
  } else {
    expect read_file("p/ledger.json") == ledger
  }

  @compare_bundle(sent)
  compare_report(ran.stdout, reported.map(each => each.as_dispatched(@dispatches)))
}

fn warnings_of_dropped_comments(before: [Drawing], after: [Drawing]) -> Text {
  var warnings = ""
  for at, drawing in before {
    for label, text in drawing.comments {
      if after[at].comments.get(label) is some(kept) and lines_of(kept) == lines_of(text) {
        continue
      }

      subject = "comment {label.number} on {drawing.name} revision {label.revision}"
      warnings.add("submittals: warning: --reread drops {subject}: {in_one_line(text)}\n")
    }
  }

  warnings
}

// The next bundle has to hold just these drawings, or not exist if there are none.
fn Story.compare_bundle(edit self, sent: [Drawing]) {
  for at, cover in @covers {
    expect read_file("p/issued/T-{(at + 1).zero_pad(4)}/cover.html") == cover
  }

  bundle = "p/issued/T-{(@covers.size + 1).zero_pad(4)}"
  for drawing in @drawings {
    expected = if sent.any(each => each.name == drawing.name) { drawing.file } else { none }
    expect read_file("{bundle}/files/{drawing.name}.pdf") == expected
  }

  new_cover = read_file("{bundle}/cover.html")
  expect (new_cover is none) == sent.is_empty()
  cover = new_cover else return
  @covers.push(cover)
  expect cover.contains("<h1>Transmittal T-{@covers.size.zero_pad(4)}</h1>")
  expect cover.contains("<dd>{day(sent[0].today())}</dd>")
  expect cells_of(cover) == sent.flat_map(item_cells) + sent.flat_map(reply_cells)

  headings = "\u{feff}document;revision;returned;verdict;comment_no;comment\r\n"
  expect read_file("{bundle}/review.csv")
    == headings + sent.map(each => "{each.name};{each.listed};;;;\r\n").join("")
}

fn item_cells(drawing: Drawing) -> List<Text> {
  checksum = codec.hex(sha256.sha256(drawing.file else ""))
  [
    drawing.name,
    "{drawing.listed}",
    "Part|files/{drawing.name}.pdf|SHA-256 {checksum}",
    "{drawing.review_days} days",
  ]
}

fn reply_cells(drawing: Drawing) -> List<Text> {
  var cells = List<Text>()
  for label in drawing.open_comments() {
    cells.append([
      "{label.revision}",
      "{label.number}",
      drawing.comments[label],
      drawing.answers[label],
    ])
  }

  cells
}

fn in_one_line(comment: Str) -> Text { lines_of(comment).join(" ") }

// The rows of one of the report's tables, with one space between words.
fn rows_under(report: Str, title: Str) -> List<Text> {
  table_text = report.cut_text("\n{title}\n").1 else return []
  table_text.cut_text("\n\n").0.lines()[1..].map(line => line.words().list().join(" "))
}

fn turn(drawing: Drawing) -> Text {
  if drawing.is_approved() { return "approved" }
  if drawing.holder() == :customer { "customer" } else { "supplier" }
}

fn compare_report(report: Str, drawings: [Drawing]) {
  on_list = drawings.filter(each => each.is_on_list)
  in_order = on_list + drawings.filter(each => not each.is_on_list)
  counts =
    ["approved", "customer", "supplier"].map(side => on_list.count(each => turn(each) == side))
  expect report.contains(
    "Documents: {counts[0]} approved, {counts[1]} with the customer, {counts[2]} with the supplier."
  )

  expect rows_under(report, "DAYS HELD") == in_order.map(each => {
    (customer, supplier) = each.days_held(1, each.today())
    details: Text = if each.is_on_list {
      "{each.listed} {turn(each)} Part"
    } else {
      "(no longer on the document list)"
    }

    "{each.name} {customer} {supplier} {details}"
  })

  expect rows_under(report, "OPEN COMMENTS")
    == in_order.flat_map(each => each.open_comments().filter_map(label => {
      if not each.is_on_list and each.is_answered(label) { return none }
      state = if each.is_answered(label) { "answered" } else { "UNANSWERED" }
      "{each.name} {label.revision} {label.number} {state} {in_one_line(each.comments[label])}"
    }))

  waiting = on_list.filter(each => not each.is_approved())
  expect rows_under(report, "MANUFACTURING STEPS").join(" ")
    == steps_for(drawings).map(step => step_row(step, waiting)).join(" ")

  expect rows_under(report, "GO-AHEADS") == on_list.filter_map(go_ahead_row)

  chased = rows_under(report, "CHASE FIRST")
  expected = waiting.sorted_by(
    each => (slack(each) else Int.max_value(), -(each.waited() else 0), -blocked_by(each).size)
  )
  expect chased.map(row => without_to_do(row)) == expected.map(chase_row)
  for at, each in expected {
    expect chased[at].cut_text(" (resubmission ").1
      == each.resubmit_by().map(last => "{due_in(last - each.today())})")
    if each.trips.last() is some(trip) and trip.decision is none {
      due = due_in(each.due(trip) - each.today())
      expect chased[at].contains(
        "review rev {trip.revision} from T-{trip.bundle.zero_pad(4)}, {due}"
      )
    }
  }
}

// Blocks is two words if it counts further steps, as in "Weld +2".
fn without_to_do(row: Str) -> Text {
  words = row.words().list()
  words.first_items(if words[5].starts_with("+") { 6 } else { 5 }).join(" ")
}

fn due_in(days: Int) -> Text {
  if days == 0 { return "due today" }
  span = days.abs().with_noun("day", "days")
  if days > 0 { "due in {span}" } else { "{span} overdue" }
}

fn step_row(step: Step, waiting: [Drawing]) -> Text {
  unapproved = waiting.filter(each => step.needs.has(each.name))
  blockers = unapproved.filter(each => each.blocks(step.name))
  state = if not blockers.is_empty() {
    "BLOCKED"
  } else if unapproved.is_empty() {
    "released"
  } else {
    "conditional"
  }

  var row = "{day(step.start)} {step.name} {state}"
  for side in ["customer", "supplier"] {
    names = blockers.filter(each => turn(each) == side).map(each => copy each.name)
    if not names.is_empty() { row.add(" {side}: {names.join(", ")}") }
  }

  row
}

fn go_ahead_row(drawing: Drawing) -> Text? {
  (trip, state) = try drawing.go_ahead()
  accepting =
    steps.filter(step => step.needs.has(drawing.name) and drawing.accepted_by.has(step.name))
  names: Text = if accepting.is_empty() { "-" } else { accepting.map(step => step.name).join(", ") }
  "{drawing.name} {trip.revision} T-{trip.bundle.zero_pad(4)} {state} {names}"
}

fn blocked_by(drawing: Drawing) -> List<Step> {
  steps.filter(step => step.needs.has(drawing.name) and drawing.blocks(step.name))
}

fn slack(drawing: Drawing) -> Int? {
  (try blocked_by(drawing).first()).start - drawing.expected_approval()
}

// All of the row but what there is to do.
fn chase_row(drawing: Drawing) -> Text {
  blocked = blocked_by(drawing)
  waited: Text = drawing.waited().map(days => "{days}") else "-"
  spare = slack(drawing) else return "{drawing.name} {turn(drawing)} - {waited} -"
  others: Text = if blocked.size > 1 { " +{blocked.size - 1}" } else { "" }
  "{drawing.name} {turn(drawing)} {spare} {waited} {blocked[0].name}{others}"
}

fn compare_history(drawing: Drawing) {
  printed = run_command("history p {drawing.name} --today {day(drawing.today())}").stdout
  var revisions = List<Text>()
  for at, trip in drawing.trips {
    (customer, supplier) =
      drawing.days_held(trip.sent, drawing.trips.get(at + 1)?.sent else drawing.today())
    back: Text = trip.decision.map(each => "{day(each.returned)} {each.outcome.name}") else "-"
    revisions.push(
      "{trip.revision} {customer} {supplier} T-{trip.bundle.zero_pad(4)} {day(trip.sent)} {back}"
    )
  }

  var comments = List<Text>()
  for label, text in drawing.comments {
    state = if drawing.open_comments().has(label) { "open" } else { "closed" }
    comments.push("{label.revision} {label.number} {state} {in_one_line(text)}")
    for trip in drawing.trips {
      answer = trip.answered.get(label) else continue
      comments.push("Answer with rev {trip.revision}: {answer}")
    }
  }

  expect rows_under(printed, "REVISIONS") == revisions
  expect rows_under(printed, "COMMENTS") == comments
}

// Plays a story that's long enough for each drawing to go back and forth several times.
fn compare_story(seed: u32) {
  var story = Story {
    drawings: [Drawing { name: "X", review_days: 3 }, Drawing { name: "Y", review_days: 5 }],
    rng: random.new(seed),
  }

  story.compare("run")

  events = Event.all.flat_map(event => List.filled(event.weight, event))
  for _ in 0..470 {
    event = events[story.rng.below(events.size)]
    story.play(event, story.rng.below(2))
  }

  story.compare("run")
}

test "the program agrees with a day-by-day model" (seed: u32) with scenarios {
  set_time_limit(300s)
  with_project(() => compare_story(seed))
}
