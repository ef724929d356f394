// The tests in this folder run the real main on a simulated machine. This file has what they share:
// a small project in the folder p, ways to write its sheets, and the first events in its life.
import server/scenarios { CommandResult, read_file, run_command, write_file }
import /src/main

pub fn with_empty_machine(scene: fn(), settings: [Str] = []) {
  scenarios.run(main.main, autostart: false, settings: settings, () => scene())
}

// GA-1 and WP-1 are listed at revision A, and nothing has been sent.
pub fn with_project(scene: fn(), settings: [Str] = []) {
  with_empty_machine(settings: settings, () => {
    write_file("p/project.csv", "project,supplier,customer\nHavørn,Fjord Ventil,Nordhav\n")
    write_documents("GA-1,Valve,A,pdf/ga.pdf\nWP-1,Welding,A,wp.pdf\n")
    write_steps("Weld,2021-04-01,GA-1\nWeld,,WP-1\nForge,2021-03-20,GA-1\n")
    write_file("p/pdf/ga.pdf", "valve A")
    write_file("p/wp.pdf", "welding A")
    scene()
  })
}

// Runs a command on a day of March 2021.
pub fn on_day(day: Int, command: Str) -> CommandResult {
  run_command("{command} --today 2021-03-{day.zero_pad(2)}")
}

pub fn refusal(message: Str) -> CommandResult {
  CommandResult { exit_code: 1, stderr: "submittals: {message}\n" }
}

pub fn contents(path: Str) -> Text { read_file(path) else panic("the file is missing") }

// Replaces a piece of text, which the file has to have exactly once.
pub fn change_file(path: Str, from: Str, to: Str) {
  expect contents(path).count(from) == 1
  write_file(path, contents(path).replace(from, to))
}

pub fn write_documents(rows: Str, more_headings: Str = "") {
  write_file("p/documents.csv", "document,title,revision,file{more_headings}\n{rows}")
}

pub fn write_steps(rows: Str, more_headings: Str = "") {
  write_file("p/steps.csv", "step,start,document{more_headings}\n{rows}")
}

// `name` is the sheet's path under reviews/.
pub fn write_review(name: Str, rows: Str) {
  write_file("p/reviews/{name}", "document,revision,returned,verdict,comment_no,comment\n{rows}")
}

pub fn write_answers(rows: Str) {
  write_file("p/answers.csv", "document,revision,comment_no,answer\n{rows}")
}

pub fn write_dispatches(rows: Str) { write_file("p/dispatches.csv", "transmittal,sent\n{rows}") }

// Both documents go out on day 1. On day 5, GA-1 is rejected with a comment and WP-1 is approved.
pub fn first_round() {
  expect on_day(1, "run p").stdout.starts_with("Issued T-0001.")
  write_review("1.csv", "GA-1,A,2021-03-05,rejected,1,Too thin\nWP-1,A,2021-03-05,approved,,\n")
}

pub fn list_revision_b() {
  write_documents("GA-1,Gate valve,B,pdf/ga.pdf\nWP-1,Welding,A,wp.pdf\n")
  write_file("p/pdf/ga.pdf", "valve B")
}

pub fn answer_comment() { write_answers("GA-1,A,1,Now 12 mm\n") }

pub fn prepare_second_bundle() {
  first_round()
  list_revision_b()
  answer_comment()
}

// An earlier release sent GA-1 revision B on day 8, with #N/A for an answer.
pub fn write_older_ledger() {
  comment = `{"id": {"revision": "A", "number": "1"}, "text": "Too thin.\r\nToo long."}`
  write_file(
    "p/ledger.json",
    [
      `{"histories": {"GA-1": {"rounds": [`,
      `{"revision": "A", "sha256": "a", "transmittal": 1, "sent": "2021-03-01", "replies": [],`,
      `"review": {"returned": "2021-03-05", "verdict": "rejected"}},`,
      `{"revision": "B", "sha256": "b", "transmittal": 2, "sent": "2021-03-08",`,
      `"replies": [{"comment": COMMENT, "answer": "#N/A"}]}],`,
      `"comments": [COMMENT]}}, "covers": ["cover 1", "cover 2"]}`,
    ].join("").replace("COMMENT", comment),
  )
  for number in 1..=2 {
    write_file("p/issued/T-000{number}/cover.html", "cover {number}")
  }

  list_revision_b()
}
