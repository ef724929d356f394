// A plain model of the spec, which lives through a project day by day beside the real program. It
// uses none of the program's code.
import random
import server/scenarios { read_file, run_command, write_file }
import ./samples { day }

type Holder = nobody | customer | supplier

type Drawing {
  name: Text,
  listed: Int = 1,
  sent: Int = 0,  // The last revision that the customer has seen.
  approved: Int = 0,
  is_edited: Bool = false,  // Whether the file has changed since it was sent.
  holder: Holder = :nobody,
  unanswered: List<Text> = [],  // The start of each one's row in answers.csv.
  customer_days: Int = 0,
  supplier_days: Int = 0,
}

fn Drawing.is_approved(self) -> Bool { @approved == @listed and not @is_edited }

type Model {
  drawings: List<Drawing>,
  today: Int = 1,
  answers: Text = "document,revision,comment_no,answer\n",
  covers: List<Text> = [],
}

type Event = night | revise | edit_file | approve | reject | withdraw | comment | answer | run

// Each event has its own `serial`, for file names, contents and comment numbers.
fn Model.apply(edit self, event: Event, at: Int, serial: Int) {
  edit drawing = @drawings[at]
  match event {
    :night => @pass_night()
    :revise | :edit_file => {
      if event == :revise { drawing.listed += 1 }
      drawing.is_edited = true
      write_file("p/{drawing.name}.pdf", "drawn at {serial}")
    }
    :approve | :reject | :withdraw => if drawing.holder == :customer {
      verdict = match event {
        :approve => "approved"
        :reject => "rejected"
        else => "withdrawn"
      }

      write_review(serial, "{drawing.name},{drawing.sent},{day(@today)},{verdict},,")
      if event == :approve { drawing.approved = drawing.sent }
      drawing.holder = if event == :approve { :nobody } else { :supplier }
    }
    :comment => if drawing.sent > 0 and drawing.holder != :customer {
      write_review(serial, "{drawing.name},{drawing.sent},,,{serial},Why?")
      drawing.unanswered.push("{drawing.name},{drawing.sent},{serial}")
    }
    :answer => if drawing.unanswered.pop() is some(row) { @answers.add("{row},Because\n") }
    :run => @run_and_compare()
  }
}

fn write_review(serial: Int, row: Str) {
  write_file(
    "p/reviews/{serial}.csv",
    "document,revision,returned,verdict,comment_no,comment\n{row}",
  )
}

fn Model.pass_night(edit self) {
  @today += 1
  for edit drawing in @drawings {
    if drawing.holder == :customer { drawing.customer_days += 1 }
    if drawing.holder == :supplier { drawing.supplier_days += 1 }
  }
}

fn Model.run_and_compare(edit self) {
  rows = @drawings.map(each => "{each.name},Part,{each.listed},{each.name}.pdf\n")
  write_file("p/documents.csv", "document,title,revision,file\n{rows.join("")}")
  write_file("p/answers.csv", @answers)
  ran = run_command("run p --today {day(@today)}")
  expect ran.exit_code == 0 and ran.stderr == ""
  @compare_bundles()

  lines = ran.stdout.lines().map(line => line.words().list().join(" "))
  for each in @drawings {
    now = if each.is_approved() {
      "approved"
    } else if each.holder == :customer {
      "customer"
    } else {
      "supplier"
    }

    expect lines.has(
      "{each.name} {each.customer_days} {each.supplier_days} {each.listed} {now} Part"
    )
  }

  expect lines.has("2021-06-01 Forge released") == @drawings[0].is_approved()
  expect lines.has("2021-07-01 Weld released") == @drawings.all(each => each.is_approved())
}

fn Model.compare_bundles(edit self) {
  bundle = "p/issued/T-{(@covers.size + 1).zero_pad(4)}"
  var is_issued = false
  for edit drawing in @drawings {
    goes = drawing.listed > drawing.sent
      and drawing.holder != :customer
      and drawing.unanswered.is_empty()
    expected = if goes { read_file("p/{drawing.name}.pdf") } else { none }
    expect read_file("{bundle}/files/{drawing.name}.pdf") == expected
    if goes {
      drawing = Drawing { ..drawing, sent: drawing.listed, holder: :customer, is_edited: false }
      is_issued = true
    }
  }

  for at, cover in @covers {
    expect read_file("p/issued/T-{(at + 1).zero_pad(4)}/cover.html") == cover
  }

  new_cover = read_file("{bundle}/cover.html")
  expect (new_cover is not none) == is_issued
  if new_cover is some(cover) { @covers.push(cover) }
}

// Plays a story that's long enough for each drawing to go back and forth several times.
pub fn compare_story(seed: u32) {
  write_file("p/steps.csv", "step,start,document\nForge,2021-06-01,X\nWeld,2021-07-01,X\nWeld,,Y")
  var model = Model { drawings: [Drawing { name: "X" }, Drawing { name: "Y" }] }
  for drawing in model.drawings { write_file("p/{drawing.name}.pdf", "first draft") }

  var rng = random.new(seed)
  for serial in 1..=100 {
    model.apply(Event.all[rng.below(Event.all.size)], rng.below(2), serial)
  }

  model.run_and_compare()
}
