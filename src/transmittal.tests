import ./history { Comment, CommentId, IssuedAnswer }
import ./samples { cells_of, contract, day }

fn reply_to(revision: Str, number: Str, text: Str, answer: IssuedAnswer) -> Reply {
  Reply { comment: Comment { id: CommentId { revision, number }, text }, answer }
}

// No two values are alike, so none can be printed in another's place.
test "a cover sheet says what was sent" {
  valve = Item {
    document: "GA-1",
    title: "Gate valve",
    revision: "C",
    file: "pdf/ga.pdf",
    sha256: "c0ffee",
    review_days: 21,
    replies: [reply_to("A", "7", "Too thin", "Now 12 mm"), reply_to("B", "3", "Why?", "See note")],
  }

  welding = Item {
    document: "WP-1",
    title: "Welding",
    revision: "02",
    file: "wp.pdf",
    sha256: "facade",
    review_days: 1,
    replies: [],
  }

  expect Transmittal { number: 12, date: day(8), items: [valve, welding] }.cover_sheet(contract)
    == """
      <!doctype html>
      <html lang="en">
      <meta charset="utf-8">
      <title>Transmittal T-0012</title>
      {style.text()}
      <h1>Transmittal T-0012</h1>
      <dl>
      <dt>Project</dt><dd>Havørn</dd>
      <dt>From</dt><dd>Fjord Ventil</dd>
      <dt>To</dt><dd>Nordhav</dd>
      <dt>Date</dt><dd>2021-03-08</dd>
      </dl>
      <h2>2 documents for approval</h2>
      <table>
      <tr><th>Document</th><th>Revision</th><th>Title and file</th><th>Review within</th></tr>
      <tr><td>GA-1</td><td>C</td>
      <td>Gate valve<small>files/pdf/ga.pdf</small><small>SHA-256 c0ffee</small></td>
      <td>21 days</td></tr>
      <tr><td>WP-1</td><td>02</td>
      <td>Welding<small>files/wp.pdf</small><small>SHA-256 facade</small></td>
      <td>1 day</td></tr>
      </table>
      <h2>Comments answered in GA-1 revision C</h2>
      <table class="replies">
      <tr><th>On revision</th><th>No.</th><th>Comment</th><th>Answer</th></tr>
      <tr><td>A</td><td>7</td>
      <td>Too thin</td><td>Now 12 mm</td></tr>
      <tr><td>B</td><td>3</td>
      <td>Why?</td><td>See note</td></tr>
      </table>
      </html>

      """
}

test "whatever the items hold, each cell reads back as it was given" (items: List<Item>) {
  var expected = List<Text>()
  for item in items {
    expected.append([
      item.document,
      item.revision,
      "{item.title}|files/{item.file}|SHA-256 {item.sha256}",
      Int(item.review_days).with_noun("day", "days"),
    ])
  }

  for reply in items.flat_map(item => item.replies) {
    comment = reply.comment
    expected.append([comment.id.revision, comment.id.number, comment.text, reply.answer])
  }

  expect cells_of(Transmittal { number: 1, date: day(1), items }.cover_sheet(contract)) == expected
}
