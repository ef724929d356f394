// A numbered bundle of revisions, and its cover sheet.
import markup
import time { Date }
import ./document { CoverText }
import ./history { Reply }

pub data Contract { project: CoverText, supplier: CoverText, customer: CoverText }

pub data Item {
  document: CoverText,
  title: CoverText,
  revision: CoverText,
  file: Text,
  sha256: Text,
  review_days: u16,
  replies: List<Reply>,
}

pub data Transmittal { number: Size, date: Date, items: List<Item> }

pub fn name(number: Int) -> Text { "T-{number.zero_pad(4)}" }

pub fn number_of(text: Str) -> Int? {
  number = try (try text.strip_prefix("T-")).to_int()
  if number >= 1 and name(number) == text { number } else { none }
}

const style: Html = embed "cover_style.html"

pub fn Transmittal.cover_sheet(self, contract: Contract) -> Text {
  page: Html = """
    <!doctype html>
    <html lang="en">
    <meta charset="utf-8">
    <title>Transmittal {name(@number)}</title>
    {style}
    <h1>Transmittal {name(@number)}</h1>
    <dl>
    <dt>Project</dt><dd>{contract.project}</dd>
    <dt>From</dt><dd>{contract.supplier}</dd>
    <dt>To</dt><dd>{contract.customer}</dd>
    <dt>Date</dt><dd>{@date.text()}</dd>
    </dl>
    <h2>{@items.size.with_noun("document", "documents")} for approval</h2>
    <table>
    <tr><th>Document</th><th>Revision</th><th>Title and file</th><th>Review within</th></tr>
    {@items.map(item_row)}</table>
    {@items.filter(item => not item.replies.is_empty()).map(reply_table)}</html>

    """
  page.text()
}

fn item_row(item: Item) -> Html {
  """
    <tr><td>{item.document}</td><td>{item.revision}</td>
    <td>{item.title}<small>files/{item.file}</small><small>SHA-256 {item.sha256}</small></td>
    <td>{Int(item.review_days).with_noun("day", "days")}</td></tr>

    """
}

fn reply_table(item: Item) -> Html {
  """
    <h2>Comments answered in {item.document} revision {item.revision}</h2>
    <table class="replies">
    <tr><th>On revision</th><th>No.</th><th>Comment</th><th>Answer</th></tr>
    {item.replies.map(reply_row)}</table>

    """
}

fn reply_row(reply: Reply) -> Html {
  """
    <tr><td>{reply.comment.id.revision}</td><td>{reply.comment.id.number}</td>
    <td>{reply.comment.text}</td><td>{reply.answer}</td></tr>

    """
}
