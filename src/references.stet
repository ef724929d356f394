// Reads which revision or comment a row refers to, in the ledger's own spelling. The document list,
// the review sheets and the answers all have the same columns for that.
import ./cell_text
import ./history { CommentId }
import ./ledger { Ledger }
import ./sheet { Row }

pub fn revision_in(row: Row, book: Ledger) -> Text {
  book.history_of(row.code("document")).spelling_of(row.code("revision"))
}

pub fn comment_id_in(row: Row, book: Ledger) -> CommentId {
  CommentId {
    revision: revision_in(row, book),
    number: cell_text.without_leading_zeros(row.code("comment_no")),
  }
}
