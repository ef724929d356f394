// A document on the list, and where it stands: approved, with the customer, or with the supplier.
import ./answering { Answers, unanswered }
import ./cell_text { is_spreadsheet_error }
import ./history { History }

// A cell of documents.csv or project.csv that's printed on cover sheets.
pub type CoverText = Text where not is_spreadsheet_error(it)

// What was found in the file that the list names.
pub type Content = not_named | missing | empty | present(sha256: Text)

pub data Document {
  number: CoverText,
  title: CoverText,
  revision: CoverText,  // This is empty until there's a first revision.
  file: Text,
  review_days: u16,
  resubmit_days: u16,
  content: Content = :not_named,
}

// What the supplier has to put right before the document can go out.
pub type Hold =
  | no_revision
  | no_file
  | unanswered_comments
  | needs_new_revision
  | superseded
  | changed_since_approval
  | same_file_as(revision: Text)

pub type Standing = approved | with_customer | ready(sha256: Text) | held(Hold)

// The customer approved the listed revision, with this very file, and has been sent nothing since.
pub spec fn has_approval(document: Document, past: History) -> Bool {
  past.rounds.last() is some(latest)
    and latest.review is some(review)
    and review.verdict == :approved
    and latest.revision == document.revision
    and document.content == :present(latest.sha256)
}

// A new revision with a new file, on the supplier's turn, and with every open comment answered.
pub spec fn is_eligible(document: Document, past: History, answers: Answers) -> Bool {
  document.content is :present(sha256)
    and not document.revision.is_empty()
    and not past.is_with_customer()
    and past.rounds.all(round => round.revision != document.revision and round.sha256 != sha256)
    and past.comments.all(comment => answers.has(comment.id) or history.is_settled(past, comment))
}

pub fn Document.standing(self, past: History, answers: Answers) -> Standing {
  claim (result is :approved) == has_approval(self, past)
  claim (result is :ready(_)) == is_eligible(self, past, answers)
  claim (result is :with_customer) == past.is_with_customer()
  claim if result is :ready(sha256) { @content == :present(sha256) }

  if past.is_with_customer() { return :with_customer }
  if past.rounds.last() is some(latest) and latest.revision == @revision {
    if not latest.is_approved() { return :held(:needs_new_revision) }
    :present(sha256) = @content else return :held(:no_file)
    return if sha256 == latest.sha256 { :approved } else { :held(:changed_since_approval) }
  }

  if @revision.is_empty() { return :held(:no_revision) }
  if past.has_sent(@revision) { return :held(:superseded) }
  if not unanswered(past, answers).is_empty() { return :held(:unanswered_comments) }
  :present(sha256) = @content else return :held(:no_file)

  // The list is often updated before the drawing is, and a cover sheet can't be taken back.
  if past.rounds.first_where(round => round.sha256 == sha256) is some(earlier) {
    return :held(:same_file_as(earlier.revision))
  }

  :ready(sha256)
}
