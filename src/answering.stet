// The supplier's answers to the customer's comments, as answers.csv has them today.
import ./cell_text { is_spreadsheet_error }
import ./history { Comment, CommentId, History, Reply }

pub type Answer = Text where not it.is_empty() and not is_spreadsheet_error(it)

// The answers to one document's comments.
pub type Answers = Map<CommentId, Answer>

// By document number, whether or not the document is still on the list.
pub type AnswersByDocument = Map<Text, Answers>

const no_answers: Answers = Map()

pub fn answers_for(answers: AnswersByDocument, number: Str) -> read Answers {
  // A document never gets another's answers.
  claim every id: CommentId { result.get(id) == answers.get(number)?.get(id) }

  answers.get(number) else no_answers
}

pub fn unanswered(past: History, answers: Answers) -> List<Comment> {
  past.open_comments().filter(comment => not answers.has(comment.id))
}

// The open comments that have an answer, which travel with the next revision.
pub fn replies(past: History, answers: Answers) -> List<Reply> {
  claim every comment in past.comments {
    if not history.is_settled(past, comment) and answers.has(comment.id) {
      history.replies_to(result, comment)
    }
  }

  claim every reply in result {
    past.comments.has(reply.comment)
      and not history.is_settled(past, reply.comment)
      and answers.get(reply.comment.id) == reply.answer
      and not is_spreadsheet_error(reply.answer)
  }

  prove every _, answer in answers { not is_spreadsheet_error(answer) }
  past.open_comments().filter_map(comment => Reply { comment, answer: try answers.get(comment.id) })
}
