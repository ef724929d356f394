// What has passed between the supplier and the customer for one document.
import json { Json }
import time { Date }
import ./cell_text { plain_code, with_line_feeds }

// A revision is withdrawn if the supplier takes it back before the customer has decided. A
// conditional verdict means "go ahead, work in the comments, and resubmit", and isn't an approval.
pub type Verdict = approved | rejected | withdrawn | conditional

pub data Review { returned: Date, verdict: Verdict }

// A rejection takes back a conditional verdict of the same day.
pub fn Review.takes_back(self, recorded: Review) -> Bool {
  @verdict == :rejected and recorded.verdict == :conditional and @returned == recorded.returned
}

// The customer numbers the comments afresh on each revision.
pub data CommentId { revision: Text, number: Text }
pub data Comment { id: CommentId, text: Text }

fn Comment.is_same_as(self, other: Comment) -> Bool {
  @id == other.id and with_line_feeds(@text) == with_line_feeds(other.text)
}

// This is looser than answering.Answer, since an older ledger may have a spreadsheet's error here.
pub type IssuedAnswer = Text where not it.is_empty()
pub data Reply { comment: Comment, answer: IssuedAnswer }

// One revision that was bundled, and its review.
pub data Round {
  revision: Text,
  sha256: Text,
  transmittal: Size,
  issued: Date,              // The day of its bundle's run. A Timeline has the day it went out.
  review_days: u16? = none,  // The period on its cover sheet, which an older ledger lacks.
  replies: List<Reply> = [],
  review: Review? = none,
}

Round is Json { issued as "sent" }

pub fn Round.is_approved(self) -> Bool { @review is some(review) and review.verdict == :approved }

pub fn Round.last_date(self) -> Date { @review?.returned else @issued }

pub type History {
  pub readonly rounds: List<Round> = [],
  pub readonly comments: List<Comment> = [],
}
  // Nothing comes back before it was issued.
  claim every round in @rounds { round.issued.day_number() <= round.last_date().day_number() }
  // The sides take turns: a revision goes out only once the one before it has come back.
  claim every at in 1..@rounds.size {
    @rounds[at - 1].review is not none
      and @rounds[at - 1].last_date().day_number() <= @rounds[at].issued.day_number()
  }
  // No revision is sent twice.
  // allow(slow-guard): a document has few revisions
  claim every later in 0..@rounds.size {
    every earlier in 0..later { @rounds[earlier].revision != @rounds[later].revision }
  }

pub History is Json

// A conditional verdict has become a rejection on the same day, and nothing else has changed.
pub spec fn is_taken_back(was: Round, now: Round) -> Bool {
  was.review is some(review)
    and review.verdict == :conditional
    and now == Round { ..was, review: Review { returned: review.returned, verdict: :rejected } }
}

pub spec data Except {
  review_of: Text? = none,  // This revision's verdict and comments may have changed or gone.
  go_aheads: Bool = false,  // Any go-ahead may have been taken back.
}

// All that was recorded is still there, apart from the exceptions.
pub spec fn remembers(was: History, now: History, exceptions: Except) -> Bool {
  was.rounds.size <= now.rounds.size
    and (every at, round in was.rounds {
      if round.review is not none and exceptions.review_of != round.revision {
        round == now.rounds[at] or (exceptions.go_aheads and is_taken_back(round, now.rounds[at]))
      } else {
        round == Round { ..now.rounds[at], review: round.review }
      }
    })
    and was.comments.all(
      comment => now.comments.has(comment) or exceptions.review_of == comment.id.revision
    )
}

pub fn History.new() -> History { History {} }

pub fn History.has_sent(self, revision: Str) -> Bool {
  @rounds.any(round => round.revision == revision)
}

pub fn History.has_comment(self, comment: Comment) -> Bool {
  @comments.any(known => known.is_same_as(comment))
}

// A spreadsheet turns 01 into 1, which mustn't pass for a new revision. So this returns the
// spelling that the revision was sent with, if it has been sent.
pub fn History.spelling_of(self, revision: Str) -> Text {
  claim plain_code(result) == plain_code(revision)
  claim @has_sent(result) or result == revision
  claim every round in @rounds {
    if plain_code(round.revision) == plain_code(revision) { @has_sent(result) }
  }

  // An older ledger may have two revisions that look alike, and each keeps its own reviews.
  claim if @has_sent(revision) { result == revision }

  if @has_sent(revision) { return revision }
  plain = plain_code(revision)
  @rounds.first_where(round => plain_code(round.revision) == plain)?.revision else revision
}

// One of the replies is to this very comment, and not to another revision's with the same number.
pub spec fn replies_to(replies: [Reply], comment: Comment) -> Bool {
  any reply in replies {
    reply.comment.id == comment.id and reply.comment.text == comment.text
  }
}

// The customer has approved a revision that went out with the comment's answer.
pub spec fn is_settled(past: History, comment: Comment) -> Bool {
  any round in past.rounds {
    round.review is some(review)
      and review.verdict == :approved
      and replies_to(round.replies, comment)
  }
}

pub fn History.is_open(self, comment: Comment) -> Bool {
  claim result == not is_settled(self, comment)

  not @rounds.any(round => round.is_approved() and has_reply(round.replies, comment))
}

pub fn History.open_comments(self) -> List<Comment> {
  claim result == @comments.filter(comment => not is_settled(self, comment))

  @comments.filter(comment => @is_open(comment))
}

fn has_reply(replies: [Reply], comment: Comment) -> Bool {
  claim result == replies_to(replies, comment)

  replies.any(reply => reply.comment == comment)
}

pub fn History.is_with_customer(self) -> Bool {
  claim result == any round in @rounds { round.review is none }

  @rounds.last() is some(latest) and latest.review is none
}

// Whether all that's recorded had happened by this date.
pub fn History.ends_by(self, date: Date) -> Bool {
  latest = @rounds.last() else return true
  latest.last_date().day_number() <= date.day_number()
}

pub fn History.submit(edit self, take round: Round) {
  require round.review is none and @ends_by(round.issued)
  require not @is_with_customer() and not @has_sent(round.revision)
  require every comment in @comments {
    if @is_open(comment) { has_reply(round.replies, comment) }
  }

  claim @rounds == old @rounds + [old round] and @comments == old @comments

  @rounds.push(round)
}

// Why a line of a review sheet doesn't fit the history.
pub type Mismatch =
  | never_sent
  | returned_before_issued(Date)
  | other_review(recorded: Review, offered: Review)
  | no_verdict
  | other_text(Text)

fn History.find_round(self, revision: Str) -> Size {
  @rounds.find_where(round => round.revision == revision) else fail Mismatch.never_sent
}

// The revision had been issued by the day of the review, and has no other review.
pub spec fn review_fits(past: History, revision: Str, review: Review) -> Bool {
  any round in past.rounds {
    round.revision == revision
      and round.issued.day_number() <= review.returned.day_number()
      and (round.review is none or round.review == review)
  }
}

// The verdict has landed on the revision that it names, and nothing else has changed.
pub spec fn gains_review(was: History, now: History, revision: Str, review: Review) -> Bool {
  now.comments == was.comments
    and now.rounds.size == was.rounds.size
    and every at, round in was.rounds {
      now.rounds[at] == if round.revision == revision { Round { ..round, review } } else { round }
    }
}

// Recording the same review again changes nothing, so a sheet can be scanned on every run.
pub fn History.record_review(edit self, revision: Str, review: Review) {
  claim succeeds == review_fits(old self, revision, review)
  claim if succeeds { gains_review(old self, self, revision, review) } else { self == old self }

  at = @find_round(revision)
  if @rounds[at].review is some(known) and known != review {
    fail Mismatch.other_review(known, review)
  }

  issued = @rounds[at].issued
  if review.returned.day_number() < issued.day_number() {
    fail Mismatch.returned_before_issued(issued)
  }

  @rounds[at].review = review
}

// The comment's revision has a verdict, and no other comment has its number.
pub spec fn comment_fits(past: History, comment: Comment) -> Bool {
  past.rounds.any(round => round.revision == comment.id.revision and round.review is not none)
    and past.comments.all(known => known.id != comment.id or known.is_same_as(comment))
}

// The comment has been added unless it was there already, and nothing else has changed.
pub spec fn gains_comment(was: History, now: History, comment: Comment) -> Bool {
  now.rounds == was.rounds
    and now.comments
      == if was.has_comment(comment) { was.comments } else { was.comments + [comment] }
}

// A comment may come late, even after a newer revision has gone out.
pub fn History.record_comment(edit self, comment: Comment) {
  claim succeeds == comment_fits(old self, comment)
  claim if succeeds { gains_comment(old self, self, comment) } else { self == old self }

  if @rounds[@find_round(comment.id.revision)].review is none { fail Mismatch.no_verdict }
  if @comments.first_where(each => each.id == comment.id and not each.is_same_as(comment))
      is some(known) {
    fail Mismatch.other_text(known.text)
  }

  if not @has_comment(comment) { @comments.push(comment) }
}

// The latest revision's verdict and comments have gone, and nothing else has changed.
pub spec fn loses_latest_review(was: History, now: History) -> Bool {
  latest = was.rounds.last() else return now == was
  now.rounds == was.rounds[..was.rounds.size - 1] + [Round { ..latest, review: none }]
    and now.comments == was.comments.filter(comment => comment.id.revision != latest.revision)
}

// Lets the latest review be entered afresh. A cover sheet has been issued on the strength of each
// earlier one, so the only correction to those is `take_back_go_ahead`.
pub fn History.forget_latest_review(edit self) {
  claim loses_latest_review(old self, self)

  if @rounds.is_empty() { return }
  edit latest = @rounds[@rounds.size - 1]
  latest.review = none
  @comments.retain(comment => comment.id.revision != latest.revision)
}

// The revision's conditional verdict of that day, if it has one, has become a rejection, and
// nothing else has changed.
pub spec fn takes_back(was: History, now: History, revision: Str, returned: Date) -> Bool {
  now.comments == was.comments
    and now.rounds.size == was.rounds.size
    and every at, round in was.rounds {
      if round.revision == revision and round.review == Review { returned, verdict: :conditional } {
        is_taken_back(round, now.rounds[at])
      } else {
        now.rounds[at] == round
      }
    }
}

// This is safe for an earlier revision too, since the next one went out on the same terms after
// either verdict.
pub fn History.take_back_go_ahead(edit self, revision: Str, returned: Date) {
  claim takes_back(old self, self, revision, returned)

  at = @rounds.find_where(round => round.revision == revision) else return
  rejection = Review { returned, verdict: :rejected }
  if @rounds[at].review is some(recorded) and rejection.takes_back(recorded) {
    @rounds[at].review = rejection
  }
}
