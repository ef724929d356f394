import ./samples { comment_on, contract, day, listed_at, no_answers, one_answer, review_of }

test "only eligible revisions are bundled, and an empty bundle takes no number" {
  var book = Ledger.new()
  documents = [listed_at("A"), listed_at("", "WP-1")]
  first = book.issue(contract, documents, no_answers, day(1)) else panic("GA-1 is ready")
  expect first.number == 1 and first.items.map(item => item.document) == ["GA-1"]
  expect book.issue(contract, documents, no_answers, day(2)) is none
  expect book.last_date() == day(1)

  expect book.issue(contract, [listed_at("A", "WP-1")], no_answers, day(3))?.number == 2
  expect book.last_date() == day(3)
}

test "a comment and its answer are on every cover sheet until approval" {
  var book = Ledger.new()
  _ = book.issue(contract, [listed_at("A")], no_answers, day(1))
  book.record_review("GA-1", "A", review_of(:rejected, 1))
  book.record_comment("GA-1", comment_on("A"))
  expect book.issue(contract, [listed_at("B")], no_answers, day(1)) is none

  answers = one_answer(comment_on("A"), "Now metal")
  for revision in ["B", "C", "D"] {
    _ = book.issue(contract, [listed_at(revision)], answers, day(1))
    book.record_review(
      "GA-1",
      revision,
      review_of(if revision == "B" { :rejected } else { :approved }, 1),
    )
  }

  expect book.covers.map(cover => cover.contains("<td>Check the seal</td><td>Now metal</td>"))
    == [false, true, true, false]
  expect json.decode_saved<Ledger>(json.encode(book)) == book
}

test "a title can't add markup to a cover sheet" {
  var book = Ledger.new()
  _ = book.issue(contract, [Document { ..listed_at("A"), title: "<b>P&ID" }], no_answers, day(1))
  expect book.covers[0].contains("&lt;b&gt;P&amp;ID")
}
