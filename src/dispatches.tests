import ./samples { contract, day, listed_at, no_answers, review_of, sheet_of }

// T-0001 was issued on day 2 with GA-1 and WP-1, and T-0002 on day 4 with MAN-1.
fn two_bundles() -> Ledger {
  var book = Ledger.new()
  _ = book.issue(contract, [listed_at("A"), listed_at("A", "WP-1")], no_answers, day(2))
  _ = book.issue(contract, [listed_at("A", "MAN-1")], no_answers, day(4))
  book
}

// Returns the problems on day 9, or else the dates.
fn dates_in(rows: Str, book: Ledger = two_bundles()) -> List<Text> {
  var problems = List<Text>()
  dates = read_dates(sheet_of("transmittal,sent\n{rows}"), book, day(9), edit problems)
  if problems.is_empty() { dates.map((number, sent) => "{number} {sent}") } else { problems }
}

test "a transmittal is written as for `cover`, and its date may be repeated" {
  name = each("T-0002", "t-0002", "2", " 0002 ")
  expect dates_in("{name},2021-03-06\n{each("", "2,6.3.2021")}") == ["2 2021-03-06"]
  expect dates_in("").is_empty()
}

test "a transmittal has to have been issued" {
  name = each("T-0003", "3", "0", "-1", "T-2", "99999999999999999999")
  expect dates_in("{name},2021-03-06") == ["x.csv, row 2: transmittal {name} hasn't been issued"]
}

test "a row needs a transmittal and a date" {
  expect dates_in(",2021-03-06\n1,\n1,Tuesday") == [
    "x.csv, row 2: transmittal is blank",
    "x.csv, row 3: sent is blank",
    "x.csv, row 4: sent has to be a date, as 2027-03-31 or 31.03.2027",
  ]
}

test "bundles go out in any order, from the day of their run up to today" {
  expect dates_in("1,2021-03-09\n2,2021-03-04") == ["1 2021-03-09", "2 2021-03-04"]
  expect dates_in("1,2021-03-10\n2,2021-03-03") == [
    "x.csv, row 2: 2021-03-10 is after today, 2021-03-09",
    "x.csv, row 3: T-0002 can't have gone out on 2021-03-03, since it wasn't issued until 2021-03-04",
  ]
}

test "each row that differs from an earlier one is a mistake" {
  expect dates_in("1,2021-03-05\nT-0001,2021-03-06\n1,2021-03-05") == [
    "x.csv, row 3: an earlier row gives T-0001 the date 2021-03-05",
    "x.csv, row 4: an earlier row gives T-0001 the date 2021-03-06",
  ]
}

test "a bundle can go out after a withdrawal, up to today, but not before its run" {
  var book = two_bundles()
  book.record_review(each("GA-1", "WP-1"), "A", review_of(:withdrawn, each(2, 5)))
  for sent in 1..=10 {
    expect (dates_in("1,{day(sent)}", book) == ["1 {day(sent)}"]) == (2 <= sent <= 9)
  }
}

test "a bundle can't go out after the customer returned any of its revisions" {
  var book = two_bundles()
  (number, other) = each(("GA-1", "WP-1"), ("WP-1", "GA-1"))
  book.record_review(number, "A", review_of(each(:approved, :conditional, :rejected), 5))
  if each(false, true) { book.record_review(other, "A", review_of(:withdrawn, 3)) }
  expect dates_in("1,2021-03-05\n2,2021-03-06", book) == ["1 2021-03-05", "2 2021-03-06"]
  expect dates_in("1,2021-03-06", book) == [
    "x.csv, row 2: T-0001 can't have gone out on 2021-03-06, "
      + "since {number} revision A came back on 2021-03-05",
  ]
}
