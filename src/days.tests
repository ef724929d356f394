import ./samples { day, review_of, reviewed_once, round_of, sent_once }

test "nothing is charged until the day of the first submission has ended" {
  expect in_total(History.new(), day(9)) == Days {}
  expect in_total(sent_once(), day(1)) == Days {}
  expect in_total(sent_once(), day(2)) == Days { customer: 1 }
}

test "the day of return is the supplier's" {
  expect in_total(reviewed_once(each(:rejected, :withdrawn, :conditional)), day(6))
    == Days { customer: 4, supplier: 1 }
}

test "approval stops the clock until the next revision is sent" {
  var past = reviewed_once(:approved)
  expect in_total(past, day(30)) == Days { customer: 4 }

  past.submit(round_of("B", 30))
  expect in_total(past, day(33)) == Days { customer: 7 }
}

test "a day on which the document changes hands three times is charged once" {
  var past = reviewed_once(:rejected)
  past.submit(round_of("B", 5))
  past.record_review("B", review_of(:rejected, 5))
  expect in_total(past, day(6)) == Days { customer: 4, supplier: 1 }
}

test "leap days count, however far away today is" {
  expect in_total(sent_once(), Date { year: 2421, month: 3, day: 1 }) == Days { customer: 146_097 }
}
