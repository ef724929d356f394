import ./samples { day, review_of, reviewed_once, round_of, sent_once }

test "nothing is charged until the day of the first submission has ended" {
  expect in_total(History.new(), day(9)) == Days {}
  expect in_total(sent_once(), day(1)) == Days {}
  expect in_total(sent_once(), day(2)) == Days { customer: 1 }
}

test "the day of return is the supplier's" {
  expect in_total(reviewed_once(each(:rejected, :withdrawn, :conditional)), day(6))
    == Days { customer: 4, supplier: 1 }
}

test "approval stops the clock until the next revision is sent" {
  var past = reviewed_once(:approved)
  expect in_total(past, day(30)) == Days { customer: 4 }

  past.submit(round_of("B", 30))
  expect in_total(past, day(33)) == Days { customer: 7 }
}

test "a day on which the document changes hands three times is charged once" {
  var past = reviewed_once(:rejected)
  past.submit(round_of("B", 5))
  past.record_review("B", review_of(:rejected, 5))
  expect in_total(past, day(6)) == Days { customer: 4, supplier: 1 }
}

test "leap days count, however far away today is" {
  expect in_total(sent_once(), Date { year: 2421, month: 3, day: 1 }) == Days { customer: 146_097 }
}

test "nobody is charged while a first revision waits to go out" {
  past = sent_once().as_dispatched(Map.of_pairs([(1, day(4))]))
  expect in_total(past, day(9)) == Days { customer: 5 }
}

test "the supplier is charged while a later revision waits to go out, except after an approval" {
  verdict = each(history.Verdict.all)
  var past = reviewed_once(verdict)
  past.submit(Round { ..round_of("B", 6), transmittal: 2 })
  expect in_total(past.as_dispatched(Map.of_pairs([(2, day(10))])), day(12))
    == Days { customer: 6, supplier: if verdict == :approved { 0 } else { 5 } }
}

test "a revision that's withdrawn before its bundle goes out costs the customer no days" {
  (sent, customer) = each((4, 1), (5, 0), (8, 0))
  past = reviewed_once(:withdrawn).as_dispatched(Map.of_pairs([(1, day(sent))]))
  expect in_total(past, day(9)) == Days { customer, supplier: 4 }
}
