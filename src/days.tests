import ./history { Round }
import ./samples { day, review_of, reviewed_once, round_of, sent_once }

fn days_of(past: History, today: Date, dispatches: Dispatches = Map()) -> Days {
  in_total(Timeline(past, dispatches), today)
}

test "nothing is charged until the day of the first submission has ended" {
  expect days_of(History.new(), day(9)) == Days {}
  expect days_of(sent_once(), day(1)) == Days {}
  expect days_of(sent_once(), day(2)) == Days { customer: 1 }
}

test "the day of return is the supplier's" {
  expect days_of(reviewed_once(each(:rejected, :withdrawn, :conditional)), day(6))
    == Days { customer: 4, supplier: 1 }
}

test "approval stops the clock until the next revision is sent" {
  var past = reviewed_once(:approved)
  expect days_of(past, day(30)) == Days { customer: 4 }

  past.submit(round_of("B", 30))
  expect days_of(past, day(33)) == Days { customer: 7 }
}

test "a day on which the document changes hands three times is charged once" {
  var past = reviewed_once(:rejected)
  past.submit(round_of("B", 5))
  past.record_review("B", review_of(:rejected, 5))
  expect days_of(past, day(6)) == Days { customer: 4, supplier: 1 }
}

test "leap days count, however far away today is" {
  expect days_of(sent_once(), Date { year: 2421, month: 3, day: 1 }) == Days { customer: 146_097 }
}

test "nobody is charged while a first revision waits to go out" {
  expect days_of(sent_once(), day(9), Map.of_pairs([(1, day(4))])) == Days { customer: 5 }
}

test "the supplier is charged while a later revision waits to go out, except after an approval" {
  verdict = each(history.Verdict.all)
  var past = reviewed_once(verdict)
  past.submit(Round { ..round_of("B", 6), transmittal: 2 })
  expect days_of(past, day(12), Map.of_pairs([(2, day(10))]))
    == Days { customer: 6, supplier: if verdict == :approved { 0 } else { 5 } }
}

test "a revision that's withdrawn before its bundle goes out costs the customer no days" {
  (sent, customer) = each((4, 1), (5, 0), (8, 0))
  expect days_of(reviewed_once(:withdrawn), day(9), Map.of_pairs([(1, day(sent))]))
    == Days { customer, supplier: 4 }
}
