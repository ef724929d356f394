// Reads dispatches.csv, which has the days on which bundles really went out.
import time { Date }
import ./ledger { Ledger }
import ./sheet { Invalid, Sheet, each_row }
import ./timeline { Dispatches, could_go_out }
import ./transmittal

// What this returns is complete only if it adds nothing to `problems`. The ledger has to have
// recorded the review sheets, since a date is checked against their returns.
pub fn read_dates(
  source: Sheet,
  book: Ledger,
  today: Date,
  edit problems: List<Text>,
) -> Dispatches {
  claim every number, sent in result {
    1 <= number <= book.covers.size and is_possible(book, number, sent, today)
  }

  var accepted = Dispatches(), given = Map<Size, List<Date>>()
  rows = source.rows(["transmittal", "sent"], edit problems)
  each_row(rows, edit problems, row => {
    name = row.required("transmittal")
    number = book.find_transmittal(name)
      else fail Invalid { message: "transmittal {name} hasn't been issued" }
    sent = row.date("sent")

    edit dates = given.get_or_insert(number, [])
    dates.push_unique(sent)
    if dates.first_where(date => date != sent) is some(other) {
      fail Invalid { message: "an earlier row gives {transmittal.name(number)} the date {other}" }
    }

    check_date(book, number, sent, today)
    accepted[number] = sent
  })

  accepted
}

// The day has come, and by then the bundle had been issued and the customer hadn't returned any
// of its revisions. One that the supplier has withdrawn doesn't count.
spec fn is_possible(book: Ledger, number: Size, sent: Date, today: Date) -> Bool {
  sent.day_number() <= today.day_number() and every _, past in book.histories {
    every round in past.rounds {
      if round.transmittal == number {
        round.issued.day_number() <= sent.day_number()
          and if round.review is some(review) and review.verdict != :withdrawn {
            sent.day_number() <= review.returned.day_number()
          }
      }
    }
  }
}

fn check_date(book: Ledger, number: Size, sent: Date, today: Date) {
  claim succeeds == is_possible(book, number, sent, today)

  if sent > today { fail Invalid { message: "{sent} is after today, {today}" } }

  for document, past in book.histories {
    round = past.rounds.first_where(
      each => each.transmittal == number and not could_go_out(each, sent)
    ) else continue
    reason: Text = if sent < round.issued {
      "it wasn't issued until {round.issued}"
    } else {
      "{document} revision {round.revision} came back on {round.last_date()}"
    }

    fail Invalid {
      message: "{transmittal.name(number)} can't have gone out on {sent}, since {reason}",
    }
  }
}
