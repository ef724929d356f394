// Review periods, and the days on which bundles really went out.
import server/scenarios { read_file, remove_file, run_command }
import /src/report
import ./harness {
  contents, first_round, list_revision_b, on_day, refusal, with_project, write_dispatches,
  write_documents, write_older_ledger, write_review,
}

fn list_with_period(revision: Str, days: Int) {
  write_documents(
    "GA-1,Valve,{revision},pdf/ga.pdf,{days}\nWP-1,Welding,,,\n",
    more_headings: ",review_days",
  )
}

test "review_days can extend a review that's under way, but can't shorten it" with scenarios {
  with_project(() => {
    _ = on_day(1, "run p")
    command = each("report p", "run p", "run p --reread GA-1")
    list_with_period("A", 30)
    expect on_day(11, command).stdout.contains("due in 20 days")
    list_with_period("A", 5)
    expect on_day(15, command).stdout.count("due today") == 2
    expect on_day(16, command).stdout.count(", 1 day overdue") == 2
  })
}

test "a review in an older ledger has the list's period" with scenarios {
  with_project(() => {
    write_older_ledger()
    list_with_period("B", 5)
    expect on_day(10, "report p").stdout.contains("review rev B from T-0002, due in 3 days")
  })
}

test "a run doesn't remember a dispatch date" with scenarios {
  with_project(() => {
    first_round()
    (before, book) = (on_day(6, "run p"), contents("p/ledger.json"))
    for sent in [5, 3] {
      write_dispatches("1,{sent}.3.2021")
      expect report.one_line(on_day(6, "run p").stdout).contains("GA-1 {5 - sent} 1 A supplier")
      expect contents("p/ledger.json") == book
    }

    if each(false, true) { write_dispatches("") } else { remove_file("p/dispatches.csv") }
    expect on_day(6, "run p") == before
  })
}

test "a bundle can't be given a date by the run that issues it" with scenarios {
  with_project(() => {
    write_dispatches("1,2021-03-01")
    expect on_day(1, "run p") == refusal("dispatches.csv, row 2: transmittal 1 hasn't been issued")
    expect read_file("p/ledger.json") is none and read_file("p/issued/T-0001/cover.html") is none
  })
}

test "a dispatch date after a return is a mistake until the review is corrected" with scenarios {
  with_project(() => {
    _ = on_day(1, "run p")
    write_review("1.csv", "WP-1,A,2021-03-03,approved,,\n")
    if each(false, true) {
      _ = on_day(3, "run p")
      remove_file("p/reviews/1.csv")
    }

    write_dispatches("1,2021-03-04")
    expect on_day(9, each("run p", "report p", "history p GA-1")) == refusal(
      "dispatches.csv, row 2: T-0001 can't have gone out on 2021-03-04, "
        + "since WP-1 revision A came back on 2021-03-03"
    )
    expect run_command("cover p 1").stdout == contents("p/issued/T-0001/cover.html")

    write_review("1.csv", "WP-1,A,2021-03-08,approved,,\n")
    expect report.one_line(on_day(9, "run p --reread WP-1").stdout).contains("WP-1 4 0 A approved")
  })
}

test "a bundle may go out after one of its revisions has been withdrawn" with scenarios {
  with_project(() => {
    _ = on_day(6, "run p")
    write_review("1.csv", "GA-1,A,2021-03-06,withdrawn,,\n")
    list_revision_b()
    expect on_day(6, "run p").stdout.starts_with("Issued T-0002.")

    write_dispatches("1,2021-03-10\n2,2021-03-10")
    ran = on_day(21, "report p")
    expect ran.stderr == "" and ran.stdout.contains("review rev A from T-0001, due in 3 days")
    expect report.one_line(ran.stdout)
      .ends_with("GA-1 11 4 B customer Gate valve WP-1 11 0 A customer Welding")
  })
}
