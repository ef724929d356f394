// Tests of the command line, today's date, the exit codes, and how mistakes and warnings are given.
// The other tests that run main are in end_to_end/, by subject.
import server/scenarios { CommandResult, main_host, remove_file, run_command, write_file }
import ./end_to_end/harness {
  answer_comment, contents, first_round, on_day, refusal, with_project, write_review, write_steps,
}

const unread_warning = "submittals: warning: reviews/r.pdf wasn't read, since it isn't a .csv file"

test "a wrong command line and a missing file have their own exit codes" with scenarios {
  with_project(() => {
    expect run_command("report p --today 2021-02-30").exit_code == 2
    remove_file("p/steps.csv")
    expect run_command("report p") == CommandResult {
      exit_code: 3,
      stderr: "submittals: \"p/steps.csv\": no such file or folder\n",
    }
  })
}

// The simulated clock starts just after 09:00 UTC on 2027-03-01.
test "today is the machine's local date, and a run can't be a day ahead of it" with scenarios {
  (zone_rule, today, tomorrow) =
    each(("TZ=CET-1", "2027-03-01", "2027-03-02"), ("TZ=HST10", "2027-02-28", "2027-03-01"))
  with_project(settings: [zone_rule], () => {
    expect run_command("run p --today {tomorrow}") == refusal("a run can't be dated in the future")
    expect run_command("run p").stdout.contains("Havørn on {today}\n")
    expect contents("p/issued/T-0001/cover.html").contains("<dd>{today}</dd>")
  })
}

test "a run can't go back in time, or into the future" with scenarios {
  with_project(() => {
    _ = on_day(2, "run p")
    expect on_day(1, "run p")
      == refusal("today can't be 2021-03-01, since the ledger goes up to 2021-03-02")
    expect run_command("run p --today 9021-03-03") == refusal("a run can't be dated in the future")
  })
}

test "today can't be before a recorded review of any document" with scenarios {
  with_project(() => {
    _ = on_day(1, "run p")
    write_review("1.csv", "{each("GA-1", "WP-1")},A,2021-03-05,approved,,")
    _ = on_day(5, "run p")
    remove_file("p/reviews/1.csv")
    expect on_day(4, each("run p", "report p", "history p GA-1"))
      == refusal("today can't be 2021-03-04, since the ledger goes up to 2021-03-05")
  })
}

test "the mistakes in every sheet are shown together" with scenarios {
  with_project(() => {
    write_steps("Weld,2021-04-01,GA-2\n")
    write_review("march/R.CSV", "GA-1,A,2021-03-01,approved,,\n")
    expect on_day(1, "report p") == refusal("""
      steps.csv, row 2: GA-2 isn't on the document list
      submittals: reviews/march/R.CSV, row 2: GA-1 revision A has never been sent
      """)
  })
}

test "a warning is given however the command ends" with scenarios {
  with_project(() => {
    first_round()
    write_file("p/reviews/r.pdf", "?")
    exit_code = each(0, 1, 3)
    if exit_code == 1 { write_file("p/steps.csv", "") }
    if exit_code == 3 { main_host().edit_disk(disk => disk.denied.push("p/wp.pdf")) }

    ran = on_day(6, each("run p", "report p", "history p GA-1"))
    expect ran.exit_code == exit_code and ran.stderr.lines().last() == unread_warning
  })
}

test "an answer to a comment in an unread sheet is refused, with the reason" with scenarios {
  with_project(() => {
    _ = on_day(1, "run p")
    write_file("p/reviews/r.pdf", "?")
    answer_comment()
    expect on_day(6, "run p")
      == refusal("answers.csv, row 2: there's no comment 1 on GA-1 revision A\n{unread_warning}")
  })
}
