// These tests run the real main on a simulated machine, with a project in the folder p.
import server/scenarios {
  CommandResult, check_all_or_nothing, check_concurrent, main_host, read_file, remove_file,
  run_command, write_file,
}
import ./end_to_end/harness {
  answer_comment, contents, first_round, list_revision_b, on_day, prepare_second_bundle, refusal,
  with_project, write_answers, write_dispatches, write_documents, write_older_ledger, write_review,
  write_steps,
}
import ./story

test "the report on a new project" with scenarios {
  with_project(() => {
    remove_file("p/wp.pdf")
    expect on_day(1, "report p") == CommandResult {
      stdout: """
        Havørn on 2021-03-01
        Documents: 0 approved, 0 with the customer, 2 with the supplier.

        MANUFACTURING STEPS
        Start       Step   State    Waiting for
        2021-03-20  Forge  BLOCKED  supplier: GA-1
        2021-04-01  Weld   BLOCKED  supplier: GA-1, WP-1

        CHASE FIRST
        Document  Turn      Slack  Waited  Blocks    To do
        GA-1      supplier      5       -  Forge +1  send rev A, which the next run bundles
        WP-1      supplier     17       -  Weld      supply wp.pdf, which is missing

        DAYS HELD
        Document  Customer  Supplier  Rev  Now       Title
        GA-1             0         0  A    supplier  Valve
        WP-1             0         0  A    supplier  Welding

        """,
    }

    write_file("p/wp.pdf", "")
    expect on_day(1, "report p").stdout.contains("supply wp.pdf, which is empty")
  })
}

test "the mistakes in every sheet are shown together" with scenarios {
  with_project(() => {
    write_steps("Weld,2021-04-01,GA-2\n")
    write_review("march/R.CSV", "GA-1,A,2021-03-01,approved,,\n")
    expect on_day(1, "report p") == refusal("""
      steps.csv, row 2: GA-2 isn't on the document list
      submittals: reviews/march/R.CSV, row 2: GA-1 revision A has never been sent
      """)
  })
}

test "a review that isn't CSV gets a warning, and a spreadsheet's lock file doesn't"
    with scenarios {
  with_project(() => {
    for name in ["r.pdf", "~$r.csv", ".~lock.r.csv#"] { write_file("p/reviews/{name}", "?") }
    ran = on_day(1, "report p")
    expect ran.exit_code == 0
    expect ran.stderr
      == "submittals: warning: reviews/r.pdf wasn't read, since it isn't a .csv file\n"
  })
}

fn workbook_mistake(name: Str, ending: Str) -> Text {
  "reviews/{name}.{ending}: it's a workbook, so save it as CSV UTF-8, named reviews/{name}.csv"
}

test "a workbook stops the run until it has been saved as CSV" with scenarios {
  with_project(() => {
    (name, ending) = (each("r", "march/r.v2"), each("xlsx", "xlsm", "xls", "ods", "XLSX", "Ods"))
    write_file("p/reviews/{name}.{ending}", "?")
    expect on_day(1, "run p") == refusal(workbook_mistake(name, ending))
    expect read_file("p/ledger.json") is none

    write_review("{name}.{each("csv", "CSV")}", "")
    ran = on_day(1, "run p")
    expect ran.exit_code == 0 and ran.stdout.starts_with("Issued T-0001.")
    expect ran.stderr
      == "submittals: warning: reviews/{name}.{ending} wasn't read, since it isn't a .csv file\n"
  })
}

test "no other sheet stands in for a workbook" with scenarios {
  with_project(() => {
    for name in ["r.1.xlsx", "r.csv", "r.2.csv", "r.10.csv", "march/r.1.csv", "r.1.csv/x.csv"] {
      write_review("{name}", "")
    }

    expect on_day(1, "run p") == refusal(workbook_mistake("r.1", "xlsx"))
  })
}

test "each workbook is listed with the other mistakes, unless it's hidden" with scenarios {
  with_project(() => {
    for name in ["a.xlsx", "b.ods", "~$a.xlsx", "._a.xlsx", ".old/c.xls"] {
      write_file("p/reviews/{name}", "?")
    }

    answer_comment()
    expect on_day(1, each("run p", "report p", "history p GA-1")) == refusal("""
      {workbook_mistake("a", "xlsx")}
      submittals: {workbook_mistake("b", "ods")}
      submittals: answers.csv, row 2: there's no comment 1 on GA-1 revision A
      """)
  })
}

test "a hidden folder of reviews is passed over" with scenarios {
  with_project(() => {
    before = on_day(1, "report p")
    write_review(".old/1.csv", "GA-1,A,2021-03-01,approved,,\n")
    expect on_day(1, "report p") == before
  })
}

// The simulated clock starts just after 09:00 UTC on 2027-03-01.
test "today is the machine's local date, and a run can't be a day ahead of it" with scenarios {
  (zone_rule, today, tomorrow) =
    each(("TZ=CET-1", "2027-03-01", "2027-03-02"), ("TZ=HST10", "2027-02-28", "2027-03-01"))
  with_project(settings: [zone_rule], () => {
    expect run_command("run p --today {tomorrow}") == refusal("a run can't be dated in the future")
    expect run_command("run p").stdout.contains("Havørn on {today}\n")
    expect contents("p/issued/T-0001/cover.html").contains("<dd>{today}</dd>")
  })
}

test "a wrong command line and a missing file have their own exit codes" with scenarios {
  with_project(() => {
    expect run_command("report p --today 2021-02-30").exit_code == 2
    remove_file("p/steps.csv")
    expect run_command("report p") == CommandResult {
      exit_code: 3,
      stderr: "submittals: \"p/steps.csv\": no such file or folder\n",
    }
  })
}

test "a comment holds a revision back until it's answered, even if its sheet is gone"
    with scenarios {
  with_project(() => {
    first_round()
    first_cover = contents("p/issued/T-0001/cover.html")
    expect on_day(6, "run p").stdout
      .starts_with("Nothing is ready for a new bundle. The latest is issued/T-0001.\n")

    remove_file("p/reviews/1.csv")
    list_revision_b()
    held = on_day(7, "run p").stdout
    expect held.starts_with("Nothing is ready") and held.contains("UNANSWERED  Too thin")

    answer_comment()
    expect on_day(8, "run p").stdout.starts_with("Issued T-0002.")
    expect contents("p/issued/T-0002/cover.html").contains("<td>Too thin</td><td>Now 12 mm</td>")
    expect contents("p/issued/T-0002/files/pdf/ga.pdf") == "valve B"
    expect read_file("p/issued/T-0002/files/wp.pdf") is none
    expect contents("p/issued/T-0001/files/pdf/ga.pdf") == "valve A"
    expect contents("p/issued/T-0001/cover.html") == first_cover
  })
}

test "the bundle's review sheet releases the steps, until a file is edited" with scenarios {
  with_project(() => {
    _ = on_day(1, "run p")
    write_file(
      "p/reviews/1.csv",
      contents("p/issued/T-0001/review.csv").replace(";;;;", ";4.3.2021;Approved;;"),
    )
    expect on_day(5, "run p").stdout.count("released") == 2

    write_file("p/wp.pdf", "welding A, touched up")
    edited = on_day(6, "run p").stdout
    expect edited.starts_with("Nothing is ready")
      and edited.contains("Weld   BLOCKED   supplier: WP-1")
  })
}

test "taking a document off the list doesn't shed its comments or its days" with scenarios {
  with_project(() => {
    first_round()
    answer_comment()
    write_documents("WP-1,Welding,A,wp.pdf\n")
    write_steps("")
    expect report.one_line(on_day(6, "run p").stdout)
      .ends_with("GA-1 4 1 (no longer on the document list)")

    remove_file("p/reviews/1.csv")
    remove_file("p/answers.csv")
    list_revision_b()
    held = report.one_line(on_day(9, "run p").stdout)
    expect held.starts_with("Nothing is ready") and held.contains("GA-1 4 4 B supplier")
    expect held.contains("GA-1 supplier - 4 - answer 1 comment")
  })
}

test "today can't be before a recorded review of any document" with scenarios {
  with_project(() => {
    _ = on_day(1, "run p")
    write_review("1.csv", "{each("GA-1", "WP-1")},A,2021-03-05,approved,,")
    _ = on_day(5, "run p")
    remove_file("p/reviews/1.csv")
    expect on_day(4, each("run p", "report p", "history p GA-1"))
      == refusal("today can't be 2021-03-04, since the ledger goes up to 2021-03-05")
  })
}

test "a run can't go back in time, or into the future" with scenarios {
  with_project(() => {
    _ = on_day(2, "run p")
    expect on_day(1, "run p")
      == refusal("today can't be 2021-03-01, since the ledger goes up to 2021-03-02")
    expect run_command("run p --today 9021-03-03") == refusal("a run can't be dated in the future")
  })
}

test "whatever fails, a bundle is issued whole or not at all" with scenarios {
  set_time_limit(300s)
  is_second = each(false, true)
  with_project(() => {
    if is_second { prepare_second_bundle() }
    check_all_or_nothing("run p --today 2021-03-08", reads: ["report p --today 2021-03-08"])
  })
}

test "two commands at once act as if one ran after the other" with scenarios {
  set_time_limit(120s)
  first = each("run", "report")
  second = each("run", "report")
  with_project(
    () => check_concurrent("{first} p --today 2021-03-08", "{second} p --today 2021-03-08")
  )
}

test "an edited cover sheet is noticed, and the original can be printed" with scenarios {
  with_project(() => {
    _ = on_day(1, "run p")
    path = "p/issued/T-0001/cover.html"
    original = contents(path)
    if each(false, true) {
      remove_file(path)
    } else {
      write_file(path, original.replace("03-01", "02-01"))
    }

    edited = read_file(path)
    expect on_day(2, each("run p", "report p")).stderr.contains("cover.html was changed or removed")
    expect read_file(path) == edited
    for name in ["1", "T-0001"] {
      expect run_command("cover p {name}") == CommandResult { stdout: original }
    }

    for name in ["0", "2", "x"] {
      expect run_command("cover p {name}") == refusal("there's no transmittal {name}")
    }
  })
}

test "every cover sheet is checked, and not just the first or the latest" with scenarios {
  with_project(() => {
    prepare_second_bundle()
    _ = on_day(8, "run p")
    path = "issued/T-000{each(1, 2)}/cover.html"
    write_file("p/{path}", "edited")
    expect on_day(9, "run p").stderr
      == "submittals: warning: {path} was changed or removed: the command `cover` prints the original\n"
  })
}

test "an old, lost or damaged ledger can't reuse a number" with scenarios {
  with_project(() => {
    prepare_second_bundle()
    backup = contents("p/ledger.json")
    _ = on_day(8, "run p")

    behind = refusal("T-0002 was issued, but isn't in ledger.json: restore the latest ledger")
    write_file("p/ledger.json", backup)
    expect on_day(9, "run p") == behind
    remove_file("p/ledger.json")
    expect on_day(9, "run p") == behind

    write_file("p/ledger.json", backup.first_bytes(99))
    expect on_day(9, "run p").stderr.starts_with("submittals: ledger.json is damaged")
    expect contents("p/ledger.json") == backup.first_bytes(99)
  })
}

test "a mistyped approval is corrected only on request" with scenarios {
  with_project(() => {
    first_round()
    _ = on_day(6, "run p")
    write_review("1.csv", "WP-1,A,2021-03-05,rejected,1,Preheat\n")
    expect on_day(7, "run p").exit_code == 1
    expect on_day(7, "run p --reread WP-2") == refusal("WP-2 has never been sent")

    corrected = on_day(7, "run p --reread wp-1")
    expect corrected.stdout.contains("0 approved") and corrected.stdout.count("UNANSWERED") == 2
    expect on_day(7, "run p") == corrected
  })
}

test "several documents can be reread at once" with scenarios {
  with_project(() => {
    first_round()
    _ = on_day(6, "run p")
    remove_file("p/reviews/1.csv")
    expect on_day(7, "run p --reread GA-1 --reread WP-1").stdout.contains("2 with the customer")
  })
}

test "a review that a later cover sheet rests on can't be corrected" with scenarios {
  with_project(() => {
    prepare_second_bundle()
    _ = on_day(8, "run p")
    write_review("1.csv", "GA-1,A,2021-03-05,approved,,\n")
    expect on_day(9, "run p --reread GA-1") == refusal(
      "reviews/1.csv, row 2: GA-1 revision A is already recorded as rejected on 2021-03-05"
    )
  })
}

test "a document's history accounts for every day" with scenarios {
  with_project(() => {
    prepare_second_bundle()
    _ = on_day(8, "run p")
    write_review("2.csv", "GA-1,B,2021-03-18,approved,,\n")
    expect on_day(30, "history p ga-2") == refusal("ga-2 has never been sent")
    expect on_day(30, "history p ga-1").stdout == """
      GA-1 on 2021-03-30
      Days held: 14 by the customer, 3 by the supplier.

      REVISIONS
      Rev  Customer  Supplier  Transmittal  Sent        Returned
      A           4         3  T-0001       2021-03-01  2021-03-05 rejected
      B          10         0  T-0002       2021-03-08  2021-03-18 approved

      COMMENTS
      Rev  No.  State   Comment
      A    1    closed  Too thin
                        Answer with rev B: Now 12 mm

      """
  })
}

test "the program agrees with a day-by-day model" (seed: u32) with scenarios {
  set_time_limit(300s)
  with_project(() => story.compare_story(seed))
}

test "a stray space in a step's name doesn't release it" with scenarios {
  with_project(() => {
    first_round()
    write_steps("Weld overlay,2021-04-01,WP-1\nWeld  overlay,2021-04-01,GA-1\n")
    printed = on_day(6, "report p").stdout
    expect printed.count("released") == 0
    expect printed.contains("Weld overlay  BLOCKED  supplier: GA-1")
  })
}

test "an answer that can't be seen doesn't let a revision out" with scenarios {
  with_project(() => {
    first_round()
    list_revision_b()
    write_answers("GA-1,A,1,\u{200b}\n")
    expect on_day(6, "run p").stdout.starts_with("Nothing is ready")
  })
}

test "an old cover sheet that can't be read doesn't hide a new bundle" with scenarios {
  with_project(() => {
    prepare_second_bundle()
    main_host().edit_disk(disk => disk.denied.push("p/issued/T-0001/cover.html"))
    ran = on_day(8, "run p")
    expect read_file("p/issued/T-0002/cover.html") is not none
    expect ran.exit_code == 0 and ran.stdout.starts_with("Issued T-0002.")
    expect ran.stderr.starts_with("submittals: warning: issued/T-0001/cover.html can't be read")
  })
}

const unread_warning = "submittals: warning: reviews/r.pdf wasn't read, since it isn't a .csv file"

test "an answer to a comment in an unread sheet is refused, with the reason" with scenarios {
  with_project(() => {
    _ = on_day(1, "run p")
    write_file("p/reviews/r.pdf", "?")
    answer_comment()
    expect on_day(6, "run p")
      == refusal("answers.csv, row 2: there's no comment 1 on GA-1 revision A\n{unread_warning}")
  })
}

test "a warning is given however the command ends" with scenarios {
  with_project(() => {
    first_round()
    write_file("p/reviews/r.pdf", "?")
    exit_code = each(0, 1, 3)
    if exit_code == 1 { write_file("p/steps.csv", "") }
    if exit_code == 3 { main_host().edit_disk(disk => disk.denied.push("p/wp.pdf")) }

    ran = on_day(6, each("run p", "report p", "history p GA-1"))
    expect ran.exit_code == exit_code and ran.stderr.lines().last() == unread_warning
  })
}

test "a rejected revision doesn't go out again when a spreadsheet changes its number"
    with scenarios {
  with_project(() => {
    write_steps("")
    write_documents("100.10,Valve,A,pdf/ga.pdf\n")
    _ = on_day(1, "run p")
    write_review("1.csv", "100.10,A,2021-03-05,rejected,1,Too thin\n")
    write_documents("100.1,Valve,A,pdf/ga.pdf\n")
    expect on_day(6, "run p")
      == refusal("documents.csv: the file of 100.1 was sent as 100.10, so list it as 100.10")
  })
}

test "correcting a date doesn't send a revision past a comment whose sheet is gone" with scenarios {
  with_project(() => {
    first_round()
    _ = on_day(6, "run p")
    list_revision_b()
    remove_file("p/reviews/1.csv")
    write_review("2.csv", "GA-1,A,2021-03-04,rejected,,\n")

    ran = on_day(7, "run p --reread GA-1")
    expect read_file("p/issued/T-0002/cover.html") is none
    expect ran.stdout.starts_with("No new bundle is issued, since --reread dropped comments.")
    expect ran.stderr
      == "submittals: warning: --reread drops comment 1 on GA-1 revision A: Too thin\n"

    // The user puts the comment back, or else meant to drop it.
    is_put_back = each(false, true)
    if is_put_back { write_review("3.csv", "GA-1,A,,,1,Too thin\n") }

    expect on_day(7, "run p").stdout
      .starts_with(if is_put_back { "Nothing is ready" } else { "Issued T-0002." })
  })
}

test "a lookup that hasn't found an answer doesn't let a revision out" with scenarios {
  with_project(() => {
    first_round()
    list_revision_b()
    write_answers("GA-1,A,1,#N/A\n")
    held = on_day(6, "run p").stdout
    expect held.starts_with("Nothing is ready") and held.contains("UNANSWERED  Too thin")
  })
}

test "a spreadsheet's error that has been issued stays as it is" with scenarios {
  with_project(() => {
    write_older_ledger()
    expect on_day(9, "run p").stdout.starts_with("Issued T-0003.")
    expect on_day(9, "history p GA-1").stdout.ends_with("Answer with rev B: #N/A\n")
  })
}

test "a review sheet can be saved again with Windows line endings" with scenarios {
  with_project(() => {
    _ = on_day(1, "run p")
    review = "GA-1,A,2021-03-05,rejected,1,\"Too thin.\nToo long.\"\n"
    write_review("1.csv", review)
    before = on_day(6, "run p")
    write_file("p/reviews/1.csv", contents("p/reviews/1.csv").replace("\n", "\r\n"))
    expect before.exit_code == 0 and on_day(6, "run p") == before
  })
}

test "an older ledger's comment is the same with any kind of line break" with scenarios {
  with_project(() => {
    write_older_ledger()
    before = on_day(9, "report p")
    comment = "Too thin.{each("\n", "\r\n", "\r")}Too long."
    write_review("1.csv", "GA-1,A,,,1,\"{comment}\"\n")
    expect before.exit_code == 0 and on_day(9, "report p") == before
  })
}

test "--reread doesn't take another kind of line break for a rewording" with scenarios {
  with_project(() => {
    _ = on_day(1, "run p")
    review = "GA-1,A,2021-03-05,rejected,1,\"Too thin.|Too long.\"\n"
    write_review("1.csv", review.replace("|", each("\n", "\r\n", "\r")))
    _ = on_day(6, "run p")

    write_review("1.csv", review.replace("|", each("\n", "\r\n", "\r")))
    list_revision_b()
    answer_comment()
    ran = on_day(7, "run p --reread GA-1")
    expect ran.stdout.starts_with("Issued T-0002.") and ran.stderr == ""
  })
}

fn list_with_period(revision: Str, days: Int) {
  write_documents(
    "GA-1,Valve,{revision},pdf/ga.pdf,{days}\nWP-1,Welding,,,\n",
    more_headings: ",review_days",
  )
}

test "review_days can extend a review that's under way, but can't shorten it" with scenarios {
  with_project(() => {
    _ = on_day(1, "run p")
    command = each("report p", "run p", "run p --reread GA-1")
    list_with_period("A", 30)
    expect on_day(11, command).stdout.contains("due in 20 days")
    list_with_period("A", 5)
    expect on_day(15, command).stdout.count("due today") == 2
    expect on_day(16, command).stdout.count(", 1 day overdue") == 2
  })
}

test "a review in an older ledger has the list's period" with scenarios {
  with_project(() => {
    write_older_ledger()
    list_with_period("B", 5)
    expect on_day(10, "report p").stdout.contains("review rev B from T-0002, due in 3 days")
  })
}

test "a renumbered document goes out, and its old number's comment stays until it's answered"
    with scenarios {
  with_project(() => {
    first_round()
    write_steps("")
    write_documents("GA-2,Valve,B,pdf/ga.pdf\n")
    write_file("p/pdf/ga.pdf", "valve B")
    row = "GA-1      A    1    UNANSWERED  Too thin"
    ran = on_day(6, "run p").stdout
    expect ran.starts_with("Issued T-0002.") and ran.contains(row)

    write_answers("GA-1,A,1,{each("", "#N/A")}\n")
    expect on_day(6, "report p").stdout.contains(row)

    // Two answers are no mistake here, since neither goes on a cover sheet.
    write_answers("GA-1,A,1,Yes\n{each("", "GA-1,A,1,No")}")
    answered = on_day(6, "report p")
    expect answered.exit_code == 0 and not answered.stdout.contains("OPEN COMMENTS")
  })
}

test "a conditional verdict is recorded, shown and corrected like the others" with scenarios {
  with_project(() => {
    _ = on_day(1, "run p")
    write_review("1.csv", "GA-1,A,2021-03-05,Conditional,,\n")
    expect on_day(6, "run p").stdout.contains("Forge  BLOCKED  supplier: GA-1")

    remove_file("p/reviews/1.csv")
    expect report.one_line(on_day(7, "history p GA-1").stdout)
      .ends_with("A 4 2 T-0001 2021-03-01 2021-03-05 conditional")

    write_review("1.csv", "GA-1,A,2021-03-05,approved,,\n")
    expect on_day(7, "run p").stderr.contains("is already recorded as conditional on 2021-03-05")
    expect on_day(7, "run p --reread GA-1").stdout.contains("Forge  released")
  })
}

test "removing a rejection's sheet doesn't bring back a go-ahead, unless it's reread"
    with scenarios {
  with_project(() => {
    write_steps("Forge,2021-03-20,GA-1,yes\n", more_headings: ",Go ahead")
    _ = on_day(1, "run p")
    write_review("1.csv", "GA-1,A,2021-03-05,conditional,,\n")
    list_revision_b()
    expect on_day(6, "run p").stdout.contains("Forge  conditional")

    write_review("2.csv", "GA-1,B,2021-03-07,rejected,,\n")
    _ = on_day(7, "run p")
    remove_file("p/reviews/2.csv")
    stopped = on_day(8, "run p").stdout
    expect stopped.contains("Forge  BLOCKED") and stopped.contains("REVOKED")
    expect on_day(8, "run p --reread GA-1").stdout.contains("Forge  conditional")
  })
}

test "a run doesn't remember a dispatch date" with scenarios {
  with_project(() => {
    first_round()
    (before, book) = (on_day(6, "run p"), contents("p/ledger.json"))
    for sent in [5, 3] {
      write_dispatches("1,{sent}.3.2021")
      expect report.one_line(on_day(6, "run p").stdout).contains("GA-1 {5 - sent} 1 A supplier")
      expect contents("p/ledger.json") == book
    }

    if each(false, true) { write_dispatches("") } else { remove_file("p/dispatches.csv") }
    expect on_day(6, "run p") == before
  })
}

test "a bundle can't be given a date by the run that issues it" with scenarios {
  with_project(() => {
    write_dispatches("1,2021-03-01")
    expect on_day(1, "run p") == refusal("dispatches.csv, row 2: transmittal 1 hasn't been issued")
    expect read_file("p/ledger.json") is none and read_file("p/issued/T-0001/cover.html") is none
  })
}

test "a dispatch date after a return is a mistake until the review is corrected" with scenarios {
  with_project(() => {
    _ = on_day(1, "run p")
    write_review("1.csv", "WP-1,A,2021-03-03,approved,,\n")
    if each(false, true) {
      _ = on_day(3, "run p")
      remove_file("p/reviews/1.csv")
    }

    write_dispatches("1,2021-03-04")
    expect on_day(9, each("run p", "report p", "history p GA-1")) == refusal(
      "dispatches.csv, row 2: T-0001 can't have gone out on 2021-03-04, "
        + "since WP-1 revision A came back on 2021-03-03"
    )
    expect run_command("cover p 1").stdout == contents("p/issued/T-0001/cover.html")

    write_review("1.csv", "WP-1,A,2021-03-08,approved,,\n")
    expect report.one_line(on_day(9, "run p --reread WP-1").stdout).contains("WP-1 4 0 A approved")
  })
}

// GA-1 revision A was rejected on day 5, but is entered as conditional, and that run sends B.
fn mistype_a_rejection() {
  write_steps("Forge,2021-03-20,GA-1,yes\n", more_headings: ",go_ahead")
  _ = on_day(1, "run p")
  write_review("1.csv", "GA-1,A,2021-03-05,conditional,1,Too thin\n")
  list_revision_b()
  answer_comment()
  ran = on_day(6, "run p").stdout
  expect ran.starts_with("Issued T-0002.") and ran.contains("Forge  conditional")
}

test "a mistyped go-ahead can be taken back after the next revision has gone out" with scenarios {
  with_project(() => {
    mistype_a_rejection()
    before = on_day(7, "history p GA-1").stdout
    write_review("1.csv", "GA-1,A,2021-03-05,rejected,,\n")
    corrected = on_day(7, "run p --reread ga-1")
    expect corrected.exit_code == 0 and corrected.stderr == ""
    expect corrected.stdout.contains("Forge  BLOCKED")
      and not corrected.stdout.contains("GO-AHEADS")

    remove_file("p/reviews/1.csv")
    expect on_day(7, "run p") == corrected
    expect on_day(7, "history p GA-1").stdout == before.replace("conditional", "rejected")
  })
}

test "a rejected file doesn't go out again under the number that its document had before"
    with scenarios {
  with_project(() => {
    first_round()
    write_steps("")
    write_documents("GA-1,Valve,,\nGB-1,Valve,B,pdf/ga.pdf\n")
    write_file("p/pdf/ga.pdf", "valve B")
    answer_comment()
    expect on_day(6, "run p").stdout.starts_with("Issued T-0002.")

    write_review("2.csv", "GB-1,B,2021-03-07,rejected,1,Wrong grade\n")
    write_documents("GA-1,Valve,B,pdf/ga.pdf\n")
    expect on_day(8, "run p")
      == refusal("documents.csv: the file of GA-1 was sent as GB-1, so list it as GB-1")
  })
}

test "a failed lookup in the document list doesn't go onto a cover sheet" with scenarios {
  with_project(() => {
    write_steps("")
    write_documents("GA-1,#REF!,#N/A,pdf/ga.pdf\n")
    expect on_day(1, "run p")
      == refusal("documents.csv, row 2: title is blank, since #REF! is a spreadsheet's error")

    write_documents("GA-1,Valve,#N/A,pdf/ga.pdf\n")
    held = on_day(1, "run p").stdout
    expect held.starts_with("Nothing is ready") and held.contains("write it, and list its revision")
  })
}

test "a number and a revision that went out as errors can still be reviewed and answered"
    with scenarios {
  with_project(() => {
    // Only an earlier release could have sent these.
    _ = on_day(1, "run p")
    book = contents("p/ledger.json").replace(`"GA-1"`, `"#REF!"`).replace(`"A"`, `"#N/A"`)
    write_file("p/ledger.json", book)
    expect on_day(2, "run p") == refusal(
      "documents.csv: the file of GA-1 was sent as #REF!, which can't be listed, so revise the file"
    )

    write_steps("")
    write_documents("WP-1,Welding,B,wp.pdf\n")
    write_file("p/wp.pdf", "welding B")
    write_review(
      "1.csv",
      "#REF!,#N/A,2021-03-05,rejected,1,Thin\nWP-1,#N/A,2021-03-05,rejected,1,Cold\n",
    )
    expect on_day(6, "run p").stdout.count("UNANSWERED") == 2

    write_answers("#REF!,#N/A,1,Thicker\nWP-1,#N/A,1,Preheated\n")
    ran = on_day(7, "run p")
    expect ran.stdout.starts_with("Issued T-0002.") and ran.stderr == ""
    expect not ran.stdout.contains("UNANSWERED")
    expect report.one_line(on_day(7, "history p #REF!").stdout).contains("#N/A 4 2 T-0001")
  })
}

test "a bundle may go out after one of its revisions has been withdrawn" with scenarios {
  with_project(() => {
    _ = on_day(6, "run p")
    write_review("1.csv", "GA-1,A,2021-03-06,withdrawn,,\n")
    list_revision_b()
    expect on_day(6, "run p").stdout.starts_with("Issued T-0002.")

    write_dispatches("1,2021-03-10\n2,2021-03-10")
    ran = on_day(21, "report p")
    expect ran.stderr == "" and ran.stdout.contains("review rev A from T-0001, due in 3 days")
    expect report.one_line(ran.stdout)
      .ends_with("GA-1 11 4 B customer Gate valve WP-1 11 0 A customer Welding")
  })
}
