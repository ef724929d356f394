// Which files in reviews/ are read, and what's made of them.
import server/scenarios { read_file, write_file }
import ./harness {
  answer_comment, contents, on_day, refusal, with_project, write_older_ledger, write_review,
}

fn workbook_mistake(name: Str, ending: Str) -> Text {
  "reviews/{name}.{ending}: it's a workbook, so save it as CSV UTF-8, named reviews/{name}.csv"
}

test "the bundle's review sheet releases the steps, until a file is edited" with scenarios {
  with_project(() => {
    _ = on_day(1, "run p")
    write_file(
      "p/reviews/1.csv",
      contents("p/issued/T-0001/review.csv").replace(";;;;", ";4.3.2021;Approved;;"),
    )
    expect on_day(5, "run p").stdout.count("released") == 2

    write_file("p/wp.pdf", "welding A, touched up")
    edited = on_day(6, "run p").stdout
    expect edited.starts_with("Nothing is ready")
      and edited.contains("Weld   BLOCKED   supplier: WP-1")
  })
}

test "a review sheet can be saved again with Windows line endings" with scenarios {
  with_project(() => {
    _ = on_day(1, "run p")
    review = "GA-1,A,2021-03-05,rejected,1,\"Too thin.\nToo long.\"\n"
    write_review("1.csv", review)
    before = on_day(6, "run p")
    write_file("p/reviews/1.csv", contents("p/reviews/1.csv").replace("\n", "\r\n"))
    expect before.exit_code == 0 and on_day(6, "run p") == before
  })
}

test "an older ledger's comment is the same with any kind of line break" with scenarios {
  with_project(() => {
    write_older_ledger()
    before = on_day(9, "report p")
    comment = "Too thin.{each("\n", "\r\n", "\r")}Too long."
    write_review("1.csv", "GA-1,A,,,1,\"{comment}\"\n")
    expect before.exit_code == 0 and on_day(9, "report p") == before
  })
}

test "a review that isn't CSV gets a warning, and a spreadsheet's lock file doesn't"
    with scenarios {
  with_project(() => {
    for name in ["r.pdf", "~$r.csv", ".~lock.r.csv#"] { write_file("p/reviews/{name}", "?") }
    ran = on_day(1, "report p")
    expect ran.exit_code == 0
    expect ran.stderr
      == "submittals: warning: reviews/r.pdf wasn't read, since it isn't a .csv file\n"
  })
}

test "a hidden folder of reviews is passed over" with scenarios {
  with_project(() => {
    before = on_day(1, "report p")
    write_review(".old/1.csv", "GA-1,A,2021-03-01,approved,,\n")
    expect on_day(1, "report p") == before
  })
}

test "a workbook stops the run until it has been saved as CSV" with scenarios {
  with_project(() => {
    (name, ending) = (each("r", "march/r.v2"), each("xlsx", "xlsm", "xls", "ods", "XLSX", "Ods"))
    write_file("p/reviews/{name}.{ending}", "?")
    expect on_day(1, "run p") == refusal(workbook_mistake(name, ending))
    expect read_file("p/ledger.json") is none

    write_review("{name}.{each("csv", "CSV")}", "")
    ran = on_day(1, "run p")
    expect ran.exit_code == 0 and ran.stdout.starts_with("Issued T-0001.")
    expect ran.stderr
      == "submittals: warning: reviews/{name}.{ending} wasn't read, since it isn't a .csv file\n"
  })
}

test "no other sheet stands in for a workbook" with scenarios {
  with_project(() => {
    for name in ["r.1.xlsx", "r.csv", "r.2.csv", "r.10.csv", "march/r.1.csv", "r.1.csv/x.csv"] {
      write_review("{name}", "")
    }

    expect on_day(1, "run p") == refusal(workbook_mistake("r.1", "xlsx"))
  })
}

test "each workbook is listed with the other mistakes, unless it's hidden" with scenarios {
  with_project(() => {
    for name in ["a.xlsx", "b.ods", "~$a.xlsx", "._a.xlsx", ".old/c.xls"] {
      write_file("p/reviews/{name}", "?")
    }

    answer_comment()
    expect on_day(1, each("run p", "report p", "history p GA-1")) == refusal("""
      {workbook_mistake("a", "xlsx")}
      submittals: {workbook_mistake("b", "ods")}
      submittals: answers.csv, row 2: there's no comment 1 on GA-1 revision A
      """)
  })
}
