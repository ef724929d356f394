// Cells such as #N/A, in today's sheets and in an older ledger.
import server/scenarios { write_file }
import /src/report
import ./harness {
  contents, first_round, list_revision_b, on_day, refusal, with_project, write_answers,
  write_documents, write_older_ledger, write_review, write_steps,
}

test "a lookup that hasn't found an answer doesn't let a revision out" with scenarios {
  with_project(() => {
    first_round()
    list_revision_b()
    write_answers("GA-1,A,1,#N/A\n")
    held = on_day(6, "run p").stdout
    expect held.starts_with("Nothing is ready") and held.contains("UNANSWERED  Too thin")
  })
}

test "a failed lookup in the document list doesn't go onto a cover sheet" with scenarios {
  with_project(() => {
    write_steps("")
    write_documents("GA-1,#REF!,#N/A,pdf/ga.pdf\n")
    expect on_day(1, "run p")
      == refusal("documents.csv, row 2: title is blank, since #REF! is a spreadsheet's error")

    write_documents("GA-1,Valve,#N/A,pdf/ga.pdf\n")
    held = on_day(1, "run p").stdout
    expect held.starts_with("Nothing is ready") and held.contains("write it, and list its revision")
  })
}

test "a spreadsheet's error that has been issued stays as it is" with scenarios {
  with_project(() => {
    write_older_ledger()
    expect on_day(9, "run p").stdout.starts_with("Issued T-0003.")
    expect on_day(9, "history p GA-1").stdout.ends_with("Answer with rev B: #N/A\n")
  })
}

test "a number and a revision that went out as errors can still be reviewed and answered"
    with scenarios {
  with_project(() => {
    // Only an earlier release could have sent these.
    _ = on_day(1, "run p")
    book = contents("p/ledger.json").replace(`"GA-1"`, `"#REF!"`).replace(`"A"`, `"#N/A"`)
    write_file("p/ledger.json", book)
    expect on_day(2, "run p") == refusal(
      "documents.csv: the file of GA-1 was sent as #REF!, which can't be listed, so revise the file"
    )

    write_steps("")
    write_documents("WP-1,Welding,B,wp.pdf\n")
    write_file("p/wp.pdf", "welding B")
    write_review(
      "1.csv",
      "#REF!,#N/A,2021-03-05,rejected,1,Thin\nWP-1,#N/A,2021-03-05,rejected,1,Cold\n",
    )
    expect on_day(6, "run p").stdout.count("UNANSWERED") == 2

    write_answers("#REF!,#N/A,1,Thicker\nWP-1,#N/A,1,Preheated\n")
    ran = on_day(7, "run p")
    expect ran.stdout.starts_with("Issued T-0002.") and ran.stderr == ""
    expect not ran.stdout.contains("UNANSWERED")
    expect report.one_line(on_day(7, "history p #REF!").stdout).contains("#N/A 4 2 T-0001")
  })
}
