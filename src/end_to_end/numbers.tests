// Documents that leave the list, or come back under another number.
import server/scenarios { remove_file, write_file }
import /src/report
import ./harness {
  answer_comment, first_round, list_revision_b, on_day, refusal, with_project, write_answers,
  write_documents, write_review, write_steps,
}

test "taking a document off the list doesn't shed its comments or its days" with scenarios {
  with_project(() => {
    first_round()
    answer_comment()
    write_documents("WP-1,Welding,A,wp.pdf\n")
    write_steps("")
    expect report.one_line(on_day(6, "run p").stdout)
      .ends_with("GA-1 4 1 (no longer on the document list)")

    remove_file("p/reviews/1.csv")
    remove_file("p/answers.csv")
    list_revision_b()
    held = report.one_line(on_day(9, "run p").stdout)
    expect held.starts_with("Nothing is ready") and held.contains("GA-1 4 4 B supplier")
    expect held.contains("GA-1 supplier - 4 - answer 1 comment")
  })
}

test "a renumbered document goes out, and its old number's comment stays until it's answered"
    with scenarios {
  with_project(() => {
    first_round()
    write_steps("")
    write_documents("GA-2,Valve,B,pdf/ga.pdf\n")
    write_file("p/pdf/ga.pdf", "valve B")
    row = "GA-1      A    1    UNANSWERED  Too thin"
    ran = on_day(6, "run p").stdout
    expect ran.starts_with("Issued T-0002.") and ran.contains(row)

    write_answers("GA-1,A,1,{each("", "#N/A")}\n")
    expect on_day(6, "report p").stdout.contains(row)

    // Two answers are no mistake here, since neither goes on a cover sheet.
    write_answers("GA-1,A,1,Yes\n{each("", "GA-1,A,1,No")}")
    answered = on_day(6, "report p")
    expect answered.exit_code == 0 and not answered.stdout.contains("OPEN COMMENTS")
  })
}

test "a rejected revision doesn't go out again when a spreadsheet changes its number"
    with scenarios {
  with_project(() => {
    write_steps("")
    write_documents("100.10,Valve,A,pdf/ga.pdf\n")
    _ = on_day(1, "run p")
    write_review("1.csv", "100.10,A,2021-03-05,rejected,1,Too thin\n")
    write_documents("100.1,Valve,A,pdf/ga.pdf\n")
    expect on_day(6, "run p")
      == refusal("documents.csv: the file of 100.1 was sent as 100.10, so list it as 100.10")
  })
}

test "a rejected file doesn't go out again under the number that its document had before"
    with scenarios {
  with_project(() => {
    first_round()
    write_steps("")
    write_documents("GA-1,Valve,,\nGB-1,Valve,B,pdf/ga.pdf\n")
    write_file("p/pdf/ga.pdf", "valve B")
    answer_comment()
    expect on_day(6, "run p").stdout.starts_with("Issued T-0002.")

    write_review("2.csv", "GB-1,B,2021-03-07,rejected,1,Wrong grade\n")
    write_documents("GA-1,Valve,B,pdf/ga.pdf\n")
    expect on_day(8, "run p")
      == refusal("documents.csv: the file of GA-1 was sent as GB-1, so list it as GB-1")
  })
}
