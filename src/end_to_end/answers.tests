// A revision is held until its comments have answers.
import server/scenarios { read_file, remove_file }
import ./harness {
  answer_comment, contents, first_round, list_revision_b, on_day, with_project, write_answers,
}

test "a comment holds a revision back until it's answered, even if its sheet is gone"
    with scenarios {
  with_project(() => {
    first_round()
    first_cover = contents("p/issued/T-0001/cover.html")
    expect on_day(6, "run p").stdout
      .starts_with("Nothing is ready for a new bundle. The latest is issued/T-0001.\n")

    remove_file("p/reviews/1.csv")
    list_revision_b()
    held = on_day(7, "run p").stdout
    expect held.starts_with("Nothing is ready") and held.contains("UNANSWERED  Too thin")

    answer_comment()
    expect on_day(8, "run p").stdout.starts_with("Issued T-0002.")
    expect contents("p/issued/T-0002/cover.html").contains("<td>Too thin</td><td>Now 12 mm</td>")
    expect contents("p/issued/T-0002/files/pdf/ga.pdf") == "valve B"
    expect read_file("p/issued/T-0002/files/wp.pdf") is none
    expect contents("p/issued/T-0001/files/pdf/ga.pdf") == "valve A"
    expect contents("p/issued/T-0001/cover.html") == first_cover
  })
}

test "an answer that can't be seen doesn't let a revision out" with scenarios {
  with_project(() => {
    first_round()
    list_revision_b()
    write_answers("GA-1,A,1,\u{200b}\n")
    expect on_day(6, "run p").stdout.starts_with("Nothing is ready")
  })
}
