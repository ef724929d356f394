// What `--reread` corrects, and what it doesn't.
import server/scenarios { read_file, remove_file }
import ./harness {
  answer_comment, first_round, list_revision_b, on_day, prepare_second_bundle, refusal,
  with_project, write_review, write_steps,
}

// GA-1 revision A was rejected on day 5, but is entered as conditional, and that run sends B.
fn mistype_a_rejection() {
  write_steps("Forge,2021-03-20,GA-1,yes\n", more_headings: ",go_ahead")
  _ = on_day(1, "run p")
  write_review("1.csv", "GA-1,A,2021-03-05,conditional,1,Too thin\n")
  list_revision_b()
  answer_comment()
  ran = on_day(6, "run p").stdout
  expect ran.starts_with("Issued T-0002.") and ran.contains("Forge  conditional")
}

test "a mistyped approval is corrected only on request" with scenarios {
  with_project(() => {
    first_round()
    _ = on_day(6, "run p")
    write_review("1.csv", "WP-1,A,2021-03-05,rejected,1,Preheat\n")
    expect on_day(7, "run p").exit_code == 1
    expect on_day(7, "run p --reread WP-2") == refusal("WP-2 has never been sent")

    corrected = on_day(7, "run p --reread wp-1")
    expect corrected.stdout.contains("0 approved") and corrected.stdout.count("UNANSWERED") == 2
    expect on_day(7, "run p") == corrected
  })
}

test "several documents can be reread at once" with scenarios {
  with_project(() => {
    first_round()
    _ = on_day(6, "run p")
    remove_file("p/reviews/1.csv")
    expect on_day(7, "run p --reread GA-1 --reread WP-1").stdout.contains("2 with the customer")
  })
}

test "a day of return that's being corrected doesn't limit today" with scenarios {
  with_project(() => {
    _ = on_day(1, "run p")
    write_review("1.csv", "GA-1,A,2021-03-09,approved,,")
    _ = on_day(9, "run p")
    write_review("1.csv", "GA-1,A,2021-03-04,approved,,")
    expect on_day(5, "run p --reread GA-1").stdout.contains("Forge  released")
  })
}

test "correcting a date doesn't send a revision past a comment whose sheet is gone" with scenarios {
  with_project(() => {
    first_round()
    _ = on_day(6, "run p")
    list_revision_b()
    remove_file("p/reviews/1.csv")
    write_review("2.csv", "GA-1,A,2021-03-04,rejected,,\n")

    ran = on_day(7, "run p --reread GA-1")
    expect read_file("p/issued/T-0002/cover.html") is none
    expect ran.stdout.starts_with("No new bundle is issued, since --reread dropped comments.")
    expect ran.stderr
      == "submittals: warning: --reread drops comment 1 on GA-1 revision A: Too thin\n"

    // The user puts the comment back, or else meant to drop it.
    is_put_back = each(false, true)
    if is_put_back { write_review("3.csv", "GA-1,A,,,1,Too thin\n") }

    expect on_day(7, "run p").stdout
      .starts_with(if is_put_back { "Nothing is ready" } else { "Issued T-0002." })
  })
}

test "--reread doesn't take another kind of line break for a rewording" with scenarios {
  with_project(() => {
    _ = on_day(1, "run p")
    review = "GA-1,A,2021-03-05,rejected,1,\"Too thin.|Too long.\"\n"
    write_review("1.csv", review.replace("|", each("\n", "\r\n", "\r")))
    _ = on_day(6, "run p")

    write_review("1.csv", review.replace("|", each("\n", "\r\n", "\r")))
    list_revision_b()
    answer_comment()
    ran = on_day(7, "run p --reread GA-1")
    expect ran.stdout.starts_with("Issued T-0002.") and ran.stderr == ""
  })
}

test "removing a rejection's sheet doesn't bring back a go-ahead, unless it's reread"
    with scenarios {
  with_project(() => {
    write_steps("Forge,2021-03-20,GA-1,yes\n", more_headings: ",Go ahead")
    _ = on_day(1, "run p")
    write_review("1.csv", "GA-1,A,2021-03-05,conditional,,\n")
    list_revision_b()
    expect on_day(6, "run p").stdout.contains("Forge  conditional")

    write_review("2.csv", "GA-1,B,2021-03-07,rejected,,\n")
    _ = on_day(7, "run p")
    remove_file("p/reviews/2.csv")
    stopped = on_day(8, "run p").stdout
    expect stopped.contains("Forge  BLOCKED") and stopped.contains("REVOKED")
    expect on_day(8, "run p --reread GA-1").stdout.contains("Forge  conditional")
  })
}

test "a mistyped go-ahead can be taken back after the next revision has gone out" with scenarios {
  with_project(() => {
    mistype_a_rejection()
    before = on_day(7, "history p GA-1").stdout
    write_review("1.csv", "GA-1,A,2021-03-05,rejected,,\n")
    corrected = on_day(7, "run p --reread ga-1")
    expect corrected.exit_code == 0 and corrected.stderr == ""
    expect corrected.stdout.contains("Forge  BLOCKED")
      and not corrected.stdout.contains("GO-AHEADS")

    remove_file("p/reviews/1.csv")
    expect on_day(7, "run p") == corrected
    expect on_day(7, "history p GA-1").stdout == before.replace("conditional", "rejected")
  })
}

test "an earlier rejection can't be corrected to an approval" with scenarios {
  with_project(() => {
    prepare_second_bundle()
    _ = on_day(8, "run p")
    write_review("1.csv", "GA-1,A,2021-03-05,approved,,\n")
    expect on_day(9, "run p --reread GA-1") == refusal(
      "reviews/1.csv, row 2: GA-1 revision A is already recorded as rejected on 2021-03-05"
    )
  })
}
