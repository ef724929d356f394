// Which manufacturing steps may start.
import server/scenarios { remove_file }
import /src/report
import ./harness { first_round, on_day, with_project, write_review, write_steps }

test "a stray space in a step's name doesn't release it" with scenarios {
  with_project(() => {
    first_round()
    write_steps("Weld overlay,2021-04-01,WP-1\nWeld  overlay,2021-04-01,GA-1\n")
    printed = on_day(6, "report p").stdout
    expect printed.count("released") == 0
    expect printed.contains("Weld overlay  BLOCKED  supplier: GA-1")
  })
}

test "a conditional verdict is recorded, shown and corrected like the others" with scenarios {
  with_project(() => {
    _ = on_day(1, "run p")
    write_review("1.csv", "GA-1,A,2021-03-05,Conditional,,\n")
    expect on_day(6, "run p").stdout.contains("Forge  BLOCKED  supplier: GA-1")

    remove_file("p/reviews/1.csv")
    expect report.one_line(on_day(7, "history p GA-1").stdout)
      .ends_with("A 4 2 T-0001 2021-03-01 2021-03-05 conditional")

    write_review("1.csv", "GA-1,A,2021-03-05,approved,,\n")
    expect on_day(7, "run p").stderr.contains("is already recorded as conditional on 2021-03-05")
    expect on_day(7, "run p --reread GA-1").stdout.contains("Forge  released")
  })
}
