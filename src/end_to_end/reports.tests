// What `report` and `history` print.
import server/scenarios { CommandResult, remove_file, write_file }
import ./harness { on_day, prepare_second_bundle, refusal, with_project, write_review }

test "the report on a new project" with scenarios {
  with_project(() => {
    remove_file("p/wp.pdf")
    expect on_day(1, "report p") == CommandResult {
      stdout: """
        Havørn on 2021-03-01
        Documents: 0 approved, 0 with the customer, 2 with the supplier.

        MANUFACTURING STEPS
        Start       Step   State    Waiting for
        2021-03-20  Forge  BLOCKED  supplier: GA-1
        2021-04-01  Weld   BLOCKED  supplier: GA-1, WP-1

        CHASE FIRST
        Document  Turn      Slack  Waited  Blocks    To do
        GA-1      supplier      5       -  Forge +1  send rev A, which the next run bundles
        WP-1      supplier     17       -  Weld      supply wp.pdf, which is missing

        DAYS HELD
        Document  Customer  Supplier  Rev  Now       Title
        GA-1             0         0  A    supplier  Valve
        WP-1             0         0  A    supplier  Welding

        """,
    }

    write_file("p/wp.pdf", "")
    expect on_day(1, "report p").stdout.contains("supply wp.pdf, which is empty")
  })
}

test "a document's history accounts for every day" with scenarios {
  with_project(() => {
    prepare_second_bundle()
    _ = on_day(8, "run p")
    write_review("2.csv", "GA-1,B,2021-03-18,approved,,\n")
    expect on_day(30, "history p ga-2") == refusal("ga-2 has never been sent")
    expect on_day(30, "history p ga-1").stdout == """
      GA-1 on 2021-03-30
      Days held: 14 by the customer, 3 by the supplier.

      REVISIONS
      Rev  Customer  Supplier  Transmittal  Sent        Returned
      A           4         3  T-0001       2021-03-01  2021-03-05 rejected
      B          10         0  T-0002       2021-03-08  2021-03-18 approved

      COMMENTS
      Rev  No.  State   Comment
      A    1    closed  Too thin
                        Answer with rev B: Now 12 mm

      """
  })
}
