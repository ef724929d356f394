// The owner's example of dispatch dates: eight commands on one project, with all that they print.
import server/scenarios { CommandResult, run_command, write_file }
import ./harness { change_file, with_empty_machine }

test "the program agrees with the owner's example of dispatch dates" with scenarios {
  with_empty_machine(() => {
    issue_on_friday()
    send_on_tuesday()
    review_and_resubmit()
    date_both_bundles()
    correct_one_and_remove_one()
    date_an_unissued_bundle()
    date_before_the_run()
    give_two_dates()
  })
}

fn issue_on_friday() {
  write_file(
    "late/project.csv",
    """
      project,supplier,customer
      Valves,Fjord Ventil AS,Nordhav Energi ASA

      """,
  )
  write_file(
    "late/documents.csv",
    """
      document,title,revision,file,review_days
      GA-100,General arrangement,A,ga.txt,
      MDS-110,Material data sheet,A,mds.txt,
      WPS-200,Welding procedure,A,wps.txt,10

      """,
  )
  write_file(
    "late/steps.csv",
    """
      step,start,document
      Forge,2026-12-07,MDS-110
      Weld,2026-12-21,GA-100
      Weld,2026-12-21,WPS-200

      """,
  )
  write_file("late/ga.txt", "GA rev A\n")
  write_file("late/mds.txt", "MDS rev A\n")
  write_file("late/wps.txt", "WPS rev A\n")
  write_file("late/dispatches.csv", "transmittal,sent\n")
  expect run_command("run late --today 2026-11-06") == CommandResult {
    stdout: """
      Issued T-0001. Send the folder issued/T-0001 to the customer.

      Valves on 2026-11-06
      Documents: 0 approved, 3 with the customer, 0 with the supplier.

      MANUFACTURING STEPS
      Start       Step   State    Waiting for
      2026-12-07  Forge  BLOCKED  customer: MDS-110
      2026-12-21  Weld   BLOCKED  customer: GA-100, WPS-200

      CHASE FIRST
      Document  Turn      Slack  Waited  Blocks  To do
      MDS-110   customer     17       0  Forge   review rev A from T-0001, due in 14 days
      GA-100    customer     31       0  Weld    review rev A from T-0001, due in 14 days
      WPS-200   customer     35       0  Weld    review rev A from T-0001, due in 10 days

      DAYS HELD
      Document  Customer  Supplier  Rev  Now       Title
      GA-100           0         0  A    customer  General arrangement
      MDS-110          0         0  A    customer  Material data sheet
      WPS-200          0         0  A    customer  Welding procedure

      """,
  }
}

fn send_on_tuesday() {
  write_file("late/dispatches.csv", "transmittal,sent\nT-0001,2026-11-10\n")
  expect run_command("report late --today 2026-11-23") == CommandResult {
    stdout: """
      Valves on 2026-11-23
      Documents: 0 approved, 3 with the customer, 0 with the supplier.

      MANUFACTURING STEPS
      Start       Step   State    Waiting for
      2026-12-07  Forge  BLOCKED  customer: MDS-110
      2026-12-21  Weld   BLOCKED  customer: GA-100, WPS-200

      CHASE FIRST
      Document  Turn      Slack  Waited  Blocks  To do
      MDS-110   customer     13      13  Forge   review rev A from T-0001, due in 1 day
      WPS-200   customer     18      13  Weld    review rev A from T-0001, 3 days overdue
      GA-100    customer     27      13  Weld    review rev A from T-0001, due in 1 day

      DAYS HELD
      Document  Customer  Supplier  Rev  Now       Title
      GA-100          13         0  A    customer  General arrangement
      MDS-110         13         0  A    customer  Material data sheet
      WPS-200         13         0  A    customer  Welding procedure

      """,
  }
}

fn review_and_resubmit() {
  change_file("late/documents.csv", "arrangement,A", "arrangement,B")
  write_file("late/ga.txt", "GA rev B\n")
  write_file(
    "late/reviews/1.csv",
    """
      document,revision,returned,verdict,comment_no,comment
      GA-100,A,2026-11-24,rejected,1,Show the bore
      MDS-110,A,2026-11-25,approved,,

      """,
  )
  write_file("late/answers.csv", "document,revision,comment_no,answer\nGA-100,A,1,Shown\n")
  expect run_command("run late --today 2026-11-27") == CommandResult {
    stdout: """
      Issued T-0002. Send the folder issued/T-0002 to the customer.

      Valves on 2026-11-27
      Documents: 1 approved, 2 with the customer, 0 with the supplier.

      MANUFACTURING STEPS
      Start       Step   State     Waiting for
      2026-12-07  Forge  released
      2026-12-21  Weld   BLOCKED   customer: GA-100, WPS-200

      CHASE FIRST
      Document  Turn      Slack  Waited  Blocks  To do
      GA-100    customer     10       0  Weld    review rev B from T-0002, due in 14 days
      WPS-200   customer     14      17  Weld    review rev A from T-0001, 7 days overdue

      OPEN COMMENTS
      Document  Rev  No.  State     Comment
      GA-100    A    1    answered  Show the bore

      DAYS HELD
      Document  Customer  Supplier  Rev  Now       Title
      GA-100          14         3  B    customer  General arrangement
      MDS-110         15         0  A    approved  Material data sheet
      WPS-200         17         0  A    customer  Welding procedure

      """,
  }
}

fn date_both_bundles() {
  write_file(
    "late/dispatches.csv",
    """
      transmittal;sent
      2;01.12.2026
      t-0001;10.11.2026
      T-0002;2026-12-01

      """,
  )
  expect run_command("history late GA-100 --today 2026-12-04") == CommandResult {
    stdout: """
      GA-100 on 2026-12-04
      Days held: 17 by the customer, 7 by the supplier.

      REVISIONS
      Rev  Customer  Supplier  Transmittal  Sent        Returned
      A          14         7  T-0001       2026-11-10  2026-11-24 rejected
      B           3         0  T-0002       2026-12-01  -

      COMMENTS
      Rev  No.  State  Comment
      A    1    open   Show the bore
                       Answer with rev B: Shown

      """,
  }
}

fn correct_one_and_remove_one() {
  write_file("late/dispatches.csv", "transmittal,sent\nT-0002,2026-12-04\n")
  expect run_command("report late --today 2026-12-04") == CommandResult {
    stdout: """
      Valves on 2026-12-04
      Documents: 1 approved, 2 with the customer, 0 with the supplier.

      MANUFACTURING STEPS
      Start       Step   State     Waiting for
      2026-12-07  Forge  released
      2026-12-21  Weld   BLOCKED   customer: GA-100, WPS-200

      CHASE FIRST
      Document  Turn      Slack  Waited  Blocks  To do
      GA-100    customer      3       0  Weld    review rev B from T-0002, due in 14 days
      WPS-200   customer      7      28  Weld    review rev A from T-0001, 18 days overdue

      OPEN COMMENTS
      Document  Rev  No.  State     Comment
      GA-100    A    1    answered  Show the bore

      DAYS HELD
      Document  Customer  Supplier  Rev  Now       Title
      GA-100          18        10  B    customer  General arrangement
      MDS-110         19         0  A    approved  Material data sheet
      WPS-200         28         0  A    customer  Welding procedure

      """,
  }
}

fn date_an_unissued_bundle() {
  change_file("late/dispatches.csv", "T-0002", "T-0003")
  expect run_command("run late --today 2026-12-04") == CommandResult {
    exit_code: 1,
    stderr: "submittals: dispatches.csv, row 2: transmittal T-0003 hasn't been issued\n",
  }
}

fn date_before_the_run() {
  change_file("late/dispatches.csv", "T-0003,2026-12-04", "T-0002,2026-11-26")
  expect run_command("report late --today 2026-12-04") == CommandResult {
    exit_code: 1,
    stderr: "submittals: dispatches.csv, row 2: T-0002 can't have gone out on 2026-11-26, "
      + "since it wasn't issued until 2026-11-27\n",
  }
}

fn give_two_dates() {
  change_file("late/dispatches.csv", "2026-11-26\n", "2026-11-30\n2,2026-12-01\n")
  expect run_command("report late --today 2026-12-04") == CommandResult {
    exit_code: 1,
    stderr: "submittals: dispatches.csv, row 3: an earlier row gives T-0002 the date 2026-11-30\n",
  }
}
