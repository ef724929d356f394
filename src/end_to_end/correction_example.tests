// The owner's example of corrections, withdrawals, old numbers and spreadsheets' errors: eight
// commands on one project, with all that they print.
import server/scenarios { CommandResult, run_command, write_file }
import ./harness { change_file, with_empty_machine }

test "the program agrees with the owner's example of corrections" with scenarios {
  with_empty_machine(() => {
    hold_a_revision_that_is_an_error()
    send_after_a_withdrawal()
    show_the_withdrawn_revision()
    take_back_a_go_ahead()
    try_to_change_it_back()
    list_a_file_under_its_old_number()
    list_a_title_that_is_an_error()
    mend_the_list()
  })
}

fn hold_a_revision_that_is_an_error() {
  write_file(
    "five/project.csv",
    """
      project,supplier,customer
      Valves,Fjord Ventil AS,Nordhav Energi ASA

      """,
  )
  write_file(
    "five/documents.csv",
    """
      document,title,revision,file
      GA-100,General arrangement,A,ga.txt
      WPS-200,Welding procedure,A,wps.txt
      MDS-110,Material data sheet,A,mds.txt
      FAT-300,#B2 test procedure,#N/A,fat.txt

      """,
  )
  write_file(
    "five/steps.csv",
    """
      step,start,document,go_ahead
      Forge,2026-12-07,GA-100,yes
      Weld,2026-12-21,WPS-200,
      Test,2027-01-18,FAT-300,

      """,
  )
  write_file("five/ga.txt", "GA rev A\n")
  write_file("five/wps.txt", "WPS rev A\n")
  write_file("five/mds.txt", "MDS rev A\n")
  write_file("five/fat.txt", "FAT draft\n")
  expect run_command("run five --today 2026-11-06") == CommandResult {
    stdout: """
      Issued T-0001. Send the folder issued/T-0001 to the customer.

      Valves on 2026-11-06
      Documents: 0 approved, 3 with the customer, 1 with the supplier.

      MANUFACTURING STEPS
      Start       Step   State    Waiting for
      2026-12-07  Forge  BLOCKED  customer: GA-100
      2026-12-21  Weld   BLOCKED  customer: WPS-200
      2027-01-18  Test   BLOCKED  supplier: FAT-300

      CHASE FIRST
      Document  Turn      Slack  Waited  Blocks  To do
      GA-100    customer     17       0  Forge   review rev A from T-0001, due in 14 days
      WPS-200   customer     31       0  Weld    review rev A from T-0001, due in 14 days
      FAT-300   supplier     59       -  Test    write it, and list its revision
      MDS-110   customer      -       0  -       review rev A from T-0001, due in 14 days

      DAYS HELD
      Document  Customer  Supplier  Rev  Now       Title
      GA-100           0         0  A    customer  General arrangement
      WPS-200          0         0  A    customer  Welding procedure
      MDS-110          0         0  A    customer  Material data sheet
      FAT-300          0         0       supplier  #B2 test procedure

      """,
  }
}

fn send_after_a_withdrawal() {
  write_file("five/dispatches.csv", "transmittal,sent\nT-0001,2026-11-10\n")
  write_file(
    "five/reviews/1.csv",
    """
      document,revision,returned,verdict,comment_no,comment
      WPS-200,A,2026-11-09,withdrawn,,
      GA-100,A,2026-11-12,conditional,,
      MDS-110,A,2026-11-12,rejected,,

      """,
  )
  write_file(
    "five/documents.csv",
    """
      document,title,revision,file
      GA-100,General arrangement,B,ga.txt
      WPS-200,Welding procedure,B,wps.txt
      MDS-110,Material data sheet,,
      MDS-111,Material data sheet,B,mds.txt
      FAT-300,#B2 test procedure,#N/A,fat.txt

      """,
  )
  write_file("five/ga.txt", "GA rev B\n")
  write_file("five/wps.txt", "WPS rev B\n")
  write_file("five/mds.txt", "MDS rev B\n")
  expect run_command("run five --today 2026-11-13") == CommandResult {
    stdout: """
      Issued T-0002. Send the folder issued/T-0002 to the customer.

      Valves on 2026-11-13
      Documents: 0 approved, 3 with the customer, 2 with the supplier.

      MANUFACTURING STEPS
      Start       Step   State        Waiting for
      2026-12-07  Forge  conditional
      2026-12-21  Weld   BLOCKED      customer: WPS-200
      2027-01-18  Test   BLOCKED      supplier: FAT-300

      GO-AHEADS
      Document  Rev  Transmittal  State     Steps
      GA-100    A    T-0001       in force  Forge

      CHASE FIRST
      Document  Turn      Slack  Waited  Blocks  To do
      WPS-200   customer     24       0  Weld    review rev B from T-0002, due in 14 days
      FAT-300   supplier     52       -  Test    write it, and list its revision
      MDS-110   supplier      -       1  -       write it, and list its revision
      GA-100    customer      -       0  -       review rev B from T-0002, due in 14 days
      MDS-111   customer      -       0  -       review rev B from T-0002, due in 14 days

      DAYS HELD
      Document  Customer  Supplier  Rev  Now       Title
      GA-100           2         1  B    customer  General arrangement
      WPS-200          0         4  B    customer  Welding procedure
      MDS-110          2         1       supplier  Material data sheet
      MDS-111          0         0  B    customer  Material data sheet
      FAT-300          0         0       supplier  #B2 test procedure

      """,
  }
}

fn show_the_withdrawn_revision() {
  expect run_command("history five WPS-200 --today 2026-11-16") == CommandResult {
    stdout: """
      WPS-200 on 2026-11-16
      Days held: 3 by the customer, 4 by the supplier.

      REVISIONS
      Rev  Customer  Supplier  Transmittal  Sent        Returned
      A           0         4  T-0001       2026-11-09  2026-11-09 withdrawn
      B           3         0  T-0002       2026-11-13  -

      """,
  }
}

fn take_back_a_go_ahead() {
  change_file("five/reviews/1.csv", "conditional", "rejected")
  change_file("five/documents.csv", "MDS-110,Material data sheet,,\n", "")
  expect run_command("run five --today 2026-11-16 --reread GA-100") == CommandResult {
    stdout: """
      Nothing is ready for a new bundle. The latest is issued/T-0002.

      Valves on 2026-11-16
      Documents: 0 approved, 3 with the customer, 1 with the supplier.

      MANUFACTURING STEPS
      Start       Step   State    Waiting for
      2026-12-07  Forge  BLOCKED  customer: GA-100
      2026-12-21  Weld   BLOCKED  customer: WPS-200
      2027-01-18  Test   BLOCKED  supplier: FAT-300

      CHASE FIRST
      Document  Turn      Slack  Waited  Blocks  To do
      GA-100    customer     10       3  Forge   review rev B from T-0002, due in 11 days
      WPS-200   customer     24       3  Weld    review rev B from T-0002, due in 11 days
      FAT-300   supplier     49       -  Test    write it, and list its revision
      MDS-111   customer      -       3  -       review rev B from T-0002, due in 11 days

      DAYS HELD
      Document  Customer  Supplier  Rev  Now       Title
      GA-100           5         1  B    customer  General arrangement
      WPS-200          3         4  B    customer  Welding procedure
      MDS-111          3         0  B    customer  Material data sheet
      FAT-300          0         0       supplier  #B2 test procedure
      MDS-110          2         4                 (no longer on the document list)

      """,
  }
}

fn try_to_change_it_back() {
  change_file(
    "five/reviews/1.csv",
    "GA-100,A,2026-11-12,rejected",
    "GA-100,A,2026-11-12,conditional",
  )
  expect run_command("run five --today 2026-11-16 --reread GA-100") == CommandResult {
    exit_code: 1,
    stderr: "submittals: reviews/1.csv, row 3: GA-100 revision A is already recorded as rejected on 2026-11-12\n",
  }
}

fn list_a_file_under_its_old_number() {
  change_file("five/reviews/1.csv", "conditional", "rejected")
  write_file(
    "five/reviews/2.csv",
    """
      document,revision,returned,verdict,comment_no,comment
      MDS-111,B,2026-11-17,rejected,1,Wrong grade

      """,
  )
  change_file("five/documents.csv", "MDS-111", "MDS-110")
  expect run_command("run five --today 2026-11-18") == CommandResult {
    exit_code: 1,
    stderr: "submittals: documents.csv: the file of MDS-110 was sent as MDS-111, so list it as MDS-111\n",
  }
}

fn list_a_title_that_is_an_error() {
  change_file("five/documents.csv", "MDS-110", "MDS-111")
  change_file("five/documents.csv", "#B2 test procedure,#N/A", "#REF!,A")
  expect run_command("run five --today 2026-11-18") == CommandResult {
    exit_code: 1,
    stderr: "submittals: documents.csv, row 5: title is blank, since #REF! is a spreadsheet's error\n"
      + "submittals: steps.csv, row 4: FAT-300 isn't on the document list\n",
  }
}

fn mend_the_list() {
  change_file("five/documents.csv", "#REF!", "#B2 test procedure")
  expect run_command("run five --today 2026-11-18") == CommandResult {
    stdout: """
      Issued T-0003. Send the folder issued/T-0003 to the customer.

      Valves on 2026-11-18
      Documents: 0 approved, 3 with the customer, 1 with the supplier.

      MANUFACTURING STEPS
      Start       Step   State    Waiting for
      2026-12-07  Forge  BLOCKED  customer: GA-100
      2026-12-21  Weld   BLOCKED  customer: WPS-200
      2027-01-18  Test   BLOCKED  customer: FAT-300

      CHASE FIRST
      Document  Turn      Slack  Waited  Blocks  To do
      GA-100    customer     10       5  Forge   review rev B from T-0002, due in 9 days
      WPS-200   customer     24       5  Weld    review rev B from T-0002, due in 9 days
      FAT-300   customer     47       0  Test    review rev A from T-0003, due in 14 days
      MDS-111   supplier      -       1  -       replace rev B, and answer 1 comment

      OPEN COMMENTS
      Document  Rev  No.  State       Comment
      MDS-111   B    1    UNANSWERED  Wrong grade

      DAYS HELD
      Document  Customer  Supplier  Rev  Now       Title
      GA-100           7         1  B    customer  General arrangement
      WPS-200          5         4  B    customer  Welding procedure
      MDS-111          4         1  B    supplier  Material data sheet
      FAT-300          0         0  A    customer  #B2 test procedure
      MDS-110          2         6                 (no longer on the document list)

      """,
  }
}
