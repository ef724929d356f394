// The owner's example of go-aheads: eight commands on one project, with all that they print.
import server/scenarios { CommandResult, run_command, write_file }
import ./harness { change_file, with_empty_machine }

test "the program agrees with the owner's example of go-aheads" with scenarios {
  with_empty_machine(() => {
    send_all_three()
    return_two_conditionally()
    answer_and_resubmit()
    withdraw_and_comment_late()
    resubmit_both()
    reject_one_and_approve_one()
    correct_the_rejection()
    mistype_go_ahead()
  })
}

fn send_all_three() {
  write_file("job/project.csv", "project,supplier,customer\nHavorn,Ventil AS,Operator ASA\n")
  write_file(
    "job/documents.csv",
    """
      document,title,revision,file,resubmit_days
      GA-100,Arrangement,A,ga.txt,
      MDS-110,Materials,A,mds.txt,5
      WPS-200,Welding,A,wps.txt,

      """,
  )
  write_file(
    "job/steps.csv",
    """
      step,start,document,go_ahead
      Forge,2026-11-23,MDS-110,yes
      Machine,2026-12-07,GA-100,yes
      Machine,,MDS-110,no
      Weld,2026-11-30,GA-100,Yes
      Weld,,WPS-200,
      Test,2026-12-21,GA-100,yes
      Test,,GA-100,

      """,
  )
  write_file("job/ga.txt", "GA A\n")
  write_file("job/mds.txt", "MDS A\n")
  write_file("job/wps.txt", "WPS A\n")
  expect run_command("run job --today 2026-11-02") == CommandResult {
    stdout: """
      Issued T-0001. Send the folder issued/T-0001 to the customer.

      Havorn on 2026-11-02
      Documents: 0 approved, 3 with the customer, 0 with the supplier.

      MANUFACTURING STEPS
      Start       Step     State    Waiting for
      2026-11-23  Forge    BLOCKED  customer: MDS-110
      2026-11-30  Weld     BLOCKED  customer: GA-100, WPS-200
      2026-12-07  Machine  BLOCKED  customer: GA-100, MDS-110
      2026-12-21  Test     BLOCKED  customer: GA-100

      CHASE FIRST
      Document  Turn      Slack  Waited  Blocks    To do
      MDS-110   customer      7       0  Forge +1  review rev A from T-0001, due in 14 days
      GA-100    customer     14       0  Weld +2   review rev A from T-0001, due in 14 days
      WPS-200   customer     14       0  Weld      review rev A from T-0001, due in 14 days

      DAYS HELD
      Document  Customer  Supplier  Rev  Now       Title
      GA-100           0         0  A    customer  Arrangement
      MDS-110          0         0  A    customer  Materials
      WPS-200          0         0  A    customer  Welding

      """,
  }
}

fn return_two_conditionally() {
  write_file(
    "job/reviews/1.csv",
    """
      document,revision,returned,verdict,comment_no,comment
      GA-100,A,2026-11-10,conditional,1,Add the weight
      MDS-110,A,2026-11-09,Conditional,,
      WPS-200,A,2026-11-11,approved,,

      """,
  )
  expect run_command("run job --today 2026-11-12") == CommandResult {
    stdout: """
      Nothing is ready for a new bundle. The latest is issued/T-0001.

      Havorn on 2026-11-12
      Documents: 1 approved, 0 with the customer, 2 with the supplier.

      MANUFACTURING STEPS
      Start       Step     State        Waiting for
      2026-11-23  Forge    conditional
      2026-11-30  Weld     BLOCKED      supplier: GA-100
      2026-12-07  Machine  BLOCKED      supplier: GA-100, MDS-110
      2026-12-21  Test     BLOCKED      supplier: GA-100

      GO-AHEADS
      Document  Rev  Transmittal  State      Steps
      GA-100    A    T-0001       SUSPENDED  Weld, Machine
      MDS-110   A    T-0001       in force   Forge

      CHASE FIRST
      Document  Turn      Slack  Waited  Blocks   To do
      GA-100    supplier      4       2  Weld +2  replace rev A, and answer 1 comment (resubmission due in 12 days)
      MDS-110   supplier     11       3  Machine  replace rev A (resubmission due in 2 days)

      OPEN COMMENTS
      Document  Rev  No.  State       Comment
      GA-100    A    1    UNANSWERED  Add the weight

      DAYS HELD
      Document  Customer  Supplier  Rev  Now       Title
      GA-100           8         2  A    supplier  Arrangement
      MDS-110          7         3  A    supplier  Materials
      WPS-200          9         0  A    approved  Welding

      """,
  }
}

fn answer_and_resubmit() {
  change_file("job/documents.csv", "Arrangement,A", "Arrangement,B")
  write_file("job/ga.txt", "GA B\n")
  write_file("job/answers.csv", "document,revision,comment_no,answer\nGA-100,A,1,1840 kg\n")
  expect run_command("run job --today 2026-11-16") == CommandResult {
    stdout: """
      Issued T-0002. Send the folder issued/T-0002 to the customer.

      Havorn on 2026-11-16
      Documents: 1 approved, 1 with the customer, 1 with the supplier.

      MANUFACTURING STEPS
      Start       Step     State        Waiting for
      2026-11-23  Forge    conditional
      2026-11-30  Weld     conditional
      2026-12-07  Machine  BLOCKED      supplier: MDS-110
      2026-12-21  Test     BLOCKED      customer: GA-100

      GO-AHEADS
      Document  Rev  Transmittal  State     Steps
      GA-100    A    T-0001       in force  Weld, Machine
      MDS-110   A    T-0001       in force  Forge

      CHASE FIRST
      Document  Turn      Slack  Waited  Blocks   To do
      MDS-110   supplier      7       7  Machine  replace rev A (resubmission 2 days overdue)
      GA-100    customer     21       0  Test     review rev B from T-0002, due in 14 days

      OPEN COMMENTS
      Document  Rev  No.  State     Comment
      GA-100    A    1    answered  Add the weight

      DAYS HELD
      Document  Customer  Supplier  Rev  Now       Title
      GA-100           8         6  B    customer  Arrangement
      MDS-110          7         7  A    supplier  Materials
      WPS-200          9         0  A    approved  Welding

      """,
  }
}

fn withdraw_and_comment_late() {
  change_file("job/documents.csv", "Arrangement,B", "Arrangement,C")
  write_file("job/ga.txt", "GA C\n")
  write_file(
    "job/reviews/2.csv",
    """
      document,revision,returned,verdict,comment_no,comment
      GA-100,B,2026-11-18,withdrawn,,
      MDS-110,A,,,1,Give the hardness

      """,
  )
  expect run_command("report job --today 2026-11-24") == CommandResult {
    stdout: """
      Havorn on 2026-11-24
      Documents: 1 approved, 0 with the customer, 2 with the supplier.

      MANUFACTURING STEPS
      Start       Step     State        Waiting for
      2026-11-23  Forge    BLOCKED      supplier: MDS-110
      2026-11-30  Weld     conditional
      2026-12-07  Machine  BLOCKED      supplier: MDS-110
      2026-12-21  Test     BLOCKED      supplier: GA-100

      GO-AHEADS
      Document  Rev  Transmittal  State      Steps
      GA-100    A    T-0001       in force   Weld, Machine
      MDS-110   A    T-0001       SUSPENDED  Forge

      CHASE FIRST
      Document  Turn      Slack  Waited  Blocks    To do
      MDS-110   supplier    -15      15  Forge +1  replace rev A, and answer 1 comment (resubmission 10 days overdue)
      GA-100    supplier     13       6  Test      send rev C, which the next run bundles (resubmission due today)

      OPEN COMMENTS
      Document  Rev  No.  State       Comment
      GA-100    A    1    answered    Add the weight
      MDS-110   A    1    UNANSWERED  Give the hardness

      DAYS HELD
      Document  Customer  Supplier  Rev  Now       Title
      GA-100          10        12  C    supplier  Arrangement
      MDS-110          7        15  A    supplier  Materials
      WPS-200          9         0  A    approved  Welding

      """,
  }
}

fn resubmit_both() {
  change_file("job/documents.csv", "Materials,A", "Materials,B")
  write_file("job/mds.txt", "MDS B\n")
  change_file("job/answers.csv", "1840 kg\n", "1840 kg\nMDS-110,A,1,22 HRC at most\n")
  expect run_command("run job --today 2026-11-25") == CommandResult {
    stdout: """
      Issued T-0003. Send the folder issued/T-0003 to the customer.

      Havorn on 2026-11-25
      Documents: 1 approved, 2 with the customer, 0 with the supplier.

      MANUFACTURING STEPS
      Start       Step     State        Waiting for
      2026-11-23  Forge    conditional
      2026-11-30  Weld     conditional
      2026-12-07  Machine  BLOCKED      customer: MDS-110
      2026-12-21  Test     BLOCKED      customer: GA-100

      GO-AHEADS
      Document  Rev  Transmittal  State     Steps
      GA-100    A    T-0001       in force  Weld, Machine
      MDS-110   A    T-0001       in force  Forge

      CHASE FIRST
      Document  Turn      Slack  Waited  Blocks   To do
      MDS-110   customer     -2       0  Machine  review rev B from T-0003, due in 14 days
      GA-100    customer     12       0  Test     review rev C from T-0003, due in 14 days

      OPEN COMMENTS
      Document  Rev  No.  State     Comment
      GA-100    A    1    answered  Add the weight
      MDS-110   A    1    answered  Give the hardness

      DAYS HELD
      Document  Customer  Supplier  Rev  Now       Title
      GA-100          10        13  C    customer  Arrangement
      MDS-110          7        16  B    customer  Materials
      WPS-200          9         0  A    approved  Welding

      """,
  }
}

fn reject_one_and_approve_one() {
  write_file(
    "job/reviews/3.csv",
    """
      document,revision,returned,verdict,comment_no,comment
      GA-100,C,2026-12-01,rejected,,
      MDS-110,B,2026-11-30,approved,,

      """,
  )
  expect run_command("run job --today 2026-12-02") == CommandResult {
    stdout: """
      Nothing is ready for a new bundle. The latest is issued/T-0003.

      Havorn on 2026-12-02
      Documents: 2 approved, 0 with the customer, 1 with the supplier.

      MANUFACTURING STEPS
      Start       Step     State     Waiting for
      2026-11-23  Forge    released
      2026-11-30  Weld     BLOCKED   supplier: GA-100
      2026-12-07  Machine  BLOCKED   supplier: GA-100
      2026-12-21  Test     BLOCKED   supplier: GA-100

      GO-AHEADS
      Document  Rev  Transmittal  State    Steps
      GA-100    A    T-0001       REVOKED  Weld, Machine

      CHASE FIRST
      Document  Turn      Slack  Waited  Blocks   To do
      GA-100    supplier    -16       1  Weld +2  replace rev C

      OPEN COMMENTS
      Document  Rev  No.  State     Comment
      GA-100    A    1    answered  Add the weight

      DAYS HELD
      Document  Customer  Supplier  Rev  Now       Title
      GA-100          16        14  C    supplier  Arrangement
      MDS-110         12        16  B    approved  Materials
      WPS-200          9         0  A    approved  Welding

      """,
  }
}

fn correct_the_rejection() {
  change_file("job/reviews/3.csv", "rejected", "conditional")
  expect run_command("run job --today 2026-12-02 --reread GA-100") == CommandResult {
    stdout: """
      Nothing is ready for a new bundle. The latest is issued/T-0003.

      Havorn on 2026-12-02
      Documents: 2 approved, 0 with the customer, 1 with the supplier.

      MANUFACTURING STEPS
      Start       Step     State        Waiting for
      2026-11-23  Forge    released
      2026-11-30  Weld     conditional
      2026-12-07  Machine  conditional
      2026-12-21  Test     BLOCKED      supplier: GA-100

      GO-AHEADS
      Document  Rev  Transmittal  State     Steps
      GA-100    C    T-0003       in force  Weld, Machine

      CHASE FIRST
      Document  Turn      Slack  Waited  Blocks  To do
      GA-100    supplier      5       1  Test    replace rev C (resubmission due in 13 days)

      OPEN COMMENTS
      Document  Rev  No.  State     Comment
      GA-100    A    1    answered  Add the weight

      DAYS HELD
      Document  Customer  Supplier  Rev  Now       Title
      GA-100          16        14  C    supplier  Arrangement
      MDS-110         12        16  B    approved  Materials
      WPS-200          9         0  A    approved  Welding

      """,
  }
}

fn mistype_go_ahead() {
  change_file("job/steps.csv", "MDS-110,no", "MDS-110,maybe")
  expect run_command("run job --today 2026-12-03") == CommandResult {
    exit_code: 1,
    stderr: "submittals: steps.csv, row 4: go_ahead has to be yes, no or blank\n",
  }
}
