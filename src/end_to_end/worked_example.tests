// The owner's worked example: seven commands on one project, with all that they print.
import server/scenarios { CommandResult, run_command, write_file }
import ./harness { change_file, with_empty_machine }

test "the program agrees with the owner's worked example" with scenarios {
  with_empty_machine(() => {
    send_all_three()
    answer_with_errors()
    save_the_review_on_windows()
    shorten_a_review()
    lengthen_it_and_unlist_a_document()
    receive_a_workbook()
    save_it_as_csv()
  })
}

const first_review = """
  document,revision,returned,verdict,comment_no,comment
  GA-100,A,2026-11-10,rejected,1,"Add the weight.
  Show the lugs."
  MDS-110,A,2026-11-09,rejected,1,Give the hardness

  """

const held_report = """
  Havorn on 2026-11-12
  Documents: 0 approved, 1 with the customer, 2 with the supplier.

  MANUFACTURING STEPS
  Start       Step  State    Waiting for
  2026-12-15  Weld  BLOCKED  customer: WPS-200
                             supplier: GA-100

  CHASE FIRST
  Document  Turn      Slack  Waited  Blocks  To do
  GA-100    supplier     19       2  Weld    answer 1 comment
  WPS-200   customer     29      10  Weld    review rev A from T-0001, due in 4 days
  MDS-110   supplier      -       3  -       replace rev A, and answer 1 comment

  OPEN COMMENTS
  Document  Rev  No.  State       Comment
  GA-100    A    1    UNANSWERED  Add the weight. Show the lugs.
  MDS-110   A    1    UNANSWERED  Give the hardness

  DAYS HELD
  Document  Customer  Supplier  Rev  Now       Title
  GA-100           8         2  B    supplier  Arrangement
  MDS-110          7         3  A    supplier  Materials
  WPS-200         10         0  A    customer  Welding

  """

const nothing_ready = "Nothing is ready for a new bundle. The latest is issued/T-0001.\n\n"

fn send_all_three() {
  write_file("job/project.csv", "project,supplier,customer\nHavorn,Ventil AS,Operator ASA\n")
  write_file(
    "job/documents.csv",
    """
      document,title,revision,file,review_days
      GA-100,Arrangement,A,ga.txt,14
      MDS-110,Materials,A,mds.txt,14
      WPS-200,Welding,A,wps.txt,14

      """,
  )
  write_file(
    "job/steps.csv",
    """
      step,start,document
      Weld,2026-12-15,GA-100
      Weld,2026-12-15,WPS-200

      """,
  )
  write_file("job/ga.txt", "GA A\n")
  write_file("job/mds.txt", "MDS A\n")
  write_file("job/wps.txt", "WPS A\n")
  expect run_command("run job --today 2026-11-02") == CommandResult {
    stdout: """
      Issued T-0001. Send the folder issued/T-0001 to the customer.

      Havorn on 2026-11-02
      Documents: 0 approved, 3 with the customer, 0 with the supplier.

      MANUFACTURING STEPS
      Start       Step  State    Waiting for
      2026-12-15  Weld  BLOCKED  customer: GA-100, WPS-200

      CHASE FIRST
      Document  Turn      Slack  Waited  Blocks  To do
      GA-100    customer     29       0  Weld    review rev A from T-0001, due in 14 days
      WPS-200   customer     29       0  Weld    review rev A from T-0001, due in 14 days
      MDS-110   customer      -       0  -       review rev A from T-0001, due in 14 days

      DAYS HELD
      Document  Customer  Supplier  Rev  Now       Title
      GA-100           0         0  A    customer  Arrangement
      MDS-110          0         0  A    customer  Materials
      WPS-200          0         0  A    customer  Welding

      """,
  }
}

// A lookup's errors answer nothing, so revision B is held.
fn answer_with_errors() {
  change_file("job/documents.csv", "Arrangement,A", "Arrangement,B")
  write_file("job/ga.txt", "GA B\n")
  write_file("job/reviews/first.csv", first_review)
  write_file(
    "job/answers.csv",
    """
      document,revision,comment_no,answer
      GA-100,A,1,#N/A
      MDS-110,A,1,#I/T

      """,
  )
  expect run_command("run job --today 2026-11-12")
    == CommandResult { stdout: nothing_ready + held_report }
}

fn save_the_review_on_windows() {
  write_file("job/reviews/first.csv", first_review.replace("\n", "\r\n"))
  expect run_command("run job --today 2026-11-12")
    == CommandResult { stdout: nothing_ready + held_report }
}

// A shorter period on the list doesn't move WPS-200's due date.
fn shorten_a_review() {
  change_file("job/documents.csv", "wps.txt,14", "wps.txt,5")
  expect run_command("report job --today 2026-11-12") == CommandResult { stdout: held_report }
}

// A longer one does. MDS-110 leaves the list, and its comment stays.
fn lengthen_it_and_unlist_a_document() {
  change_file("job/documents.csv", "wps.txt,5", "wps.txt,30")
  change_file("job/documents.csv", "MDS-110,Materials,A,mds.txt,14\n", "")
  expect run_command("report job --today 2026-11-12") == CommandResult {
    stdout: """
      Havorn on 2026-11-12
      Documents: 0 approved, 1 with the customer, 1 with the supplier.

      MANUFACTURING STEPS
      Start       Step  State    Waiting for
      2026-12-15  Weld  BLOCKED  customer: WPS-200
                                 supplier: GA-100

      CHASE FIRST
      Document  Turn      Slack  Waited  Blocks  To do
      WPS-200   customer     13      10  Weld    review rev A from T-0001, due in 20 days
      GA-100    supplier     19       2  Weld    answer 1 comment

      OPEN COMMENTS
      Document  Rev  No.  State       Comment
      GA-100    A    1    UNANSWERED  Add the weight. Show the lugs.
      MDS-110   A    1    UNANSWERED  Give the hardness

      DAYS HELD
      Document  Customer  Supplier  Rev  Now       Title
      GA-100           8         2  B    supplier  Arrangement
      WPS-200         10         0  A    customer  Welding
      MDS-110          7         3                 (no longer on the document list)

      """,
  }
}

// A workbook stops the run.
fn receive_a_workbook() {
  change_file("job/answers.csv", "#N/A", "#B2 is corrected")
  change_file("job/answers.csv", "#I/T", "N/A")
  write_file("job/reviews/late.XLSX", "PK\n")
  expect run_command("run job --today 2026-11-13") == CommandResult {
    exit_code: 1,
    stderr: "submittals: reviews/late.XLSX: it's a workbook, "
      + "so save it as CSV UTF-8, named reviews/late.csv\n",
  }
}

// Once it's saved as CSV, revision B goes out.
fn save_it_as_csv() {
  write_file(
    "job/reviews/late.csv",
    """
      document,revision,returned,verdict,comment_no,comment
      WPS-200,A,2026-11-13,approved,,

      """,
  )
  write_file("job/reviews/markup.pdf", "%PDF\n")
  expect run_command("run job --today 2026-11-13") == CommandResult {
    stdout: """
      Issued T-0002. Send the folder issued/T-0002 to the customer.

      Havorn on 2026-11-13
      Documents: 1 approved, 1 with the customer, 0 with the supplier.

      MANUFACTURING STEPS
      Start       Step  State    Waiting for
      2026-12-15  Weld  BLOCKED  customer: GA-100

      CHASE FIRST
      Document  Turn      Slack  Waited  Blocks  To do
      GA-100    customer     18       0  Weld    review rev B from T-0002, due in 14 days

      OPEN COMMENTS
      Document  Rev  No.  State     Comment
      GA-100    A    1    answered  Add the weight. Show the lugs.

      DAYS HELD
      Document  Customer  Supplier  Rev  Now       Title
      GA-100           8         3  B    customer  Arrangement
      WPS-200         11         0  A    approved  Welding
      MDS-110          7         4                 (no longer on the document list)

      """,
    stderr: """
      submittals: warning: reviews/late.XLSX wasn't read, since it isn't a .csv file
      submittals: warning: reviews/markup.pdf wasn't read, since it isn't a .csv file

      """,
  }
}
