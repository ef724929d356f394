// The owner's example of what holds a revision back: eight commands on one project, with all that
// they print.
import server/scenarios { CommandResult, run_command, write_file }
import ./harness { change_file, with_empty_machine }

test "the program agrees with the owner's example of held revisions" with scenarios {
  with_empty_machine(() => {
    send_those_that_have_files()
    answer_one_of_two_comments()
    drop_the_other_comment()
    resubmit_and_touch_an_approved_file()
    print_a_cover_that_was_edited()
    list_an_earlier_revision()
    show_the_history()
    go_back_in_time()
  })
}

const edited_cover_warning =
  "submittals: warning: issued/T-0002/cover.html was changed or removed: "
    + "the command `cover` prints the original\n"

fn send_those_that_have_files() {
  write_file(
    "yard/project.csv",
    "project;supplier;customer\nValves;Fjord Ventil AS;Nordhav Energi ASA\n",
  )
  write_file(
    "yard/documents.csv",
    """
      document;title;revision;file
      GA-100;Body & stem;01;ga.txt
      MDS-110;Materials;A;mds.txt
      WPS-200;Welding;A;wps.txt
      FAT-300;Testing;A;fat.txt
      ITP-400;Inspection;A;itp.txt
      MAN-500;Manual;A;

      """,
  )
  write_file(
    "yard/steps.csv",
    """
      step;start;document
      Forge;30.11.2026;MDS-110
      Weld;14.12.2026;GA-100
      Weld;;WPS-200
      Test;11.01.2027;FAT-300
      Test;;ITP-400
      Test;;MAN-500

      """,
  )
  write_file("yard/ga.txt", "GA 01\n")
  write_file("yard/mds.txt", "MDS A\n")
  write_file("yard/wps.txt", "WPS A\n")
  write_file("yard/fat.txt", "")
  expect run_command("run yard --today 2026-11-02") == CommandResult {
    stdout: """
      Issued T-0001. Send the folder issued/T-0001 to the customer.

      Valves on 2026-11-02
      Documents: 0 approved, 3 with the customer, 3 with the supplier.

      MANUFACTURING STEPS
      Start       Step   State    Waiting for
      2026-11-30  Forge  BLOCKED  customer: MDS-110
      2026-12-14  Weld   BLOCKED  customer: GA-100, WPS-200
      2027-01-11  Test   BLOCKED  supplier: FAT-300, ITP-400, MAN-500

      CHASE FIRST
      Document  Turn      Slack  Waited  Blocks  To do
      MDS-110   customer     14       0  Forge   review rev A from T-0001, due in 14 days
      GA-100    customer     28       0  Weld    review rev 01 from T-0001, due in 14 days
      WPS-200   customer     28       0  Weld    review rev A from T-0001, due in 14 days
      FAT-300   supplier     56       -  Test    supply fat.txt, which is empty
      ITP-400   supplier     56       -  Test    supply itp.txt, which is missing
      MAN-500   supplier     56       -  Test    list the file of rev A

      DAYS HELD
      Document  Customer  Supplier  Rev  Now       Title
      GA-100           0         0  01   customer  Body & stem
      MDS-110          0         0  A    customer  Materials
      WPS-200          0         0  A    customer  Welding
      FAT-300          0         0  A    supplier  Testing
      ITP-400          0         0  A    supplier  Inspection
      MAN-500          0         0  A    supplier  Manual

      """,
  }
}

fn answer_one_of_two_comments() {
  change_file("yard/documents.csv", "stem;01", "stem;02")
  change_file("yard/documents.csv", "Welding;A", "Welding;B")
  write_file("yard/ga.txt", "GA 02\n")
  write_file(
    "yard/reviews/1.csv",
    """
      document;revision;returned;verdict;comment_no;comment
      ga-100;1;06.11.2026;rejected;01;Wall is <12 mm
      MDS-110;A;05.11.2026;approved;1;Name the mill
      GA-100;1;;;2;Give the preheat

      """,
  )
  write_file("yard/answers.csv", "document;revision;comment_no;answer\nGA-100;1;1;Now 14 mm\n")
  expect run_command("run yard --today 2026-11-10") == CommandResult {
    stdout: """
      Nothing is ready for a new bundle. The latest is issued/T-0001.

      Valves on 2026-11-10
      Documents: 1 approved, 1 with the customer, 4 with the supplier.

      MANUFACTURING STEPS
      Start       Step   State     Waiting for
      2026-11-30  Forge  released
      2026-12-14  Weld   BLOCKED   customer: WPS-200
                                   supplier: GA-100
      2027-01-11  Test   BLOCKED   supplier: FAT-300, ITP-400, MAN-500

      CHASE FIRST
      Document  Turn      Slack  Waited  Blocks  To do
      WPS-200   customer     14       8  Weld    review rev A from T-0001, due in 6 days (rev B waits)
      GA-100    supplier     20       4  Weld    answer 1 comment
      FAT-300   supplier     48       -  Test    supply fat.txt, which is empty
      ITP-400   supplier     48       -  Test    supply itp.txt, which is missing
      MAN-500   supplier     48       -  Test    list the file of rev A

      OPEN COMMENTS
      Document  Rev  No.  State       Comment
      GA-100    01   1    answered    Wall is <12 mm
      GA-100    01   2    UNANSWERED  Give the preheat
      MDS-110   A    1    UNANSWERED  Name the mill

      DAYS HELD
      Document  Customer  Supplier  Rev  Now       Title
      GA-100           4         4  02   supplier  Body & stem
      MDS-110          3         0  A    approved  Materials
      WPS-200          8         0  B    customer  Welding
      FAT-300          0         0  A    supplier  Testing
      ITP-400          0         0  A    supplier  Inspection
      MAN-500          0         0  A    supplier  Manual

      """,
  }
}

fn drop_the_other_comment() {
  change_file("yard/reviews/1.csv", "GA-100;1;;;2;Give the preheat\n", "")
  expect run_command("run yard --today 2026-11-11 --reread ga-100") == CommandResult {
    stdout: """
      No new bundle is issued, since --reread dropped comments. Put back any that still stand, and run again.

      Valves on 2026-11-11
      Documents: 1 approved, 1 with the customer, 4 with the supplier.

      MANUFACTURING STEPS
      Start       Step   State     Waiting for
      2026-11-30  Forge  released
      2026-12-14  Weld   BLOCKED   customer: WPS-200
                                   supplier: GA-100
      2027-01-11  Test   BLOCKED   supplier: FAT-300, ITP-400, MAN-500

      CHASE FIRST
      Document  Turn      Slack  Waited  Blocks  To do
      WPS-200   customer     14       9  Weld    review rev A from T-0001, due in 5 days (rev B waits)
      GA-100    supplier     19       5  Weld    send rev 02, which the next run bundles
      FAT-300   supplier     47       -  Test    supply fat.txt, which is empty
      ITP-400   supplier     47       -  Test    supply itp.txt, which is missing
      MAN-500   supplier     47       -  Test    list the file of rev A

      OPEN COMMENTS
      Document  Rev  No.  State       Comment
      GA-100    01   1    answered    Wall is <12 mm
      MDS-110   A    1    UNANSWERED  Name the mill

      DAYS HELD
      Document  Customer  Supplier  Rev  Now       Title
      GA-100           4         5  02   supplier  Body & stem
      MDS-110          3         0  A    approved  Materials
      WPS-200          9         0  B    customer  Welding
      FAT-300          0         0  A    supplier  Testing
      ITP-400          0         0  A    supplier  Inspection
      MAN-500          0         0  A    supplier  Manual

      """,
    stderr: "submittals: warning: --reread drops comment 2 on GA-100 revision 01: Give the preheat\n",
  }
}

fn resubmit_and_touch_an_approved_file() {
  write_file("yard/mds.txt", "MDS A, touched up\n")
  expect run_command("run yard --today 2026-11-12") == CommandResult {
    stdout: """
      Issued T-0002. Send the folder issued/T-0002 to the customer.

      Valves on 2026-11-12
      Documents: 0 approved, 2 with the customer, 4 with the supplier.

      MANUFACTURING STEPS
      Start       Step   State    Waiting for
      2026-11-30  Forge  BLOCKED  supplier: MDS-110
      2026-12-14  Weld   BLOCKED  customer: GA-100, WPS-200
      2027-01-11  Test   BLOCKED  supplier: FAT-300, ITP-400, MAN-500

      CHASE FIRST
      Document  Turn      Slack  Waited  Blocks  To do
      MDS-110   supplier      4       -  Forge   restore the file or list a new revision: it isn't the rev A that was approved
      WPS-200   customer     14      10  Weld    review rev A from T-0001, due in 4 days (rev B waits)
      GA-100    customer     18       0  Weld    review rev 02 from T-0002, due in 14 days
      FAT-300   supplier     46       -  Test    supply fat.txt, which is empty
      ITP-400   supplier     46       -  Test    supply itp.txt, which is missing
      MAN-500   supplier     46       -  Test    list the file of rev A

      OPEN COMMENTS
      Document  Rev  No.  State       Comment
      GA-100    01   1    answered    Wall is <12 mm
      MDS-110   A    1    UNANSWERED  Name the mill

      DAYS HELD
      Document  Customer  Supplier  Rev  Now       Title
      GA-100           4         6  02   customer  Body & stem
      MDS-110          3         0  A    supplier  Materials
      WPS-200         10         0  B    customer  Welding
      FAT-300          0         0  A    supplier  Testing
      ITP-400          0         0  A    supplier  Inspection
      MAN-500          0         0  A    supplier  Manual

      """,
  }
}

fn print_a_cover_that_was_edited() {
  change_file("yard/documents.csv", "Body & stem", "Arrangement")
  write_file("yard/issued/T-0002/cover.html", "edited\n")
  expect run_command("cover yard t-0002") == CommandResult {
    stdout: """
      <!doctype html>
      <html lang="en">
      <meta charset="utf-8">
      <title>Transmittal T-0002</title>
      <style>
      body \{ font: 11pt/1.4 sans-serif; max-width: 52em; margin: 2em auto; padding: 0 1em }
      h2 \{ font-size: 1.1em; margin-top: 2em }
      dl \{ display: grid; grid-template-columns: 6em 1fr }
      dt \{ font-weight: bold }
      dd \{ margin: 0 }
      table \{ border-collapse: collapse; width: 100% }
      tr \{ break-inside: avoid }
      th, td \{ border: 1px solid #999; padding: .3em .5em; text-align: left; vertical-align: top }
      th \{ background: #eee }
      th, td:first-child \{ white-space: nowrap }
      small \{ display: block; color: #555; font-size: 8pt; overflow-wrap: anywhere }
      .replies td \{ white-space: pre-wrap }
      </style>

      <h1>Transmittal T-0002</h1>
      <dl>
      <dt>Project</dt><dd>Valves</dd>
      <dt>From</dt><dd>Fjord Ventil AS</dd>
      <dt>To</dt><dd>Nordhav Energi ASA</dd>
      <dt>Date</dt><dd>2026-11-12</dd>
      </dl>
      <h2>1 document for approval</h2>
      <table>
      <tr><th>Document</th><th>Revision</th><th>Title and file</th><th>Review within</th></tr>
      <tr><td>GA-100</td><td>02</td>
      <td>Body &amp; stem<small>files/ga.txt</small><small>SHA-256 1206cc8fdbeca04cd2c35056e54cfbbe4309d9ff484ec12b17694f12f516c308</small></td>
      <td>14 days</td></tr>
      </table>
      <h2>Comments answered in GA-100 revision 02</h2>
      <table class="replies">
      <tr><th>On revision</th><th>No.</th><th>Comment</th><th>Answer</th></tr>
      <tr><td>01</td><td>1</td>
      <td>Wall is &lt;12 mm</td><td>Now 14 mm</td></tr>
      </table>
      </html>

      """,
  }
}

fn list_an_earlier_revision() {
  change_file("yard/documents.csv", "Arrangement;02", "Arrangement;1")
  write_file("yard/mds.txt", "MDS A\n")
  write_file(
    "yard/reviews/november/2.csv",
    """
      document;revision;returned;verdict;comment_no;comment
      GA-100;2;18.11.2026;approved;;
      WPS-200;A;17.11.2026;rejected;;

      """,
  )
  expect run_command("report yard --today 2026-11-20") == CommandResult {
    stdout: """
      Valves on 2026-11-20
      Documents: 1 approved, 0 with the customer, 5 with the supplier.

      MANUFACTURING STEPS
      Start       Step   State     Waiting for
      2026-11-30  Forge  released
      2026-12-14  Weld   BLOCKED   supplier: GA-100, WPS-200
      2027-01-11  Test   BLOCKED   supplier: FAT-300, ITP-400, MAN-500

      CHASE FIRST
      Document  Turn      Slack  Waited  Blocks  To do
      WPS-200   supplier     10       3  Weld    update the file of rev B: it's still rev A
      GA-100    supplier     10       -  Weld    correct the list: rev 01 has been superseded
      FAT-300   supplier     38       -  Test    supply fat.txt, which is empty
      ITP-400   supplier     38       -  Test    supply itp.txt, which is missing
      MAN-500   supplier     38       -  Test    list the file of rev A

      OPEN COMMENTS
      Document  Rev  No.  State       Comment
      MDS-110   A    1    UNANSWERED  Name the mill

      DAYS HELD
      Document  Customer  Supplier  Rev  Now       Title
      GA-100          10         6  01   supplier  Arrangement
      MDS-110          3         0  A    approved  Materials
      WPS-200         15         3  B    supplier  Welding
      FAT-300          0         0  A    supplier  Testing
      ITP-400          0         0  A    supplier  Inspection
      MAN-500          0         0  A    supplier  Manual

      """,
    stderr: edited_cover_warning,
  }
}

fn show_the_history() {
  expect run_command("history yard ga-100 --today 2026-11-30") == CommandResult {
    stdout: """
      GA-100 on 2026-11-30
      Days held: 10 by the customer, 6 by the supplier.

      REVISIONS
      Rev  Customer  Supplier  Transmittal  Sent        Returned
      01          4         6  T-0001       2026-11-02  2026-11-06 rejected
      02          6         0  T-0002       2026-11-12  2026-11-18 approved

      COMMENTS
      Rev  No.  State   Comment
      01   1    closed  Wall is <12 mm
                        Answer with rev 02: Now 14 mm

      """,
    stderr: edited_cover_warning,
  }
}

fn go_back_in_time() {
  expect run_command("report yard --today 2026-11-11") == CommandResult {
    exit_code: 1,
    stderr: "submittals: today can't be 2026-11-11, since the ledger goes up to 2026-11-12\n"
      + edited_cover_warning,
  }
}
