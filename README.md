# submittals
Tracks the drawings and procedures that a customer has to approve. Each run reads the document list and the returned review sheets, bundles the eligible revisions under a numbered cover sheet, and reports which manufacturing steps are released, which may go ahead on a conditional approval, which are blocked and what to chase first.

Build it with `stet build`, which writes tmp/main. Copy that to your PATH as `submittals`.

| Command | What it does |
|-|-|
| `submittals run FOLDER` | Records the reviews, issues a bundle if anything is eligible, and prints the report |
| `submittals report FOLDER` | Prints the report and changes nothing. Use it to see what a run would send |
| `submittals history FOLDER DOCUMENT` | Shows one document's revisions, days, comments and answers |
| `submittals cover FOLDER NUMBER` | Prints a cover sheet exactly as it was issued |

`--today DATE` acts as on another day. To correct a review that a run has recorded, mend its sheet and run once with `--reread DOCUMENT`. If that drops a comment, the run names it and leaves the bundle for the next run. The exit code is 1 for a mistake in the project, 2 for a wrong command line or time zone, and 3 if a file can't be read or written.

## Try it
```sh
cp -r example demo
submittals run demo --today 2026-11-02      # issues demo/issued/T-0001

mkdir demo/reviews
cp demo/later/review-1.csv demo/reviews/    # one approval, and one rejection with comments
sed -i '/^GA-100/s/,A,/,B,/' demo/documents.csv
echo 'Revision B' > demo/drawings/GA-100.txt
submittals run demo --today 2026-11-17      # revision B is held back, as shown below

cp demo/later/answers.csv demo/
submittals run demo --today 2026-11-18      # issues T-0002, with the answers on its cover
submittals history demo GA-100 --today 2026-11-20
```
The second run's report has:
```
MANUFACTURING STEPS
Start       Step           State     Waiting for
2026-11-23  Forge bodies   released
2026-11-30  Weld overlay   BLOCKED   customer: WPS-200
                                     supplier: GA-100
2027-01-18  Pressure test  BLOCKED   supplier: GA-100, FAT-300

CHASE FIRST
Document  Turn      Slack  Waited  Blocks           To do
GA-100    supplier     -1       5  Weld overlay +1  answer 2 comments
WPS-200   customer      3      15  Weld overlay     review rev A from T-0001, 5 days overdue
FAT-300   supplier     41       -  Pressure test    write it, and list its revision
```
*Slack* is the days to spare before the first step that the document blocks, if it's sent at once and approved at the end of its review period. An overdue review is taken to need a whole period more. The least slack comes first. *Waited* is the days since the document last changed hands.

## A project's folder
Sheets are CSV in UTF-8, with commas or semicolons, and may have other columns too. Dates are 2026-11-30 or 30.11.2026.

| You keep | Columns | |
|-|-|-|
| project.csv | project, supplier, customer | One row, for the cover sheets |
| documents.csv | document, title, revision, file, and optionally review_days and resubmit_days | Listing a revision and its file offers it for sending. A review takes 14 days unless you say. Changing review_days can extend a review that's under way, but can't make it shorter than its cover sheet says |
| steps.csv | step, start, document, and optionally go_ahead | A row for each document that a step needs. go_ahead is `yes`, `no` or blank |
| reviews/*.csv | document, revision, returned, verdict, comment_no, comment | The verdict is `approved`, `conditional`, `rejected` or `withdrawn`. Further comments get a row each |
| answers.csv | document, revision, comment_no, answer | The revision is the one that was commented on. Keep each answer until it's approved |
| dispatches.csv | transmittal, sent | Optional. The day on which a bundle really went out, as explained below |

A workbook in reviews/ (.xlsx, .xlsm, .xls or .ods) stops the command until you save it as a .csv of the same name, in the same folder. A symbolic link anywhere under reviews/ stops it too, though reviews/ itself may be a link to another folder in the project.

An answer that is a single word, beginning with `#` and then a letter, is a spreadsheet's error and counts as a blank answer. So `#N/A`, `#I/T`, `#REF!`, `#DIV/0!` and `#NAVN?` answer nothing, while `N/A`, `#3` and `#B2 is corrected` are answers. `0`, `Err:502` and `#¡REF!` count as answers too, though a failed lookup can give them.

A spreadsheet's error also counts as blank under document, title and revision in documents.csv, and in the three columns of project.csv. So that revision is held, and the others are mistakes. One that has already been issued stays, and review sheets and answers can still name it.

A document whose number and file both change is a new document, and goes out without the old number's comments. Those that are open and unanswered stay in the report until answers.csv answers them, as for any document that leaves the list, but they hold back nothing.

The program keeps ledger.json, which is its memory, and issued/, which has a folder to send for each transmittal: cover.html, copies of the files and a blank review sheet. Back them up together, and don't edit them.

## When a bundle goes out late
A bundle counts as sent on the day of its run. If it waited, say for a signature, enter the real date in dispatches.csv. Write the transmittal as `T-0002`, `t-0002` or `2`.
```
transmittal,sent
T-0002,2026-11-20
```
Every revision in that bundle then counts as sent on that date: for the review's due date, Slack, Waited, both sides' days, and Sent in the history. The days that it waited are the supplier's, but nobody's for a document's first revision, or after an approval. The cover sheet keeps the day of the run.

The exception is a revision that was withdrawn before that date. It counts as sent on the day of its withdrawal, so it costs the customer no days.

The sheet counts as it stands, and the ledger doesn't remember it, so keep its rows. Edit a row to correct its date, or remove it to bring back the day of the run.

A row is a mistake if:
- its transmittal hadn't been issued before this command
- its date is blank, can't be read, is before the day of that bundle's run, or is after today
- its date is after the day on which a revision in that bundle was returned, with any verdict but `withdrawn`. If it's a recorded review that has the wrong date, correct that with `--reread`
- an earlier row gives that transmittal another date. Repeating the same date is fine

## Going ahead on a conditional approval
When the customer returns "go ahead, work in the comments, and resubmit", enter the verdict `conditional`. It isn't an approval. As after a rejection, the turn and the days are the supplier's, no comment closes, and a new revision is needed.

A document's latest conditional revision has a *go-ahead*, unless a later revision has been approved. Its state is the first of these that fits:

| State | When |
|-|-|
| `REVOKED` | A later revision has been rejected |
| `SUSPENDED` | An open comment of the document is unanswered. Answer it in answers.csv, and the work can go on |
| `in force` | Otherwise |

The workshop works from the issued copy. So listing, sending or withdrawing another revision doesn't itself affect a go-ahead, nor does changing or removing the listed file.

To let a step accept a go-ahead on a document, write `yes` under go_ahead in that row of steps.csv. Capitals don't matter, and if the step has several rows for the document, all must say `yes`. A document blocks a step unless it's approved, or has a go-ahead in force that the step accepts. A step is `released` when all of its documents are approved. Otherwise it's `conditional` if none blocks it, and else `BLOCKED`.
```
MANUFACTURING STEPS
Start       Step     State        Waiting for
2026-11-23  Forge    conditional
2026-11-30  Weld     BLOCKED      supplier: GA-100
2026-12-07  Machine  BLOCKED      supplier: GA-100, MDS-110
2026-12-21  Test     BLOCKED      supplier: GA-100

GO-AHEADS
Document  Rev  Transmittal  State      Steps
GA-100    A    T-0001       SUSPENDED  Weld, Machine
MDS-110   A    T-0001       in force   Forge

CHASE FIRST
Document  Turn      Slack  Waited  Blocks   To do
GA-100    supplier      4       2  Weld +2  replace rev A, and answer 1 comment (resubmission due in 12 days)
MDS-110   supplier     11       3  Machine  replace rev A (resubmission due in 2 days)
```
GO-AHEADS tells the workshop which copy in issued/ to use, and which work to stop. It has a row for each listed document with a go-ahead, and *Steps* are those that accept it.

If a rejection was entered as `conditional`, mend its sheet and run once with `--reread DOCUMENT`. That works even when later revisions have gone out, so long as the sheet keeps the recorded day of return and no other row still says `conditional`. The revision then counts as rejected from the start, and its comments stay as recorded. Nothing else about an earlier review can be corrected, and this can't be changed back. The same run rereads the latest review, so keep that one's sheets in reviews/.

The document is still chased, but its Blocks, its Slack and its place count only the steps that it blocks. Resubmission is due resubmit_days after the conditional revision was returned, or 14 days if documents.csv doesn't say. "To do" shows that while it's the supplier's turn, unless the go-ahead is revoked. Sending a revision and withdrawing it doesn't move the date.

## What's proved
The proofs are about the ledger, and about what's decided from the sheets once they've been read. For every rule below, these jobs are only tested:
- finding and reading the sheets, so that each row counts as it's written, or is reported as a mistake
- telling whether two names or two comments are the same, as with `a` and `A`, `1` and `01`, or another kind of line break
- writing the ledger and the bundles to the disk, reading the ledger back, and printing the results

These rules are proved:
- **Approval.** A document counts as approved exactly when the last revision sent was approved, is the one listed, and its file hasn't changed. A step is released exactly when all of its documents are approved.
- **Go-aheads.** A document has a go-ahead exactly when it has a conditional revision with no later approval. It names the latest such revision, with its transmittal and day of return, and its state is as in the table above. A step is conditional exactly when it isn't released, and each of its documents is approved or has a go-ahead in force that the step accepts. A blocked step waits for exactly the documents that block it. A conditional verdict never releases a step or closes a comment, and the days from it to the next submission are the supplier's. Turning a `conditional` into `rejected` leaves that revision with no go-ahead, puts no other in force, and changes no approval, comment or day's charge. The resubmission's date is only tested, and so is which sheets bring about that correction.
- **Reviews.** The ledger accepts a verdict exactly when its revision had been bundled by the day of return, and has no other verdict or day of return. It accepts a comment exactly when its revision has a verdict and no other comment with that number. Each is entered under the document and revision that its row names, and changes nothing else.
- **Comments.** A recorded comment closes exactly when the customer approves a revision that went out with an answer to that very comment. Every bundled revision carries the supplier's answer to each open comment that's recorded under its document's number. None of those answers is one that the program recognizes as a spreadsheet's error. Nor is a bundled document's number, title or revision, or the name of the project, the supplier or the customer. Recognizing one is only tested.
- **Open comments.** The report's list has every recorded comment that's open and unanswered, even if its document is off the list. It has none that's closed, and an answered one only if its document is listed. Looking up whether a comment has an answer, and the order of the rows, are only tested.
- **Bundles.** A listed revision is *eligible* when it has a file, neither it nor that file has been sent under this document's number, the customer has no earlier revision to review, and every open comment is answered. A bundle holds all of the eligible revisions and no others. Each is entered under its own document with its revision, checksum, answers, review period, transmittal and date, and the other documents are left alone. No revision is entered twice under one document's number. A project is refused if a listed file's checksum was sent under a number that's off the list, and never under its listed number. Noticing that a number only looks like another, and that a run does issue a bundle when something is eligible, are only tested.
- **Memory.** No command saves a ledger in which a submission, a verdict or a comment has changed or gone. The one exception is `--reread`, and only for a document that it names. It can remove or replace the verdict and the comments of the last revision sent, and turn an earlier `conditional` into `rejected` with the same day of return. No run both drops or rewords a comment and issues a new bundle. That a run saves the reviews that it has just read is only tested.
- **Days.** Each side's total is the number of days that ended with the document in its hands. Every day from first submission to first approval, or to today if there's none, is charged to exactly one side. The days from an approval to the next submission are nobody's.
- **Cover sheets.** No command saves a ledger in which an issued cover sheet has changed, gone or moved to another number, and each bundle takes the ledger's next number. A run first prepares the bundle's folder, then saves the ledger with that same cover sheet, and only then moves a folder into issued/. Which folders it moves is only tested.
- **Due dates.** A review counts as overdue exactly when both the list's period and the one that it was bundled with have run out, counted from the day that it was sent. A revision that was sent before the ledger kept its period has only the list's. The number of days left or overdue is only tested.
- **Dispatch dates.** A date is accepted only for an issued transmittal, and only if it's neither before that bundle's run, nor after today or the customer's return of one of its revisions. A revision counts as sent on its bundle's accepted date, or on the day of its withdrawal if that came first. With no such date, it's the day of its run. The dates change nothing else in a document's history, nor what's approved or eligible, nor any step's state. That every good date is accepted, and that the report and `history` use it for their days and due dates, are only tested.
- **Chasing.** The list has every listed document that isn't approved and none that is, in order of slack, then of waiting, then of the steps blocked. Working out those three numbers is only tested.

**Checked on every run:** that each copy in a new bundle matches the checksum on its cover, and that issued/ has no bundle that the ledger lacks. A cover sheet in issued/ that differs from the ledger's gets a warning, but the copies beside it aren't checked again. A run would also stop before saving, rather than bundle a document twice or date a submission before the last return.

**Only tested, besides what's named above:** what the reports, the cover sheets and the blank review sheets say, that the files in issued/ are left alone, that two runs take turns, and that a kill, a power cut or a failing disk leaves a whole bundle or none.

The whole program is also compared with a day-by-day model (src/model.tests), on made-up stories of two drawings (src/story.tests). They include late and contradictory reviews, reused comment numbers, removed sheets, files and answers, earlier revisions that are listed again, spreadsheets' errors, each kind of line break, changed review periods, dispatch dates that are corrected, removed or impossible, go-aheads and the steps that accept them, documents that leave the list, and `--reread`, with corrections to earlier verdicts.
