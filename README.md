# submittals
`submittals` is for a supplier whose customer has to approve its drawings and procedures before manufacturing can start. You keep a few CSV sheets in a folder: the list of documents, the manufacturing steps, the customer's reviews and your answers to their comments.

Each run records the reviews and bundles the revisions that are ready under a numbered cover sheet. It then reports which steps may start, whose turn is holding up the others, what to chase first, and how many days each side has held each document.

## Try it
Run these commands from the top of this repository. The first three build the program and put it on your PATH.
```sh
stet build
cp tmp/main tmp/submittals
PATH="$PWD/tmp:$PATH"

cp -r example demo
submittals run demo --today 2026-11-02
```
That issues demo/issued/T-0001, the folder to send to the customer. It has a cover sheet, copies of three documents and a blank review sheet.

The customer approves one document, and rejects GA-100 with two comments. Put their sheet in reviews/, list revision B of the drawing, and run again.
```sh
mkdir demo/reviews
cp demo/later/review-1.csv demo/reviews/
sed '/^GA-100/s/,A,/,B,/' example/documents.csv > demo/documents.csv
echo 'Revision B' > demo/drawings/GA-100.txt
submittals run demo --today 2026-11-17
```
Forging may now start, but revision B is held back until its comments are answered. This is part of the report:
```
MANUFACTURING STEPS
Start       Step           State     Waiting for
2026-11-23  Forge bodies   released
2026-11-30  Weld overlay   BLOCKED   customer: WPS-200
                                     supplier: GA-100
2027-01-18  Pressure test  BLOCKED   supplier: GA-100, FAT-300

CHASE FIRST
Document  Turn      Slack  Waited  Blocks           To do
GA-100    supplier     -1       5  Weld overlay +1  answer 2 comments
WPS-200   customer      3      15  Weld overlay     review rev A from T-0001, 5 days overdue
FAT-300   supplier     41       -  Pressure test    write it, and list its revision
```
*Slack* is the days to spare before the first step that the document blocks, if it's sent at once and approved at the end of its review period. An overdue review is taken to need a whole period more. The least slack comes first. *Waited* is the days since the document last changed hands.

Answer the comments, and the next run issues T-0002 with the answers on its cover sheet.
```sh
cp demo/later/answers.csv demo/
submittals run demo --today 2026-11-18
submittals history demo GA-100 --today 2026-11-20
```

## Commands
| Command | What it does |
|-|-|
| `submittals run FOLDER` | Records the reviews, issues a bundle if anything is ready, and prints the report. |
| `submittals report FOLDER` | Prints the report and changes nothing. Use it to see what a run would send. |
| `submittals history FOLDER DOCUMENT` | Shows one document's revisions, days, comments and answers. |
| `submittals cover FOLDER NUMBER` | Prints a cover sheet exactly as it was issued. |

`--today DATE` acts as on another day, and `--reread DOCUMENT` [corrects a recorded review](#correcting-a-review). The exit code is 1 for a mistake in the project, 2 for a wrong command line or time zone, and 3 if a file can't be read or written.

## A project's folder
Sheets are CSV in UTF-8, with commas or semicolons, and may have other columns too. Dates are written as 2026-11-30 or 30.11.2026.

| Sheet | Columns | What you write |
|-|-|-|
| project.csv | project, supplier, customer | Write one row, for the cover sheets. |
| documents.csv | document, title, revision, file, and optionally review_days and resubmit_days | List a revision and its file to offer it for sending. |
| steps.csv | step, start, document, and optionally go_ahead | Write a row for each document that a step needs. |
| reviews/*.csv | document, revision, returned, verdict, comment_no, comment | The verdict is `approved`, `conditional`, `rejected` or `withdrawn`. Further comments get a row each. |
| answers.csv | document, revision, comment_no, answer | Name the revision that was commented on, and keep each answer until it's approved. |
| dispatches.csv | transmittal, sent | You only need this [when a bundle goes out late](#when-a-bundle-goes-out-late). |

A listed revision is *ready* when it has a file, neither it nor that file has been sent under this document's number, the customer has no earlier revision to review, and every open comment is answered. A step is `released` when all of its documents are approved.

A review takes 14 days unless review_days says otherwise. Changing that can extend a review that's under way, but can't make it shorter than its cover sheet says.

The program keeps ledger.json, which is its memory, and issued/, which has a folder for each bundle. Back them up together, and don't edit them.

## Going ahead on a conditional approval
When the customer returns "go ahead, work in the comments, and resubmit", enter the verdict `conditional`. It isn't an approval. As after a rejection, the turn and the days are the supplier's, no comment closes, and a new revision is needed.

A document's latest conditional revision has a *go-ahead*, unless a later revision has been approved. Its state is the first of these that fits:

| State | When |
|-|-|
| `REVOKED` | A later revision has been rejected. |
| `SUSPENDED` | An open comment of the document is unanswered. Answer it in answers.csv, and the work can go on. |
| `in force` | Neither of those applies. |

To let a step accept a go-ahead on a document, write `yes` under go_ahead in that row of steps.csv. Otherwise write `no`, or leave it blank. Capitals don't matter, and if the step has several rows for the document, all must say `yes`.

A document blocks a step unless it's approved, or has a go-ahead in force that the step accepts. A step that isn't released is `conditional` if no document blocks it, and else `BLOCKED`.
```
MANUFACTURING STEPS
Start       Step     State        Waiting for
2026-11-23  Forge    conditional
2026-11-30  Weld     BLOCKED      supplier: GA-100
2026-12-07  Machine  BLOCKED      supplier: GA-100, MDS-110
2026-12-21  Test     BLOCKED      supplier: GA-100

GO-AHEADS
Document  Rev  Transmittal  State      Steps
GA-100    A    T-0001       SUSPENDED  Weld, Machine
MDS-110   A    T-0001       in force   Forge

CHASE FIRST
Document  Turn      Slack  Waited  Blocks   To do
GA-100    supplier      4       2  Weld +2  replace rev A, and answer 1 comment (resubmission due in 12 days)
MDS-110   supplier     11       3  Machine  replace rev A (resubmission due in 2 days)
```
GO-AHEADS tells the workshop which copy in issued/ to use, and which work to stop. It has a row for each listed document with a go-ahead, and *Steps* are those that accept it. Since the workshop works from the issued copy, listing, sending or withdrawing another revision doesn't itself affect a go-ahead, nor does changing or removing the listed file.

The document is still chased, but its Blocks, its Slack and its place count only the steps that it blocks. Resubmission is due resubmit_days after the conditional revision was returned, or 14 days if documents.csv doesn't say. "To do" shows that while it's the supplier's turn, unless the go-ahead is revoked. Sending a revision and withdrawing it doesn't move the date.

## When a bundle goes out late
A bundle counts as sent on the day of its run. If it waited, say for a signature, enter the real date in dispatches.csv. Write the transmittal as `T-0002`, `t-0002` or `2`.
```
transmittal,sent
T-0002,2026-11-20
```
Every revision in that bundle then counts as sent on that date: for the review's due date, Slack, Waited, both sides' days, and Sent in the history. The days that it waited are the supplier's, but nobody's for a document's first revision, or after an approval. The cover sheet keeps the day of the run.

The exception is a revision that was withdrawn before that date. It counts as sent on the day of its withdrawal, so it costs the customer no days.

The ledger doesn't remember this sheet, so keep its rows. Edit a row to correct its date, or remove it to bring back the day of the run. A row is a mistake in these cases:
- Its transmittal hadn't been issued before this command.
- Its date is blank, can't be read, is before the day of that bundle's run, or is after today.
- Its date is after the day on which a revision in that bundle was returned, with any verdict but `withdrawn`. That review may be recorded, or only in a sheet.
- An earlier row gives that transmittal another date. Repeating the same date is fine.

## Correcting a review
Once a run has recorded a review, removing its sheet changes nothing, and a sheet that contradicts it is a mistake. To correct the record, mend the sheet and run once with `--reread DOCUMENT`. Repeat the option to name several documents. It does two things to each of them.

**It reads the latest review afresh.** The verdict, the day of return and the comments of the last revision sent are forgotten, and taken from the sheets that are there. So keep all of that review's sheets in reviews/, even when it's an earlier review that you're correcting. A go-ahead follows the corrected record at once.

A comment that has no answer may be dropped this way. If any is dropped or reworded, the run names it in a warning and issues no bundle, so that you can put it back before the next run.

**It takes back an earlier go-ahead.** If a rejection was entered as `conditional`, it can be corrected even after later revisions have gone out. The sheet has to say `rejected` with the recorded day of return, and any row that still says `conditional` is a mistake. The revision then counts as rejected from the start, and its comments stay as recorded. This can't be changed back, and nothing else about an earlier review can be corrected.

## Rarer cases
**Workbooks and links.** A workbook in reviews/ (.xlsx, .xlsm, .xls or .ods) stops the command until you save it as a .csv of the same name, in the same folder. A symbolic link anywhere under reviews/ stops it too, though reviews/ itself may be a link to another folder in the project.

**Spreadsheets' errors.** A single word that begins with `#` and then a letter is a spreadsheet's error. So `#N/A`, `#I/T`, `#REF!`, `#DIV/0!` and `#NAVN?` are errors, while `N/A`, `#3` and `#B2 is corrected` aren't. An error counts as blank in an answer or a listed revision, and is a mistake in a document's number or title, or in project.csv's three columns.

An error that has already been issued stays, and review sheets and answers can still name it. A file that was issued with one for its number or revision has to be revised before it goes out again.

**Renumbering.** A document is known by its number. If its number and its file both change, it's a new document, and goes out without the old number's comments. To renumber one and keep its file, leave the old number on the list, with no file, until the new one has gone out.

**Taking a document off the list.** Its days go on being counted. Its open comments stay in the report until answers.csv answers them, but they hold back nothing.

## Known limits
In reading the sheets:
- A leading `'` before a sign or a digit is lost from a comment or an answer.
- A misspelled optional heading, a comment in an extra column and a misnamed dispatches.csv are passed over with no warning.
- An unquoted comma cuts a comment short if the header ends in blank columns.
- An .xlsb in reviews/ only gets a warning, and so does a workbook whose .csv may be out of date.
- `0`, `Err:502` and `#¡REF!` count as answers, though a failed lookup can give them.
- `GA-100` for `GA-0100`, with a new file, is a new document. So is a number with a minus sign for its hyphen.
- Two listed documents' files can change places unnoticed.

In reviews and reports:
- A step may wait for "customer" when answering a late comment would unblock it.
- `--reread` with the latest sheet removed can silently revive a go-ahead. A comment that it rewords keeps its old answer.
- There's no way back to an approved revision once a later one has gone out, even if that was withdrawn.
- A verdict for a revision that was withdrawn and replaced is a mistake.
- A bundle that's still waiting to go out counts as sent, so it can show as overdue.

In the project's files:
- Nothing notices a changed copy of a document in issued/, or a lost row of steps.csv, which can release a step.
- An old ledger can reuse a bundle's number if that bundle's folder was renamed.

## What's proved
`stet prove` proves these rules for every input. They're about the ledger, and about what's decided from the sheets once they've been read. Reading, writing and printing are [only tested](#whats-only-tested).

**Approvals and steps**
- A document counts as approved exactly when the last revision sent was approved, is the one listed, and has the same file.
- A step is released exactly when all of its documents are approved. Otherwise it's conditional exactly when no document blocks it.
- A blocked step waits for exactly the documents that block it.

**Bundles**
- A bundle holds all of the revisions that are ready, and no others.
- Each carries the supplier's answer to every open comment that's recorded under its document's number.
- Each is entered under its own document, with its checksum, answers, review period, transmittal and date. The other documents are left alone, and no revision is entered twice under one number.
- Nothing that the program recognizes as a spreadsheet's error is bundled as an answer, as a document's number, title or revision, or as a name from project.csv.
- A project is refused if a listed file was sent under a number that's off the list, and never under its listed number.

**Cover sheets**
- No command saves a ledger in which an issued cover sheet has changed, gone or moved to another number. Each bundle takes the ledger's next number.
- A run first prepares the bundle's folder, then saves the ledger with that same cover sheet, and only then moves a folder into issued/.

**Reviews and comments**
- The ledger accepts a verdict exactly when its revision had been bundled by the day of return, and has no other verdict or day of return.
- It accepts a comment exactly when its revision has a verdict, and no other comment with that number.
- Each is entered under the document and revision that its row names, and changes nothing else.
- A comment closes exactly when the customer approves a revision that went out with an answer to that very comment.
- The list of open comments has every recorded one that's open and unanswered. It has none that's closed, and an answered one only if its document is listed.

**Go-aheads**
- A document has a go-ahead exactly when it has a conditional revision with no later approval.
- The go-ahead names the latest such revision, with its transmittal and day of return, and its state is as in the table above.
- A conditional verdict never releases a step or closes a comment, and the days from it to the next submission are the supplier's.

**Days and chasing**
- Each side's total is the number of days that ended with the document in its hands. The days from an approval to the next submission are nobody's.
- Every day from first submission to first approval, or to today if there's none, is charged to exactly one side.
- A review is overdue exactly when both the list's period and the one that it was bundled with have run out, counted from the day that it was sent. One from before the ledger kept periods has only the list's.
- Every listed document that isn't approved is chased, and none that is. They come in order of slack, then of waiting, then of the steps blocked.

**Dispatch dates**
- A date is accepted only for an issued transmittal. It can't be before that bundle's run, after today, or after the customer returned one of its revisions.
- A revision counts as sent on its bundle's accepted date, or on the day of its withdrawal if that came first. With no such date, it's the day of its run.
- The dates change no review, nor what's approved or ready, nor any step's state.

**Corrections**
- No command saves a ledger in which a submission, a verdict or a comment has changed or gone. The only exceptions are the two corrections of `--reread`, on the documents that it names.
- No run both drops or rewords a comment and issues a new bundle.
- Taking back a go-ahead leaves that revision without one, puts no other in force, and changes no approval, comment or day's charge.

## What's checked as it runs
- Each copy in a new bundle has to match the checksum on its cover sheet.
- A command stops if issued/ has a bundle that the ledger lacks.
- A cover sheet in issued/ that differs from the ledger's gets a warning.
- A run would stop before saving, rather than bundle a document twice or date a submission before the last return.

## What's only tested
`stet test --scripts` tests these jobs, which no proof covers.
- **Reading.** The sheets are found, and each row counts as it's written or is reported as a mistake. Every good dispatch date is accepted, and the right rows take back a go-ahead.
- **Comparing text.** The program tells when two names or comments are the same, as `1` and `01` are, when a number only looks like another, and when a cell is a spreadsheet's error.
- **Writing.** A run saves the reviews that it has read, and the ledger reads back. It issues a bundle when something is ready, moves the right folders into issued/, and leaves the files there alone.
- **Failures.** Two runs take turns, and a kill, a power cut or a failing disk leaves a whole bundle or none.
- **The report's figures.** It works out Slack, Waited, the steps blocked, the days left or overdue and the day of resubmission. The report and `history` count from the dispatch dates.
- **Printing.** The reports, the cover sheets and the blank review sheets say what was decided, with their rows in the right order.

The whole program is also compared with a plain day-by-day model, on made-up stories of two drawings. They include late and contradictory reviews, lost files, go-aheads, dispatch dates and corrections.

## Finding your way in the code
SPEC.md is the owner's brief, and NOTES.md has the rules that must always hold, and the smaller ones that this page leaves out.

| Job | Modules in src/ |
|-|-|
| Running the commands | main, commands, refused |
| Reading a project's folder | scan, which calls inbox, lists, reviews, dispatches, listed_files and renumbering |
| Reading rows and cells | sheet, cell_text, references |
| Remembering and correcting | ledger, history, reread |
| Deciding and counting | document, answering, go_ahead, timeline, days, project |
| Writing and printing | archive, transmittal, report |

A module's tests are beside it. src/end_to_end/ has the tests of whole commands by subject, the owner's examples, and the model with its stories. The scripts in test/ run the built program.
