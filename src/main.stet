// The command `submittals`. README.md describes the folder that it works on.
import cli
import io
import system
import time { Date }
import zone
import ./archive
import ./commands
import ./ledger
import ./refused { Refused }
import ./report
import ./reread

// No command saves a ledger in which an issued cover sheet has changed or gone.
claim before archive.save(_, now) {
  last archive.load returned was and ledger.keeps_covers(was, now)
}

// Nor one that has lost or changed a submission, or the review of any revision but the latest,
// except that a conditional verdict may have become a rejection.
claim before archive.save(_, now) {
  last archive.load returned was
    and reread.changes_only_latest_reviews_and_go_aheads(was, now, was.histories.keys())
}

// No command both drops a comment and issues a bundle, which might have had to answer it.
claim before archive.save(_, now) {
  last archive.load returned was
    and (now.covers.size == was.covers.size or reread.keeps_comments(was, now))
}

claim never uses files except [files.read, io.lock, archive.stage, archive.save, archive.publish]

// Tracks the documents that a customer has to approve, and bundles the next submission.
data Options {
  today: Date?,        // act as on this date, such as 2027-03-31
  reread: List<Text>,  // read this document's latest review afresh, and any mended go-ahead
  command: Command,
}

type Command =
  | run(folder: cli.File)                       // record reviews, issue a bundle, and report
  | report(folder: cli.File)                    // report, and change nothing
  | history(folder: cli.File, document: Text)   // show one document's revisions, days and comments
  | cover(folder: cli.File, transmittal: Text)  // print a cover sheet as it was issued

Options is cli.Cli {
  today as "--today DATE", reread as "--reread DOCUMENT", command as "COMMAND"
}

fn local_date() -> Date { zone.local(system.time_zone()).to_local(Clock.now()).date }

// Returns what to print.
fn execute(options: Options, edit warnings: List<Text>) -> Text {
  request = commands.Request {
    today: options.today else local_date(),
    to_reread: reread.Selection(options.reread),
  }

  match options.command {
    :run(folder) => {
      // A mistyped year would stay in the ledger, and refuse every run until it came.
      if request.today > local_date() {
        fail Refused { problems: ["a run can't be dated in the future"] }
      }

      commands.run(folder.path(), request, edit warnings)
    }
    :history(folder, name) => commands.show_history(folder.path(), name, request, edit warnings)
    :cover(folder, name) => commands.show_cover(folder.path(), name)
    :report(folder) => commands.show_status(folder.path(), request, edit warnings)
  }
}

fn complain(messages: [Text]) {
  for message in messages { io.print_error("submittals: {report.one_line(message)}") }
}

// Prints the command's output or its failure, and returns the exit code.
fn respond(options: Options, edit warnings: List<Text>) -> u8 {
  output = execute(options, edit warnings) catch e {
    return match e {
      Refused(refused) => {
        complain(refused.problems)
        1
      }
      zone.UnknownZone(unknown) => io.report(2, "submittals: {unknown}")
      io.Error(failure) => io.report(3, "submittals: {failure}")
    }
  }

  io.with_stdout(add => add(output)) catch e {
    return io.report(3, "submittals: output was lost: {e}")
  }

  0
}

fn main() -> u8 {
  options = cli.read<Options>("submittals") catch e { return cli.report(e) }
  var warnings = List<Text>()
  exit_code = respond(options, edit warnings)
  complain(warnings.map(warning => "warning: {warning}"))
  exit_code
}
