// restore-route INVENTORY --branch ID --target TIME [--whole-seconds]
//
// Prints the cheapest plan that restores a branch to an instant, or else the nearest instants that
// can be restored.
import cli
import io
import json
import system
import ./instant { Precision }
import ./inventory { Invalid, Inventory }
import ./report
import ./restore

// Finds the snapshot and the logs that restore a database to an instant.
data Request {
  inventory: cli.FileOrDash,  // the backup inventory in JSON, or - for standard input
  branch: Text,               // the branch whose history to follow
  target: Text,               // the instant, with its offset, such as 2027-01-08T14:30:00+01:00
  whole_seconds: Bool,        // offer the nearest instants in whole seconds, with no fraction
}

Request is cli.Cli {
  inventory as "INVENTORY", branch as "--branch ID", target as "--target TIME"
}

table Exit      | code: u8 {
  planned       | 0
  unrecoverable | 1
  invalid_input | 2
  output_lost   | 3
}

fn answer(request: Request) -> (Exit, Text) {
  spec wanted = if request.whole_seconds { Precision.whole_seconds } else { Precision.nanoseconds }

  // The output reports the decision for what was requested, on the inventory as read.
  claim if succeeds {
    any instant.parse(text) returned target {
      text == request.target
        and any Inventory.parse(_) returned inventory {
          match restore.decide(inventory, request.branch, target, wanted) {
            :planned(found) => result == (:planned, report.planned(request.branch, target, found))
            :unrecoverable(reason, instants) => result
              == (:unrecoverable, report.unrecoverable(request.branch, target, reason, instants))
          }
        }
    }
  }

  // The inventory is parsed from all that was read of the requested file.
  claim before io.reader_or_stdin(path) { identical(path, request.inventory.path()) }
  claim before Inventory.parse(parsed) {
    io.reader_or_stdin returned _
      and any io.Reader.read_all(_, _) returned source { parsed == source }
  }

  target = instant.parse(request.target) catch problem {
    fail Invalid { message: "--target: {json.quote(request.target)} {problem.message}" }
  }

  source = io.reader_or_stdin(request.inventory.path()).read_all() catch e {
    fail Invalid { message: "{e}" }
  }

  precision: Precision = if request.whole_seconds { :whole_seconds } else { :nanoseconds }
  match restore.decide(Inventory.parse(source), request.branch, target, precision) {
    :planned(found) => (:planned, report.planned(request.branch, target, found))
    :unrecoverable(reason, instants) => {
      (:unrecoverable, report.unrecoverable(request.branch, target, reason, instants))
    }
  }
}

fn report_error(exit: Exit, message: Str) -> u8 {
  io.report(exit.code, "restore-route: {system.unquoted_line(message)}")
}

fn main() -> u8 {
  claim before answer(asked) {
    any cli.read<Request>(_, _, _, _, _) returned given { identical(asked, given) }
  }

  // A request is never skipped, and one that's refused can't be taken for a plan or a gap.
  claim cli.read<Request> called
  claim after cli.read<Request>(_, _, _, _, _) returned _ { answer called }
  claim if answer failed _ { result == 2 }

  // Once there's an answer, the exit code is that answer's only if all of it was printed.
  claim every answer(_) returned answered {
    (exit, output) = answered
    result == 3 or (result == exit.code and io.printed() == output)
  }

  request = cli.read<Request>("restore-route") catch e { return cli.report(e) }
  (exit, output) = answer(request) catch e { return report_error(:invalid_input, e.message) }
  io.write_stdout(output) catch e {
    return report_error(:output_lost, "the output is incomplete: {e}")
  }

  exit.code
}
