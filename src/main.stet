// The command line and the exit codes.
import cli
import io
import system
import ./audience { Audience }
import ./commands { Completion }
import ./exemptions { Exemption }
import ./ledger { Ledger }
import ./policy { Depth, Period, Policy }
import ./removal
import ./requests
import ./warning_lists

// The claims on these functions cover every removal, every list, every new notice, every new age,
// every forgotten deadline and every change to an exemption.
claim never uses removal.remove_dataset except [commands.remove]
claim never uses Ledger.record_warnings except [commands.warn]
claim never uses Ledger.bind_to_lists except [commands.warn]
claim never uses warning_lists.publish except [commands.warn]
claim never uses Ledger.record_scan except [commands.refresh]
claim never uses Ledger.reset_clock except [commands.reset_clock]
claim never uses Ledger.take_back_deadlines except [commands.set_policy]
claim never uses Ledger.exempt except [commands.exempt]
claim never uses Ledger.unexempt except [commands.unexempt]

// Expires scratch data by when its contents really changed.
data Options {
  state: cli.File,  // the folder for the ledger and the warning lists
  command: Command,
}

type Command =
  | init(scratch: cli.File, Terms)  // start a ledger for a scratch folder
  | scan(scratch: cli.File)  // record what has appeared or changed
  | warn(scratch: cli.File, Warn)  // scan, and write the warning lists
  | remove(scratch: cli.File, Remove)  // scan, and remove the datasets whose notice has ended
  | report(dataset: Text?)  // print the datasets, or the files in one
  | set_policy(Terms, SetPolicy)  // change the terms, and withdraw all warnings
  | reset_clock  // recover from a run whose clock was ahead
  | exempt(scratch: cli.File, folder: Text, Exempt)  // keep a folder's data until a date
  | unexempt(folder: Text)  // end a folder's exemption
  | exemptions  // print the exemptions

data Warn {
  owner: Text?,  // write just this user's list, and start just their notice
}

data Remove {
  dry_run: Bool,  // only say what would go
}

data SetPolicy {
  take_back_deadlines: Bool,  // forget every deadline that was given, as after a mistyped notice
}

data Exempt {
  until: Text,   // a time as the report prints it, or a date, which means 23:59:59 UTC
  reason: Text,  // why the data is kept
}

data Terms {
  keep: Period,    // how long contents may stay the same, as in 60d
  notice: Period,  // how long a warning has to stand, as in 14d
  depth: Depth,    // how many levels down the datasets are, as in 2 for PROJECT/DATASET
}

Options is cli.Cli { state as "-s --state FOLDER", command as "COMMAND" }
Warn is cli.Cli { owner as "--owner UID" }
Remove is cli.Cli
SetPolicy is cli.Cli
Exempt is cli.Cli { until as "--until WHEN" }
Terms is cli.Cli

fn Terms.policy(self) -> Policy { Policy { keep: @keep, notice: @notice, depth: @depth } }

fn Warn.audience(self) -> Audience {
  if @owner is some(typed) { :owner(requests.parse_owner(typed)) } else { :everyone }
}

fn run(options: Options) -> Completion {
  state = options.state.path()
  match options.command {
    :init(scratch, terms) => commands.init(state, scratch.path(), terms.policy())
    :scan(scratch) => return commands.scan(state, scratch.path())
    :warn(scratch, warn) => return commands.warn(state, scratch.path(), warn.audience())
    :remove(scratch, remove) => return commands.remove(state, scratch.path(), remove.dry_run)
    :report(dataset) => commands.print_report(state, dataset)
    :set_policy(terms, set) => commands.set_policy(state, terms.policy(), set.take_back_deadlines)
    :reset_clock => commands.reset_clock(state)
    :exempt(scratch, folder, exempt) => {
      exemption = Exemption { until: requests.parse_until(exempt.until), reason: exempt.reason }
      commands.exempt(state, scratch.path(), requests.parse_folder(folder), exemption)
    }
    :unexempt(folder) => commands.unexempt(state, requests.parse_folder(folder))
    :exemptions => commands.print_exemptions(state)
  }

  :whole
}

fn main() -> u8 {
  system.private_file_modes()  // The state folder holds everyone's file names.
  options = cli.read<Options>("purge") catch e { return cli.report(e) }
  completion = run(options) catch e { return io.report(2, "purge: {e}") }
  match completion {
    :whole => 0
    :partial => 1
  }
}
