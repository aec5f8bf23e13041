// The command: runs the search that the options ask for, and chooses the exit code.
import cli
import cores
import file_changes
import io
import ./displays { Display }
import ./events { Event }
import ./factoring
import ./listings
import ./numbers
import ./options { Options }
import ./report
import ./resuming { work_from }
import ./status
import ./work_files { FileError, Loaded, WorkFile }
import ./works { Work }

fn finish<E>(work: Work, notify: fn(Event) fails E) {
  found = factoring.factor(work.number.nat, work.plan(cores.count()), notify)
  Stdout.write(report.piece_lines(found))
}

fn finish_and_keep(work: Work, loaded: Loaded, edit display: Display) {
  claim if succeeds {
    last Stdout.write(text) returned _ and listings.is_listing_of(text, work.number.nat.value())
  }

  var file = WorkFile.start(loaded, work)
  finish(work, event => display.keep_and_show(event, edit file))
}

fn run(options: Options) {
  claim if is_plain_run(options)
      and options.number is some(typed)
      and numbers.parse(typed) is not none {
    succeeds
  }

  // A run that fails doesn't exit with 0, as a request for help does.
  claim never (fails cli.Error { reason: :help, .. })

  // Whatever a work file holds, the pieces are those of its number.
  claim after work_files.load(_) returned loaded {
    if succeeds and loaded.kept is some(kept) {
      last Stdout.write(text) returned _
        and listings.is_listing_of(text, kept.work.number.nat.value())
    }
  }

  // A file is only ever replaced whole, after a check of what it holds, and never by a run that
  // only looks or is refused.
  claim never uses files except [files.read, file_changes.Snapshot.replace_if_unchanged]
  claim never uses files except [files.read, finish_and_keep]
  claim before finish_and_keep(_, _, _) { not options.status and work_from returned _ }

  // Without --work, no file is even read.
  claim never uses files except [work_files.load, finish_and_keep]
  claim if options.work is none {
    work_files.load never called and finish_and_keep never called
  }

  if options.status { status.check_options(options) }

  loaded = options.work.map(file => work_files.load(file.path()))
  work = work_from(options, loaded)
  var display = Display(work.number, options.quiet)
  if options.status {
    status.show(work, edit display)
  } else if loaded is some(file) {
    finish_and_keep(work, file, edit display)
  } else {
    finish(work, event => display.show(event))
  }
}

fn report_file_error(error: FileError) -> u8 {
  match error {
    :damaged(name) => io.report(2, "ecfactor: {name} isn't a work file, or has been damaged")
    :unreadable(reason) => io.report(74, "ecfactor: can't read {reason}")
    :unwritable(reason) => io.report(74, "ecfactor: can't write {reason}")
    :changed(name) => io.report(74, "ecfactor: can't write {name}: something else changed it")
  }
}

// The options go together and name no file, so nothing may stop the run.
spec fn is_plain_run(options: Options) -> Bool {
  options.work is none
    and not options.status
    and if options.b1 is some(b1) {
      options.digits is none and b1 <= (options.b2 else b1)
    } else {
      options.b2 is none and options.curves is none
    }
}

pub fn main() -> u8 {
  // The last thing that a run prints is a list of pieces that multiply back to the number on the
  // command line, and have labels that hold.
  claim after cli.read<Options>(_, _, _, _, _) returned options {
    if options.number is some(typed)
        and (result == 0 or (is_plain_run(options) and numbers.parse(typed) is not none)) {
      last Stdout.write(text) returned _
        and listings.number_value(typed) is some(n)
        and listings.is_listing_of(text, n)
    }
  }

  claim never uses files except [run]

  options = cli.read<Options>("ecfactor") catch e { return cli.report(e) }
  run(options) catch e {
    return match e {
      cli.Error(error) => cli.report(error)
      FileError(error) => report_file_error(error)
    }
  }

  0
}
