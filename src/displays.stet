// Shows one search's progress and finds as they come.
import io
import ./events { Event }
import ./listings
import ./numbers { Number }
import ./report
import ./work_files { WorkFile }

pub type Display { input: Number, is_quiet: Bool, has_found: Bool = false }

pub fn Display.new(input: Number, is_quiet: Bool) -> Display { Display { input, is_quiet } }

// A find is written at once, so that it isn't lost if a long run is stopped.
pub fn Display.show(edit self, event: Event) {
  claim @has_found == (old @has_found or event is :found(_, _))
  claim if event is :found(find, _) {
    last Stdout.write(text) returned _ and listings.records(text, find, @input, not old @has_found)
  }

  match event {
    :trying(n, level) => if not @is_quiet { io.print_error(report.progress_line(n, level)) }
    :failed(_, _, _) => {}
    :found(find, _) => {
      Stdout.write(report.find_lines(find, @input, not @has_found))
      _ = Stdout.flush()  // The runtime reports lost output, and sets the exit code.
      @has_found = true
    }
  }
}

// A find is saved first, so that one which has been seen is in the file. It's shown either way.
pub fn Display.keep_and_show(edit self, event: Event, edit file: WorkFile) {
  claim if event is :found(find, _) {
    last Stdout.write(text) returned _ and listings.records(text, find, @input, not old @has_found)
  }

  file.keep(event) catch e {
    @show(event)
    fail e
  }

  @show(event)
}
