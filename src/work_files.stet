// Reads a work file, and keeps it up to date as a search goes on.
import io
import ./search { Event }
import ./works { Work }

// A run that's killed may lose five seconds of work. This stays well within that.
const save_interval = 1s

pub type FileError = damaged(Text) | unreadable(io.Error) | unwritable(io.Error)

// Returns none if there's no such file.
pub fn load(path: Path) -> Work? {
  work = read_work(path) catch e {
    if e.reason is :missing | :not_folder { return none }
    fail FileError.unreadable(e)
  }

  if work is none { fail FileError.damaged(path.display()) }
  work
}

// A file that was named by mistake may not fit in memory, so this looks at its start first.
fn read_work(path: Path) -> Work? {
  start = try io.open(path).read_exact(0, works.heading.size)
  if start.starts_with(works.heading) { works.decode(io.read(path)) } else { none }
}

pub type WorkFile { path: Path, work: Work, saved_at: MonotonicTime }

// Saves at once, so a file that can't be written is noticed before any time goes on curves.
pub fn WorkFile.start(path: Path, work: Work) -> WorkFile {
  var file = WorkFile { path, work, saved_at: Clock.monotonic() }
  file.save()
  file
}

// A find or the end of a level is saved at once, since what follows it may take much longer.
pub fn WorkFile.keep(edit self, event: Event) {
  if not event.add_to(edit @work.history) { return }

  can_wait = event is :failed(_, _, false) and Clock.monotonic() - @saved_at < save_interval
  if not can_wait { @save() }
}

// The file is replaced whole, so a kill, a reader or a second run never meets a part of one.
fn WorkFile.save(edit self) {
  io.save(@path, works.encode(@work)) catch e { fail FileError.unwritable(e) }
  @saved_at = Clock.monotonic()
}
