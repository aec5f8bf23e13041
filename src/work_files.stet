// Reads a work file, and keeps it up to date as a search goes on.
import file_changes { Snapshot }
import io
import ./events { Event }
import ./works { Work }

// A run that's killed may lose five seconds of work. This stays well within that.
const save_interval = 1s

// The umask is taken from this. Without it, a new file would be private.
const new_file_mode = 0o666

pub type FileError = damaged(Text) | unreadable(io.Error) | unwritable(io.Error) | changed(Text)

// A search, and the bytes that it was read from.
pub data Kept { work: Work, contents: List<u8> }

// What a run found at a path as it began. `kept` is none if there was no such file.
pub data Loaded { path: Path, kept: Kept? }

pub fn load(path: Path) -> Loaded {
  kept = read_work(path) catch e {
    if e.reason is :missing | :not_folder { return Loaded { path, kept: none } }
    fail FileError.unreadable(e)
  }

  if kept is none { fail FileError.damaged(path.display()) }
  Loaded { path, kept }
}

// A file that was named by mistake may not fit in memory, so this looks at its start first.
fn read_work(path: Path) -> Kept? {
  start = try io.open(path).read_exact(0, works.heading.size)
  if not start.starts_with(works.heading) { return none }

  contents = io.read(path)
  Kept { work: try works.decode(contents), contents }
}

pub type WorkFile {
  path: Path,
  work: Work,
  contents: List<u8>?,  // What this run last read or wrote there.
  saved_at: MonotonicTime,
  has_unsaved_work: Bool = false,
}

// Saves at once, so a file that can't be written is noticed before any time goes on curves.
pub fn WorkFile.start(loaded: Loaded, work: Work) -> WorkFile {
  contents = loaded.kept?.contents
  var file = WorkFile { path: loaded.path, work, contents, saved_at: Clock.monotonic() }
  file.save()
  file
}

// Whatever may be followed by a long wait is saved at once, along with any work that has waited.
pub fn WorkFile.keep(edit self, event: Event) {
  if event.add_to(edit @work.history) { @has_unsaved_work = true }

  can_wait = is_followed_soon(event) and Clock.monotonic() - @saved_at < save_interval
  if @has_unsaved_work and not can_wait { @save() }
}

// Whether the next event should come about as soon as this one did.
fn is_followed_soon(event: Event) -> Bool {
  :failed(_, _, next) = event else return false
  match next {
    :another_round => true
    // Each of these may take many times as long as the last round did.
    :end_of_level | :stages | :lower_bounds | :parts => false
  }
}

// The file is replaced whole, so a kill, a reader or a second run never meets a part of one.
fn WorkFile.save(edit self) {
  text = works.encode(@work)
  is_saved = replace_if_holding(@path, @contents, text) or replace_if_holding(@path, none, text)
  if not is_saved { fail FileError.changed(@path.display()) }

  @contents = text.into_bytes()
  @saved_at = Clock.monotonic()
  @has_unsaved_work = false
}

// Returns false, and leaves the file alone, unless it holds `expected`. A missing file holds none.
fn replace_if_holding(path: Path, expected: List<u8>?, text: Str) -> Bool {
  Snapshot { bytes: expected }.replace_if_unchanged(path, text, new_file_mode) catch e {
    if e.reason is :changed | :is_folder | :not_file { return false }
    fail FileError.unwritable(e)
  }

  true
}
