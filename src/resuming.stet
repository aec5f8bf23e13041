// Puts the options together with the search that a work file has kept.
import ./attempts { Bounds }
import ./numbers
import ./options { Options, new_work, read_number, wrong_use }
import ./work_files { Loaded }
import ./works { Goal, Work }

// Returns the name of an option that doesn't go with a search that was kept.
fn disagreement(options: Options, kept: Work) -> LogLine? {
  if options.number is some(typed) and numbers.parse(typed)?.nat != kept.number.nat {
    return "NUMBER"
  }

  if options.seed is some(seed) and seed != kept.first_seed { return "--seed" }

  bounds: Bounds? = if kept.goal is :fixed(fixed, _) { fixed } else { none }
  if options.b1 is not none and options.b1 != bounds?.b1 { return "--b1" }
  if options.b2 is not none and options.b2 != bounds?.b2 { return "--b2" }
  if options.curves is not none and bounds is none { return "--curves" }
  if options.digits is not none and bounds is not none { return "--digits" }
  none
}

// Returns the search that was kept, with any new effort or way to write its number, or else a new
// one.
pub fn work_from(options: Options, loaded: Loaded?) -> Work {
  claim if succeeds and options.number is some(typed) {
    numbers.parse(typed) == some(result.number)
  }

  claim if succeeds and loaded?.kept is some(kept) { result.number.nat == kept.work.number.nat }

  file = loaded else return new_work(options)
  kept = file.kept?.work else {
    if options.status { fail wrong_use("there's no work file {file.path.display()}") }
    return new_work(options)
  }

  if disagreement(options, kept) is some(name) {
    fail wrong_use("{name} disagrees with the search in {file.path.display()}")
  }

  goal: Goal = match kept.goal {
    :rising(digits) => :rising(options.digits else digits)
    :fixed(bounds, count) => :fixed(bounds, options.curves else count)
  }

  typed = options.number else return Work { ..kept, goal }
  Work { ..kept, goal, number: read_number(typed) }
}
