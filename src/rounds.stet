// Runs a round of curves, which has a batch for each core.
import big { Nat }
import parallel
import ./attempts { Batch, Bounds, Trial, Verdict, batch_size, batches_are_faithful, plain_outcome }
import ./events { Event, failed_event }
import ./finds { Find }
import ./plain_search { is_spent, plain_split }
import ./plans { Plan, bounds_of }
import ./positions { Position }

part proofs/rounds

// The plan's curves from `first` up to `end`, which have the same bounds, on the number `n`.
pub data Round { n: read Nat, plan: read Plan, first: Size, end: Size, bounds: Bounds }
  where first < end

// Returns the find of the first curve that splits the number, along with its position.
pub fn Round.run<E>(self, notify: fn(Event) fails E) -> (Find, Position)? {
  proved require @is_in_plan()
  claim if succeeds and result is some((find, position)) {
    find.number == @n
      and find.seed == @plan.seed_of(position.curve)
      and @first <= position.curve < @end
      and position.suits(@n, @plan)
  }

  claim if succeeds and batches_are_faithful() and result is some((find, position)) {
    plain_split(@n, @plan, position.curve) == some(find.bounds) and @is_spent_before(position.curve)
  }

  claim if succeeds and batches_are_faithful() and result is none { @is_spent_before(@end) }
  claim before failed_event(number, end, _) {
    if batches_are_faithful() { number == @n and @is_spent_before(end) }
  }

  trials = @trials(notify)
  for at, trial in trials {
    invariant if batches_are_faithful() { @is_spent_before(@first + at) }

    curve = @first + at
    if trial.outcome == :everything { notify(failed_event(@n, curve, :lower_bounds)) }
    find = finds.from_outcome(trial.outcome, @n, @plan.seed_of(curve), @bounds) else continue
    notify(:found(find, curve))
    return (find, @position_at(curve, trials))
  }

  none
}

fn Round.position_at(self, curve: Size, trials: [Trial]) -> Position {
  proved require @is_in_plan() and trials.size == @end - @first and @are_right(trials, @first)
  claim result.curve == curve and result.suits(@n, @plan)

  Position { curve, round_start: @first, catchable: trials.map(trial => trial.catchable) }
}

// Returns each curve's trial, in order.
fn Round.trials<E>(self, notify: fn(Event) fails E) -> List<Trial> {
  proved require @is_in_plan()
  claim if succeeds { result.size == @end - @first and @are_right(result, @first) }
  claim before failed_event(number, end, _) {
    if batches_are_faithful() { number == @n and @is_spent_before(end) }
  }

  // In one pass, a batch's stages can run while other batches are still being screened.
  if @has_short_stages() {
    return @join(parallel.filled_by(@batch_count(), at => @finish_batch(at, @screen_batch(at))))
  }

  // Otherwise what screening has cleared is reported first, and doesn't wait for the stages.
  verdicts = parallel.filled_by(@batch_count(), at => @screen_batch(at))
  if @end_of_cleared(verdicts) is some(end) { notify(failed_event(@n, end, :stages)) }
  @join(parallel.filled_by(verdicts.size, at => @finish_batch(at, verdicts[at])))
}

// The stages take the longest if the whole number is suspect. A product's time grows with the
// square of its length, from about 256 bits up, and a step of B1 costs about as much as 100 of B2.
fn Round.has_short_stages(self) -> Bool {
  bits = max(@n.bit_length(), 256)
  100 * @bounds.b1 + @bounds.b2 <= @plan.max_short_cost / bits / bits
}

// Returns the first curve that screening hasn't cleared, if its batch has suspects.
fn Round.end_of_cleared(self, verdicts: [Verdict]) -> Size? {
  require verdicts.size == @batch_count()
  proved require @is_in_plan() and every at, verdict in verdicts { @is_reliable(verdict, at) }
  claim if batches_are_faithful() and result is some(end) { @is_spent_before(end) }

  at = try verdicts.find_where(verdict => verdict != :cleared)
  proof @cleared_batches_fail(verdicts, at)
  if verdicts[at] is :suspected(_) { @batch_start(at) } else { none }
}

fn Round.screen_batch(self, at: Size) -> Verdict {
  require at < @batch_count()
  claim @is_reliable(result, at)

  @batch(at).screen()
}

fn Round.finish_batch(self, at: Size, verdict: Verdict) -> List<Trial> {
  require at < @batch_count()
  proved require @is_reliable(verdict, at)
  claim @are_trials_of_batch(result, at)

  @batch(at).finish(verdict)
}

fn Round.join(self, batches: [List<Trial>]) -> List<Trial> {
  require batches.size == @batch_count()
  proved require every at, batch in batches { @are_trials_of_batch(batch, at) }
  claim result.size == @end - @first and @are_right(result, @first)

  var trials = List<Trial>()
  for done, batch in batches {
    invariant trials.size == min(done * batch_size, @end - @first)

    trials.extend(batch)
  }

  trials
}

fn Round.batch(self, at: Size) -> Batch {
  require at < @batch_count()
  claim @has_batch(result, at)

  start = @batch_start(at)
  seeds = List.filled_by(min(batch_size, @end - start), lane => @plan.seed_of(start + lane))
  Batch { n: @n, seeds, bounds: @bounds }
}

fn Round.batch_count(self) -> Size { (@end - @first).ceil_div(batch_size) }

fn Round.batch_start(self, at: Size) -> Size { @first + at * batch_size }
