// What a search reports as it goes.
import big { Nat }
import ./finds { Find }
import ./histories { History, Tried }
import ./plans { Level }

pub type Event =
  | trying(Nat, Level)            // These curves are about to be tried on this number.
  | failed(Nat, end: Size, Next)  // The curves before `end` have failed on it.
  | found(Find, curve: Size)

// What the search goes on to, after it reports that curves have failed.
pub type Next =
  | another_round  // It has the same number and bounds as the last.
  | end_of_level
  | stages        // They're run on the batches that screening didn't clear.
  | lower_bounds  // A curve has caught every prime.
  | parts         // The parts that a find has left are tested and searched.

// Returns false if that adds nothing.
pub fn Event.add_to(self, edit history: History) -> Bool {
  match self {
    :trying(_, _) => false
    :failed(n, end, _) => history.add(n, Tried { failed: end })
    :found(find, curve) => history.add(find.number, Tried { failed: curve, factor: find.factor })
  }
}

// Every report of failed curves is made here, so that claims can say when one may be.
pub fn failed_event(n: Nat, end: Size, next: Next) -> Event { :failed(copy n, end, next) }
