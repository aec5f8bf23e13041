// What a search reports as it goes.
import big { Nat }
import ./finds { Find }
import ./histories { History, Tried }
import ./plans { Level }

// A failure is urgent unless all that comes next is another round like the last.
pub type Event =
  | trying(Nat, Level)                       // These curves are about to be tried on this number.
  | failed(Nat, end: Size, is_urgent: Bool)  // The curves before `end` have failed on it.
  | found(Find, curve: Size)

// Returns false if that adds nothing.
pub fn Event.add_to(self, edit history: History) -> Bool {
  match self {
    :trying(_, _) => false
    :failed(n, end, _) => history.add(n, Tried { failed: end })
    :found(find, curve) => history.add(find.number, Tried { failed: curve, factor: find.factor })
  }
}

pub fn failed_event(n: Nat, end: Size, is_urgent: Bool) -> Event { :failed(copy n, end, is_urgent) }
