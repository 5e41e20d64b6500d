// One investor's row in a closing, or in the draft of one.
import ./amount { Euros }
import ./terms { Limit }

pub type Admitted = Int where it >= 0

// The name, promise and limit are copies, so that a held closing keeps them as they were.
pub data Admission {
  key id: Text,
  name: Text,
  promised: Euros,
  limit: Limit?,
  before: Admitted,
  after: Admitted,
}

pub fn Admission.added(self) -> Int { @after - @before }

pub table Kind | label: Str {
  newcomer     | "Newcomer"
  top_up       | "Top-up"
  unchanged    | "Unchanged"
}

pub fn Admission.kind(self) -> Kind {
  if @before == 0 { :newcomer } else if @after > @before { :top_up } else { :unchanged }
}
