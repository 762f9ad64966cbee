// What a server does with a ticket that reaches it (R8).
import ./ticket { Kind, Number }

// No restart up to this number can take the server down. It starts at 0, and rises to each higher
// ticket that the server receives (R8), or to the restart that it held when it was replaced (R18).
pub type Last = Int where it >= 0

pub type Reaction = ignored | restarting | repeated | alive

pub data Receipt { last: Last, is_up: Bool, reaction: Reaction, sends_done: Bool }

// The receipt function of P2, for a server that is up.
pub fn receipt(last: Last, kind: Kind, number: Number) -> Receipt {
  claim (not result.is_up) == (kind == :restart and number > last)
  claim result.last == max(last, number)

  claim (result.reaction == :ignored) == (number < last)
  claim (result.reaction == :restarting) == (not result.is_up)
  claim (result.reaction == :repeated) == (kind == :restart and number == last)
  claim (result.reaction == :alive) == (kind == :probe and number >= last)

  // A server never reports that it's done as it goes down, or for a ticket that's out of date.
  claim result.sends_done == (result.is_up and number >= last)

  if number < last {
    return Receipt { last, is_up: true, reaction: :ignored, sends_done: false }
  }

  match kind {
    :restart if number > last => Receipt {
      last: number,
      is_up: false,
      reaction: :restarting,
      sends_done: false,
    }
    :restart => Receipt { last, is_up: true, reaction: :repeated, sends_done: true }
    :probe => Receipt { last: number, is_up: true, reaction: :alive, sends_done: true }
  }
}
