// What the machine reports as it runs.
import ./channel { Target }
import ./crank { Finding }
import ./units { Tick }

// There's no angle while the processor is searching for the gap.
pub data Event { tick: Tick, angle: Int?, kind: Kind }

pub type Kind =
  | pin(channel: Int, is_high: Bool, cause: Target?)  // There's no cause if an instruction set it.
  | served(channel: Int, delay: Int)
  | gap(Finding)
  | still_waiting(channel: Int, delay: Int)
  | end
