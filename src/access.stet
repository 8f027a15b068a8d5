// Who may do what. Everyone with an account reads the same records, so this is only about changing
// them. `State.rules` stops a mutation that forgets to ask.
import ./roles { Role }

pub fn may_supervise(rank: Int) -> Bool { rank >= Role.supervisor.rank() }
