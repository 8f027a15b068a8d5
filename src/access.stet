// Who may do what. Everyone with an account reads the same records, so this is only about changing
// them. `State.rules` stops a mutation that forgets to ask.
import calls
import ./roles { Role }
import ./state { Stamp }

pub fn may_supervise(rank: Int) -> Bool { rank >= Role.supervisor.rank() }

// To work is to open and end incidents, log changes and confirm restorations.
pub fn may_work(rank: Int) -> Bool { rank >= Role.engineer.rank() }

pub fn check_may_work(rank: Int) {
  if not may_work(rank) {
    fail calls.forbidden("Your account can only view. Ask a supervisor to make you an engineer.")
  }
}

// `made` is the stamp on a change or a confirmation.
pub fn may_withdraw(user_id: Str, rank: Int, made: Stamp) -> Bool {
  may_supervise(rank) or (may_work(rank) and made.by == user_id)
}
