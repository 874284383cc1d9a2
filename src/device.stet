// The rule that a device follows. Computers that can't hear each other may each run a copy of its
// task, so it collects a cycle's commands, and obeys just one of them.
import ./plans { PlanId }

pub data Command { computer: Size, plan: PlanId }

// A device remembers nothing between cycles. If it insisted on the newest plan that it had ever
// seen, a computer that made a plan while cut off, and then died, would lock out the others for
// good.
pub fn obeyed(commands: [Command]) -> Command? {
  // It obeys a command whenever there is one, and never prefers an older plan.
  claim (result is none) == commands.is_empty()
  claim if result is some(chosen) {
    commands.has(chosen) and every other in commands { not other.plan.is_newer_than(chosen.plan) }
  }

  var chosen = try commands.first()
  for command in commands {
    if command.plan.is_newer_than(chosen.plan) { chosen = command }
  }

  chosen
}
