// What a computer needs of a plan for its warm-ups, and how that reaches the planner. Each computer
// broadcasts its needs, and they become part of its place in the group. So a need that begins or
// ends prompts a plan, as a link that changes does.
//
//   the computer has         its Survivor lists the task as   so a plan
//   an open stall            stalled                          keeps room for the warm-up
//   a chronic stall          stalled and chronic              keeps it without taking turns
//   a task that has settled  settled                          leaves it there, at its usual cost
//   an open request          crowding                         moves tasks out of the warm-up's way
import ./planner { Survivor }
import ./requests { Request }
import ./stalls { Stall }
import ./warmth { Warmth }

pub data Needs {
  stalls: List<Stall> = [],
  requests: List<Request> = [],
  settled: List<Size> = [],  // the tasks that kept stalling, and are now warm here
}

// Fills in what a member of the group needs, as far as the computer with `own` needs has heard.
pub fn fill_in(edit member: Survivor, own: Needs, warmth: Warmth) {
  needs: read Needs = if member.computer == warmth.me {
    own
  } else {
    warmth.hearsay.status_of(member.computer)?.needs else return
  }

  // The computer that stalled may not have heard yet that the task is warm, and a plan that shed it
  // for that would lose its state.
  open =
    needs.stalls.filter(stall => stall.stage.is_open and not stall.is_cured(warmth, own.settled))
  member.stalled = open.map(stall => stall.task)
  member.chronic = open.filter(stall => stall.stage == :chronic).map(stall => stall.task)
  member.settled = needs.settled
  member.crowding = needs.requests.filter(request => request.is_open).map(request => request.task)
}
