// What a computer knows of which tasks have a warm copy, on itself or on another.
import ./craft { Craft }
import ./handover { Slot }
import ./hearsay { Hearsay, Word }
import ./plans { Plan }

// A view of one computer's memory in one cycle.
pub data Warmth { craft: read Craft, cycle: Int, me: Size, slots: [Slot], hearsay: read Hearsay }

type Readiness =
  | cold
  | held_up  // another computer has a warm copy, but no room to run it
  | ready

// How ready the task's best copy is, of this computer's and those that the words tell of.
fn Warmth.readiness(self, task: Size, words: [Frozen<Word>]) -> Readiness {
  if @slots[task].is_warm(@cycle, @craft.tasks[task], @craft.timing)
      or words.any(word => word.working.has(task)) {
    return :ready
  }

  if words.any(word => word.held_up.has(task)) { :held_up } else { :cold }
}

// Stalls ask whether the task can do without a warm-up. Another computer's copy that's held up
// doesn't show that, since it's missing its runs, and its state may expire before it has room.
pub fn Warmth.has_ready_copy(self, task: Size) -> Bool {
  @readiness(task, @hearsay.current(@cycle)) == :ready
}

// Requests ask which of the plan's essential tasks have a costly warm-up to get through. One that's
// held up hasn't, since its next run will be at its usual cost. And no other computer's copy spares
// this one a warm-up.
pub fn Warmth.cold_essentials(self, plan: Plan) -> List<Size> {
  partners = @partners()
  plan.arrangement.seats
    .filter(seat => {
      seat.is_essential(@craft)
        and @craft.tasks[seat.task].has_costly_warmup()
        and @readiness(seat.task, if seat.computer == @me { [] } else { partners[..] }) == :cold
    })
    .map(seat => seat.task)
}

// The words of the computers whose newest plans include this one.
pub fn Warmth.partners(self) -> List<Frozen<Word>> {
  @hearsay.current(@cycle).filter(word => word.status.newest_plan()?.includes(@me) == true)
}
