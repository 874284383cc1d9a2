import ./craft { Task }
import ./overview
import ./samples { with_long_warmup }
import ./shedding

// The plan that follows the first, once a has asked it to allow for the warm-up of `estimate`.
fn relieved(sample: Craft) -> List<Text> {
  var survivors = planner.survivors_without(sample, [])
  before = planner.arrange(sample, survivors).seats
  survivors[0].crowding = [0]
  arrangement = planner.rearrange(sample, survivors, before)
  overview.seating(sample, survivors, arrangement.seats) + shedding.explain(sample, arrangement)
}

test "a plan keeps room for the warm-up, and sheds only what doesn't fit beside it" {
  var sample = with_long_warmup()
  expect relieved(sample)[..2] == ["a  20/100  estimate", "b  20/100  uplink"]
  sample.computers[1].budget = 110
  expect relieved(sample) == ["a  20/100   estimate", "b  110/110  uplink, sample"]
}

test "a task that can't move isn't shed, and doesn't hold back one that can" {
  var sample = with_long_warmup()
  (function, blamed) =
    each((Size(0), "attitude, command (cost 150"), (Size(1), "command (cost 130"))
  sample.tasks.insert(1, Task { ..copy sample.tasks[1], name: "listen", function, devices: [1] })
  expect relieved(sample) == [
    "a  40/100  estimate, listen",
    "b  20/100  uplink",
    "science: it doesn't fit beside higher-ranked {blamed}, budget 200 on a, b, but no division among them works), since essential tasks have to stay put until the warm-up of estimate is over",
  ]
}

test "nothing changes if no task can move" {
  var sample = with_long_warmup()
  sample.tasks[1].devices = [1]
  expect relieved(sample) == ["a  40/100  estimate, uplink", "b  90/100  sample"]
}
