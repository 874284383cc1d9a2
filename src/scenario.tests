import ./samples { trio }

fn with_fault(fault: Str) -> Scenario { read(`{"cycles": 50, "faults": [` + fault + "]}", trio()) }

fn active_cycles(fault: Str) -> List<Size> {
  scenario = with_fault(fault)
  craft.positions(8).filter(cycle => not scenario.troubles_in(cycle).is_empty())
}

fn complaint(fault: Str) -> Text {
  _ = with_fault(fault) catch e { return e.message }
  "accepted"
}

test "a reset lasts one cycle by default, and other faults last for good" {
  expect active_cycles(`{"type": "reset", "computer": "a", "at": 5}`) == [5]
  expect active_cycles(`{"type": "reset", "computer": "a", "at": 2, "cycles": 3}`) == [2, 3, 4]
  expect active_cycles(`{"type": "fail", "computer": "a", "at": 5}`) == [5, 6, 7]
  expect active_cycles(`{"type": "cut", "computer": "a", "device": "wheel", "at": 6}`) == [6, 7]
  expect active_cycles(`{"type": "miss", "at": 6}`) == [6, 7]
}

test "the share of lost messages and the seed are read" {
  expect read(`{"cycles": 5, "loss_percent": 20, "seed": 7}`, trio())
    == Scenario { cycles: 5, loss_percent: 20, seed: 7 }
}

test "a miss that names no sender is of every sender" {
  [trouble] =
    with_fault(`{"type": "miss", "to": "b", "at": 0}`).troubles_in(0) else panic("one fault")
  expect trouble.blocks(0, 1) and trouble.blocks(2, 1) and not trouble.blocks(1, 0)
}

test "a fault that couldn't happen is refused" {
  expect complaint(`{"type": "fail", "computer": "d", "at": 5}`) == "there's no computer named d"
  expect complaint(`{"type": "fail", "computer": "a", "at": 50}`)
    == "a fault is at cycle 50, but the last cycle is 49"
  expect complaint(`{"type": "cut", "computer": "a", "device": "camera", "at": 5}`)
    == "a has no connection to camera to cut"
  expect complaint(`{"type": "miss", "from": "a", "to": "a", "at": 5}`)
    == "a computer sends no messages to itself"
  expect complaint(`{"type": "fail", "computer": "a", "at": 5, "cycles": 2}`)
    == `"faults[0]": line 1: the name at column 70 isn't allowed here`
  expect complaint(`{"type": "reset", "computer": "a", "at": 5, "cycles": 0}`).contains("cycles")
}
