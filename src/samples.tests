// Spacecraft that several modules' tests use.
import random
import ./cadence { Cadence }
import ./craft { Computer, Craft, Cycles, Function, Load, SomeCycles, Task, Timing, positions }

pub const satellite_file: [u8] = embed "../examples/satellite.json"

pub fn satellite() -> Craft {
  craft.read(satellite_file) catch e { panic("{e.message}") }
}

pub fn parse(source: Str) -> Craft {
  craft.read(source) catch e { panic("{e.message}") }
}

// A small spacecraft that often can't run everything. Task n may use device n.
pub fn random_craft(edit rng: random.Rng, computer_count: Size, task_count: Size) -> Craft {
  computers = positions(computer_count).map(at => Computer {
    name: "c{at}",
    budget: Load(4 + rng.below(10)),
    devices: positions(task_count).filter(_ => rng.below(4) > 0),
  })

  essential_count = rng.below(4)
  var functions = List<Function>(), tasks = List<Task>()
  for at in positions(task_count) {
    if at == 0 or rng.below(3) > 0 {
      is_essential = functions.size < essential_count
      functions.push(Function { name: "f{functions.size}", is_essential })
    }

    cost = Load(1 + rng.below(7))
    tasks.push(Task {
      name: "t{at}",
      function: Size(functions.size - 1),
      cost,
      devices: if rng.below(4) > 0 { [at] } else { [] },
      standbys: Size(if rng.below(3) == 0 { rng.below(computer_count) } else { 0 }),
      standby_cost: Load(rng.below(4)),
      warmup: Cycles(rng.below(3)),
      warmup_cost: cost,
    })
  }

  devices = positions(task_count).map(at => "d{at}")
  Craft { computers, devices, functions, tasks, timing: Timing {}, search_steps: 200_000 }
}

// The frame is at most 12.
pub fn random_cadence(edit rng: random.Rng) -> Cadence {
  period = [1, 2, 2, 3, 4, 6, 12][rng.below(7)]
  Cadence { period: SomeCycles(period), phase: Cycles(rng.below(period)) }
}

pub fn with_random_periods(take sample: Craft, edit rng: random.Rng) -> Craft {
  for edit task in sample.tasks { task.cadence = random_cadence(edit rng) }
  sample
}

// Many of these cost more than there's room for.
pub fn with_random_warmup_costs(take sample: Craft, edit rng: random.Rng) -> Craft {
  for edit task in sample.tasks { task.warmup_cost = Load(rng.below(12)) }
  sample
}

// Three computers, with one task that has a standby and one that doesn't. At first, a runs `steer`,
// c stands by for it, and b runs `snap`.
pub fn trio() -> Craft {
  parse(`
    {"computers": [
      {"name": "a", "budget": 10, "devices": ["wheel"]},
      {"name": "b", "budget": 10, "devices": ["wheel", "camera"]},
      {"name": "c", "budget": 10, "devices": ["wheel", "camera"]}],
    "functions": [
      {"name": "pointing", "essential": true, "tasks": [
        {"name": "steer", "cost": 6, "devices": ["wheel"], "standbys": 1, "standby_cost": 1, "warmup": 4}]},
      {"name": "imaging", "tasks": [{"name": "snap", "cost": 5, "devices": ["camera"], "warmup": 2}]}],
    "shed_order": ["imaging"]}
    `)
}

// The trio's devices.
pub const wheel: Size = 0
pub const camera: Size = 1

// The trio and d, which only reaches the camera. Here it's c that runs `snap` at first.
pub fn quartet() -> Craft {
  var sample = trio()
  sample.computers.push(Computer { name: "d", budget: 5, devices: [1] })
  sample
}

// Only a and b reach the wheels, and b has to give up imaging to steer. c is a bystander.
pub fn pair_and_bystander() -> Craft {
  parse(`
    {"computers": [
      {"name": "a", "budget": 10, "devices": ["wheels"]},
      {"name": "b", "budget": 10, "devices": ["wheels", "camera"]},
      {"name": "c", "budget": 5, "devices": []}],
    "functions": [
      {"name": "attitude", "essential": true, "tasks": [
        {"name": "steer", "cost": 8, "devices": ["wheels"], "standbys": 1, "standby_cost": 2, "warmup": 2}]},
      {"name": "imaging", "tasks": [{"name": "capture", "cost": 6, "devices": ["camera"]}]}],
    "shed_order": ["imaging"]}
    `)
}

// The same with no imaging, and a longer warm-up.
pub fn steering_pair() -> Craft {
  parse(`
    {"computers": [
      {"name": "a", "budget": 10, "devices": ["wheels"]},
      {"name": "b", "budget": 10, "devices": ["wheels"]},
      {"name": "c", "budget": 5, "devices": []}],
    "functions": [
      {"name": "attitude", "essential": true, "tasks": [
        {"name": "steer", "cost": 8, "devices": ["wheels"], "standbys": 1, "standby_cost": 2, "warmup": 4}]}]}
    `)
}

// a runs `steer` and b runs `uplink`. d could run either, but not both, in place of `capture`.
pub fn with_understudy() -> Craft {
  parse(`
    {"computers": [
      {"name": "a", "budget": 10, "devices": ["wheels"]},
      {"name": "b", "budget": 10, "devices": ["radio"]},
      {"name": "c", "budget": 10, "devices": []},
      {"name": "d", "budget": 10, "devices": ["wheels", "radio", "camera"]}],
    "functions": [
      {"name": "attitude", "essential": true, "tasks": [{"name": "steer", "cost": 8, "devices": ["wheels"]}]},
      {"name": "command", "essential": true, "tasks": [{"name": "uplink", "cost": 8, "devices": ["radio"]}]},
      {"name": "imaging", "tasks": [{"name": "capture", "cost": 6, "devices": ["camera"]}]}],
    "shed_order": ["imaging"]}
    `)
}

// The sample satellite with obc-c, which is listed last and is like obc-a.
pub fn satellite_with_spare() -> Craft {
  var sample = satellite()
  sample.computers.push(Computer { ..copy sample.computers[0], name: "obc-c" })
  sample
}

// One computer with 75 of its 100 in use. The parameters are the costs of warm-up runs.
pub fn lone_computer(estimate: Load = 25, capture: Load = 30) -> Craft {
  var sample = parse(`
    {"computers": [{"name": "obc", "budget": 100, "devices": ["tracker", "wheels", "camera"]}],
    "functions": [
      {"name": "attitude", "essential": true, "tasks": [
        {"name": "estimate", "cost": 25, "devices": ["tracker"], "warmup": 3},
        {"name": "steer", "cost": 20, "devices": ["wheels"]}]},
      {"name": "imaging", "tasks": [{"name": "capture", "cost": 30, "devices": ["camera"], "warmup": 2}]}],
    "shed_order": ["imaging"]}
    `)
  sample.tasks[0].warmup_cost = estimate
  sample.tasks[2].warmup_cost = capture
  sample
}

// capture and transmit take turns on payload, and both cost more while they warm up.
pub fn with_costly_turns() -> Craft {
  parse(`
    {"computers": [
      {"name": "obc", "budget": 100, "devices": ["battery"]},
      {"name": "payload", "budget": 200, "devices": ["heaters", "camera", "x-band"]}],
    "functions": [
      {"name": "power", "essential": true, "tasks": [{"name": "charge", "cost": 15, "devices": ["battery"]}]},
      {"name": "thermal", "essential": true, "tasks": [{"name": "heat", "cost": 10, "devices": ["heaters"]}]},
      {"name": "imaging", "essential": true, "tasks": [
        {"name": "capture", "cost": 20, "devices": ["camera"], "period": 2, "phase": 0, "warmup": 2, "warmup_cost": 50}]},
      {"name": "downlink", "essential": true, "tasks": [
        {"name": "transmit", "cost": 30, "devices": ["x-band"], "period": 2, "phase": 1, "warmup": 1, "warmup_cost": 45}]}]}
    `)
}

// a runs `estimate` and `uplink`, but has no room for `uplink` during a warm-up. b runs `sample`.
pub fn with_long_warmup() -> Craft {
  parse(`
    {"computers": [{"name": "a", "budget": 100, "devices": ["tracker", "radio"]}, {"name": "b", "budget": 100}],
    "functions": [
      {"name": "attitude", "essential": true, "tasks": [
        {"name": "estimate", "cost": 20, "devices": ["tracker"], "warmup": 500, "warmup_cost": 90}]},
      {"name": "command", "essential": true, "tasks": [{"name": "uplink", "cost": 20}]},
      {"name": "science", "tasks": [{"name": "sample", "cost": 90}]}],
    "shed_order": ["science"]}
    `)
}

// b runs `estimate` and `steer`, and can warm them up in turn. a has no room to warm up either.
pub fn with_two_warmups() -> Craft {
  parse(`
    {"computers": [{"name": "a", "budget": 100, "devices": ["battery"]}, {"name": "b", "budget": 100}],
    "functions": [
      {"name": "power", "essential": true, "tasks": [{"name": "charge", "cost": 50, "devices": ["battery"]}]},
      {"name": "attitude", "essential": true, "tasks": [
        {"name": "estimate", "cost": 20, "warmup": 2, "warmup_cost": 60},
        {"name": "steer", "cost": 20, "warmup": 2, "warmup_cost": 60}]}]}
    `)
}

// b can't run `steer` beside `capture`, since they're both due in cycle 1.
pub fn periodic_pair() -> Craft {
  parse(`
    {"computers": [
      {"name": "a", "budget": 10, "devices": ["wheels"]},
      {"name": "b", "budget": 10, "devices": ["wheels", "camera", "radio"]}],
    "functions": [
      {"name": "attitude", "essential": true, "tasks": [
        {"name": "steer", "cost": 8, "devices": ["wheels"], "period": 4, "phase": 1, "standbys": 1, "standby_cost": 2, "warmup": 2}]},
      {"name": "imaging", "tasks": [{"name": "capture", "cost": 7, "devices": ["camera"], "period": 2, "phase": 1}]},
      {"name": "downlink", "tasks": [{"name": "transmit", "cost": 6, "devices": ["radio"], "period": 4, "phase": 2}]}],
    "shed_order": ["downlink", "imaging"]}
    `)
}
