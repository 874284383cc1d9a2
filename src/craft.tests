import ./samples { satellite, satellite_file }

// The message that the sample gets once a piece of it is replaced.
fn complaint(piece: Str, replacement: Str) -> Text {
  _ = read(satellite_file.replace(piece, replacement)) catch e { return e.message }
  "accepted"
}

test "essential functions rank first, and the first to be shed ranks last" {
  expect satellite().functions.map(function => function.name)
    == ["power", "attitude", "command", "thermal", "downlink", "imaging", "science"]
}

test "a task knows its function and its devices" {
  sample = satellite()
  expect sample.tasks_of(1).map(task => sample.tasks[task].name) == ["estimate", "steer"]
  expect sample.tasks[2].devices.map(device => sample.devices[device]) == ["wheels"]
}

test "a device that a computer lists twice is one link" {
  expect read(satellite_file.replace(`"radio", "heaters"`, `"radio", "heaters", "radio"`))
    == satellite()
}

test "budgets and costs are read exactly, at both of their limits" {
  load = each(0, 4_000_000_000)
  sample = read(satellite_file.replace(": 90", ": {load}").replace(": 15", ": {load}"))
  expect sample.computers[2].budget == load and sample.tasks[0].cost == load
}

test "a standby costs as much as its task unless the file says otherwise" {
  expect satellite().tasks[0].standby_cost == 5
  expect satellite().tasks[3].standby_cost == 20
}

test "a mistake in the file is named" {
  expect complaint(`"obc-b"`, `"obc-a"`) == "obc-a names two computers"
  expect complaint(`"command"`, `"power"`) == "power names two functions"
  expect complaint(`"steer"`, `"charge"`) == "charge names two tasks"
  expect complaint(`["wheels"]`, `["wheel"]`) == "there's no connected device named wheel"
  expect complaint(`["wheels"]`, `["radio"]`) == "radio is used twice, but a device has one task"
  expect complaint(`"standbys": 1`, `"standbys": 3`)
    == "charge has more copies than there are computers"
  expect complaint(`[{ "name": "heat", "cost": 15, "devices": ["heaters"] }]`, "[]")
    == "thermal has no tasks"
  expect read(`{"computers": [], "functions": []}`) fails Mistake {
    message: "there are no computers",
  }
}

test "shed_order has each optional function once, and nothing else" {
  expect complaint(`["science", `, `[`) == "science is optional, so it has to be in shed_order"
  expect complaint(`["science", `, `["science", "science", `) == "science is in shed_order twice"
  expect complaint(`["science", `, `["science", "power", `)
    == "power is in shed_order, but isn't an optional function"
}

test "a bad number, name or field is refused with its place" {
  expect complaint(`"budget": 90`, `"budget": -1`).contains("computers[2].budget")
  expect complaint(`"obc-b"`, `"obc b"`).contains("computers[1].name")
  expect complaint(`"essential"`, `"esential"`).contains("esential")
}

test "expiry is at least 1, and by default ten times silence + notice" {
  (timing, lifetime) = each(
    (`{}`, 60),
    (`{"expiry": 1}`, 1),
    (`{"silence": 2, "notice": 5}`, 70),
    (`{"silence": 4000000000, "notice": 4000000000}`, 80_000_000_000),
  )
  sample = read(satellite_file.replace(`"shed_order"`, "\"timing\": {timing}, \"shed_order\""))
  expect sample.timing.state_lifetime() == lifetime
  expect complaint(`"shed_order"`, `"timing": {"expiry": 0}, "shed_order"`)
    .contains("timing.expiry")
}

test "a task is due in every cycle unless it has a period" {
  (fields, cadence) = each(
    (`"cost": 15`, Cadence { period: 1, phase: 0 }),
    (`"cost": 15, "period": 4`, Cadence { period: 4, phase: 0 }),
    (`"cost": 15, "period": 1000, "phase": 999`, Cadence { period: 1000, phase: 999 }),
  )
  expect read(satellite_file.replace(`"cost": 15`, fields)).tasks[0].cadence == cadence
}

test "a bad period, phase or frame is named" {
  (fields, expected) = each(
    (`"period": 0`, "tasks[1].period"),
    (`"period": 1.5`, "tasks[1].period"),
    (`"period": 4, "phase": -1`, "tasks[1].phase"),
    (`"period": 4, "phase": 4`, "the phase of compress has to be less than its period, 4"),
    (`"phase": 1`, "the phase of compress has to be less than its period, 1"),
    (`"period": 1001`, "the frame, the least common multiple of the periods, is over 1000 cycles"),
  )
  expect complaint(`"cost": 40`, "\"cost\": 40, {fields}").contains(expected)
}

test "a warm-up run costs as much as any other unless the file says otherwise" {
  (fields, warmup_cost) = each(
    (`"cost": 40`, 40),
    (`"cost": 40, "warmup_cost": 0`, 0),
    (`"cost": 40, "warmup_cost": 4000000000`, 4_000_000_000),
  )
  sample = read(satellite_file.replace(`"cost": 40`, fields))
  task = sample.tasks.first_where(task => task.name == "compress") else panic("it's in the sample")
  expect task.warmup_cost == warmup_cost and task.standby_cost == 40
}

test "a bad warmup_cost is named" {
  value = each("-1", "4000000001", "1.5", `"5"`, "true", "null", "[]")
  expect complaint(`"cost": 40`, "\"cost\": 40, \"warmup_cost\": {value}").contains("warmup_cost")
}
