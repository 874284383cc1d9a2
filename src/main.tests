// These tests run the real main on a simulated machine.
import server/scenarios { CommandResult, run_command, write_file }
import ./samples { satellite_file, with_costly_turns }

fn with_tool(scene: fn()) {
  scenarios.run(main, autostart: false, () => {
    write_file("craft", satellite_file)
    scene()
  })
}

fn refusal(message: Str) -> CommandResult {
  CommandResult { exit_code: 2, stderr: "survive: {message}\n" }
}

test "check ranks the functions" with scenarios {
  with_tool(() => {
    expect run_command("check craft").stdout
      == "Most important first: power, attitude, command, thermal, downlink, imaging, science\n"
  })
}

test "a file that's missing or wrong ends the command with 2" with scenarios {
  with_tool(() => {
    write_file("empty", `{"computers": [], "functions": []}`)
    expect run_command("check empty") == refusal("empty: there are no computers")
    expect run_command("check x") == refusal(`"x": no such file or folder`)
  })
}

test "an expiry of 0 is refused" with scenarios {
  with_tool(() => {
    write_file(
      "craft",
      satellite_file.replace(`"shed_order"`, `"timing": {"expiry": 0}, "shed_order"`),
    )
    write_file("day", `{"cycles": 60}`)
    outcome = run_command("run craft day")
    expect outcome.exit_code == 2 and outcome.stdout == "" and outcome.stderr.contains("expiry")
  })
}

test "a phase that's too late, or a frame that's too long, is refused" with scenarios {
  with_tool(() => {
    (tasks, named) = each(
      (`{"name": "steer", "cost": 4, "devices": ["wheels"], "period": 4, "phase": 4}`, "phase"),
      (
        `
          {"name": "estimate", "cost": 5, "devices": ["tracker"], "period": 77},
          {"name": "steer", "cost": 4, "devices": ["wheels"], "period": 13}
          `,
        "frame",
      ),
    )
    source = `
      {"computers": [{"name": "a", "budget": 10, "devices": ["tracker", "wheels"]}],
      "functions": [{"name": "attitude", "essential": true, "tasks": [TASKS]}]}
      `
    write_file("craft", source.replace("TASKS", tasks))
    outcome = run_command("check craft")
    expect outcome.exit_code == 2 and outcome.stdout == "" and outcome.stderr.contains(named)
  })
}

test "plan shows what's left without a computer" with scenarios {
  with_tool(() => {
    expect run_command("plan craft --failed obc-a --failed payload").stdout == """
      Computers
        obc-b  80/100  charge, estimate, steer, uplink

      Shed
        standby 1 of charge: each copy needs its own computer, and only obc-b can run the task
        standby 1 of estimate: each copy needs its own computer, and only obc-b can run the task
        standby 1 of steer: each copy needs its own computer, and only obc-b can run the task
        thermal: heat needs a computer that reaches heaters, and none does
        downlink: it doesn't fit beside higher-ranked power, attitude, command (cost 115, budget 100 on obc-b)
        imaging: it doesn't fit beside higher-ranked attitude (cost 115, budget 100 on obc-b)
        science: sample needs a computer that reaches magnetometer, and none does

      """
    expect run_command("plan craft --failed obc-c") == refusal("there's no computer named obc-c")
  })
}

test "plan fits work cycle by cycle, and gives loads and costs for the busiest" with scenarios {
  with_tool(() => {
    write_file(
      "craft",
      `
        {"computers": [{"name": "a", "budget": 10, "devices": ["wheels", "radio", "camera", "x-band", "probe"]}],
        "functions": [
          {"name": "attitude", "essential": true, "tasks": [{"name": "steer", "cost": 4, "devices": ["wheels"]}]},
          {"name": "command", "essential": true, "tasks": [{"name": "uplink", "cost": 6, "devices": ["radio"], "period": 2}]},
          {"name": "imaging", "tasks": [{"name": "capture", "cost": 5, "devices": ["camera"], "period": 4, "phase": 1}]},
          {"name": "downlink", "tasks": [{"name": "transmit", "cost": 3, "devices": ["x-band"], "period": 4, "phase": 3}]},
          {"name": "science", "tasks": [{"name": "sample", "cost": 1, "devices": ["probe"], "period": 3, "phase": 1}]}],
        "shed_order": ["science", "downlink", "imaging"]}
        `,
    )
    expect run_command("plan craft").stdout == """
      Computers
        a  10/10  steer, uplink, capture, transmit

      Shed
        science: it doesn't fit beside higher-ranked attitude, command (cost 11, budget 10 on a)

      """
  })
}

test "schedule shows what's due in each cycle of the frame" with scenarios {
  with_tool(() => {
    write_file(
      "craft",
      `
        {"computers": [
          {"name": "a", "budget": 10, "devices": ["wheels"]},
          {"name": "b", "budget": 10, "devices": ["wheels", "camera", "radio"]},
          {"name": "c", "budget": 10, "devices": ["wheels", "camera"]}],
        "functions": [
          {"name": "attitude", "essential": true, "tasks": [
            {"name": "steer", "cost": 8, "devices": ["wheels"], "period": 4, "phase": 1, "standbys": 1, "standby_cost": 2, "warmup": 2}]},
          {"name": "imaging", "tasks": [{"name": "capture", "cost": 7, "devices": ["camera"], "period": 2, "phase": 1}]},
          {"name": "downlink", "tasks": [{"name": "transmit", "cost": 6, "devices": ["radio"], "period": 4, "phase": 2}]}],
        "shed_order": ["downlink", "imaging"]}
        `,
    )
    expect run_command("schedule craft --failed c").stdout == """
      Cycle 0
        a  0/10
        b  0/10

      Cycle 1
        a  8/10  steer
        b  9/10  steer (standby), capture

      Cycle 2
        a  0/10
        b  6/10  transmit

      Cycle 3
        a  0/10
        b  7/10  capture

      """
    expect run_command("schedule craft --failed d") == refusal("there's no computer named d")
  })
}

test "with no periods, the schedule is one cycle of the plan" with scenarios {
  with_tool(() => {
    failed = each("", " --failed obc-b", " --failed obc-a --failed obc-b --failed payload")
    plan = run_command("plan craft{failed}").stdout
    expect run_command("schedule craft{failed}").stdout
      == plan.cut_text("\nShed").0.replace("Computers", "Cycle 0")
  })
}

test "the schedule covers the periods of tasks that are shed" with scenarios {
  with_tool(() => {
    write_file("craft", satellite_file.replace(`"cost": 40`, `"cost": 400, "period": 1000`))
    expect run_command("schedule craft").stdout.count("Cycle ") == 1000
  })
}

test "survey has a row for each combination of failures" with scenarios {
  with_tool(() => {
    expect run_command("survey craft").stdout == """
      failed          essential functions shed  optional functions shed              standbys shed
      -               -                         -                                    0
      obc-a           -                         imaging                              2
      obc-b           -                         imaging                              2
      payload         -                         imaging, science                     0
      obc-a, obc-b    attitude, command         imaging                              1
      obc-a, payload  -                         thermal, downlink, imaging, science  3
      obc-b, payload  -                         downlink, imaging, science           3

      """
    expect run_command("survey craft --failures 3").stdout.lines().size == 9
  })
}

test "run reports on a scenario, and says which file is wrong" with scenarios {
  with_tool(() => {
    write_file(
      "day",
      `{"cycles": 20, "faults": [{"type": "fail", "computer": "payload", "at": 5}]}`,
    )
    expect run_command("run craft day").stdout.contains("payload down (7), shed (8)")
    write_file("typo", `{"cycles": 20, "faults": [{"type": "fail", "computer": "obc", "at": 5}]}`)
    expect run_command("run craft typo") == refusal("typo: there's no computer named obc")
  })
}

test "plan and survey say when the search gave up" with scenarios {
  with_tool(() => {
    write_file(
      "hasty",
      `
        {"computers": [{"name": "a", "budget": 10}, {"name": "b", "budget": 10}], "search_steps": 1,
          "shed_order": ["extra"], "functions": [
          {"name": "extra", "tasks": [{"name": "e", "cost": 1}]},
          {"name": "vital", "essential": true, "tasks": [
            {"name": "x", "cost": 7}, {"name": "y", "cost": 7}, {"name": "z", "cost": 4}]}]}
        `,
    )
    expect run_command("plan hasty").stdout == """
      Computers
        a  0/10
        b  0/10

      Shed
        vital (ESSENTIAL): it may fit, but the search gave up (search_steps is 1)
        extra: no optional work runs while an essential function that may fit is shed

      """
    expect run_command("survey hasty --failures 1").stdout == """
      failed  essential functions shed  optional functions shed  standbys shed
      -       vital (unsettled)         extra (unsettled)        0
      a       vital                     -                        0
      b       vital                     -                        0

      """
  })
}

test "the schedule has the loads of warmed-up tasks" {
  sample = with_costly_turns()
  expect overview.schedule(sample, planner.survivors_without(sample, [])) == """
    Cycle 0
      obc      15/100  charge
      payload  30/200  heat, capture

    Cycle 1
      obc      15/100  charge
      payload  40/200  heat, transmit

    """
}

test "a negative warmup_cost is refused" with scenarios {
  with_tool(() => {
    write_file("craft", satellite_file.replace(`"cost": 40`, `"cost": 40, "warmup_cost": -1`))
    outcome = run_command("check craft")
    expect outcome.exit_code == 2 and outcome.stdout == ""
    expect outcome.stderr.contains("warmup_cost")
  })
}

// The functions are listed out of order, and only c reaches the probe.
const uneven_trio = `
  {"computers": [
    {"name": "a", "budget": 10, "devices": ["wheels", "radio"]},
    {"name": "b", "budget": 10, "devices": ["wheels", "camera"]},
    {"name": "c", "budget": 6, "devices": ["radio", "probe"]}],
  "functions": [
    {"name": "science", "tasks": [{"name": "sample", "cost": 4, "devices": ["probe"]}]},
    {"name": "attitude", "essential": true, "tasks": [
      {"name": "steer", "cost": 6, "devices": ["wheels"], "standbys": 1, "standby_cost": 2}]},
    {"name": "imaging", "tasks": [
      {"name": "capture", "cost": 4, "devices": ["camera"], "period": 2},
      {"name": "compress", "cost": 4, "period": 2, "phase": 1}]},
    {"name": "command", "essential": true, "tasks": [{"name": "uplink", "cost": 5, "devices": ["radio"]}]}],
  "shed_order": ["science", "imaging"]}
  `

test "check ranks essential functions as they're listed, and the rest by shed_order"
    with scenarios {
  with_tool(() => {
    write_file("craft", uneven_trio)
    expect run_command("check craft").stdout
      == "Most important first: attitude, command, imaging, science\n"
  })
}

test "survey goes as far as the failure of every computer" with scenarios {
  with_tool(() => {
    write_file("craft", uneven_trio)
    expect run_command("survey craft --failures 3").stdout == """
      failed   essential functions shed  optional functions shed  standbys shed
      -        -                         -                        0
      a        -                         science                  1
      b        -                         imaging, science         1
      c        -                         science                  0
      a, b     attitude                  imaging, science         0
      a, c     command                   science                  1
      b, c     command                   imaging, science         1
      a, b, c  attitude, command         imaging, science         0

      """
  })
}

test "a scenario that cuts a link that isn't there is refused" with scenarios {
  with_tool(() => {
    write_file("craft", uneven_trio)
    write_file(
      "day",
      `{"cycles": 50, "faults": [{"type": "cut", "computer": "c", "at": 5, "device": "wheels"}]}`,
    )
    outcome = run_command("run craft day")
    expect outcome.exit_code == 2 and outcome.stdout == "" and outcome.stderr.contains("connection")
  })
}
