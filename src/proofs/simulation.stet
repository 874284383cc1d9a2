// Why a computer has at most one job that drives a device.
part of simulation

spec fn holds_copies_once(me: Size, jobs: [Job]) -> Bool {
  planner.are_apart(jobs.map(job => job.seat)) and every job in jobs { job.seat.computer == me }
}

proof fn one_job_drives(craft: Craft, me: Size, jobs: [Job], target: Size) {
  require craft.has_one_task_per_device(), target < craft.devices.size, holds_copies_once(me, jobs)
  claim jobs.count(job => drives(craft, job, target)) <= 1

  if jobs.size > 0 {
    one_job_drives(craft, me, jobs[1..], target)
    if drives(craft, jobs[0], target) {
      prove every at in 1..jobs.size { not drives(craft, jobs[at], target) } by {
        prove jobs[at].seat.task != jobs[0].seat.task
        if drives(craft, jobs[at], target) {
          two_users(craft.tasks, jobs[0].seat.task, jobs[at].seat.task, target)
        }
      }
    }
  }
}

proof fn two_users(tasks: [Task], one: Size, other: Size, target: Size) {
  require one < tasks.size, other < tasks.size, one != other
  require tasks[one].devices.has(target), tasks[other].devices.has(target)
  claim craft.users_of(target, tasks) >= 2
}
