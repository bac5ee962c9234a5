// Runs a script's job under limits on time and memory.

import overlay { PathError, PlanError, TableError, WriteError }
import tasks

const limits = tasks.Limits { cpu: :total(10s), memory: 512 << 20 }

pub fn passes(
  title: Str,
  job: concurrent fn() -> Bool fails PathError | PlanError | TableError | WriteError,
) -> Bool {
  is_right = tasks.isolated(limits: limits, job) catch tasks.StopReport(report) {
    Console.print("{title}: {report}")
    return false
  }

  if not is_right { Console.print("{title}: wrong answer") }
  is_right
}
