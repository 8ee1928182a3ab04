// A log that fills its disk, or is moved or saved over, during a run.
import sim
import server/scenarios { read_file, run_command, set_disk_fault, start_command, wait, write_file }
import /src/helpers/logs { header, log_of }
import /src/helpers/plans { good_plan, lone_plan }
import /src/main { greeted_by, logged, new_bench, new_run, resume, with_plan }
import /src/stand_in/bench { Bench }

with Bench = new_bench()

const lost_rows_warning =
  "matecycle: if the log has lost rows, resuming will zap those cycles again\n"

test "a full disk stops every fixture, with its jig withdrawn" with scenarios {
  with_plan(good_plan, () => {
    process = start_command(new_run)
    wait(greeted_by + 2500ms)
    set_disk_fault(:full)
    expect process.wait_for_exit(1m) == 3
    expect process.stdout().count("at cycle 2 of") == 2
    expect process.stdout().count("couldn't be logged") == 2
    expect logged("usb-a").size == 1 and logged("usb-b").size == 1 and Bench.is_at_rest()
  })
}

test "a log that's saved over during a run stops the fixtures, and gets no gap" with scenarios {
  with_plan(good_plan, () => {
    process = start_command(new_run)
    wait(greeted_by + 2500ms)
    write_file("wear.csv", "an older copy\n")
    expect process.wait_for_exit(1m) == 3
    expect read_file("wear.csv") == "an older copy\n" and Bench.is_at_rest()
  })
}

test "a log that's sorted in place stops the run at that cycle" with scenarios {
  with_plan(lone_plan(1, interval: 5), () => {
    process = start_command(new_run)
    while Bench.answer_as_jig(1, "INSERT 12") never called { wait(100ms) }
    sorted = (read_file("wear.csv") else "").lines().sorted().join("\n") + "\n"
    write_file("wear.csv", sorted)
    expect process.wait_for_exit(5m) == 3
    expect process.stdout().contains("f1: at cycle 12 of 20, that cycle was run, but couldn't be")
    expect read_file("wear.csv") == sorted and Bench.is_at_rest()
  })
}

test "a run whose log is replaced by an older copy warns against resuming" with scenarios {
  with_plan(lone_plan(1, cycles: 12, interval: 3), () => {
    process = start_command(new_run)
    while logged("f1").size < 2 { wait(100ms) }
    older = read_file("wear.csv") else ""
    while Bench.answer_as_jig(1, "INSERT 8") never called { wait(100ms) }
    write_file("wear.csv", older)
    expect process.wait_for_exit(5m) == 3 and process.stdout().contains("f1: at cycle 8 of 12")
    expect process.stderr().count(lost_rows_warning) == 1
  })
}

test "a run warns once if its log is changed in any way, as it starts or later, and else doesn't"
    with scenarios {
  found = log_of(["usb-a,1,10.001,not_due"])
  with_plan(good_plan, () => {
    write_file("wear.csv", found + each("", "2027"))
    process = start_command(resume)
    (after, exit_code) = each((500ms, 2), (greeted_by + 2500ms, 3))
    wait(after)
    log = read_file("wear.csv") else ""
    change = each(0..5)
    match change {
      0 => write_file("wear.csv", header)
      1 => write_file("wear.csv", log + "a note\n")
      2 => write_file("wear.csv", log.replace("10.001", "10.009"))
      3 => scenarios.remove_file("wear.csv")
      else => set_disk_fault(:full)
    }

    expect process.wait_for_exit(5m) == exit_code
    expect process.stderr().count(lost_rows_warning) == if change < 4 { 1 } else { 0 }
  })
}

test "at whichever file operation a run finds that its log has changed, it warns once"
    with scenarios {
  with_plan(lone_plan(1, cycles: 3), () => {
    write_file("wear.csv", log_of(["f1,1,10.001,delivered"]) + "2027")
    operation = each(1..=70)
    (ended, save) = sim.pause_at_file_operation(
      operation,
      1m,
      () => run_command(resume),
      _ => write_file("wear.csv", header),
    )

    if operation == 70 { expect save is none }  // So no operation was left out.
    expect ended.stderr.count(lost_rows_warning) == ended.stderr.count("it has changed")
    expect ended.stderr.count(lost_rows_warning) <= 1
  })
}
