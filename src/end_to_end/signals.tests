// Ctrl-C and the like stop a run only where that leaves its files whole.
import unix
import server/scenarios { run_command, set_disk_fault, start_command, write_file }
import ../main { outputs, run_say, say_command, whole_disk, with_tool }

test "Ctrl-C between the two files' saves doesn't mix them" with scenarios {
  with_tool(() => {
    expect run_say("2").exit_code == 0
    after = outputs()
    expect run_say("1").exit_code == 0
    before = outputs()

    set_disk_fault(:slow(100ms))
    run = start_command(say_command("2"))
    while outputs() == before { scenarios.wait(10ms) }
    run.signal(:int)
    expect run.wait_for_exit(10s) is not none
    expect outputs() == after
  })
}

test "whenever a signal comes, the files are all old or all new, with no other" with scenarios {
  (command, written) = each(
    (say_command("2"), ["out.wav", "out.csv"][..]),
    ("say toy.rom 2 --audio out.wav --jaw /dev/null", ["out.wav"][..]),
    ("pack toy.txt --out out.rom", ["out.rom"][..]),
  )

  signal = each(unix.SignalKind.int, :term, :hup, :quit)
  (has_old_files, is_repeated) = (each(false, true), each(false, true))
  with_tool(() => {
    expect run_command(command).exit_code == 0
    after = whole_disk()

    // Each sync takes a second, so this tries a moment in each.
    set_disk_fault(:slow(1s))
    for syncs_done in 0..2 * written.size {
      for name in written {
        if has_old_files { write_file(name, "old") } else { scenarios.remove_file(name) }
      }

      before = whole_disk()
      run = start_command(command)
      scenarios.wait(1s * syncs_done + 300ms)
      run.signal(signal)
      scenarios.wait(300ms)
      if is_repeated and run.exit_code() is none { run.signal(signal) }

      expect run.wait_for_exit(10s) == Int(signal.exit_code()) and run.stderr() == ""
      expect whole_disk() == before or whole_disk() == after
    }
  })
}

test "a run that's waiting for its turn stops at once, and harms nothing" with scenarios {
  with_tool(() => {
    expect run_say("1").exit_code == 0
    first = whole_disk()
    for name in ["out.wav", "out.csv"] { scenarios.remove_file(name) }

    set_disk_fault(:slow(1s))
    writing = start_command(say_command("1"))
    scenarios.wait(100ms)
    waiting = start_command("say toy.rom 2 --audio {each("out.wav", "other.wav")} --jaw out.csv")
    scenarios.wait(100ms)
    waiting.signal(:int)
    expect waiting.wait_for_exit(100ms) == 130
    expect writing.wait_for_exit(10s) == 0 and whole_disk() == first
  })
}
