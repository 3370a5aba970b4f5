// Runs on the same files take turns, and runs on other files don't wait.
import file_details
import io
import server/scenarios { run_command, set_disk_fault, start_command }
import ../main { names_on_disk, outputs, run_say, say_command, with_tool }

test "two runs at once both succeed, and leave one run's files" with scenarios {
  has_old_files = each(false, true)
  with_tool(() => {
    if has_old_files { expect run_say("1+2").exit_code == 0 }
    scenarios.check_concurrent(say_command("1"), say_command("2"))
  })
}

test "however runs overlap and name the two files, both files come from one run" with scenarios {
  has_old_files = each(false, true)
  commands = [
    say_command("1"),
    "say toy.rom 2 --audio folder/audio --jaw ./out.csv",
    each(say_command("1+2"), "say toy.rom 1+2 --audio out.csv --jaw out.wav"),
  ]

  with_tool(() => {
    scenarios.main_host().run_function(() => {
      io.make_folders("folder")
      file_details.make_symlink("../out.wav", "folder/audio")
    })

    alone = commands.map(command => (run_command(command).stdout, outputs()))
    names = names_on_disk()
    if not has_old_files {
      for name in ["out.wav", "out.csv"] { scenarios.remove_file(name) }
    }

    simulate(only: [], () => {
      runs = commands.map(command => start_command(command))
      for index, run in runs {
        expect run.wait_for_exit(10m) == 0 and run.stdout() == alone[index].0 and run.stderr() == ""
      }
    })

    expect alone.any(((_, files)) => files == outputs())
    expect names_on_disk() == names
  })
}

test "a run that's held up doesn't hold up one on other files" with scenarios {
  with_tool(() => {
    set_disk_fault(:slow(100ms))
    held = start_command(say_command("1"))
    scenarios.wait(50ms + 100ms * each(0..4))
    held.signal(:stop)
    expect start_command("say toy.rom 2 --audio b.wav --jaw b.csv").wait_for_exit(10s) == 0
    held.signal(:cont)
    expect held.wait_for_exit(10s) == 0
  })
}
