// A save that the disk can't finish leaves the old files as they were.
import server/scenarios { check_all_or_nothing, write_file }
import ../main { outputs, run_say, with_tool }

test "whatever fails, a ROM is the old one or the new one" with scenarios {
  with_tool(() => {
    write_file("new.txt", "'b-ay")
    check_all_or_nothing("pack new.txt -o toy.rom", reads: ["list toy.rom"])
  })
}

fn set_free_bytes(size: Int) {
  scenarios.main_host().edit_disk(disk => { disk.free_bytes = size })
}

test "a disk with room for only the jaw file keeps the old pair" with scenarios {
  with_tool(() => {
    expect run_say("2").exit_code == 0
    before = outputs()
    set_free_bytes(5000)
    expect run_say("1").exit_code == 2
    expect outputs() == before
  })
}

test "wherever the disk runs out, say replaces both files or neither" with scenarios {
  // The longer performance is too large to be buffered whole.
  playlist = each("1", "1 2 1 2 1 2")
  with_tool(() => {
    expect run_say(playlist).exit_code == 0
    (some(audio), some(jaw_bytes)) = outputs() else panic("say wrote them")
    expect run_say("2").exit_code == 0
    before = outputs()

    needed = audio.size + jaw_bytes.size
    for room in List.filled_by(20, step => needed * step / 20) + [needed - 1] {
      set_free_bytes(room)
      expect run_say(playlist).exit_code == 2
      expect outputs() == before
    }

    set_free_bytes(needed)
    expect run_say(playlist).exit_code == 0
    expect outputs() == (audio, jaw_bytes)
  })
}

// Some disks only report that they're full when a file is synced.
test "if either file can't be synced, say replaces neither" with scenarios {
  working_syncs = each(0, 1)
  with_tool(() => {
    expect run_say("2").exit_code == 0
    before = outputs()
    scenarios.main_host().edit_disk(disk => { disk.syncs_before_failure = working_syncs })
    expect run_say("1").exit_code == 2
    expect outputs() == before
  })
}
