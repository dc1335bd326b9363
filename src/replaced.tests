// Replaces a lab, or its records, while calkeeper is at work there.
import file_details
import io
import server/scenarios { read_file, run_command, start_command, wait, write_file }
import ./machine { says, with_scripted_machine }
import ./samples { entry, lab_file }

with scenarios

// `lab` is a link to `own`. In `other`, a value has been set by hand, and nothing else done.
fn with_two_labs(scene: fn()) {
  source = lab_file([entry("a", lifetime: "3s"), entry("b", ["a"])])
  with_scripted_machine([("own/lab.json", source.bytes), ("other/lab.json", source.bytes)], () => {
    Exec.register_once("sh", says("off"), ["check a"])
    file_details.make_symlink("own", "lab")
    expect run_command("set other a 5400").exit_code == 0
    scene()
  })
}

type Change = link_moved | folder_swapped | folder_copied | backup_restored | value_edited

// Returns the folder that now has what calkeeper didn't write.
fn Change.make(self) -> Path {
  match self {
    :link_moved => {
      io.remove("lab")
      file_details.make_symlink("other", "lab")
      return "other"
    }
    :folder_swapped => {
      io.rename("own", "old")
      io.rename("other", "own")
    }
    :folder_copied => {
      io.rename("own", "old")
      for name in ["lab.json", "records.json"] {
        write_file("own/{name}", read_file("old/{name}") else continue)
      }
    }
    :backup_restored => io.copy_file("other/records.json", "own/records.json")
    :value_edited => {
      records = read_file("own/records.json") else panic("the keeper has saved them")
      write_file("own/records.json", records.replace(`"value": "0"`, `"value": "7"`))
    }
  }

  "own"
}

fn Change.is_of_folder(self) -> Bool { self is :link_moved | :folder_swapped | :folder_copied }

fn contents_of(folder: Path) -> Map<Text, Text?> {
  Map.of(io.walk(folder, _ => true), below => {
    (below.name, if below.stat.kind is :file { some(io.read_text(below.path)) } else { none })
  })
}

test "whenever its lab or its records are replaced, a keeper stops, and leaves the new ones alone" {
  with_two_labs(() => {
    keeper = start_command("run lab")

    // It checks, tunes, checks the new value, checks the next setting, rests, and checks again.
    wait(100ms + 450ms * each(0..16))
    change = each(Change.all)
    folder = change.make()
    before = contents_of(folder)
    Exec.calls.clear()
    expect keeper.wait_for_exit(4s) == 2
    expect keeper.stderr().ends_with(
      if change.is_of_folder() {
        "calkeeper: stopped, since the lab's folder was moved or replaced\n"
      } else {
        "calkeeper: stopped, since something else changed records.json\n"
      }
    )

    after = contents_of(folder)
    expect ["records.json", "status.json"].all(name => after.get(name) == before.get(name))
    if change.is_of_folder() { expect after == before and Exec.calls.is_empty() }
  })
}

test "records that are merely missing, or are put back as they were, don't stop a keeper" {
  with_two_labs(() => {
    keeper = start_command("run lab")
    wait(100ms + 900ms * each(0..8))
    io.rename("own/records.json", "kept.json")
    if each(true, false) { io.copy_file("kept.json", "own/records.json") }
    expect keeper.wait_for_exit(5s) is none
    expect read_file("own/records.json") is some(records) and records.contains(`"version": 1`)
  })
}

test "a set that waits its turn doesn't follow the link to another lab" {
  with_two_labs(() => {
    io.make_folders("own/locks")
    turn = io.lock("own/locks/")
    setter = start_command("set lab a 7")
    wait(1s)
    before = contents_of(Change.link_moved.make())
    _ = take turn
    expect setter.wait_for_exit(1s) == 2 and contents_of("other") == before
  })
}
