import io
import system { FakeDisk }
import tasks
import ./sample

with Fs, Disk, FileInfo, FileControl = FakeDisk.new()

fn titled(title: Str) -> Survey {
  var map = sample.ghorepani()
  map.apply(:set_title(copy title))
  map
}

fn on_disk() -> Survey { open("map.json", sample.empty()).1 }

fn saved_file() -> MapFile {
  var file = open("map.json", sample.empty()).0
  file.save_changes("map.json", titled("Old"))
  file
}

test "any map reads back as it was saved" (map: Survey) {
  expect json.decode_saved<Survey>(to_json(map)) == map
}

test "of two copies that save at once, one is refused" {
  file = saved_file()
  titles = ["Ann", "Bina"]
  saved = simulate(only: [], () => tasks.map_index(2, i => {
    var mine = copy file
    mine.save_changes("map.json", titled(titles[i])) catch io.Error { reason: :changed, .. } {
      return false
    }

    true
  }))

  expect saved[0] != saved[1] and on_disk() == titled(if saved[0] { "Ann" } else { "Bina" })
}

test "a power cut leaves the old map or the new one" {
  var file = saved_file(), is_saved = true
  Disk.power_loss_after = each(0..12)
  file.save_changes("map.json", titled("New")) catch _ { is_saved = false }
  Disk.restart(each(0..6))
  expect on_disk() == titled("New") or (not is_saved and on_disk() == titled("Old"))
}

test "saving works again after the disk fails once" {
  var file = saved_file()
  Fs.failing_changes = [each(0..12)]
  file.save_changes("map.json", titled("New")) catch _ {}
  Fs.failing_changes = []
  last = titled(each("Old", "New", "Newer"))
  file.save_changes("map.json", last)
  expect on_disk() == last
}
