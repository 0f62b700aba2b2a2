import system { FakeDisk }
import ./helpers { store_folder }

with Fs, Disk, FileInfo, FileControl = FakeDisk.new()

test "a raise that fails partway never lowers the watermark" (failures: List<Bool>) {
  folder = store_folder()
  var mark = Watermark.open(folder), reached = 0
  for index, is_failing in failures {
    position = index + 1
    if is_failing {
      Disk.failing_changes = [0]
      expect mark.raise(position) fails io.Error { .. }
      mark = Watermark.open(folder)
    } else {
      mark.raise(position)
      reached = position
    }

    expect reached <= load(folder) <= position
  }
}
