import system { FakeDisk }
import ./helpers { store_folder }

with Fs, Disk, FileInfo, FileControl = FakeDisk.new()

// Returns true if both slots have been written, and one of them doesn't read back.
pub fn has_torn_slot(contents: [u8]) -> Bool {
  contents.size > slot_size
    and (position_in(contents, 0) is none or position_in(contents, 1) is none)
}

test "a raise that fails partway never lowers the watermark" (failures: List<Bool>) {
  folder = store_folder()
  var mark = Watermark.open(folder), reached = 0
  for index, is_failing in failures {
    position = index + 1
    if is_failing {
      Disk.failing_changes = [0]
      expect mark.raise(position) fails io.Error { .. }
      mark = Watermark.open(folder)
    } else {
      mark.raise(position)
      reached = position
    }

    expect reached <= load(folder) <= position
  }
}

test "a watermark reads back, unless it's torn" (position: Position) {
  folder = store_folder()
  var mark = Watermark.open(folder)
  mark.raise(position)
  expect load(folder) == position

  whole = io.read("store/watermark")
  for size in 0..whole.size { expect position_in(whole[..size], 0) is none }
}
