import system { FakeDisk }
import ./helpers { path_of, store_folder }

with Fs, Disk, FileInfo, FileControl = FakeDisk.new()

type FileState = whole | half_written | missing

test "the last complete checkpoint is found, whatever is before and after it" {
  folder = store_folder()
  var expected: Checkpoint? = none, tables = Tables.new()
  for number in [0, 9, 10, 100] {
    tables.note(:begin)
    saved = Checkpoint { number, tables }
    save(folder, saved)
    path = path_of(:checkpoint, number)
    match each(FileState.all) {
      :whole => expected = saved
      :half_written => io.save(path, io.read(path)[..frame.header_size + 1])
      :missing => io.remove(path)
    }
  }

  expect last_complete(folder, Series.checkpoint.numbers(folder)) == expected
}
