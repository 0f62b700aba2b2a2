// The files in a store's folder.
import file_trees
import io

// A file doesn't hold what the engine wrote there. No crash can cause this.
pub data Damaged { what: Text }

pub const pages_name = "pages"
pub const watermark_name = "watermark"

// Returns true if the folder has any of a store's files.
pub fn has_store(folder: io.Folder) -> Bool {
  folder.exists(pages_name)
    or folder.exists(watermark_name)
    or Series.all.any(series => not series.numbers(folder).is_empty())
}

// Removes what a crash left of a save. The caller has to keep other runs out of the folder.
pub fn remove_unfinished(folder: io.Folder) {
  claim before io.Folder.remove(_, name, _) { file_trees.is_unfinished(name) }

  for name in folder.list_names() {
    is_ours = Series.all.any(series => name.starts_with(".{series.prefix}"))
    if is_ours and file_trees.is_unfinished(name) { folder.remove(name, durable: false) }
  }
}

// A kind of file that there are several of, each with a number in its name.
pub table Series | prefix: Str {
  log_segment    | "log-"
  checkpoint     | "checkpoint-"
}

pub fn Series.file_name(self, number: Size) -> Text { "{@prefix}{number.zero_pad(16)}" }

// Returns the numbers of the files that are in the folder, lowest first.
pub fn Series.numbers(self, folder: io.Folder) -> List<Size> {
  claim if succeeds { result.is_sorted() }
  claim if succeeds {
    any io.Folder.list_names(listed, below) returned names {
      identical(listed, folder)
        and below == ""
        and every number: Size { result.has(number) == names.has(@file_name(number)) }
    }
  }

  folder.list_names().filter_map(name => @number_in(name)).sorted()
}

fn Series.number_in(self, name: Str) -> Size? {
  claim every number: Size { (result == number) == (name == @file_name(number)) }

  digits = try name.strip_prefix(@prefix)
  number = try Size.of(try digits.to_int())
  if name == @file_name(number) { number } else { none }
}

expect Series.log_segment.number_in("log-0000000000000012") == 12
expect Series.log_segment.number_in("log-12") is none
expect Series.log_segment.number_in("checkpoint-0000000000000012") is none
