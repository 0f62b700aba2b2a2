// The files in a store's folder.
import io

// A file doesn't hold what the engine wrote there. No crash can cause this.
pub data Damaged { what: Text }

pub fn pages_path(folder: Path) -> Path { "{folder}/pages" }

// Returns true if the folder has any of a store's files.
pub fn has_store(folder: Path) -> Bool {
  io.exists(pages_path(folder)) or Series.all.any(series => not series.numbers(folder).is_empty())
}

// A kind of file that there are several of, each with a number in its name.
pub table Series | prefix: Str {
  log_segment    | "log-"
  checkpoint     | "checkpoint-"
}

pub fn Series.file_name(self, number: Size) -> Text { "{@prefix}{number.zero_pad(16)}" }

pub fn Series.path(self, folder: Path, number: Size) -> Path { "{folder}/{@file_name(number)}" }

// Returns the numbers of the files that are in the folder, lowest first.
pub fn Series.numbers(self, folder: Path) -> List<Size> {
  claim if succeeds { result.is_sorted() }
  claim if succeeds {
    any io.list_names(listed) returned names {
      listed == folder
        and every number: Size { result.has(number) == names.has(@file_name(number)) }
    }
  }

  io.list_names(folder).filter_map(name => @number_in(name)).sorted()
}

fn Series.number_in(self, name: Str) -> Size? {
  claim every number: Size { (result == number) == (name == @file_name(number)) }

  digits = try name.strip_prefix(@prefix)
  number = try Size.of(try digits.to_int())
  if name == @file_name(number) { number } else { none }
}

expect Series.log_segment.number_in("log-0000000000000012") == 12
expect Series.log_segment.number_in("log-12") is none
expect Series.log_segment.number_in("checkpoint-0000000000000012") is none
