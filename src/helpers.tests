// Most tests keep their store in a folder of this name.
import io
import ./files { Series }

pub fn store_folder() -> io.Folder {
  io.make_folders("store")
  io.Folder.open_to_edit("store")
}

pub fn path_of(series: Series, number: Size) -> Path { "store/{series.file_name(number)}" }
