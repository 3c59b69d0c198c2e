// Builds and inspects archives on a fake disk.
import file_details
import io
import system
import unix { FileControl, Metadata }
import ./modes

pub fn path_of(name: Str) -> Path { system.any_path(name) }

// Makes each line's file, folder or link, in order. The lines are like these:
//
//     755 archive/
//     644 archive/poster
//     hard archive/copy archive/poster
//     soft archive/shortcut ../elsewhere
pub fn build(layout: Str) {
  lines = layout.lines().map(line => line.words().list())
  for words in lines {
    match words {
      ["hard", name, target] => file_details.make_hard_link(path_of(target), path_of(name))
      ["soft", name, target] => file_details.make_symlink(path_of(target), path_of(name))
      [_, name] if name.ends_with("/") => io.make_folders(path_of(name))
      [_, name] => io.save(path_of(name), "")
      else => panic("the test's layout is valid")
    }
  }

  for words in reverse lines {
    if words is [digits, name] { chmod(digits, name) }
  }

  sync()
}

// Makes what a test has set up survive a power cut.
pub fn sync() {
  expect FileControl.sync_filesystem(io.Folder.open_to_edit(".").handle) is :done
}

pub fn chmod(digits: Str, name: Str) {
  file_details.chmod(path_of(name), modes.parse(digits) else panic("the test's mode is valid"))
}

pub fn metadata_of(name: Str) -> Metadata {
  file_details.metadata(path_of(name), false) else panic("the test's file exists")
}

pub fn mode_of(name: Str) -> Text { metadata_of(name).mode.to_radix(8, 3) }
