// Reads source files, and finds the ones that they include.
import io
import system
import ./source { Problem }
import ./syntax { Include }

pub data File { name: Text, text: Text, identity: Identity }

// This is the same whichever name leads to the file.
pub data Identity { device: Int, inode: Int }

pub fn read(path: Path) -> File {
  stat = io.stat(path) else fail io.error(path, :missing)
  identity = Identity { device: stat.device, inode: stat.inode }
  File { name: path.display(), text: io.read_text(path), identity }
}

// Reads the first candidate that exists. One that exists and can't be read is an error, and not a
// reason to use a different board file.
pub fn read_include(include: Include, includer: Str, folders: [Text]) -> File {
  for name in candidates(include, includer, folders) {
    found = read_if_present(name) catch e {
      fail Problem { at: include.at, message: "can't include {e}" }
    }

    if found is some(file) { return file }
  }

  fail Problem { at: include.at, message: "can't find \"{include.name}\"" }
}

fn read_if_present(name: Str) -> File? {
  // As with a compiler, an include may name any file, such as ../common/board.dtsi.
  path = system.any_path(name)
  stat = try io.stat(path)
  if stat.kind != :file { fail io.error(path, :not_file) }  // A pipe or a device might never end.
  read(path)
}

fn candidates(include: Include, includer: Str, folders: [Text]) -> List<Text> {
  if include.name.starts_with("/") { return [include.name] }

  var names = folders.map(folder => "{folder.trim_suffix("/")}/{include.name}")
  if not include.is_in_angle_brackets {
    folder_size = includer.find_last('/').map(slash => slash + 1) else 0
    names.insert(0, includer[..folder_size] + include.name)
  }

  names
}
