// The bytes on the disks. The disk "a1" keeps its copies in DISKS/a1/copies-of-a1.
//
// That folder is made only when the disk is declared. So it's missing if the disk is unmounted or
// another has been mounted in its place, and nothing is then written to the wrong drive.
import error
import io
import ./options

const folder_prefix = "copies-of-"

fn directory_of(disk: Str) -> Path { "{options.current().disks_folder}/{disk}" }

fn folder_of(disk: Str) -> Path {
  folder_name = "{folder_prefix}{disk}"
  "{directory_of(disk)}/{folder_name}"
}

// Makes a new disk's folder. It refuses a directory that's already another disk, since one drive
// could then pass for two enclosures, and one with old copies, whose bytes nothing would count.
pub fn prepare(disk: Str) {
  directory = directory_of(disk)
  if not is_folder(directory) {
    fail error.conflict("DISKS has no directory of that name", code: "no_directory")
  }

  _lock = io.lock("{directory}/", 10s)
  for name in io.list_names(directory) {
    owner = name.strip_prefix(folder_prefix) else continue
    if owner != disk or not io.list_names(folder_of(disk)).is_empty() {
      fail error.conflict("that directory is in use by another disk", code: "directory_in_use")
    }
  }

  io.make_folders(folder_of(disk))
}

// A disk that can't even be looked at, as after a hardware fault, is offline too.
pub fn is_online(disk: Str) -> Bool {
  is_folder(folder_of(disk)) catch _ { false }
}

fn is_folder(path: Path) -> Bool { io.stat(path)?.kind == :folder }
