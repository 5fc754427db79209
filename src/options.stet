// What the operator chose when starting the server.
import settings

pub data Options {
  disks_folder: Path,  // It has a directory for each disk, or a link to one.
  copies: Size = 2,    // of each new file
}

pub fn from_settings() -> Options {
  usual = Options { disks_folder: settings.path("DISKS") else "disks" }
  Options { ..usual, copies: settings.int("COPIES", 1, 8) else usual.copies }
}

pub fn current() -> Frozen<Options> { settings.Given<Options>.get() }
