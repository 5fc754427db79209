// What the operator chose when starting the server.
import settings

// `disks_folder` has a directory for each disk, or a link to one.
pub data Options { disks_folder: Path }

pub fn from_settings() -> Options {
  Options { disks_folder: settings.path("DISKS") else "disks" }
}

pub fn current() -> Frozen<Options> { settings.Given<Options>.get() }
