// What the operator chose when starting the server.
import settings
import ./planner { BatchLimits }

const max_setting = 1 << 50

// The most that one member may store or be uploading, counting each file once.
pub data Quota { files: Size = 100_000, bytes: Size = 1 << 40 }

pub data Options {
  disks_folder: Path,  // It has a directory for each disk, or a link to one.
  copies: Size = 2,    // of each new file
  quota: Quota = Quota {},
  batch: BatchLimits = BatchLimits {},
  scrub_interval: Duration? = 720h,  // It's none if no scrub starts by itself.
}

pub fn from_settings() -> Options {
  usual = Options { disks_folder: settings.path("DISKS") else "disks" }
  Options {
    ..usual,
    copies: settings.int("COPIES", 1, 8) else usual.copies,
    quota: Quota {
      files: settings.int("QUOTA_FILES", 0, max_setting) else usual.quota.files,
      bytes: settings.int("QUOTA_BYTES", 0, max_setting) else usual.quota.bytes,
    },
    batch: BatchLimits {
      moves: settings.int("BATCH_MOVES", 1, max_setting) else usual.batch.moves,
      bytes: settings.int("BATCH_BYTES", 1, max_setting) else usual.batch.bytes,
    },
    scrub_interval: match settings.int("SCRUB_SECONDS", 0, max_setting) {
      none => usual.scrub_interval
      some(0) => none
      some(seconds) => Duration.from_seconds(seconds)
    },
  }
}

pub fn current() -> Frozen<Options> { settings.Given<Options>.get() }
