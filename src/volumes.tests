import settings
import system { FakeDisk }
import ./helpers { copies_folder, in_turn, io_path, write_copy }

with Fs, Disk, FileInfo, FileControl = FakeDisk.new(),
  settings.Given = settings.give(options.Options { disks_folder: "disks" })

fn write_hello() {
  io.make_folders("disks/a1")
  prepare("a1")
  in_turn("f", turn => {
    var writer = create(turn, "a1", 5, :own)
    writer.add("hel")
    expect writer.add("lo!") fails io.Error { reason: :too_large, .. }
    writer.add("lo")
    found = writer.finish()
    expect found.disk == "a1" and found.file_id == "f"
    expect found.size == 5 and found.sha256 == sha256.sha256("hello")
  })
}

test "a finished copy outlasts a power failure, and reads back" {
  write_hello()
  Disk.restart(each(0..10))
  found = examine_path(path_of("a1", "f"))
  expect found.size == 5 and found.sha256 == sha256.sha256("hello")
}

test "what's read back comes from the disk, and not from what was sent to it" {
  io.make_folders(copies_folder("a1"))
  in_turn("f", turn => {
    var writer = create(turn, "a1", 5, :own)
    writer.add("hello")
    io.open_to_write(io_path("a1", "f")).add("!")
    found = writer.finish()
    expect found.size == 6 and found.sha256 == sha256.sha256("hello!")
  })
}

test "an old copy is whole until a spare one replaces it, which outlasts a power failure" {
  write_hello()
  in_turn("f", turn => {
    found = write_copy(turn, "a1", "world", :spare)
    expect io.read_text(path_of("a1", "f")) == "hello"
    _ = replace(turn, found)
  })

  Disk.restart(each(0..10))
  expect io.read_text(path_of("a1", "f")) == "world" and io.list_names(folder_of("a1")) == ["f"]
}

test "an erased copy stays erased" {
  write_hello()
  for _ in 0..2 {
    in_turn("f", turn => { _ = erase(turn, "a1", :own) })
  }

  Disk.restart(each(0..10))
  expect examine_path(path_of("a1", "f")) fails io.Error { reason: :missing, .. }
}

test "nothing is written to an unmounted disk, or taken for erased there" {
  write_hello()
  io.rename(copies_folder("a1"), "elsewhere")
  in_turn("g", turn => {
    expect create(turn, "a1", 5, :own) fails io.Error { reason: :missing, .. }
  })

  in_turn("f", turn => {
    expect erase(turn, "a1", :own) fails io.Error { reason: :missing, .. }
  })
}

test "a busy disk is told from the server's own failures, and from those that may be a copy's" {
  blamed = system.FsError.all.group_by(reason => blame_for(io.error("f", reason)))
  expect blamed[:server] == [:too_many, :canceled] and blamed[:busy_disk] == [:busy, :full]
}
