// Helpers for the tests that run the real server on a simulated network, disk and clock.
import io
import json
import server/scenarios {
  Reply, TestClient, anonymous, as_user, read_file, remove_file, send_sigterm, start, write,
  write_bytes_until, write_file,
}
import ./helpers { copies_folder, copy_path, io_path, unmounted_folder }
import ./main

// Runs a scene on a machine that has directories for six disks, none of them declared yet.
pub fn with_server(scene: fn()) {
  scenarios.run(
    main.main,
    settings: ["OPERATOR_NAME=olga", "OPERATOR_PASSWORD=olga password", "DATA=data"],
    files: [
      ("disks/a1/label", ""),
      ("disks/a2/label", ""),
      ("disks/b1/label", ""),
      ("disks/b2/label", ""),
      ("disks/c1/label", ""),
      ("disks/d1/label", ""),
    ],
    scene,
  )
}

pub fn sign_up(name: Str) -> TestClient {
  as_user(name).with_login(anonymous().post("/join", "name={name}&password={name}+password", :form))
}

pub fn log_in(name: Str) -> TestClient {
  as_user(name)
    .with_login(anonymous().post("/login", "name={name}&password={name}+password", :form))
}

pub fn declare_disk(operator: TestClient, name: Str, enclosure: Str, capacity: Int) -> Reply {
  body = json.object().put("name", name).put("enclosure", enclosure).put("capacity", capacity)
  operator.post("/disks", body.finish())
}

// Leaves the disk's directory empty, as a mount point is.
pub fn unmount(disk: Str) { io.rename(copies_folder(disk), unmounted_folder(disk)) }

pub fn mount(disk: Str) { io.rename(unmounted_folder(disk), copies_folder(disk)) }

pub fn while_stopped(work: fn()) {
  send_sigterm()
  work()
  start([])
}

pub fn copy_folder(from: Path, to: Path) {
  if io.exists(to) { io.remove_tree(to) }
  io.make_folders(to)
  for entry in io.walk(from, _ => true) {
    if entry.stat.kind is :file { write_file("{to}/{entry.name}", io.read(entry.path)) }
  }
}

pub fn back_up() { while_stopped(() => copy_folder("data", "backup")) }

pub fn restore() { while_stopped(() => copy_folder("backup", "data")) }

// Declares disks, each in the enclosure that its name begins with, and returns the operator.
pub fn with_disks(disks: [(Str, Int)]) -> TestClient {
  olga = log_in("olga")
  for (name, capacity) in disks {
    expect declare_disk(olga, name, name[..1], capacity).status() == 201
  }

  olga
}

pub fn send_file(member: TestClient, name: Str, contents: Str) -> Reply {
  member.post("/files?name={name.percent_encode()}", contents, :bytes)
}

// The state of each of a file's copies, in the order of their disks, and then its protection.
pub fn health(owner: TestClient, id: Str) -> Text {
  shown = owner.get("/files/{id}")
  states = List.filled_by(Size(shown.int_at("copies.size")), i => shown.text_at("copies.{i}.state"))
  "{states.join(" ")} {shown.int_at("protection")}"
}

// Posts an operator's order that needs no body. Only one about a disk has a reply.
pub fn order(operator: TestClient, path: Str) {
  expect operator.post(path, "").status() == if path.starts_with("/disks/") { 200 } else { 204 }
}

// Runs a scene in which Ann's file "hello" is on a1 and b1, of 100 bytes each, and the mover is
// paused. The scene is given Olga, Ann and the file's id.
pub fn with_hello(scene: fn(TestClient, TestClient, Str)) {
  with_server(() => {
    olga = with_disks([("a1", 100), ("b1", 100)])
    order(olga, "/plan/pause")
    ann = sign_up("ann")
    scene(olga, ann, send_file(ann, "hello", "hello").text_at("id"))
  })
}

// One figure of each disk, in the order of their names.
pub fn of_each_disk(operator: TestClient, field: Str) -> List<Int> {
  listed = operator.get("/disks")
  List.filled_by(Size(listed.int_at("disks.size")), i => listed.int_at("disks.{i}.{field}"))
}

// The status of each disk, in the order of their names.
pub fn disk_statuses(operator: TestClient) -> List<Text> {
  listed = operator.get("/disks")
  List.filled_by(Size(listed.int_at("disks.size")), i => listed.text_at("disks.{i}.status"))
}

// The `status`, `used`, `strays` and `stray_bytes` of the disk at this place in the list.
pub fn standing(operator: TestClient, at: Int) -> Text {
  listed = operator.get("/disks")
  numbers = ["used", "strays", "stray_bytes"].map(field => listed.json_at("disks.{at}.{field}"))
  "{listed.text_at("disks.{at}.status")} {numbers.join(" ")}"
}

// A file that takes long enough to read or copy for a scene to act meanwhile.
pub const large = "#".repeat(4 << 20)

pub type Harm = changed | cut_short | grown | missing | unreadable

// Damages a copy of "hello".
pub fn harm(disk: Str, id: Str, how: Harm) {
  path = copy_path(disk, id)
  match how {
    :changed => write_file(path, "jello")
    :cut_short => write_file(path, "hel")
    :grown => write_file(path, "hello!!!")
    :missing => remove_file(path)
    :unreadable => {
      remove_file(path)
      io.make_folders(io_path(disk, id))
    }
  }
}

// Removes a file's copy on a1 or b1, and has a download find that, while the other is out of reach.
pub fn mark(owner: TestClient, disk: Str, id: Str) {
  harm(disk, id, :missing)
  find_damage(owner, disk, id)
}

pub fn find_damage(owner: TestClient, disk: Str, id: Str) {
  other = if disk == "a1" { "b1" } else { "a1" }
  unmount(other)
  expect owner.get("/files/{id}/content").status() == 503
  mount(other)
}

// Sends an upload's headers on a connection of this name. The reply's `end` is `:gave_up` if the
// upload was let in, and is waiting for its body.
pub fn begin_upload(connection: Str, headers: Str, size: Int) -> Reply {
  head = "POST /files?name={connection} HTTP/1.1\r\n{headers}content-length: {size}\r\n\r\n"
  write(connection, head, 500ms)[0]
}

// Begins a download on a connection of this name, and stops reading after the first bytes.
pub fn stall_download(connection: Str, headers: Str, id: Str) {
  _ = write_bytes_until(
    connection,
    "GET /files/{id}/content HTTP/1.1\r\n{headers}\r\n",
    0s,
    _ => true,
  )
}

// Reads on until the server has no more to send, and returns the body.
pub fn rest_of_download(connection: Str) -> Text {
  reply = write_bytes_until(connection, "", 5s, _ => false)
  expect reply.body.starts_with("HTTP/1.1 20")
  reply.body.cut_text("\r\n\r\n").1 else panic("the headers have come")
}

const all_disks: List<Text> = ["a1", "a2", "b1", "b2", "c1", "d1"]

// The disks that really have these contents under this id.
pub fn disks_with(id: Str, contents: Str) -> List<Text> {
  all_disks.filter(disk => read_file(copy_path(disk, id)) == contents)
}

// How many bytes a disk really holds.
pub fn bytes_on(disk: Str) -> Int { io.list(copies_folder(disk)).sum(entry => entry.stat.size) }

// Whether each disk holds exactly what the server says that it does.
pub fn is_accounted_for(operator: TestClient) -> Bool {
  listed = operator.get("/disks")
  every i in 0..listed.int_at("disks.size") {
    bytes_on(listed.text_at("disks.{i}.name")) == listed.int_at("disks.{i}.used")
  }
}

// The headers that sign a request in, for one that's written by hand.
pub fn headers_of(name: Str) -> Text {
  token = anonymous().post("/login", "name={name}&password={name}+password", :form).text_at("token")
  "host: 127.0.0.1\r\nauthorization: Bearer {token}\r\n"
}
