import io
import server/scenarios { anonymous, run_command, start }
import ./scenes {
  health, log_in, of_each_disk, send_file, sign_up, while_stopped, with_disks, with_server,
}
import ./scrubs { scrub }

with scenarios

test "a setting that's out of range is named, and stops the server before it creates DATA" {
  (name, value) = each(("COPIES", 0), ("COPIES", 9), ("BATCH_MOVES", 0), ("SCRUB_SECONDS", -1))
  with_server(() => while_stopped(() => {
    io.remove_tree("data")
    ended = run_command("{name}={value}")
    expect ended.exit_code == 2 and ended.stderr.contains(name) and not io.exists("data")
  }))
}

test "a change to COPIES applies only to later uploads" {
  with_server(() => {
    start(["COPIES=1"])
    olga = with_disks([("a1", 100), ("b1", 100)])
    ann = sign_up("ann")
    x = send_file(ann, "x", "hello").text_at("id")
    start(["COPIES=2"])
    y = send_file(ann, "y", "hello").text_at("id")
    _ = scrub(olga)

    expect health(ann, x) == "good 1" and health(ann, y) == "good good 2"
    expect olga.get("/risks").int_at("count") == 0 and olga.get("/plan").int_at("move_count") == 0
    expect of_each_disk(olga, "copies").sum() == 3
  })
}

test "a new OPERATOR_PASSWORD is only for a new operator, who joins the first" {
  with_server(() => {
    olga = log_in("olga")
    start(["OPERATOR_PASSWORD=otto password"])
    expect anonymous().post("/login", "name=olga&password=olga+password", :form).status() == 200
    expect anonymous().post("/login", "name=olga&password=otto+password", :form).status() == 401

    start(["OPERATOR_NAME=otto"])
    for operator in [log_in("otto"), olga] { expect operator.get("/disks").status() == 200 }
  })
}
