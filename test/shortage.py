#!/usr/bin/env python3
"""Checks that the built server's replies are true, or else 503, while it's short of open files."""
import contextlib
import http.client
import json
import os
import resource
import socket
import time

from support.server import (
    copy_path, declare, log_in_operator, make_directories, of_each_disk, send, sign_up,
    start_server, upload, wait_for,
)

OPEN_FILES = 1024
ADDRESS = ("127.0.0.1", int(os.environ["PORT"]))


def ask(connection, token, method, path, body=None):
    headers = {"authorization": f"Bearer {token}", "content-type": "application/json"}
    connection.request(method, path, body, headers)
    response = connection.getresponse()
    return response.status, response.read()


def open_files(server):
    return {int(name) for name in os.listdir(f"/proc/{server.pid}/fd")}


def stall_upload(token, name):
    connection = socket.create_connection(ADDRESS, 20)
    headers = f"host: 127.0.0.1\r\nauthorization: Bearer {token}\r\ncontent-length: 9\r\n"
    connection.sendall(f"POST /files?name={name} HTTP/1.1\r\n{headers}\r\nx".encode())
    return connection


def check_under_stalled_uploads(server, olga):
    members = [sign_up(f"member{i}") for i in range(24)]

    def check(is_short):
        status, body = ask(early, olga, "GET", "/disks")
        if not (is_short and status == 503):
            disks = json.loads(body)["disks"]
            assert all(disk["is_online"] and disk["damage_found"] == 0 for disk in disks), disks
            assert disks[2]["status"] == "draining", disks

        status, body = ask(early, olga, "GET", "/risks")
        assert (is_short and status == 503) or json.loads(body)["count"] == 0, body

    early = http.client.HTTPConnection(*ADDRESS, timeout=60)
    check(is_short=False)
    stalled = [stall_upload(token, i) for token in members for i in range(16)]
    time.sleep(2)
    while len(open_files(server)) < OPEN_FILES:
        assert len(stalled) < 1000, "the server never ran short"
        stalled.append(socket.create_connection(ADDRESS, 20))
        time.sleep(0.01)

    check(is_short=True)
    for connection in stalled:
        connection.close()

    wait_for(lambda: len(open_files(server)) < OPEN_FILES / 2)
    check(is_short=False)


@contextlib.contextmanager
def sparing(server, count):
    """Lets the server open only this many more files."""
    limit = sorted(set(range(OPEN_FILES)) - open_files(server))[count]
    resource.prlimit(server.pid, resource.RLIMIT_NOFILE, (limit, OPEN_FILES))
    yield
    resource.prlimit(server.pid, resource.RLIMIT_NOFILE, (OPEN_FILES, OPEN_FILES))


def check_every_route(server, olga, ann, hello):
    send("POST", "/plan/pause", olga)
    send("POST", "/disks/a1/retire", olga)
    declare(olga, ["d1"], 10**9)
    requests = [
        (olga, "GET", "/disks"),
        (olga, "POST", "/disks/c1/retire"),
        (olga, "POST", "/disks/b1/reinstate"),
        (olga, "PATCH", "/disks/c1", '{"enclosure": "c"}'),
        (olga, "GET", "/plan"),
        (olga, "GET", "/risks"),
        (ann, "GET", "/files"),
        (ann, "GET", f"/files/{hello}"),
        (ann, "GET", f"/files/{hello}/content"),
    ]

    early = http.client.HTTPConnection(*ADDRESS, timeout=60)
    truths = [ask(early, *request) for request in requests]
    assert all(status == 200 for status, _ in truths), truths

    def check_all():
        for request, truth in zip(requests, truths):
            reply = ask(early, *request)
            assert reply == truth or reply[0] == 503, (request[1:], reply)
            assert b'"unreadable"' not in reply[1]

    for count in range(4):
        for needs_counting in [False, True]:
            if needs_counting:
                os.utime("disks/c1")
                os.utime("disks/d1")

            with sparing(server, count):
                check_all()

        # There's room, so this mustn't be 507. It's "unsure" if it's cut short once it's begun.
        with sparing(server, count):
            status, body = ask(early, ann, "POST", "/files?name=more", "more")
        assert status in [201, 503] or json.loads(body)["error"] == "unsure", (status, body)
        if status == 201:
            assert ask(early, ann, "DELETE", f"/files/{json.loads(body)['id']}")[0] == 204
        wait_for(lambda: ask(early, *requests[0]) == truths[0])

    assert [ask(early, *request) for request in requests] == truths

    # Nor does a mover or a scrub that's short of files leave anything untrue on record.
    for count in range(2):
        with sparing(server, count):
            for path in ["/scrub", "/plan/resume", "/plan/pause"]:
                assert ask(early, olga, "POST", path)[0] < 300
                time.sleep(0.3)

        assert b"no_good_copy" not in ask(early, olga, "GET", "/plan")[1]
        assert json.loads(ask(early, olga, "GET", "/risks")[1])["count"] == 0

    send("POST", "/plan/resume", olga)
    wait_for(lambda: of_each_disk(olga, "status")[0] == "retired")

    for count in range(4):
        make_directories([f"e{count}"])
        disk = json.dumps({"name": f"e{count}", "enclosure": "e", "capacity": 1})
        with sparing(server, count):
            status, body = ask(early, olga, "POST", "/disks", disk)
        assert status == 503 or json.loads(body).get("is_online"), (status, body)


def main():
    make_directories(["a1", "b1", "c1", "d1"])
    resource.setrlimit(resource.RLIMIT_NOFILE, (OPEN_FILES, OPEN_FILES))
    server = start_server()
    try:
        olga = log_in_operator()
        ann = sign_up("ann")
        declare(olga, ["a1", "b1", "c1"], 10**9)

        send("POST", "/disks/c1/retire", olga)
        open(copy_path("c1", "stray"), "w").close()
        os.utime("disks/c1")
        hello, _ = upload(ann, "hello", b"hello")
        check_under_stalled_uploads(server, olga)
        wait_for(lambda: of_each_disk(olga, "used")[0] == 5)
        check_every_route(server, olga, ann, hello)
    finally:
        server.kill()


main()
