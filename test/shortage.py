#!/usr/bin/env python3
"""Checks that the built server's replies are true, or else 503, while it's short of open files."""
import http.client
import json
import os
import resource
import socket
import time

from support.server import call, send, start_server, upload, wait_for

OPEN_FILES = 1024
ADDRESS = ("127.0.0.1", int(os.environ["PORT"]))


def ask(connection, token, method, path, body=None):
    headers = {"authorization": f"Bearer {token}", "content-type": "application/json"}
    connection.request(method, path, body, headers)
    response = connection.getresponse()
    return response.status, response.read()


def open_files(server):
    return {int(name) for name in os.listdir(f"/proc/{server.pid}/fd")}


def stall_upload(token, name):
    connection = socket.create_connection(ADDRESS, 20)
    headers = f"host: 127.0.0.1\r\nauthorization: Bearer {token}\r\ncontent-length: 9\r\n"
    connection.sendall(f"POST /files?name={name} HTTP/1.1\r\n{headers}\r\nx".encode())
    return connection


def check_under_stalled_uploads(server, olga):
    members = [
        call("POST", "/join", name=f"member{i}", password="a long password")["token"]
        for i in range(24)
    ]

    def check(is_short):
        status, body = ask(early, olga, "GET", "/disks")
        if not (is_short and status == 503):
            disks = json.loads(body)["disks"]
            assert all(disk["is_online"] and disk["damage_found"] == 0 for disk in disks), disks
            assert disks[2]["status"] == "draining", disks

        status, body = ask(early, olga, "GET", "/risks")
        assert (is_short and status == 503) or json.loads(body)["count"] == 0, body

    early = http.client.HTTPConnection(*ADDRESS, timeout=60)
    check(is_short=False)
    stalled = [stall_upload(token, i) for token in members for i in range(16)]
    time.sleep(2)
    while len(open_files(server)) < OPEN_FILES:
        assert len(stalled) < 1000, "the server never ran short"
        stalled.append(socket.create_connection(ADDRESS, 20))
        time.sleep(0.01)

    check(is_short=True)
    for connection in stalled:
        connection.close()

    wait_for(lambda: len(open_files(server)) < OPEN_FILES / 2)
    check(is_short=False)


def main():
    for disk in ["a1", "b1", "c1"]:
        os.makedirs(f"disks/{disk}")

    resource.setrlimit(resource.RLIMIT_NOFILE, (OPEN_FILES, OPEN_FILES))
    server = start_server()
    try:
        olga = call("POST", "/login", name="olga", password="olga's password")["token"]
        ann = call("POST", "/join", name="ann", password="ann's password")["token"]
        for disk in ["a1", "b1", "c1"]:
            call("POST", "/disks", olga, name=disk, enclosure=disk[0], capacity=10**9)

        send("POST", "/disks/c1/retire", olga)
        open("disks/c1/copies-of-c1/stray", "w").close()
        os.utime("disks/c1")
        upload(ann, "hello", b"hello")
        check_under_stalled_uploads(server, olga)
    finally:
        server.kill()


main()
