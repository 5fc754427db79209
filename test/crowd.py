#!/usr/bin/env python3
"""Has one member open more downloads than the built server has connections, and read none."""
import os
import resource
import socket
import time

from support.server import (
    MIB, call, declare, log_in_operator, make_directories, send, sign_up, start_server, upload,
)

SERVER_OPEN_FILES = 1024  # This sets how many connections the server takes.
DOWNLOADS = 900


def stall_download(token, file_id):
    connection = socket.socket()
    connection.setsockopt(socket.SOL_SOCKET, socket.SO_RCVBUF, 4096)
    connection.settimeout(20)
    connection.connect(("127.0.0.1", int(os.environ["PORT"])))
    headers = f"host: 127.0.0.1\r\nauthorization: Bearer {token}\r\n"
    connection.sendall(f"GET /files/{file_id}/content HTTP/1.1\r\n{headers}\r\n".encode())
    return connection


def main():
    make_directories(["a1", "b1"])
    resource.setrlimit(resource.RLIMIT_NOFILE, (SERVER_OPEN_FILES, SERVER_OPEN_FILES))
    server = start_server()
    try:
        olga = log_in_operator()
        ann = sign_up("ann")
        bo = sign_up("bo")
        declare(olga, ["a1", "b1"], 100 * MIB)

        # It's too large to fit in a connection's buffers.
        large, _ = upload(ann, "large", bytes(MIB), 32)
        small, _ = upload(bo, "small", b"Bo's")
        stalled = [stall_download(ann, large) for _ in range(DOWNLOADS)]
        time.sleep(1)

        # Left alone, a stalled download lasts a minute.
        began = time.monotonic()
        assert send("GET", f"/files/{small}/content", bo).read() == b"Bo's"
        assert call("GET", "/plan", olga)["move_count"] == 0
        waited = time.monotonic() - began
        assert waited < 15, f"the others waited {waited:.0f} s"

        for connection in stalled:
            connection.close()
    finally:
        server.kill()


main()
