#!/usr/bin/env python3
"""Downloads a large file from the built server, past a copy whose last byte is damaged.

LARGE_MIB sets its size. The largest file that the server takes has 4096.
"""
import os
import time
from concurrent.futures import ThreadPoolExecutor

from support.server import (
    MIB, declare, downloaded_hash, flip_last_byte, log_in_operator, make_directories, send, sign_up,
    start_server, upload,
)

LARGE_MIB = int(os.environ.get("LARGE_MIB", 1024))


def main():
    make_directories(["a1", "b1"])

    # On one core, Bo's requests can't get around a download that doesn't give way.
    server = start_server(STET_CORES="1")
    try:
        olga = log_in_operator()
        ann = sign_up("ann")
        bo = sign_up("bo")
        declare(olga, ["a1", "b1"], 1 << 40)

        # A repair would undo the damage before this script does.
        send("POST", "/plan/pause", olga)
        large, digest = upload(ann, "large", os.urandom(MIB), LARGE_MIB)
        small, _ = upload(bo, "small", b"Bo's")

        # Either copy may be the one that's read first.
        for disk in ["a1", "b1"]:
            flip_last_byte(disk, large)
            began, longest = time.monotonic(), 0
            with ThreadPoolExecutor(1) as pool:
                download = pool.submit(downloaded_hash, ann, large)
                while not download.done():
                    asked = time.monotonic()
                    assert send("GET", f"/files/{small}/content", bo).read() == b"Bo's"
                    longest = max(longest, time.monotonic() - asked)
                    time.sleep(0.01)

            took = time.monotonic() - began
            print(f"{disk} damaged: {took:.2f} s, and Bo waited up to {longest:.3f} s")
            assert download.result() == digest
            assert longest < max(took / 4, 1)
            flip_last_byte(disk, large)
    finally:
        server.kill()


main()
