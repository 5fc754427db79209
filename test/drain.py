#!/usr/bin/env python3
"""Drains a disk with the built server, on real directories, killing it partway.

FILES and LARGE_MIB set the number of small files and the size of the large one. The largest file
that the server takes has 4096.
"""
import os
import time
from concurrent.futures import ThreadPoolExecutor

from support.server import (
    MIB, bytes_on, call, declare, downloaded_hash, log_in_operator, make_directories, of_each_disk,
    sign_up, start_server, stop, upload, wait_for,
)

FILES = int(os.environ.get("FILES", 300))
LARGE_MIB = int(os.environ.get("LARGE_MIB", 128))
SMALL_BYTES = 1000
# Each disk has room for one copy of everything, and not a byte more.
CAPACITY = LARGE_MIB * MIB + FILES * SMALL_BYTES
# The more files there are, the longer a drain and each look at it take.
PATIENCE = {"seconds": 300 + FILES / 10, "every": 0.01 + FILES / 100_000}


def start():
    return start_server(MORE_DISKS=os.path.abspath("mounted"), BATCH_MOVES=str(FILES // 5))


def timed(label, work):
    began = time.monotonic()
    result = work()
    print(f"{label}: {time.monotonic() - began:.2f} s", flush=True)
    return result


def main():
    make_directories(["a1", "b1"])
    os.makedirs("mounted")
    os.symlink(os.path.abspath("mounted"), "disks/a2")

    server = start()
    try:
        olga = log_in_operator()
        ann = sign_up("ann")
        declare(olga, ["a1", "b1"], CAPACITY)

        files = [timed("large upload", lambda: upload(ann, "large", os.urandom(MIB), LARGE_MIB))]
        with ThreadPoolExecutor(8) as pool:
            uploads = pool.map(lambda i: upload(ann, i, os.urandom(SMALL_BYTES)), range(FILES))
            files += timed("small uploads", lambda: list(uploads))

        call("POST", "/disks/a1/retire", olga)
        assert timed("plan", lambda: call("GET", "/plan", olga))["stuck_count"] == len(files)

        # The large file moves first, so this kill comes in the middle of its move, or soon after.
        declare(olga, ["a2"], CAPACITY)
        wait_for(lambda: bytes_on("a2") > 0, **PATIENCE)
        server.kill()
        server.wait()
        server = timed("restart", start)

        def is_drained():
            assert bytes_on("a2") <= CAPACITY
            return of_each_disk(olga, "used")[0] == 0

        timed("drain", lambda: wait_for(is_drained, **PATIENCE))
        assert [bytes_on(disk) for disk in ["a1", "a2", "b1"]] == [0, CAPACITY, CAPACITY]

        # With the other enclosure gone, every download has to come from a moved copy.
        os.rename("disks/b1", "unplugged")
        for file_id, digest in files:
            assert downloaded_hash(ann, file_id) == digest

        stop(server)
    finally:
        server.kill()


main()
