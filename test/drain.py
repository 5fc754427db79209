#!/usr/bin/env python3
"""Drains a disk with the built server, on real directories, killing it partway.

FILES and LARGE_MIB set the number of small files and the size of the large one. The largest file
that the server takes has 4096.
"""
import os
import time
from concurrent.futures import ThreadPoolExecutor

from support.server import bytes_on, call, downloaded_hash, start_server, upload

FILES = int(os.environ.get("FILES", 300))
LARGE_MIB = int(os.environ.get("LARGE_MIB", 128))
MIB = 1 << 20
SMALL_BYTES = 1000
# Each disk has room for one copy of everything, and not a byte more.
CAPACITY = LARGE_MIB * MIB + FILES * SMALL_BYTES


def start():
    return start_server(MORE_DISKS=os.path.abspath("mounted"), BATCH_MOVES=str(FILES // 5))


def wait_for(condition):
    deadline = time.monotonic() + 300 + FILES / 10
    while not condition():
        assert time.monotonic() < deadline, open("log").read()[-2000:]
        time.sleep(0.01 + FILES / 100_000)


def timed(label, work):
    began = time.monotonic()
    result = work()
    print(f"{label}: {time.monotonic() - began:.2f} s", flush=True)
    return result


def main():
    for folder in ["disks/a1", "disks/b1", "mounted"]:
        os.makedirs(folder)
    os.symlink(os.path.abspath("mounted"), "disks/a2")

    server = start()
    try:
        olga = call("POST", "/login", name="olga", password="olga's password")["token"]
        ann = call("POST", "/join", name="ann", password="ann's password")["token"]
        for disk in ["a1", "b1"]:
            call("POST", "/disks", olga, name=disk, enclosure=disk[0], capacity=CAPACITY)

        files = [timed("large upload", lambda: upload(ann, "large", os.urandom(MIB), LARGE_MIB))]
        with ThreadPoolExecutor(8) as pool:
            uploads = pool.map(lambda i: upload(ann, i, os.urandom(SMALL_BYTES)), range(FILES))
            files += timed("small uploads", lambda: list(uploads))

        call("POST", "/disks/a1/retire", olga)
        assert timed("plan", lambda: call("GET", "/plan", olga))["stuck_count"] == len(files)

        # The large file moves first, so this kill comes in the middle of its move, or soon after.
        call("POST", "/disks", olga, name="a2", enclosure="a", capacity=CAPACITY)
        wait_for(lambda: bytes_on("a2") > 0)
        server.kill()
        server.wait()
        server = timed("restart", start)

        def is_drained():
            assert bytes_on("a2") <= CAPACITY
            return call("GET", "/disks", olga)["disks"][0]["used"] == 0

        timed("drain", lambda: wait_for(is_drained))
        assert [bytes_on(disk) for disk in ["a1", "a2", "b1"]] == [0, CAPACITY, CAPACITY]

        # With the other enclosure gone, every download has to come from a moved copy.
        os.rename("disks/b1", "unplugged")
        for file_id, digest in files:
            assert downloaded_hash(ann, file_id) == digest

        server.terminate()
        assert server.wait(30) == 0
    finally:
        server.kill()


main()
