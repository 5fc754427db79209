#!/usr/bin/env python3
"""Restores a backup from the middle of a move, and brings back a disk with a large old copy.

LARGE_MIB sets the file's size. The largest file that the server takes has 4096.
"""
import os
import shutil
import time

from support.server import (
    MIB, bytes_on, call, copy_path, declare, downloaded_hash, log_in_operator, make_directories,
    of_each_disk, send, sign_up, start_server, stop, upload, wait_for,
)

LARGE_MIB = int(os.environ.get("LARGE_MIB", 400))
SIZE = LARGE_MIB * MIB
DATA = os.environ.get("DATA", "data")

# On one core, other requests can't get around a check that doesn't give way.
SETTINGS = {"COPIES": "1", "STET_CORES": "1"}


def main():
    make_directories(["a1", "b1"])
    server = start_server(**SETTINGS)
    try:
        olga = log_in_operator()
        ann = sign_up("ann")
        declare(olga, ["a1"], SIZE)
        large, digest = upload(ann, "large", os.urandom(MIB), LARGE_MIB)
        send("POST", "/disks/a1/retire", olga)
        declare(olga, ["b1"], SIZE)
        wait_for(lambda: bytes_on("b1") > 0)
        stop(server)
        shutil.copytree(DATA, "backup")

        server = start_server(**SETTINGS)
        wait_for(lambda: of_each_disk(olga, "used") == [0, SIZE])
        assert of_each_disk(olga, "strays") == [0, 0]
        stop(server)
        shutil.rmtree(DATA)
        shutil.copytree("backup", DATA)

        server = start_server(**SETTINGS)
        wait_for(lambda: of_each_disk(olga, "used") == [SIZE, 0])
        assert of_each_disk(olga, "strays") == [0, 1] and bytes_on("b1") == SIZE
        send("POST", "/scrub", olga)
        wait_for(lambda: of_each_disk(olga, "used") == [0, SIZE])
        assert of_each_disk(olga, "strays") == [0, 0] and downloaded_hash(ann, large) == digest

        # b1 is away while a scrub takes a stray on a1 in its place, so its old copy has to wait.
        send("POST", "/plan/pause", olga)
        send("POST", "/disks/a1/reinstate", olga)
        send("POST", "/disks/b1/retire", olga)
        os.link(copy_path("b1", large), copy_path("a1", large))
        os.rename("disks/b1", "disks/away")
        os.utime("disks/a1")
        send("POST", "/scrub", olga)
        wait_for(lambda: of_each_disk(olga, "used") == [SIZE, SIZE])
        stop(server)
        os.rename("disks/away", "disks/b1")

        server = start_server(**SETTINGS)
        began, longest = time.monotonic(), 0
        while bytes_on("b1") > 0:
            asked = time.monotonic()
            assert of_each_disk(olga, "strays") == [0, 0] and asked < began + 300
            assert call("GET", f"/files/{large}", ann)["protection"] == 1
            longest = max(longest, time.monotonic() - asked)
            time.sleep(0.01)

        took = time.monotonic() - began
        print(f"checked and erased: {took:.2f} s, and others waited up to {longest:.3f} s")
        assert longest < max(took / 4, 1) and downloaded_hash(ann, large) == digest
        stop(server)
    finally:
        server.kill()


main()
