#!/usr/bin/env python3
"""Restores records from before a drain, and kills the built server as a scrub takes the strays.

LARGE_MIB sets the file's size. The largest file that the server takes has 4096.
"""
import os
import shutil
import time

from support.server import (
    MIB, bytes_on, call, copy_path, declare, downloaded_hash, log_in_operator, make_directories,
    of_each_disk, send, sign_up, start_server, stop, upload, wait_for,
)

LARGE_MIB = int(os.environ.get("LARGE_MIB", 50))
SIZE = LARGE_MIB * MIB
DATA = os.environ.get("DATA", "data")


def identity_of(disk, file_id):
    stat = os.stat(copy_path(disk, file_id))
    return stat.st_ino, stat.st_size, stat.st_mtime_ns


def main():
    make_directories(["a1", "b1", "c1", "d1"])
    server = start_server()
    try:
        olga = log_in_operator()
        ann = sign_up("ann")
        declare(olga, ["a1", "b1"], 2 * SIZE)
        large, digest = upload(ann, "large", os.urandom(MIB), LARGE_MIB)
        send("POST", "/plan/pause", olga)
        declare(olga, ["c1", "d1"], 2 * SIZE)
        stop(server)
        shutil.copytree(DATA, "backup")

        server = start_server()
        for path in ["/disks/a1/retire", "/disks/b1/retire", "/plan/resume"]:
            send("POST", path, olga)
        wait_for(lambda: of_each_disk(olga, "used") == [0, 0, SIZE, SIZE])
        strays = [identity_of(disk, large) for disk in ["c1", "d1"]]

        # The first scrub isn't killed, and times the rest, which are each killed a bit further on.
        length = 0
        for share in [None, 0, 0.2, 0.4, 0.5, 0.6, 0.8, 0.95]:
            stop(server)
            shutil.rmtree(DATA)
            shutil.copytree("backup", DATA)
            server = start_server()
            assert of_each_disk(olga, "strays") == [0, 0, 1, 1]

            began = time.monotonic()
            send("POST", "/scrub", olga)
            if share is not None:
                time.sleep(share * length)
                server.kill()
                server.wait()
                server = start_server()

            wait_for(lambda: not call("GET", "/scrub", olga)["is_running"])
            length = length or time.monotonic() - began
            assert [identity_of(disk, large) for disk in ["c1", "d1"]] == strays
            assert call("GET", f"/files/{large}", ann)["protection"] == 2
            assert of_each_disk(olga, "used")[2:] == [SIZE, SIZE]
            assert of_each_disk(olga, "strays") == [0] * 4
            assert bytes_on("c1") == bytes_on("d1") == SIZE

        print(f"took both strays: {length:.2f} s", flush=True)
        assert downloaded_hash(ann, large) == digest
        stop(server)
    finally:
        server.kill()


main()
