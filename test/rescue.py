#!/usr/bin/env python3
"""Restores a backup from the middle of a move, and brings back a disk with a large old copy.

LARGE_MIB sets the file's size. The largest file that the server takes has 4096.
"""
import os
import shutil
import time

from support.server import (
    bytes_on, call, downloaded_hash, send, start_server, stop, upload, wait_for
)

LARGE_MIB = int(os.environ.get("LARGE_MIB", 400))
MIB = 1 << 20
SIZE = LARGE_MIB * MIB
DATA = os.environ.get("DATA", "data")

# On one core, other requests can't get around a check that doesn't give way.
SETTINGS = {"COPIES": "1", "STET_CORES": "1"}


def main():
    for disk in ["a1", "b1"]:
        os.makedirs(f"disks/{disk}")

    server = start_server(**SETTINGS)
    try:
        olga = call("POST", "/login", name="olga", password="olga's password")["token"]
        ann = call("POST", "/join", name="ann", password="ann's password")["token"]

        def declare(disk):
            call("POST", "/disks", olga, name=disk, enclosure=disk[0], capacity=SIZE)

        def of_each_disk(field):
            return [disk[field] for disk in call("GET", "/disks", olga)["disks"]]

        declare("a1")
        large, digest = upload(ann, "large", os.urandom(MIB), LARGE_MIB)
        send("POST", "/disks/a1/retire", olga)
        declare("b1")
        wait_for(lambda: bytes_on("b1") > 0)
        stop(server)
        shutil.copytree(DATA, "backup")

        server = start_server(**SETTINGS)
        wait_for(lambda: of_each_disk("used") == [0, SIZE])
        assert of_each_disk("strays") == [0, 0]
        stop(server)
        shutil.rmtree(DATA)
        shutil.copytree("backup", DATA)

        server = start_server(**SETTINGS)
        wait_for(lambda: of_each_disk("used") == [SIZE, 0])
        assert of_each_disk("strays") == [0, 1] and bytes_on("b1") == SIZE
        send("POST", "/scrub", olga)
        wait_for(lambda: of_each_disk("used") == [0, SIZE])
        assert of_each_disk("strays") == [0, 0] and downloaded_hash(ann, large) == digest

        # b1 is away while a scrub takes a stray on a1 in its place, so its old copy has to wait.
        send("POST", "/plan/pause", olga)
        send("POST", "/disks/a1/reinstate", olga)
        send("POST", "/disks/b1/retire", olga)
        os.link(f"disks/b1/copies-of-b1/{large}", f"disks/a1/copies-of-a1/{large}")
        os.rename("disks/b1", "disks/away")
        os.utime("disks/a1")
        send("POST", "/scrub", olga)
        wait_for(lambda: of_each_disk("used") == [SIZE, SIZE])
        stop(server)
        os.rename("disks/away", "disks/b1")

        server = start_server(**SETTINGS)
        began, longest = time.monotonic(), 0
        while bytes_on("b1") > 0:
            asked = time.monotonic()
            assert of_each_disk("strays") == [0, 0] and asked < began + 300
            assert call("GET", f"/files/{large}", ann)["protection"] == 1
            longest = max(longest, time.monotonic() - asked)
            time.sleep(0.01)

        took = time.monotonic() - began
        print(f"checked and erased: {took:.2f} s, and others waited up to {longest:.3f} s")
        assert longest < max(took / 4, 1) and downloaded_hash(ann, large) == digest
        stop(server)
    finally:
        server.kill()


main()
