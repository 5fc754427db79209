#!/usr/bin/env python3
"""Has the built server find and repair a damaged copy unasked, killing it partway each time.

LARGE_MIB sets the file's size. The largest file that the server takes has 4096.
"""
import hashlib
import os
import time

from support.server import (
    MIB, bytes_on, call, copy_path, declare, flip_last_byte, log_in_operator, make_directories,
    of_each_disk, sign_up, start_server, stop, upload, wait_for,
)

LARGE_MIB = int(os.environ.get("LARGE_MIB", 50))
SIZE = LARGE_MIB * MIB
CAPACITY = 2 * SIZE


def check_capacity():
    assert bytes_on("a1") <= CAPACITY


def hash_of(path):
    digest = hashlib.sha256()
    with open(path, "rb") as copy:
        while chunk := copy.read(MIB):
            digest.update(chunk)
    return digest.hexdigest()


def main():
    make_directories(["a1", "b1"])
    server = start_server(SCRUB_SECONDS="2")
    try:
        olga = log_in_operator()
        ann = sign_up("ann")
        declare(olga, ["a1", "b1"], CAPACITY)

        large, digest = upload(ann, "large", os.urandom(MIB), LARGE_MIB)
        path = copy_path("a1", large)

        def is_healed():
            time.sleep(0.02)
            used = of_each_disk(olga, "used")[0]
            return used == SIZE and call("GET", f"/files/{large}", ann)["protection"] == 2

        # The kill comes once the new copy has this many bytes, or else once it's in place.
        for written in [1, SIZE, CAPACITY]:
            began, old_inode = time.monotonic(), os.stat(path).st_ino
            flip_last_byte("a1", large)
            wait_for(
                lambda: bytes_on("a1") >= SIZE + written or os.stat(path).st_ino != old_inode,
                every=0.001,
                meanwhile=check_capacity,
            )
            server.kill()
            server.wait()
            assert bytes_on("a1") <= CAPACITY and os.stat(path).st_size == SIZE
            assert os.stat(path).st_ino == old_inode or hash_of(path) == digest

            server = start_server(SCRUB_SECONDS="2")
            wait_for(is_healed, every=0.001, meanwhile=check_capacity)
            print(f"found, killed and repaired: {time.monotonic() - began:.2f} s", flush=True)
            assert of_each_disk(olga, "strays")[0] == 0
            assert bytes_on("a1") == SIZE and hash_of(path) == digest

        assert of_each_disk(olga, "damage_found") == [3, 0]
        stop(server)
    finally:
        server.kill()


main()
