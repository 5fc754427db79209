#!/usr/bin/env python3
"""Has the built server find and repair a damaged copy unasked, killing it partway each time.

LARGE_MIB sets the file's size. The largest file that the server takes has 4096.
"""
import hashlib
import os
import time

from support.server import bytes_on, call, flip_last_byte, start_server, upload

LARGE_MIB = int(os.environ.get("LARGE_MIB", 50))
MIB = 1 << 20
SIZE = LARGE_MIB * MIB
CAPACITY = 2 * SIZE


def wait_for(condition):
    deadline = time.monotonic() + 300
    while not condition():
        assert bytes_on("a1") <= CAPACITY
        assert time.monotonic() < deadline, open("log").read()[-2000:]
        time.sleep(0.001)


def hash_of(path):
    digest = hashlib.sha256()
    with open(path, "rb") as copy:
        while chunk := copy.read(MIB):
            digest.update(chunk)
    return digest.hexdigest()


def main():
    for folder in ["disks/a1", "disks/b1"]:
        os.makedirs(folder)

    server = start_server(SCRUB_SECONDS="2")
    try:
        olga = call("POST", "/login", name="olga", password="olga's password")["token"]
        ann = call("POST", "/join", name="ann", password="ann's password")["token"]
        for disk in ["a1", "b1"]:
            call("POST", "/disks", olga, name=disk, enclosure=disk[0], capacity=CAPACITY)

        large, digest = upload(ann, "large", os.urandom(MIB), LARGE_MIB)
        path = f"disks/a1/copies-of-a1/{large}"

        def is_healed():
            time.sleep(0.02)
            used = call("GET", "/disks", olga)["disks"][0]["used"]
            return used == SIZE and call("GET", f"/files/{large}", ann)["protection"] == 2

        # The kill comes once the new copy has this many bytes, or else once it's in place.
        for written in [1, SIZE, CAPACITY]:
            began, old_inode = time.monotonic(), os.stat(path).st_ino
            flip_last_byte("a1", large)
            wait_for(lambda: bytes_on("a1") >= SIZE + written or os.stat(path).st_ino != old_inode)
            server.kill()
            server.wait()
            assert bytes_on("a1") <= CAPACITY and os.stat(path).st_size == SIZE
            assert os.stat(path).st_ino == old_inode or hash_of(path) == digest

            server = start_server(SCRUB_SECONDS="2")
            wait_for(is_healed)
            print(f"found, killed and repaired: {time.monotonic() - began:.2f} s", flush=True)
            assert call("GET", "/disks", olga)["disks"][0]["strays"] == 0
            assert bytes_on("a1") == SIZE and hash_of(path) == digest

        assert [disk["damage_found"] for disk in call("GET", "/disks", olga)["disks"]] == [3, 0]
        server.terminate()
        assert server.wait(30) == 0
    finally:
        server.kill()


main()
