#!/usr/bin/env python3
"""Runs the built server while a mount check keeps making and removing a file in a1's directory.

LARGE_MIB sets the large file's size. The largest file that the server takes has 4096.
"""
import contextlib
import multiprocessing
import os
import time

from support.server import (
    MIB, call, copies_folder, declare, flip_last_byte, log_in_operator, make_directories,
    of_each_disk, send, sign_up, start_server, upload, wait_for,
)

LARGE_MIB = int(os.environ.get("LARGE_MIB", 300))


def probe():
    open("disks/a1/.probe", "w").close()
    os.remove("disks/a1/.probe")
    time.sleep(0.0002)


def blink():
    os.rename(copies_folder("a1"), "disks/away")
    os.rename("disks/away", copies_folder("a1"))


@contextlib.contextmanager
def repeating(action):
    def repeat():
        deadline = time.monotonic() + 600
        while not is_over.is_set() and time.monotonic() < deadline:
            action()

    context = multiprocessing.get_context("fork")
    is_over = context.Event()
    process = context.Process(target=repeat)
    process.start()
    try:
        yield
    finally:
        is_over.set()
        process.join()


def main():
    make_directories(["a1", "b1"])
    server = start_server(BATCH_MOVES="1000", BATCH_BYTES=str(1 << 40))
    try:
        olga = log_in_operator()
        ann = sign_up("ann")
        declare(olga, ["a1", "b1"], 1 << 40)

        def scrub():
            send("POST", "/scrub", olga)
            wait_for(lambda: not call("GET", "/scrub", olga)["is_running"])
            found = call("GET", "/scrub", olga)
            return found["checked"], found["damaged"], found["skipped"]

        large, _ = upload(ann, "large", os.urandom(MIB), LARGE_MIB)
        send("POST", "/plan/pause", olga)
        with repeating(probe):
            assert scrub() == (2, 0, 0)
            flip_last_byte("a1", large)
            assert scrub() == (2, 1, 0) and of_each_disk(olga, "damage_found") == [1, 0]
            assert call("GET", f"/files/{large}", ann)["protection"] == 1
            send("POST", "/plan/resume", olga)
            wait_for(lambda: call("GET", f"/files/{large}", ann)["protection"] == 2)
            send("DELETE", f"/files/{large}", ann)

            # Each of these needs a1's strays to have been counted.
            for i in range(200):
                upload(ann, f"small-{i}", b"hello")

            # No copy is marked for its disk's having been away, however briefly.
            with repeating(blink):
                for _ in range(5):
                    assert scrub()[1] == 0

        assert of_each_disk(olga, "damage_found") == [1, 0]
    finally:
        server.kill()


main()
