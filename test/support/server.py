"""Starts the built server, with Olga as its operator, and calls it."""
import hashlib
import http.client
import json
import os
import subprocess
import time

MIB = 1 << 20


def make_directories(disks):
    for disk in disks:
        os.makedirs(f"disks/{disk}")


def start_server(**more_settings):
    settings = dict(
        os.environ, OPERATOR_NAME="olga", OPERATOR_PASSWORD="olga's password", **more_settings
    )
    server = subprocess.Popen(
        [os.environ["PROGRAM"]], env=settings, stdout=subprocess.PIPE, stderr=open("log", "a")
    )
    assert server.stdout.readline(), open("log").read()
    return server


def stop(server):
    server.terminate()
    assert server.wait(30) == 0


def wait_for(condition, seconds=300, every=0.002, meanwhile=lambda: None):
    """`meanwhile` is called each time that the condition doesn't hold yet."""
    deadline = time.monotonic() + seconds
    while not condition():
        meanwhile()
        assert time.monotonic() < deadline, open("log").read()[-2000:]
        time.sleep(every)


def send(method, path, token="", body=None, headers={}):
    connection = http.client.HTTPConnection("127.0.0.1", int(os.environ["PORT"]), timeout=300)
    login = {"authorization": f"Bearer {token}"} if token else {}
    connection.request(method, path, body, {**login, **headers})
    response = connection.getresponse()
    assert response.status < 300, (method, path, response.status, response.read())
    return response


def call(method, path, token="", **fields):
    body = json.dumps(fields) if fields else None
    return json.load(send(method, path, token, body, {"content-type": "application/json"}))


def log_in_operator():
    return call("POST", "/login", name="olga", password="olga's password")["token"]


def sign_up(name):
    return call("POST", "/join", name=name, password=f"{name}'s password")["token"]


def declare(operator, disks, capacity):
    """Declares each disk in the enclosure that its name begins with."""
    for disk in disks:
        call("POST", "/disks", operator, name=disk, enclosure=disk[0], capacity=capacity)


def of_each_disk(operator, field):
    """One figure of each disk, in the order of their names."""
    return [disk[field] for disk in call("GET", "/disks", operator)["disks"]]


def downloaded_hash(token, file_id):
    response, digest = send("GET", f"/files/{file_id}/content", token), hashlib.sha256()
    while chunk := response.read(MIB):
        digest.update(chunk)
    return digest.hexdigest()


def upload(token, name, block, times=1):
    """Returns the file's id and the hash of what was sent."""
    digest = hashlib.sha256()
    for _ in range(times):
        digest.update(block)
    length = {"content-length": str(len(block) * times)}
    response = send("POST", f"/files?name={name}", token, iter([block] * times), length)
    return json.load(response)["id"], digest.hexdigest()


def copies_folder(disk):
    return f"disks/{disk}/copies-of-{disk}"


def copy_path(disk, name):
    return f"{copies_folder(disk)}/{name}"


def bytes_on(disk):
    total = 0
    for entry in os.scandir(copies_folder(disk)):
        try:
            total += entry.stat().st_size
        except FileNotFoundError:
            pass  # It has just been erased.
    return total


def flip_last_byte(disk, file_id):
    with open(copy_path(disk, file_id), "r+b") as copy:
        copy.seek(-1, os.SEEK_END)
        last = copy.read(1)[0]
        copy.seek(-1, os.SEEK_END)
        copy.write(bytes([last ^ 1]))
