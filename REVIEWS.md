# Reviews

## 2027-01-07, of c78de87
Two bugs, both seen in the built server. Unless it says otherwise, a file has two copies, a disk has
100 bytes, and a disk's enclosure is its first letter.

### Bugs
**1. Restoring a backup of an idle store can erase a file's last copies.**
1. Declare a1 and b1, and upload `hello`.
2. Take a1 offline, retire it, declare c1, and wait for the move. Do the same with b1 and d1.
3. Stop the server and back up DATA. The plan is empty, and a1 and b1 are `retired`.
4. Start it, bring a1 and b1 back, and wait until they have `used` 0. Reinstate them, retire c1 and
   d1, and wait for the moves. A download gets `hello`, from a1 or b1.
5. Restore the backup, and start the server. Pause the mover and scrub, as README.md says.

*Right:* the intact bytes on a1 and b1 survive. The spec removes an old copy only once it has a
replacement that matches, as does rule 2 in NOTES.md, and README.md says that a scrub takes back
the files that had moved.

*Seen:* within a second of the start, all four folders were empty, and the log didn't name the file.
It showed `protection` 2 until the scrub, which found both copies damaged. A download gets 503.
README.md does say that a copy which the backup shows as given up is erased. But it tells you to
save the folders first only if the backup "was made in the middle of a move", and this one wasn't.

**2. The plan says `no_good_copy` of a file whose copies have both just been checked** (minor).
1. Declare a1 and b1, and upload `hello`. Take both offline, retire a1, and declare c1. The move
   fails with `no_good_copy`, which is right.
2. Reinstate a1, retire c1, and bring a1 and b1 back. The plan is empty. A scrub ends with `checked`
   2 and `damaged` 0. Restart.
3. Pause, declare d1, retire b1, and preview the plan.

*Right:* one move, from b1 to d1, and `failing_count` 0. That move has never been tried, the file
has `protection` 2, and a download gets `hello`.

*Seen:* `failing_count` 1, and the move's `fault` is `no_good_copy`, which tells an operator that
the file is lost. Once the mover was resumed, the move worked.

### Known gaps that can hurt, for the owner to decide
README.md or NOTES.md names each of these, and each was tried.
- **A backup from the middle of a move loses data, even after a clean stop.** With COPIES=1, stop
  the server as it moves 400 MiB, back up, let the move finish, and restore. The only copy is erased
  at the start. The numbered steps for recovering don't include saving the folders.
- **A move erases an intact stray before it has a new copy.** With COPIES=1 and a source that failed
  during the move, the file was lost, though the stray had held all of it.
- **Lost files hold up every drain, and an operator can't remove them.** A restore brought back
  5,000 deleted files. After a scrub, the one sound file on a retiring disk waited 106 s behind their
  repairs, which logged 20,000 warnings. The disk stays `draining` until their owners delete them.
- **A range can be all of a damaged file.** `bytes=0-` got 206 and `jello`, though the other copy
  was intact, and `protection` stayed 2. Resumed downloads and media players ask for ranges.
- **Anyone who signs up can hold the free room.** With two disks of 4 GiB, one upload that declared
  4 GiB and sent a byte every 30 s had another member's one byte refused with 507.
- **Strays on full disks are never taken** (the open question in NOTES.md). With COPIES=1, two files
  that had swapped full disks both got 503 after two scrubs, and the log didn't say why. Raising one
  capacity and scrubbing twice more brought both back.
- **Uploads made after a backup show up only as strays.** They aren't in `GET /risks`, so an empty
  list there doesn't mean that the strays that are left are safe to remove.
- **A restore revives a token that was logged out after the backup.** This one isn't in README.md's
  list of what's forgotten.

### Also tried, with nothing else found
- 120 random runs of drains and a restore, with 1 to 3 copies and tight or roomy disks. One scrub
  recovered every file. So it did with 500 files and the mover running.
- Eight runs of 100 s, each with four clients, about 90 kills or stops, damage, strays and changes
  to the disks. No file was lost, no download was wrong, and `used` and `stray_bytes` added up.
- 200,000 files on 24 disks: a plan takes 3 s, and a scrub 7 s with the batch limits lifted. A file
  of 4 GiB was drained, taken back, damaged and repaired, while other requests took under 0.1 s.
- 624 mixes of range and conditional headers, hang-ups, a download piped into an upload, strangers,
  repeats, a second server on the same DATA, and README.md's example.
- Odd names for files and strays, and disks reached through links. A link, a pipe or a folder in a
  copy's place is marked and replaced, though a folder with files in it has to be removed by hand.
- DATA cut short. After a clean stop it's refused. After a kill it can open as an older backup
  would, and then erases the copies of the upload that it was cut in.

Not tried: real power failures, full drives and mounts that hang.

## 2027-01-07, of 4dd2c22
A second look at the same code, where the review above didn't go. Three more bugs, each seen in the
built server, with the same defaults as above. The two above are still open.

### Bugs
**1. Plugging a retired disk back in erases a lost file's last intact copy.** It takes no restore.
1. Declare a1 and b1, and upload `hello`.
2. Take a1 offline, retire it, declare c1, and wait for the move. a1 is `retired`, and still has
   its copy.
3. Change a byte of the copies on b1 and c1, and scrub. Both are marked, a download gets 503, and
   `GET /risks` has `unreadable_count` 1.
4. Bring a1 back, as an operator would to rescue the file.

*Right:* a1's `hello` survives, since the server knows that the file has no good copy. The spec's
letter is kept, as a replacement did once match. But no owner would want a lost file's only intact
bytes erased, and README.md warns of that only after a restore.

*Seen:* a1's folder was empty at the next sweep, within 10 s, and a download still gets 503. It
goes the same way if b1 and c1 are offline in step 3. The log says nothing of the erasing.

**2. A damaged copy stays `good` while anything else makes files in its disk's directory.**
1. Declare a1 and b1 with 10 GB each, upload 2 GiB, and change byte 5 of a1's copy.
2. Once a second, create and remove `disks/a1/.probe`, as a check that a mount is writable would.
   That's beside `copies-of-a1`, which isn't touched, and a1 stays online.
3. Scrub.

*Right:* `checked` 2 and `damaged` 1, and then a repair. README.md says that a copy that's found not
to match on an online disk is marked, and nothing asks that the directory be left alone.

*Seen:* three scrubs in a row ended with `checked` 1, `damaged` 0 and `skipped` 1. Each read the
copy through and logged "can't read a copy". It stayed `good`, with `protection` 2, no risks and
`damage_found` 0. A whole download found the damage and didn't mark it either, and `bytes=0-7` then
got the wrong bytes. With the probe stopped, the next scrub marked it. One change during the read is
enough, so the larger the file and the slower the disk, the rarer the probe can be.

**3. The server blames the disks for its own shortages** (minor).
1. Start it with `ulimit -n 1024`, as the hard limit too. Declare a1 and b1 with 1 GB each, and
   upload `hello`. Give c1 a stray and retire it, so that it's `draining`.
2. Have 24 members each begin 16 uploads and stall, and open three more connections.
3. On a connection that's already open, ask for `GET /disks` and `GET /risks`.

*Right:* an error, or the disks as they are. Each folder is in place, and by rule 8 in NOTES.md a
disk with a known stray isn't `retired`.

*Seen:* 200, with every disk offline, c1 `retired` with `strays` 0, and `unreadable_count` 1. It came
right once the uploads were dropped. Likewise, when strace failed some opens with ENOMEM, intact
copies were marked and `damage_found` rose by 86 for good, though NOTES.md says that no copy is
marked for a failure that's the server's own.

### Gaps that can hurt, for the owner to decide
Each was tried. README.md or NOTES.md names the first three.
- **One disk that refuses writes holds up repairs and uploads.** With a1 dead and retired, and c1's
  folder unwritable, 19 of 40 files stayed on one copy though d1 had room. The plan did show their
  moves as failing. 41 of 60 uploads got 500, while c1 was shown as `active` and online.
- **A mount that hangs stalls members even once its disk is `retired` and empty.** With each look at
  it delayed by 15 s, an upload to other disks took 30 s, and a list 15 s.
- **An operator's password can't be changed.** After a restart with a new `OPERATOR_PASSWORD`, the
  old one still worked and the new one got 401. No route shuts out an operator whose password leaks.
- **A drain doesn't prefer a dead disk's copy to a live one.** Put 40 files on a1 and b1, take a1
  offline, retire both, and declare only c1. For 24 files the mover moved b1's copy and erased it,
  which left `protection` 1. The other 16 had a1's replaced, and have 2. All were reported as stuck.
- **Records that fill the memory stop a drain.** With STET_MEMORY=96M, uploads got 507 from 50,413
  files on. `GET /plan` then got 503, and in 40 s nothing had left a retiring disk.

### Also tried, with nothing else found
- Twelve runs of 25 s, each with three clients, drains and scrubs, while strace failed writes, syncs,
  reads, opens or erases on the disks and in DATA, as a full, failing or read-only drive would. No
  file was lost or came back, no download was wrong, and `used` added up afterward.
- 300 random stores with 1 to 3 copies and tight disks, each through three rounds of retiring,
  damage, and changes of enclosure and capacity. Each round settled, no `protection` fell, the
  preview named just the files that ended up stuck, and no disk could have taken one of those.
- DATA from three earlier releases, each killed during a drain, and then opened by this one.
- 4 GiB with COPIES=8, uploads that arrive a packet at a time, HTTP/1.0, gzip and form bodies, empty
  files, and an upload that's repeated with its idempotency key.
- Paging through odd names, ranges of `.html` and `.svg` files, huge offsets, the largest
  `SCRUB_SECONDS`, strays whose names aren't UTF-8, and that the log names each of 30,000 strays.

Not tried: real power failures. Full drives and mounts that hang were only imitated.
