# Reviews

## 2027-01-07, of c78de87
Two bugs, both seen in the built server. Unless it says otherwise, a file has two copies, a disk has
100 bytes, and a disk's enclosure is its first letter.

### Bugs
**1. Restoring a backup of an idle store can erase a file's last copies.**
1. Declare a1 and b1, and upload `hello`.
2. Take a1 offline, retire it, declare c1, and wait for the move. Do the same with b1 and d1.
3. Stop the server and back up DATA. The plan is empty, and a1 and b1 are `retired`.
4. Start it, bring a1 and b1 back, and wait until they have `used` 0. Reinstate them, retire c1 and
   d1, and wait for the moves. A download gets `hello`, from a1 or b1.
5. Restore the backup, and start the server. Pause the mover and scrub, as README.md says.

*Right:* the intact bytes on a1 and b1 survive. The spec removes an old copy only once it has a
replacement that matches, as does rule 2 in NOTES.md, and README.md says that a scrub takes back
the files that had moved.

*Seen:* within a second of the start, all four folders were empty, and the log didn't name the file.
It showed `protection` 2 until the scrub, which found both copies damaged. A download gets 503.
README.md does say that a copy which the backup shows as given up is erased. But it tells you to
save the folders first only if the backup "was made in the middle of a move", and this one wasn't.

**2. The plan says `no_good_copy` of a file whose copies have both just been checked** (minor).
1. Declare a1 and b1, and upload `hello`. Take both offline, retire a1, and declare c1. The move
   fails with `no_good_copy`, which is right.
2. Reinstate a1, retire c1, and bring a1 and b1 back. The plan is empty. A scrub ends with `checked`
   2 and `damaged` 0. Restart.
3. Pause, declare d1, retire b1, and preview the plan.

*Right:* one move, from b1 to d1, and `failing_count` 0. That move has never been tried, the file
has `protection` 2, and a download gets `hello`.

*Seen:* `failing_count` 1, and the move's `fault` is `no_good_copy`, which tells an operator that
the file is lost. Once the mover was resumed, the move worked.

### Known gaps that can hurt, for the owner to decide
README.md or NOTES.md names each of these, and each was tried.
- **A backup from the middle of a move loses data, even after a clean stop.** With COPIES=1, stop
  the server as it moves 400 MiB, back up, let the move finish, and restore. The only copy is erased
  at the start. The numbered steps for recovering don't include saving the folders.
- **A move erases an intact stray before it has a new copy.** With COPIES=1 and a source that failed
  during the move, the file was lost, though the stray had held all of it.
- **Lost files hold up every drain, and an operator can't remove them.** A restore brought back
  5,000 deleted files. After a scrub, the one sound file on a retiring disk waited 106 s behind their
  repairs, which logged 20,000 warnings. The disk stays `draining` until their owners delete them.
- **A range can be all of a damaged file.** `bytes=0-` got 206 and `jello`, though the other copy
  was intact, and `protection` stayed 2. Resumed downloads and media players ask for ranges.
- **Anyone who signs up can hold the free room.** With two disks of 4 GiB, one upload that declared
  4 GiB and sent a byte every 30 s had another member's one byte refused with 507.
- **Strays on full disks are never taken** (the open question in NOTES.md). With COPIES=1, two files
  that had swapped full disks both got 503 after two scrubs, and the log didn't say why. Raising one
  capacity and scrubbing twice more brought both back.
- **Uploads made after a backup show up only as strays.** They aren't in `GET /risks`, so an empty
  list there doesn't mean that the strays that are left are safe to remove.
- **A restore revives a token that was logged out after the backup.** This one isn't in README.md's
  list of what's forgotten.

### Also tried, with nothing else found
- 120 random runs of drains and a restore, with 1 to 3 copies and tight or roomy disks. One scrub
  recovered every file. So it did with 500 files and the mover running.
- Eight runs of 100 s, each with four clients, about 90 kills or stops, damage, strays and changes
  to the disks. No file was lost, no download was wrong, and `used` and `stray_bytes` added up.
- 200,000 files on 24 disks: a plan takes 3 s, and a scrub 7 s with the batch limits lifted. A file
  of 4 GiB was drained, taken back, damaged and repaired, while other requests took under 0.1 s.
- 624 mixes of range and conditional headers, hang-ups, a download piped into an upload, strangers,
  repeats, a second server on the same DATA, and README.md's example.
- Odd names for files and strays, and disks reached through links. A link, a pipe or a folder in a
  copy's place is marked and replaced, though a folder with files in it has to be removed by hand.
- DATA cut short. After a clean stop it's refused. After a kill it can open as an older backup
  would, and then erases the copies of the upload that it was cut in.

Not tried: real power failures, full drives and mounts that hang.
