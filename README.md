# Drain and Rebalance Disks

An HTTP file store that spreads copies across unequal disks in separate enclosures, and moves them
in small steps when a disk is added or retired. It also finds damaged copies, and repairs them.

## Running it
Build it with `stet build`. Each disk is a directory in disks/, usually a mount point.

    mkdir -p disks/a1 disks/b1 disks/c1
    OPERATOR_NAME=olga OPERATOR_PASSWORD='a long password' tmp/main

In another terminal, declare two disks, store a file, and then replace one of the disks:

    token() { curl -s 127.0.0.1:8080/$1 -d name=$2 -d 'password=a long password' | sed 's/.*"token":"\([^"]*\)".*/\1/'; }
    OLGA=$(token login olga); ANN=$(token join ann)
    olga() { curl -s --oauth2-bearer $OLGA 127.0.0.1:8080"$@"; echo; }
    ann() { curl -s --oauth2-bearer $ANN 127.0.0.1:8080"$@"; echo; }

    olga /disks --json '{"name": "a1", "enclosure": "shelf-a", "capacity": 4000000}'
    olga /disks --json '{"name": "b1", "enclosure": "shelf-b", "capacity": 1000000}'
    ann '/files?name=spec.md' -X POST -T SPEC.md
    olga /disks/a1/retire -X POST
    olga /plan     # The file has nowhere to go.
    olga /disks --json '{"name": "c1", "enclosure": "shelf-c", "capacity": 2000000}'
    sleep 1; ann /files     # It's now on b1 and c1.

| Setting | Default | |
|-|-|-|
| `OPERATOR_NAME`, `OPERATOR_PASSWORD` | | Adds an operator at the start, once for each name |
| `HOST`, `PORT` | 127.0.0.1, 8080 | Where it listens |
| `DATA` | data | The records of members, files and copies. **Back this up,** and again after files move: the disks can't rebuild it (Restoring a backup, below) |
| `DISKS` | disks | Has a directory for each disk. If some are links, list their targets in `MORE_DISKS`, with commas between |
| `COPIES` | 2 | Copies of each new file, from 1 to 8 |
| `BATCH_MOVES`, `BATCH_BYTES` | 100, 256 MiB | The most in one batch of moves, or of a scrub's copies. A second's rest follows each |
| `SCRUB_SECONDS` | 30 days | How long after the last scrub ended or was stopped, or else after the first start, the next starts by itself. 0 means never |
| `QUOTA_FILES`, `QUOTA_BYTES` | 100,000, 1 TiB | The most that one member may store, counting uploads under way |

## Routes
Sizes are in bytes, here and in the settings. `POST /join` and `POST /login` take a `name` and a
`password` and return a bearer `token`, which `POST /logout` ends.

| For members | |
|-|-|
| `POST /files?name=NAME` | Stores the body, of up to 4 GiB. It gets 507 unless every copy has room in an enclosure of its own |
| `GET /files?from=&limit=` | Lists your files by name. Pass `next` as `from` for the next page |
| `GET /files/:id` | Its size, `sha256`, `copies` and `protection`. Each copy's `state` is `damaged`, `offline` or `good`, and `protection` is the number of enclosures with a good one |
| `GET /files/:id/content` | Downloads it, or a range of it. See below |
| `DELETE /files/:id` | Deletes it |

A whole download begins once a copy has been read through and found to match the file's `sha256`,
and gets 503 `unreadable` if none does. It tries marked copies last, and a range or a HEAD never
uses one. **A range that's answered 206 isn't checked,** so check the `sha256` of a file that you
put together from ranges.

| For operators | |
|-|-|
| `POST /disks` | Declares a disk by its `name`, `enclosure` and `capacity`. Files then move to it for its share |
| `GET /disks` | Each disk's `used` bytes, its `strays` and `stray_bytes`, its `damage_found`, and its `status`: `active`, `draining`, or `retired` and safe to unplug |
| `PATCH /disks/:name` | Corrects its `enclosure` or `capacity` |
| `POST /disks/:name/retire`, `…/reinstate` | Starts draining it, or takes it back into use |
| `GET /plan?offset=&limit=` | The `moves` that are left, by batch, those that are `failing`, and the `stuck` files |
| `POST /plan/pause`, `…/resume` | Stops the mover after its current move, or starts it. Pause first to preview a change's plan |
| `GET /risks?offset=&limit=` | The `files` whose `protection` is below their number of copies, lowest first and then by id, with their `count`, and the `unreadable_count` of those that have 0 |
| `POST /scrub`, `POST /scrub/stop` | Starts a scrub unless one is running, or abandons it |
| `GET /scrub` | The current or latest scrub: `is_running`, `started_at`, `finished_at`, `files_left`, and the copies that it `checked`, found `damaged` and `skipped` |

A move's `cause` is `damaged`, `retiring`, `shared_enclosure` or `rebalance`.
A stuck file's `obstacle` is `no_separate_enclosure`, `no_room` or `disk_offline`. A failing move's
`fault` is `no_good_copy`, `copy_failed`, `mismatch`, or `target_busy` if its room is taken for now.

## Damage and repairs
A scrub reads each copy of each file once, and skips those that are offline. It goes on while the
mover is paused, and after a restart. A scrub, a download or a move *marks* a copy that it finds
missing, unreadable or not matching on an online disk, and that disk's `damage_found` goes up for
good. The mark goes when the copy is replaced, or is read through and matches.

The mover repairs marked copies first, from any intact copy, and obeys the pause. A repair goes to
the file's best disk with room. If that's the copy's own disk, the new copy is written to `ID.new`,
read back, and renamed over the old one, and `used` counts both meanwhile. Being offline moves
nothing, so retire a dead disk yourself.

When a scrub finds a copy damaged, or skips one that's offline on a retiring disk, it looks on the
active, online disks for a stray (below) that's named by the file's id. If one is read through and
has the file's size and `sha256`, it becomes the file's copy where it lies, even while the mover is
paused, and the old copy is erased. Of several, the file takes the one on its best disk, but none in
an enclosure with another of its copies. The log names each that's taken. The scrub's counts, and
`damage_found`, go by the old copies.

## Restoring a backup
Back up and restore DATA with the server stopped. A file in a disk's folder, `copies-of-NAME`, that
the records don't list for that disk is a *stray*. Strays are counted, and the log names each, at a
start and when a disk comes back online. They take up room, and keep a retiring disk `draining`.
A scrub takes back those that their files need. Remove the rest by hand, and restart.

No record is rebuilt, so a restore still loses whatever happened after the backup:
- Later uploads are gone from their members' lists, and their copies are strays.
- A file that was deleted later is listed again, and gets 503 until it's deleted again.
- A copy that moved later is looked for where it was, and is a stray where it is. Its `protection`
  counts it until it's marked. If all of its copies moved, the file gets 503 until a scrub.
- A copy that the backup shows as being written or given up is erased, even if it was later kept.
  So before you start on a backup that was made in the middle of a move, save the disks' folders.
- Later members, pauses, marks and changes to the disks are forgotten. A disk that was declared
  later isn't looked at, and can't be declared again until its folder has been emptied.

**To recover from a restore, scrub.** The files that had moved are taken back where they lie.
1. Pause the mover, which would otherwise copy some of them again.
2. Retire each disk that's gone for good, since an offline copy gives way to a stray only then.
   Reinstate any that's retiring and has strays that you want.
3. If a disk was declared after the backup, rename its folder `copies-of-NAME` to `aside`, and
   declare it again. Stop the server, move the files from `aside` to the new folder, and start it.
4. `POST /scrub`, or stop and start one if it was already running. Once it ends, resume the mover.
5. Look at `GET /risks` before you remove the strays that are left. A stray isn't taken if that
   would put its disk's `used` over its capacity, so raise that, or scrub again if `used` has fallen.

## What's proved, and what's tested
The proofs take the libraries' word for how they save records, write files, sign members in and let
one task at a time hold a lock.

**The records.** These are proved of every change, and checked again as it's made:
- A disk's recorded use is the size of its copies, including those being written or waiting to be
  erased, and both the old and the new in a repair on that disk. It's never over its capacity. A
  retiring disk takes no new copy.
- A copy goes from being written, to kept, to given up, and never back. One that begins as kept, as
  a stray does, takes the place of a copy that was marked or on a retiring disk.
- A file never counts on a new copy that shares an enclosure with another of its copies, or whose
  recorded size or hash isn't the file's.
- A file starts with at least one copy and keeps their number. None is given up while the file
  counts on it, and none stays kept afterward.
- Only a file's owner adds or deletes it. Only an operator changes the disks, and none is removed.

So each file's homes are always different disks with a matching kept copy, and there are no other
kept copies. That's proved from a new server's first start, and isn't checked of loaded records.

**The bytes.** These are proved of the whole program, or checked by the compiler:
- A copy is written or erased only during its file's turn, and no two turns overlap.
- A copy is begun only in room that this turn has saved for that file, on that disk, with that size.
  It never outgrows that, and isn't written once the room has been given up.
- Room is reserved only if it fits beside the stray bytes that a look at that disk reported.
- A copy is recorded as kept only after it has been synced and then read to its end, and what was
  read is compared with the file's size and hash on every call. The proof stops at the row, so code
  could still put one file's kept row in place of an identical file's on the same disk.
- A copy is overwritten only by renaming over it a new one that this move has synced, read back and
  found to have the hash in the file's record.
- A copy is erased only after a saved change has shown that it's been given up, and it has been
  found to have no download. So is what a repair leaves in its spare place, though only downloads of
  the replaced bytes hold that up. All else that's erased is what a move finds in the place of its
  new copy, once it has found a good source and saved its room, and before it writes.
- A stray is taken only on those same terms: the file of that id on that disk has been synced and
  read to its end, and what was read is compared with the file's size and hash on every call.
- A scrub writes no bytes to a disk, and erases only copies that have been given up. It never
  records a stray as being written or given up, so a crash can't have one swept away.
- An upload is acknowledged only after it's been recorded, with as many copies as COPIES asks for.

Only tested: the quotas, that the hash is of the bytes that were read, that a disk's name and a
file's id lead to the right path, the counting of downloads, that room is given back only after an
erase, and that all of this holds through crashes, power failures and full disks. So are finding
strays, counting them again when a disk is back, and allowing for them in the plan, in a lowered
capacity and in a copy that's under way. So is allowing for a damaged copy that has grown. So are
that a scrub takes a stray whenever it should, which one it takes, and that it then stops counting
as a stray.

**What operators see.** These are proved:
- A retiring disk is shown as `retired` exactly when no file counts on it, no copy is on its way,
  it was found to be offline or to have no stray, and it was then found to have no download.
- In every plan, each copy that's marked or on a retiring disk has a move, or its file is reported
  as stuck. No move goes to a retiring disk, and the report counts and pages through all of the
  moves and stuck files.
- The files that are found to be at risk are exactly those with a copy that's marked, on a disk that
  was found to be offline, or in an enclosure with another.
- Recording damage to a file's copy leaves it marked, and adds 1 to its disk's `damage_found`
  exactly if it wasn't already.
- The length that's worked out for a batch of moves is as long as its limits allow, and only a
  single larger file goes past them.

Only tested: that the report and the mover keep to that length, that a file is called stuck only if
no disk can take it after the plan's moves, that a planned move fits, and that the mover makes each
move or reports its fault. So are the order of repairs, the order, counts and paging of the risks,
when a copy is marked or its mark cleared, and a scrub's coverage, counts, limits and schedule.

**What members see.** These are proved:
- A file's `protection` is exactly how many enclosures have to fail to lose all of its recorded
  copies, leaving out those that are marked or were found to be offline.
- A list has only the caller's files, and a download opens only a copy of the caller's file.
- A download's check is given its own file's hash, and the unchecked way of sending is used only if
  the request was found not to be for the whole file, and the copy was found to have no mark.
- Looking a file up by its id, as showing, downloading and deleting do, gives the same answer or
  refusal whatever files other members have. That says nothing of timing.

Only tested: finding which disks are offline, and the `state` that a copy shows. So are the check
itself, that it's made before a whole download and again as it's sent, that a
failed one stops the download, and which requests are for the whole file. So is that no other reply,
such as a list's paging or a quota's refusal, depends on another member's files. Free room is
shared, and does (NOTES.md).

**Placement.** It's proved that the disks chosen for an upload have room and are in different
enclosures, and that too few are chosen only if no other enclosure has a candidate with room.
Finding the candidates and weighting them are only tested.

test/drain.py runs the built server, and has been run by hand with 100,000 files, one of them of
4 GiB. test/crowd.py checks that one member's stalled downloads don't lock the others out.
test/damage.py downloads past a damaged copy, and has been run by hand with 4 GiB. So has a
restore that left 100,000 strays on each of two disks, which took 2 s to count.
test/repair.py kills the server in the middle of repairs, and has been run by hand with 4 GiB. So
has a scrub of 100,000 files that found every copy on one disk missing.
test/restore.py kills it as a scrub takes back strays, and has been run by hand with 4 GiB. Each
stray is synced and saved by itself, which took about 4 ms with 200,000 small ones waiting.
