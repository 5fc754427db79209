# Drain and Rebalance Disks

This is an HTTP file store for a small company whose storage has grown into an assortment of
unequal disks. It keeps each file on two disks that are unlikely to fail together. When you add or
retire a disk, it moves the copies in small steps while the store stays in use. It also finds
damaged copies, and repairs them.

## How it works
*Members* sign up, and upload and download their own files. *Operators* look after the disks.

Each disk is a directory, usually a mount point. An operator declares its capacity and its
*enclosure*, which names the group of disks that could fail with it, such as a shelf. The store puts
a file's copies in different enclosures, and gives each disk a share of the files that goes by its
capacity. The copies are in a folder named `copies-of-NAME` in that directory. A disk is *offline*
while that folder can't be found. It then takes no copies, but nothing leaves it, so you have to
retire a dead disk yourself.

The *records* say which files there are and where their copies lie, and are kept apart from the
disks. A file in a disk's folder that they don't list for that disk is a *stray*. Most strays come
of restoring older records.

Two jobs run in the background:
- The *mover* works out a *plan* of the copies that should be on other disks, and moves them a batch
  at a time. It erases an old copy only once the new one has been read back and matched. A file
  whose copy has to move, but has nowhere to go, is reported as *stuck*.
- A *scrub* reads every copy, and *marks* those that are damaged, for the mover to repair.

## Running it
From the top of this project, build the server, make directories for three disks, and start it:

    stet build
    mkdir -p disks/a1 disks/b1 disks/c1
    OPERATOR_NAME=olga OPERATOR_PASSWORD='a long password' tmp/main

In another terminal, in the same folder, log in as the operator Olga and sign up as the member Ann.
Then declare two disks, store a file, and replace one of the disks:

    token() { curl -s 127.0.0.1:8080/$1 -d name=$2 -d 'password=a long password' | sed 's/.*"token":"\([^"]*\)".*/\1/'; }
    OLGA=$(token login olga); ANN=$(token join ann)
    olga() { curl -s --oauth2-bearer $OLGA 127.0.0.1:8080"$@"; echo; }
    ann() { curl -s --oauth2-bearer $ANN 127.0.0.1:8080"$@"; echo; }

    olga /disks --json '{"name": "a1", "enclosure": "shelf-a", "capacity": 4000000}'
    olga /disks --json '{"name": "b1", "enclosure": "shelf-b", "capacity": 1000000}'
    ann '/files?name=spec.md' -X POST -T SPEC.md
    olga /disks/a1/retire -X POST
    olga /plan     # The file has nowhere to go.
    olga /disks --json '{"name": "c1", "enclosure": "shelf-c", "capacity": 2000000}'
    sleep 1; ann /files     # It's now on b1 and c1.

The server takes its settings from these environment variables.

| Setting | Default | What it does |
|-|-|-|
| `OPERATOR_NAME`, `OPERATOR_PASSWORD` | | These add an operator at the start, once for each name. A new password doesn't change an existing operator's. |
| `HOST`, `PORT` | 127.0.0.1, 8080 | The server listens here. |
| `DATA` | data | This folder holds the records. **Back it up,** and again after files move, since the disks can't rebuild it (Restoring a backup, below). |
| `DISKS` | disks | This folder has a directory for each disk. If some are links, list their targets in `MORE_DISKS`, with commas between. |
| `COPIES` | 2 | Each new file gets this many copies, from 1 to 8. A change applies only to later uploads. |
| `BATCH_MOVES`, `BATCH_BYTES` | 100, 256 MiB | A batch of moves, or of a scrub's copies, has at most this much. A second's rest follows each. |
| `SCRUB_SECONDS` | 30 days | A scrub starts by itself this long after the last ended or was stopped, or else after the first start. 0 means never. |
| `QUOTA_FILES`, `QUOTA_BYTES` | 100,000, 1 TiB | One member may store at most this much, counting uploads under way. |

## Routes
Sizes are in bytes, here and in the settings. `POST /join` and `POST /login` take a `name` and a
`password` and return a bearer `token`, which `POST /logout` ends.

| For members | What it does |
|-|-|
| `POST /files?name=NAME` | Stores the body, of up to 4 GiB. It gets 507 unless every copy has room in an enclosure of its own. |
| `GET /files?from=&limit=` | Lists your files by name, up to 1,000 at a time. Pass `next` as `from` for the next page. |
| `GET /files/:id` | Shows a file's size, `sha256`, `copies` and `protection`. Each copy's `state` is `damaged`, `offline` or `good`, and `protection` is the number of enclosures with a good one. |
| `GET /files/:id/content` | Downloads the file, or a range of it. |
| `DELETE /files/:id` | Deletes the file. |

A whole download begins once a copy has been read through and found to match the file's `sha256`,
and gets 503 `unreadable` if none does. It tries marked copies last, and a range or a HEAD never
uses one. **A range that's answered 206 isn't checked,** so check the `sha256` of a file that you
put together from ranges.

| For operators | What it does |
|-|-|
| `POST /disks` | Declares a disk by its `name`, `enclosure` and `capacity`. Files then move to it for its share. |
| `GET /disks` | Shows each disk's `status`, its `used` bytes, its `strays` and `stray_bytes`, and its `damage_found`. |
| `PATCH /disks/:name` | Corrects a disk's `enclosure` or `capacity`. |
| `POST /disks/:name/retire`, `…/reinstate` | Starts draining a disk, or takes it back into use. |
| `GET /plan?offset=&limit=` | Lists the `moves` that are left, by batch, those that are `failing`, and the `stuck` files, up to 10,000 of each at a time. |
| `POST /plan/pause`, `…/resume` | Stops the mover after its current move, or starts it. Pause first to preview a change's plan. |
| `GET /risks?offset=&limit=` | Lists the `files` whose `protection` is below their number of copies, lowest first and then by id, up to 10,000 at a time. It gives their `count`, and the `unreadable_count` of those that have 0. |
| `POST /scrub`, `POST /scrub/stop` | Starts a scrub unless one is running, or abandons one if it is. |
| `GET /scrub` | Shows the current or latest scrub: `is_running`, `started_at`, `finished_at`, `files_left`, and the copies that it `checked`, found `damaged` and `skipped`. |

A disk's `status` is `active` until you retire it, then `draining`, and at last `retired`, when it's
safe to unplug. But **don't wipe a `retired` disk that has come back until its old copies have been
checked,** since one may be its file's last. Wait until it shows `used` 0 and is still `retired`.

A move's `cause` is `damaged`, `retiring`, `shared_enclosure` or `rebalance`.
A stuck file's `obstacle` is `no_separate_enclosure`, `no_room` or `disk_offline`. A failing move's
`fault` is `no_good_copy`, `copy_failed`, `mismatch`, or `target_busy` if its room is taken for now.
A move may show the `fault` of its file's last move until it's tried.

A server that has too many open files to look at the disks answers 503, and doesn't guess. Records
that fill its memory stop the mover.

## Damage and repairs
A scrub reads each copy of each file once, and skips those that are offline. It goes on while the
mover is paused, and after a restart. A scrub, a download or a move marks a copy that it finds
missing, unreadable or not matching on an online disk, and that disk's `damage_found` goes up for
good. The mark goes when the copy is replaced, or is read through and matches. A failure that the
server can't tell from a disk's, such as the system's running out of memory, may mark an intact
copy.

The mover repairs marked copies first, from any intact copy, and obeys the pause. A repair goes to
the file's best disk with room. If that's the copy's own disk, the new copy is written to `ID.new`,
read back, and renamed over the old one, and `used` counts both meanwhile.

When a scrub finds a copy damaged, or skips one that's offline on a retiring disk, it looks on the
active, online disks for a stray that's named by the file's id. If one is read through and has
the file's size and `sha256`, it becomes the file's copy where it lies, even while the mover is
paused, and the old copy is erased. Of several, the file takes the one on its best disk, but none in
an enclosure with another of its copies. The log names each that's taken. The scrub's counts, and
`damage_found`, go by the old copies.

## Rescuing a file from a retired disk
A disk that was retired while it was offline still has its old copies. An old or unfinished copy
that's found waiting at a start, or on a disk that has come back, is erased only once a current copy
of its file has just been read through and matched. If none matches or none can be reached, it stays
untouched and becomes a stray: counted, logged, and out of `used`. One of the wrong size, of a
deleted file or of an unfinished upload is just erased.

1. Plug in the disks that have the file's current copies, if you can, and then the retired disk.
2. Wait until `GET /disks` shows that disk with `used` 0. The checks begin within 10 s, and read a
   copy of each file that was on it, so they can take hours. It may be shown as `retired` meanwhile.
   If it kept anything, it's now `draining`, and the log names each stray.
3. Pause the mover, so that no other files move to the disk, and reinstate it.
4. If a current copy is on a disk that's gone for good, retire that disk.
5. `POST /scrub`, or stop and start one if it was already running. It takes the stray back.
6. Once it ends, retire the disk again if you don't want it, and resume the mover, which makes the
   file's other copies.

No scrub takes a stray named `ID.new`, which is from a repair that was cut short. If it's all that's
left of a file, stop the server, rename it to `ID` in the same folder, start the server and scrub.

## Restoring a backup
Back up and restore DATA with the server stopped. The copies that the restored records don't list
are strays. Strays are counted, and the log names each, at a start, when a disk comes back online,
and before it's called `retired`. They take up room, and keep a retiring disk `draining`. A scrub
takes back those that their files need. Remove the rest by hand, and restart.

No record is rebuilt, so a restore still loses whatever happened after the backup:
- Later uploads are gone from their members' lists, and their copies are strays. `GET /risks`
  doesn't list them.
- A file that was deleted later is listed again, and gets 503 until it's deleted again.
- A copy that moved later is looked for where it was, and is a stray where it is. Its `protection`
  counts it until it's marked. If all of its copies moved, the file gets 503 until a scrub.
- A copy that the backup shows as being written or given up is erased if another matches, even if
  it was later kept. Otherwise it becomes a stray, as above.
- A token that was logged out later works again.
- Later members, pauses, marks and changes to the disks are forgotten. A disk that was declared
  later isn't looked at, and can't be declared again until its folder has been emptied.

**To recover from a restore, scrub.** The files that had moved are taken back where they lie.
1. Pause the mover, which would otherwise copy some of them again. Wait until `used` has stopped
   falling, as the copies that the backup shows as waiting are checked.
2. Retire each disk that's gone for good, since an offline copy gives way to a stray only then.
   Reinstate any that's retiring and has strays that you want.
3. If a disk was declared after the backup, rename its folder `copies-of-NAME` to `aside`, and
   declare it again. Stop the server, move the files from `aside` to the new folder, and start it.
4. `POST /scrub`, or stop and start one if it was already running. Once it ends, resume the mover.
5. Look at `GET /risks` before you remove the strays that are left. A stray isn't taken if that
   would put its disk's `used` over its capacity, so raise that, or scrub again if `used` has
   fallen.

## What's proved
`stet prove` checks the claims in the code, for every input. These limits apply to all of them:
- They take the libraries' word for how they save records, write files, sign members in and let one
  task at a time hold a lock.
- They go by the records, which they follow from a new server's first start. Records that are loaded
  aren't checked.
- They go by what the server found of its disks, strays and downloads, and most say only what can't
  happen. The next section lists what that leaves to the tests.

**The records.** They show each copy as *being written*, *kept* or *given up*. These are proved of
every change, and checked again as it's made:
- A disk's `used` is the recorded size of all its copies, counting both the old and the new in a
  repair on that disk. It's never over the disk's capacity.
- A retiring disk takes no new copy.
- A copy goes from being written, to kept, to given up, and never back. A stray that's taken begins
  as kept, and only in place of a copy that was marked or on a retiring disk.
- A file starts with at least one copy, and keeps their number. So it gives up a copy only as it
  gets another, or is deleted. No copy is kept that its file doesn't count on.
- A file gets a copy on a new disk only if that has the file's recorded size and hash, and none of
  its other copies is in that enclosure. Correcting a disk's enclosure can still put two in one.
- Only a file's owner adds or deletes it. Only an operator changes the disks, and none is removed.

It follows, and is proved, that a file's copies are on different disks, each recorded as matching.

**The bytes.** These are proved of the whole program, or checked by the compiler:
- Only one task at a time writes or erases a file's copies.
- A copy is written only into room that's been saved for it on that disk, and never outgrows that.
  Room is saved only if it fits beside the stray bytes that were counted there.
- A new copy or a stray is recorded as kept only after it has been synced and read to its end. Its
  size and hash are checked against the file's on every call. This covers how a copy's record is
  made, and wouldn't catch code that reused it for an identical file on the same disk.
- A copy is overwritten only by a new one that has been synced, read back and found to have the
  file's hash.
- A copy is erased only once the saved records show it as given up, and no download of it is found.
  So is what a repair leaves in `ID.new`, though only downloads of the old bytes hold that up.
- One that's found to have been waiting is erased only if its file isn't on record, it's found not
  to be a file of that size, or one of the file's current copies has just passed a check of its
  hash.
- The only other thing that's erased is a stray in the way of a move's new copy. The move has
  checked a source and saved its room by then, but hasn't yet written anything.
- A scrub writes no bytes to a disk, and erases only copies that have been given up. It never
  records a stray as being written or given up, which would have it erased after a crash.
- An upload is acknowledged only after it's been recorded, with as many copies as COPIES asks for.

**What operators see.** These are proved:
- A retiring disk is shown as `retired` exactly when no file counts on it, no copy is on its way to
  it, no download is reading from it, and its folder is missing or has no stray.
- In every plan, each copy that's marked or on a retiring disk has a move, or its file is reported
  as stuck. No move goes to a retiring disk. The report's counts and pages leave out no move or
  stuck file.
- The files that are found to be at risk are exactly those with a copy that's marked, offline, or in
  an enclosure with another.
- Recording damage leaves the copy marked, and adds 1 to its disk's `damage_found` unless it was
  marked already.
- A batch of moves is worked out to be as long as its limits allow. Only a single large file goes
  past them.

**What members see.** These are proved:
- A file's `protection` is exactly how many enclosures have to fail to lose all of its copies that
  are neither marked nor offline. So it counts a copy whose damage hasn't been found yet.
- A list has only the caller's files, and a download opens only a copy of the caller's file.
- When a download checks a copy, it's against that file's own hash. It sends a copy unchecked only
  after finding that the request isn't for the whole file, and looking for a mark and finding none.
- Looking a file up by its id, as showing, downloading and deleting do, gives the same answer or
  refusal whatever files other members have. That says nothing of timing.

**Placement.** It's proved that the disks chosen for an upload have room and are in different
enclosures, and that too few are chosen only if no other enclosure has a candidate with room.

## What's only tested
`stet test` runs the real server on a simulated network, disk and clock. With `--scripts`, it also
runs the scripts in test/, which try the built server with large files, kills and too few open
files. The tests check the following, and no proof does.

**Getting the work done**
- An upload, a move or a scrub goes ahead when it should, and the store gets through crashes, power
  failures and full disks.
- The server finds which disks are offline, finds and counts the strays, and counts the downloads.
- A server that's short of open files gives true replies or 503.

**The bytes**
- A disk's name and a file's id lead to the right path.
- A hash is of the bytes that were uploaded or read, and the check of a stored copy, by a download,
  a scrub or a move, fails if the hash is wrong.
- The server finds which old copies have been waiting, and one that isn't erased becomes a counted
  stray. So it's only tested that no restart, restore or returning disk erases a file's last intact
  copy.
- A scrub takes the right stray, which then stops counting as one.
- A copy is marked, and its mark cleared, when it should be. A scrub covers every copy, counts them
  rightly, and keeps to its limits and its schedule.

**Room**
- The quotas are kept, and room is given back only after an erase, or as a copy becomes a stray.
- Room is left for strays in the plan, in a lowered capacity and in a copy that's under way, and for
  a damaged copy that has grown.
- An upload finds the disks that are its candidates, and weights them by capacity.

**What operators see**
- A file is called stuck only if no disk can take it, and a planned move fits.
- The mover and the report keep to the batches, repairs go first, and a file's offline copy moves
  before its good one.
- The mover makes each move or reports its fault, and the right moves are shown as `failing`.
- `GET /risks` counts, sorts and pages all of the files that were found to be at risk.

**What members see**
- A whole download has the bytes that were uploaded. That takes telling which requests are for the
  whole file, checking the copy before and as it's sent, and stopping if a check fails.
- The copy that's sent unchecked is the one that had no mark.
- Each copy shows the right `state`.
- Nothing in a reply beyond what's proved above, such as a list's paging or a quota's refusal,
  depends on another member's files. Free room is shared, and does (NOTES.md).
- One member's stalled downloads don't lock the others out.
