# Notes

## Rules that must always hold
1. Two copies of my file in one enclosure never count as two, and no copy is put in an enclosure
   where another will stay.
2. No copy of my file, even a damaged one, is erased or overwritten until its replacement has been
   read back and matched.
3. The store never writes a disk past its capacity, counting the strays that it found there, even
   in the middle of a move or of a repair on that same disk, or after a crash in one.
4. Once my upload is acknowledged, my file keeps all of its copies until I delete it.
5. When I retire a disk, each file on it is either moved or reported to me.
6. No other member can read or delete my files, and only an operator can change the disks.
7. A download that completes with 200 gives me exactly what I uploaded.
8. No file or download depends on a disk that's shown as `retired`, and if it's in place, it has no
   stray on it.
9. `protection` never counts a copy that's known to be damaged or offline, and every file that falls
   short is in my list of risks.
10. A stray becomes a copy of my file only after it has been read through and matched.
11. A scrub never changes or erases a stray, even if the server is killed while it takes one.
12. Restarting, restoring a backup or plugging a disk back in never erases the last intact copy of a
    file that's in my list.

## Other rules
These are the ones that neither SPEC.md nor README.md gives. README.md explains the words.

### Members
- Anyone who can reach the server may sign up, so it belongs on the company's own network. Nothing
  removes a member, and each new account gets limits of its own.
- A member may have 64 requests under way, of which 16 may be uploads. Any more get 429.
- Room is shared, so a 507, or the disks that an upload lands on, can show a member roughly how much
  the others store, though not who or what.
- Operators see the name and owner of a file that's stuck or at risk, and a risk's `copies` as its
  owner sees them, but can't download it.

### Uploads and downloads
- An upload needs a Content-Length. An upload or a download may last two hours.
- A member uses a file name once, so an upload that's sent again gets 409. A name has 1 to 255
  bytes.
- An upload counts once toward both of its member's quotas, at its declared size, from when it's let
  in. One that would pass either gets 409 `over_quota` at once, and holds no room. It stops counting
  when it fails, is cut off or the server restarts. If DATA can't be written just then, that waits
  for the next sweep. A deleted file stops counting at once, even while it's being downloaded.
- An upload that a disk's fault cuts short gets 507 if the drive is full, and otherwise a 5xx with
  the code `unsure`. It's safe to send again.
- An upload gets 409 if its disks are declared to share an enclosure before it ends. One whose disk
  is retired meanwhile is accepted, and then moved.
- A download whose copy decays after it was checked is cut off, or gets 503 `unreadable` if nothing
  has been sent yet. The next one uses another copy.

### Disks
- A disk's or an enclosure's name is 1 to 64 of a-z, 0-9, - and _. A disk's name is never reused.
  Its directory has to exist, and to hold no other disk's folder and no old copies.
- The server looks at each disk every 10 s, and before it uses or shows it. An absence between two
  looks is noticed only if the disk's folder or directory has been replaced or renamed. A file
  that's made or removed beside the folder looks the same, so the strays are then counted and logged
  again.
- A mount that hangs can stall the server, so unmount it.
- A disk whose folder can't be read through takes no copy, and isn't `retired`, until it can or
  it's unmounted. The log says why, and the plan treats it as offline. One whose folder can't even
  be looked for, as after a hardware fault, is shown as offline, and isn't `retired` until then
  either.
- A download keeps a retiring disk `draining`, even if its file has since been deleted. A copy
  that's only waiting to be erased doesn't.
- A change to a disk that's repeated with its idempotency key isn't made again, but its reply shows
  the disk as it is now. A 503 with the code `not_shown` means that the change was made.

### Room
- A capacity counts files' contents, and not the file system's overhead. So declare a little less
  than a disk really holds.
- Strays, and whatever a damaged copy was found to have grown by, aren't in `used`. But they take up
  room for uploads, for moves and in the plan, and a capacity can't be lowered below what the disk
  holds with them. A disk that they have overfilled takes no copy, and one that's being written
  there is cut short, with 507 for an upload.
- Each copy takes its best disk that has room, and no file is moved just to make room for another.
  So files of 5, 4, 3 and 3 bytes may leave one stuck on their way to disks of 9 and 6.
- A repair on the copy's own disk needs room for two even if the old copy is missing, and keeps that
  room until the downloads of the old copy have ended.

### Old copies
- A copy that's been given up keeps its room until it's erased, which waits for its downloads to
  end and its disk to be online. So a retired disk that's dead still shows some use.
- An old or unfinished copy that has had to wait, even just for a download, is checked like one on a
  disk that has come back (README.md), paused or not. That check marks the damage that it finds. If
  the server is short of open files, the copy goes on waiting.
- Each disk is swept for such copies every 10 s, and less often if it keeps refusing to erase large
  ones.

### Strays
- A stray may be at any depth in a disk's folder, even inside a folder that has taken a copy's
  place. That copy's room stays in `used` until the folder is removed by hand. An offline disk has
  no strays.
- The store erases a stray only if a move is replacing it with a good copy of the same file. That
  move needs room for both, and erases the stray before it writes, so the stray is gone even if the
  move then fails and is tried again.
- A scrub doesn't take a symbolic link, a stray that changes or goes away while it's read, or one in
  an enclosure where the file has another copy, even a marked or offline one. Other strays that
  overfill the disk don't stop it.
- A file that has a stray isn't moved while a scrub is at it, and the scrub waits for a move that's
  under way. But the mover may get to the file first, or between two batches.

### Marks
- A copy counts as `good` until something finds otherwise. A download or a move stops at the first
  intact copy, trying marked ones last, so only a scrub is sure to read them all.
- A HEAD, a range or a request that's answered 304 checks only a copy's size. Each marks a copy
  that's missing or of the wrong size, and none uses a marked copy or clears a mark. A range whose
  read fails has its copy read through, to see whether it should be marked.
- A damaged copy is marked whatever else happens in its disk's directory, and even if the disk was
  away for a while during the read. A copy isn't marked if it failed only because the disk was away,
  or for a reason that's plainly the server's own, such as too many open files.
- If DATA can't be written, a mark is logged but not made. A scrub or a move then tries again.
- Any read may come from the system's cache, even a scrub's, or that of a new copy that has been
  synced and opened afresh.

### Scrubs
- A scrub leaves out files that were uploaded after it began, or deleted before it reached them. A
  copy that has moved is checked where it is now.
- `checked` includes the copies that were found `damaged`, and those include any that were marked
  already. A copy is `skipped` if it failed for the server's own reasons, or was moved, replaced or
  went offline as it failed. Skipped copies count toward a batch's limits.
- The counts go up a batch at a time. If a batch is done again after a kill, a stray that it had
  taken counts as an intact copy.
- A stopped scrub keeps its counts, and takes no more strays.

### Moves
- Repairs move first, and then copies on retiring disks or in an enclosure with another, each
  largest first. Of a file's copies that have to move for the same cause, an offline one goes first,
  and has the first pick of the disks.
- A file whose last move found no good copy is given room after the other files that have to move.
  Among such files, the one that's been tried least goes first, in case its copy has come back. Its
  repairs go after the other repairs but before the other moves, unless they need the room that
  those free.
- A stuck file has the first pick of any room that rebalancing frees, and its move then follows
  that, even if it's a repair.
- The mover plans again at once when an operator changes something, or when one of a file's disks
  goes or comes back during its drain, and every minute when it's idle. A busy mover finishes its
  batch before it takes up a new repair. After each minute of rebalancing, it breaks off to move any
  copy that has to move and now can.
- A move reads from any intact copy, so a dead disk can be retired, and a marked copy on an offline
  disk is repaired if another disk can take it.
- A move that fails is tried again, to the same disk, so retire a disk that keeps refusing writes.
  Its fault is `copy_failed` if the server was short of open files.
- A pause outlasts a restart.
