# Notes

## Open questions
- **How many copies does a file have?** The spec doesn't say. It's two, unless the operator sets
  COPIES. An upload that can't have them all, each in its own enclosure, is refused.
- **Who may become a member?** Anyone who can reach the server may sign up, so it belongs on the
  company's own network.
- **What counts toward a capacity?** The bytes of the copies, and not the file system's overhead.
  So declare a little less than a disk really holds.

## Rules that must always hold
1. Two copies of my file in one enclosure never count as two, and no copy is put in an enclosure
   where another will stay.
2. An old copy of my file is removed only after its replacement has been read back and matched.
3. No disk ever holds more than its capacity, even in the middle of a move or after a crash.
4. Once my upload is acknowledged, my file keeps all of its copies until I delete it.
5. When I retire a disk, each file on it is either moved or reported to me.
6. No other member can read or delete my files, and only an operator can change the disks.
