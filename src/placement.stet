// Which disks a file's copies belong on, by weighted rendezvous hashing.
import sha256

// A disk that may take new copies. Its capacity is its weight.
pub data Candidate { name: Text, enclosure: Text, capacity: Int, free: Int }

// Each disk has the highest score for a share of files that's in proportion to its capacity. A
// score doesn't depend on the other disks, so adding or retiring one moves no file between the
// rest. Careful: a change to this function moves nearly every stored copy.
pub fn score(file_id: Str, disk: Str, capacity: Int) -> F64 {
  digest = sha256.sha256("{file_id}/{disk}")
  bits = digest.be64(0) else panic("a digest has 32 bytes")
  draw = (F64(bits >> 12) + 0.5) / F64(1 << 52)  // This is uniform, and never 0 or 1.
  F64(capacity) / -draw.ln()
}

// Returns the disks in the order that this file prefers them.
pub fn rank(file_id: Str, disks: [Candidate]) -> List<Candidate> {
  claim every disk in result { disks.has(disk) }
  claim every disk in disks { result.has(disk) }

  var scored = disks.map(disk => (score(file_id, disk.name, disk.capacity), disk))
  scored.sort_by(((points, _)) => -points)
  scored.map(((_, disk)) => disk)
}

// Returns the best disk that has room for a copy and isn't in one of the enclosures to `avoid`.
pub fn first_fit(ranked: [Candidate], size: Int, avoid: [Text]) -> Candidate? {
  claim if result is some(disk) {
    ranked.has(disk) and size <= disk.free and not avoid.has(disk.enclosure)
  } else {
    every disk in ranked { disk.free < size or avoid.has(disk.enclosure) }
  }

  ranked.first_where(disk => size <= disk.free and not avoid.has(disk.enclosure))
}

// Returns the best disks for a new file's copies. There are fewer than `wanted` only if no other
// enclosure has a disk with room.
pub fn choose(ranked: [Candidate], size: Int, wanted: Size) -> List<Candidate> {
  claim result.size <= wanted
  claim every disk in result { ranked.has(disk) and size <= disk.free }
  claim every i in 0..result.size {
    every j in 0..i { result[i].enclosure != result[j].enclosure }
  }

  claim if result.size < wanted {
    every disk in ranked {
      disk.free < size or result.any(chosen => chosen.enclosure == disk.enclosure)
    }
  }

  var chosen = List<Candidate>()
  while chosen.size < wanted {
    disk = first_fit(ranked, size, chosen.map(each => each.enclosure)) else break
    chosen.push(disk)
  }

  chosen
}

// How many failures of an enclosure it takes to lose a file whose copies are in these.
pub fn protection(enclosures: [Text]) -> Size {
  claim result <= enclosures.size
  claim (result == enclosures.size) == are_all_different(enclosures)
  claim is_failures_to_lose(result, enclosures)

  var seen = List<Text>()
  for done, enclosure in enclosures {
    invariant every each in seen { enclosures[..done].has(each) }
    invariant every i in 0..done { seen.has(enclosures[i]) }

    seen.push_unique(enclosure)
  }

  // Those that were seen are all different, and each has to be among the failed.
  prove every failed: List<Text> {
    if loses_all(failed, enclosures) { failed.size >= seen.size }
  } by {
    pigeonhole(seen, each => each, failed)
  }

  seen.size
}

spec fn are_all_different(enclosures: [Text]) -> Bool {
  every i in 0..enclosures.size { not enclosures[..i].has(enclosures[i]) }
}

// Copies in these enclosures can all be lost when this many fail, and can't when fewer do.
pub spec fn is_failures_to_lose(count: Int, enclosures: [Text]) -> Bool {
  (any failed: List<Text> { failed.size == count and loses_all(failed, enclosures) })
    and every failed: List<Text> {
      if loses_all(failed, enclosures) { failed.size >= count }
    }
}

spec fn loses_all(failed: [Text], enclosures: [Text]) -> Bool {
  every enclosure in enclosures { failed.has(enclosure) }
}
