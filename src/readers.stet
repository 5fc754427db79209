// Counts the downloads of each copy, among which a scrub's read counts as one.
// A file that's removed while it's open still takes up its room,
// so a copy isn't erased until they have ended, or its disk could be filled past its capacity.

pub locked port Readers = Counts { begin, end, is_being_read, is_older_being_read, is_reading_from }
default Readers = Counts {}

// One download of a copy, which ends when this is dropped.
pub unique type Reading { disk: Text, file_id: Text, edition: Int }
  cleanup Readers.end(disk, file_id, edition)

// For each copy, the edition that each of its downloads began with.
type Counts { by_copy: Map<(Text, Text), List<Int>> = Map() }

fn Counts.begin(edit self, disk: Str, file_id: Str, edition: Int) -> Reading {
  @by_copy.get_or_insert((disk, file_id), []).push(edition)
  Reading { disk, file_id, edition }
}

fn Counts.end(edit self, disk: Str, file_id: Str, edition: Int) {
  key: (Text, Text) = (disk, file_id)
  edit editions = @by_copy.get(key) else return
  if editions.find(edition) is some(at) { _ = editions.swap_remove(at) }
  if editions.is_empty() { @by_copy.swap_remove(key) }
}

fn Counts.is_being_read(self, disk: Str, file_id: Str) -> Bool { @by_copy.has((disk, file_id)) }

// Whether a download may still have the bytes that a repair has replaced.
fn Counts.is_older_being_read(self, disk: Str, file_id: Str, edition: Int) -> Bool {
  @by_copy.get((disk, file_id)) is some(editions) and editions.any(each => each < edition)
}

fn Counts.is_reading_from(self, disk: Str) -> Bool { @by_copy.any((key, _) => key.0 == disk) }
