// Counts the downloads of each copy. A file that's removed while it's open still takes up its room,
// so a copy isn't erased until they have ended, or its disk could be filled past its capacity.

pub locked port Readers = Counts { begin, end, is_being_read, is_reading_from }
default Readers = Counts {}

// One download of a copy, which ends when this is dropped.
pub unique type Reading { disk: Text, file_id: Text } cleanup Readers.end(disk, file_id)

type Counts { by_copy: Map<(Text, Text), Int> = Map() }

fn Counts.begin(edit self, disk: Str, file_id: Str) -> Reading {
  @by_copy.increment((disk, file_id))
  Reading { disk, file_id }
}

fn Counts.end(edit self, disk: Str, file_id: Str) {
  key: (Text, Text) = (disk, file_id)
  if @by_copy.get(key) is some(count) and count > 1 {
    @by_copy[key] = count - 1
  } else {
    @by_copy.swap_remove(key)
  }
}

fn Counts.is_being_read(self, disk: Str, file_id: Str) -> Bool { @by_copy.has((disk, file_id)) }

fn Counts.is_reading_from(self, disk: Str) -> Bool { @by_copy.any((key, _) => key.0 == disk) }
