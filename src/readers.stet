// Counts the downloads of each copy, among which a scrub's read counts as one.
// A file that's removed while it's open still takes up its room,
// so a copy isn't erased until they have ended, or its disk could be filled past its capacity.

pub locked port Readers = Counts {
  begin,
  end,
  outdate,
  is_being_read,
  is_old_being_read,
  is_reading_from,
}

default Readers = Counts {}

// One download of a copy, which ends when this is dropped.
pub unique type Reading { disk: Text, file_id: Text, era: Int }
  cleanup Readers.end(disk, file_id, era)

// A repair begins a new era. `earlier` counts the downloads from before it, which may have the
// bytes that it replaced.
data Count { era: Int = 0, current: Int = 0, earlier: Int = 0 }

type Counts { by_copy: Map<(Text, Text), Count> = Map() }

fn Counts.begin(edit self, disk: Str, file_id: Str) -> Reading {
  edit count = @by_copy.get_or_insert((disk, file_id), Count {})
  count.current += 1
  Reading { disk, file_id, era: count.era }
}

fn Counts.end(edit self, disk: Str, file_id: Str, era: Int) {
  key: (Text, Text) = (disk, file_id)
  edit count = @by_copy.get(key) else return
  if era == count.era { count.current -= 1 } else { count.earlier -= 1 }
  if count.current == 0 and count.earlier == 0 { @by_copy.swap_remove(key) }
}

// Called once other bytes may have been put in the copy's place.
fn Counts.outdate(edit self, disk: Str, file_id: Str) {
  edit count = @by_copy.get((disk, file_id)) else return
  count = Count { era: count.era + 1, earlier: count.earlier + count.current }
}

fn Counts.is_being_read(self, disk: Str, file_id: Str) -> Bool { @by_copy.has((disk, file_id)) }

fn Counts.is_old_being_read(self, disk: Str, file_id: Str) -> Bool {
  @by_copy.get((disk, file_id)) is some(count) and count.earlier > 0
}

fn Counts.is_reading_from(self, disk: Str) -> Bool { @by_copy.any((key, _) => key.0 == disk) }
