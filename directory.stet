// Finds an excerpt's slot by its serial number, since a collection moves the slots.

part of excerpts

// The slots are in order of serial number, but a binary search of them all would miss the cache at
// almost every step. So the numbers are divided into equal buckets, with no more buckets than there
// are slots, and only one bucket is searched.
type Directory {
  // The first bucket starts at this number, and each has 2^shift of them.
  first_serial: Serial = 1,
  shift: Int where 0 <= it <= 63 = 0,

  // The position of each bucket's first slot, and then the end of the last bucket.
  starts: List<Size> = [],

  // The slots that came after the directory was built have no gaps in their numbers, and need no
  // buckets. This is the first of them.
  recent_serial: Serial = 1,
  recent_position: Size = 0,
}

fn Directory.new(slots: [Slot], next_serial: Serial) -> Directory {
  proved require are_in_order(slots), every slot in slots { slot.serial < next_serial }
  claim never panics
  claim result.is_right_for(slots, next_serial)
  claim result.starts.size <= slots.size + 1

  var directory = Directory { recent_serial: next_serial, recent_position: slots.size }
  last = slots.last() else return directory
  directory.first_serial = slots[0].serial
  while directory.bucket_of(last.serial) >= slots.size { directory.shift += 1 }

  var starts = List<Size>()
  starts.reserve(directory.bucket_of(last.serial) + 2)
  for position, slot in slots {
    invariant starts.size
      == if position == 0 { 0 } else { directory.bucket_of(slots[position - 1].serial) + 1 }
    invariant every i in 0..position {
      is_in_bucket(starts + [position], directory.bucket_of(slots[i].serial), i)
    }

    starts.grow_to(directory.bucket_of(slot.serial) + 1, position)
  }

  starts.push(slots.size)
  Directory { ..directory, starts }
}

// It's negative for a number that comes before the first bucket.
fn Directory.bucket_of(self, serial: Serial) -> Int { (serial - @first_serial) >> @shift }

// Returns the position of the slot that has this serial number.
fn Directory.find(self, slots: [Slot], serial: Serial) -> Size? {
  proved require are_in_order(slots), @locates(slots)
  claim never panics
  claim result == slots.find_where(slot => slot.serial == serial)

  if serial >= @recent_serial {
    offset = serial - @recent_serial
    if offset >= slots.size - @recent_position { return none }
    prove slots[@recent_position + offset].serial == serial
    return @recent_position + offset
  }

  bucket = @bucket_of(serial)
  if not 0 <= bucket < @starts.size - 1 { return none }
  start = @starts[bucket]
  end = @starts[bucket + 1]
  position = start + slots[start..end].partition_point(slot => slot.serial < serial)
  if position < end and slots[position].serial == serial { position } else { none }
}

// Each slot is where `find` looks for it.
spec fn Directory.locates(self, slots: [Slot]) -> Bool {
  @recent_position <= slots.size
    and (every bucket in 1..@starts.size {
      @starts[bucket - 1] <= @starts[bucket] <= @recent_position
    })
    and every position, slot in slots {
      if position >= @recent_position {
        slot.serial - @recent_serial == position - @recent_position
      } else {
        slot.serial < @recent_serial and is_in_bucket(@starts, @bucket_of(slot.serial), position)
      }
    }
}

spec fn is_in_bucket(starts: [Size], bucket: Int, position: Int) -> Bool {
  0 <= bucket < starts.size - 1 and starts[bucket] <= position < starts[bucket + 1]
}

// It locates the slots, and will locate the next one too.
spec fn Directory.is_right_for(self, slots: [Slot], next_serial: Int) -> Bool {
  @locates(slots) and next_serial - @recent_serial == slots.size - @recent_position
}
