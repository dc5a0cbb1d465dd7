// When each room is taken, as bits, so that it's quick to look for a free one and to move a series.
//
// Two meetings overlap just if one of them starts during the other. So there's only a bit for each
// minute at which some meeting starts, which is called a *tick*.
import ./roombook { Meeting }

const all_bits = u64.max_value()

// The same bits in each of a run of rows.
type Mark { first_row: Size, last_row: Size, bits: u64 }

// The ticks for which a party needs a room. Dates that are close together share a mark.
pub type Times { marks: List<Mark> }

pub type Occupancy {
  minutes: List<Int>,  // for each tick
  room_count: Size,
  words: List<u64>,  // Each row has a word for every room, and covers the next 64 ticks.
}

// Every room starts out free. The meetings are in order of start.
pub fn Occupancy.new(meetings: [Meeting], room_count: Size) -> Occupancy {
  var minutes = meetings.map(meeting => Int(meeting.start.minutes))
  minutes.dedup()
  words = List.filled(minutes.size.ceil_div(64) * room_count, u64(0))
  Occupancy { minutes, room_count, words }
}

// The meetings are in order of start.
pub fn Occupancy.times_of(self, meetings: [Meeting]) -> Times {
  var times = Times { marks: [] }
  for Meeting { start, end, .. } in meetings {
    first = @minutes.partition_point(minute => minute < start.minutes)
    last = @minutes.partition_point(minute => minute < end.minutes) - 1
    (first_row, last_row) = (first / 64, last / 64)
    (head, tail) = (all_bits <<% (first % 64), all_bits >> (63 - last % 64))
    if first_row == last_row {
      times.add(first_row, first_row, head & tail)
    } else {
      times.add(first_row, first_row, head)
      if first_row + 1 < last_row { times.add(first_row + 1, last_row - 1, all_bits) }
      times.add(last_row, last_row, tail)
    }
  }

  times
}

fn Times.add(edit self, first_row: Size, last_row: Size, bits: u64) {
  if edit @marks.last() is some(mark)
      and mark.first_row == first_row
      and mark.last_row == last_row {
    mark.bits |= bits
  } else {
    @marks.push(Mark { first_row, last_row, bits })
  }
}

// Takes a room that's free at these times, or frees one that was taken for them.
pub fn Occupancy.toggle(edit self, room: Size, times: Times) {
  for mark in times.marks {
    for row in mark.first_row..=mark.last_row { @words[row * @room_count + room] ^= mark.bits }
  }
}

pub fn Occupancy.is_free(self, room: Size, times: Times) -> Bool {
  for mark in times.marks {
    for row in mark.first_row..=mark.last_row {
      if (@words[row * @room_count + room] & mark.bits) != 0 { return false }
    }
  }

  true
}

// Returns the first of the rooms that's free at these times.
pub fn Occupancy.first_free(self, rooms: [Size], times: Times) -> Size? {
  // Most rooms are ruled out by the first mark alone.
  Mark { first_row, bits, .. } = times.marks[0]
  row = @words[first_row * @room_count..]
  rooms.first_where(room => (row[room] & bits) == 0 and @is_free(room, times))
}
