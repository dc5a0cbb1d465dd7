// The search's working copy of a schedule, in which it's quick to see who is in a room and to move
// them.
import sorted { SortedMap }
import ./baseline { Baseline }
import ./calendar { Calendar }
import ./schedule { Schedule, is_valid }

pub type PartyId = index of Board.parties

// Meetings that move as one: a one-room series' dates that aren't over, or else a single meeting.
pub data Party {
  booking: Size,
  meetings: List<Size>,  // in order of time
  past: List<PartyId>,   // its one-room series' dates that are over, each a party of its own
  was_announced: Bool,   // whether any of its meetings, or of those, has an announced room
  has_started: Bool,     // whether any has started
  is_over: Bool,
  asked_room: Size?,
  old_room: Size?,  // the one that it kept, which it only leaves for a gain
  room: Size?,
  upset: Int = 0,  // how many meetings would be added to the notices if it left that room
}

// A pinned party can't be moved.
pub fn Party.is_pinned(self) -> Bool { @has_started and @old_room is not none }

// A time for which a party needs a room, in minutes.
pub data Slot { start: Int, end: Int, party: PartyId }

pub type Board {
  pub readonly parties: List<Party>,
  slots: List<Slot>,                    // for each meeting
  told: Schedule,                       // for each meeting, its announced room
  choices: List<List<Size>>,            // for each booking, its suitable rooms, smallest first
  diaries: List<SortedMap<Int, Slot>>,  // for each room, the slots that are taken, by their ends
}

// Starts with just the rooms that were promised, and those that meetings that are over ask for.
pub fn Board.new(calendar: Calendar, baseline: Baseline) -> Board {
  proved require is_valid(calendar, baseline.promised)

  rooms = calendar.office.rooms
  var board = Board {
    parties: [],
    slots: [],
    told: baseline.told,
    choices: calendar.suitable.map(
      list => list.sorted_by(room => (rooms[room].seats, rooms[room].equipment.size))
    ),
    diaries: List.filled_by(rooms.size, _ => SortedMap<Int, Slot>()),
  }

  for index, meeting in calendar.meetings {
    first = calendar.first_tied(index)
    party = if first < index {
      board.slots[first].party
    } else {
      board.add_party(calendar, baseline, index)
    }

    room = board.parties[party].room
    slot = Slot { start: meeting.start.minutes, end: meeting.end.minutes, party }
    if room is not none and room == baseline.told[index] { board.parties[party].upset += 1 }
    board.slots.push(slot)
    if room is some(taken) { _ = board.diaries[taken].put(slot.end, slot) }
  }

  board
}

fn Board.add_party(edit self, calendar: Calendar, baseline: Baseline, first: Size) -> PartyId {
  (booking, is_over) = (calendar.meetings[first].booking, calendar.is_over(first))
  meetings = calendar.tied_dates(first)
  past: List<Size> = if calendar.booking(first).one_room and not is_over {
    calendar.by_booking[booking].filter(date => date < first)
  } else {
    []
  }

  room = if is_over { baseline.asked[first] } else { baseline.promised[first] }
  @parties.push(Party {
    booking,
    past: past.map(date => @slots[date].party),
    was_announced: (past + meetings).any(date => baseline.told[date] is not none),
    meetings,
    has_started: calendar.has_begun(first),
    is_over,
    asked_room: baseline.asked[first],
    old_room: room,
    room,
  })

  PartyId.at(@parties, @parties.size - 1)
}

pub fn Board.schedule(self) -> Schedule { @slots.map(slot => @parties[slot.party].room) }

// Returns the rooms that suit a party, smallest first.
pub fn Board.rooms_for(self, party: PartyId) -> [Size] { @choices[@parties[party].booking] }

// Returns the first slot in a room that overlaps the time from `start` to `end`.
fn Board.first_taken(self, room: Size, start: Int, end: Int) -> Slot? {
  var later = @diaries[room].iter().greater_than(start)
  slot = (try later.next()).value
  if slot.start < end { slot } else { none }
}

// Visits each such slot.
fn Board.each_taken(self, room: Size, start: Int, end: Int, visit: fn(Slot)) {
  for entry in @diaries[room].iter().greater_than(start) {
    if entry.value.start >= end { break }
    visit(entry.value)
  }
}

pub fn Board.is_free(self, room: Size, party: PartyId) -> Bool {
  @parties[party].meetings.all(
    meeting => @first_taken(room, @slots[meeting].start, @slots[meeting].end) is none
  )
}

// Lists the parties that would have to leave a room for this one to have it, each once.
pub fn Board.blockers(self, room: Size, party: PartyId) -> List<PartyId> {
  var blockers = List<PartyId>()
  for meeting in @parties[party].meetings {
    @each_taken(room, @slots[meeting].start, @slots[meeting].end, slot => blockers.push(slot.party))
  }

  blockers.sort()
  blockers.dedup()
  blockers
}

// Returns true if no rearrangement could fit a party in, because at some minute of it, every room
// that a chain could reach is in use. Placing more meetings can't make that false again.
pub fn Board.is_shut_out(self, party: PartyId) -> Bool {
  @parties[party].meetings.any(meeting => {
    Slot { start, end, .. } = @slots[meeting]

    // Space only gets tighter when a meeting starts. That may be in any room, since a chain may
    // need it.
    var minutes = Set.of([start])
    for room in 0..@diaries.size {
      @each_taken(room, start, end, slot => { _ = minutes.add(max(slot.start, start)) })
    }

    minutes.any(minute => not @reaches_empty_room(party, minute))
  })
}

// Looks at a party's rooms, then at the rooms that suit whoever could leave those, and so on.
fn Board.reaches_empty_room(self, party: PartyId, minute: Int) -> Bool {
  var is_seen = List.filled(@diaries.size, false), movers: List<PartyId> = [party]
  while movers.pop() is some(mover) {
    for room in @rooms_for(mover) {
      if replace(edit is_seen[room], true) { continue }
      occupant = @first_taken(room, minute, minute + 1) else return true
      if not @parties[occupant.party].is_pinned() { movers.push(occupant.party) }
    }
  }

  false
}

// Takes a party out of its room, if it has one, and puts it in another, which has to be free.
pub fn Board.move(edit self, party: PartyId, to: Size?) {
  from = replace(edit @parties[party].room, to)
  var upset = 0
  for meeting in @parties[party].meetings {
    slot = @slots[meeting]
    if from is some(room) { _ = @diaries[room].remove(slot.end) }
    if to is some(room) {
      _ = @diaries[room].put(slot.end, slot)
      if @told[meeting] == room { upset += 1 }
    }
  }

  @parties[party].upset = upset
}

// Lets a party that has no room keep the one that it asks for, if that's free. Its dates that are
// over have held that room until now, and can only keep it if the party does.
pub fn Board.keep_asked_room(edit self, party: PartyId) {
  room = @parties[party].asked_room else return
  past = copy @parties[party].past
  for date in past { @keep(date, none) }
  if not @is_free(room, party) { return }

  @keep(party, room)
  for date in past { @keep_asked_room(date) }
}

fn Board.keep(edit self, party: PartyId, room: Size?) {
  @move(party, room)
  @parties[party].old_room = room
}
