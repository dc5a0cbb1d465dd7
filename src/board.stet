// The search's working copy of a schedule, in which it's quick to see who is in a room and to move
// them.
import sorted { SortedMap }
import ./baseline { Baseline }
import ./calendar { Calendar }
import ./schedule { Schedule, is_valid }

pub type PartyId = index of Board.parties

// Meetings that move as one: all of a one-room series, or else a single meeting.
pub data Party {
  booking: Size,
  meetings: List<Size>,         // in order of time
  was_announced: Bool = false,  // whether any of its meetings has an announced room
  has_started: Bool = false,    // whether any of its meetings has
  asked_room: Size?,
  old_room: Size?,  // the one that it kept, which it only leaves for a gain
  room: Size?,
  upset: Int = 0,  // how many meetings would be added to the notices if it left that room
}

// A pinned party can't be moved. That goes for a one-room series' later dates too, or it would
// split.
pub fn Party.is_pinned(self) -> Bool { @has_started and @old_room is not none }

// A time for which a party needs a room, in minutes.
pub data Slot { start: Int, end: Int, party: PartyId }

pub type Board {
  pub readonly parties: List<Party>,
  slots: List<Slot>,                    // for each meeting
  told: Schedule,                       // for each meeting, its announced room
  choices: List<List<Size>>,            // for each booking, its suitable rooms, smallest first
  diaries: List<SortedMap<Int, Slot>>,  // for each room, the slots that are taken, by their ends
}

// Starts with just the rooms that were promised. `started` is from Calendar.count_started.
pub fn Board.new(calendar: Calendar, baseline: Baseline, started: Size = 0) -> Board {
  proved require is_valid(calendar, baseline.promised)

  rooms = calendar.office.rooms
  var board = Board {
    parties: [],
    slots: [],
    told: baseline.told,
    choices: calendar.suitable.map(
      list => list.sorted_by(room => (rooms[room].seats, rooms[room].equipment.size))
    ),
    diaries: List.filled_by(rooms.size, _ => SortedMap<Int, Slot>()),
  }

  var series = Map<Size, PartyId>()
  for index, meeting in calendar.meetings {
    room = baseline.promised[index]
    party =
      series.get(meeting.booking) else board.add_party(meeting.booking, baseline.asked[index], room)
    if calendar.booking(index).one_room { series[meeting.booking] = party }

    slot = Slot { start: meeting.start.minutes, end: meeting.end.minutes, party }
    board.parties[party].meetings.push(index)
    if baseline.told[index] is not none { board.parties[party].was_announced = true }
    if index < started { board.parties[party].has_started = true }
    if room is not none and room == baseline.told[index] { board.parties[party].upset += 1 }
    board.slots.push(slot)
    if room is some(taken) { _ = board.diaries[taken].put(slot.end, slot) }
  }

  board
}

fn Board.add_party(edit self, booking: Size, asked_room: Size?, room: Size?) -> PartyId {
  @parties.push(Party { booking, meetings: [], asked_room, old_room: room, room })
  PartyId.at(@parties, @parties.size - 1)
}

pub fn Board.schedule(self) -> Schedule { @slots.map(slot => @parties[slot.party].room) }

// Returns the rooms that suit a party, smallest first.
pub fn Board.rooms_for(self, party: PartyId) -> [Size] { @choices[@parties[party].booking] }

// Returns the first slot in a room that overlaps the time from `start` to `end`.
fn Board.first_taken(self, room: Size, start: Int, end: Int) -> Slot? {
  var later = @diaries[room].iter().greater_than(start)
  slot = (try later.next()).value
  if slot.start < end { slot } else { none }
}

// Visits each such slot.
fn Board.each_taken(self, room: Size, start: Int, end: Int, visit: fn(Slot)) {
  for entry in @diaries[room].iter().greater_than(start) {
    if entry.value.start >= end { break }
    visit(entry.value)
  }
}

pub fn Board.is_free(self, room: Size, party: PartyId) -> Bool {
  @parties[party].meetings.all(
    meeting => @first_taken(room, @slots[meeting].start, @slots[meeting].end) is none
  )
}

// Lists the parties that would have to leave a room for this one to have it, each once.
pub fn Board.blockers(self, room: Size, party: PartyId) -> List<PartyId> {
  var blockers = List<PartyId>()
  for meeting in @parties[party].meetings {
    @each_taken(room, @slots[meeting].start, @slots[meeting].end, slot => blockers.push(slot.party))
  }

  blockers.sort()
  blockers.dedup()
  blockers
}

// Returns true if no rearrangement could fit a party in, because at some minute of it, every room
// that a chain could reach is in use. Placing more meetings can't make that false again.
pub fn Board.is_shut_out(self, party: PartyId) -> Bool {
  @parties[party].meetings.any(meeting => {
    Slot { start, end, .. } = @slots[meeting]

    // Space only gets tighter when a meeting starts. That may be in any room, since a chain may
    // need it.
    var minutes = Set.of([start])
    for room in 0..@diaries.size {
      @each_taken(room, start, end, slot => { _ = minutes.add(max(slot.start, start)) })
    }

    minutes.any(minute => not @reaches_empty_room(party, minute))
  })
}

// Looks at a party's rooms, then at the rooms that suit whoever could leave those, and so on.
fn Board.reaches_empty_room(self, party: PartyId, minute: Int) -> Bool {
  var is_seen = List.filled(@diaries.size, false), movers: List<PartyId> = [party]
  while movers.pop() is some(mover) {
    for room in @rooms_for(mover) {
      if replace(edit is_seen[room], true) { continue }
      occupant = @first_taken(room, minute, minute + 1) else return true
      if not @parties[occupant.party].is_pinned() { movers.push(occupant.party) }
    }
  }

  false
}

// Takes a party out of its room, if it has one, and puts it in another, which has to be free.
pub fn Board.move(edit self, party: PartyId, to: Size?) {
  from = replace(edit @parties[party].room, to)
  var upset = 0
  for meeting in @parties[party].meetings {
    slot = @slots[meeting]
    if from is some(room) { _ = @diaries[room].remove(slot.end) }
    if to is some(room) {
      _ = @diaries[room].put(slot.end, slot)
      if @told[meeting] == room { upset += 1 }
    }
  }

  @parties[party].upset = upset
}

// Lets a party that has no room keep the one that it asks for, if that's free.
pub fn Board.keep_asked_room(edit self, party: PartyId) {
  room = @parties[party].asked_room else return
  if not @is_free(room, party) { return }
  @move(party, room)
  @parties[party].old_room = room
}
