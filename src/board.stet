// The search's working copy of a schedule, in which it's quick to see who is in a room and to move
// them.
//
// The search tries millions of moves, so it can't afford to look up each date of a series in each
// room. Whether a room is free is a matter of bits, in an Occupancy. Who is in the way is found
// among a party's *rivals*, which are the parties that overlap it, and which don't change as anyone
// moves.
import bitset { BitSet }
import ./baseline { Baseline }
import ./calendar { Calendar }
import ./occupancy { Occupancy, Times }
import ./schedule { Schedule, is_valid }
import ./timeline { Timeline }

pub type PartyId = index of Board.parties

// Meetings that move as one: a one-room series' dates that aren't over, or else a single meeting.
pub data Party {
  meetings: List<Size>,  // in order of time
  times: Times,
  choices: Size,          // the index of the board's list of rooms that suit it
  announced: List<Size>,  // the announced room of each that has one
  asked_room: Size?,
  kept_room: Size?,  // It only leaves this for a gain.
  is_on_timeline: Bool = false,
}

// What the search reads of a party most often. It's kept apart, so that it fits in the cache.
pub data Seat {
  room: Size? = none,
  upset: u32 = 0,           // how many meetings would be added to the notices if it left that room
  is_pinned: Bool = false,  // whether it has a kept room, and is too late to move
}

// The rooms in one of the filter's lists.
type Choices { smallest_first: List<Size> = [], set: BitSet = BitSet() }

pub type Board {
  pub readonly parties: List<Party>,
  pub readonly party_of: List<PartyId>,  // for each meeting
  seats: List<Seat>,                     // for each party
  choices: List<Choices>,
  pub readonly room_count: Size,
  occupancy: Occupancy,

  // This only has the parties that have been in a room, even on trial, and the series that have
  // looked for one. So a crowd that's shut out costs the others nothing.
  pub readonly timeline: Timeline,
  series_rivals: Map<PartyId, List<PartyId>>,  // for the series that have needed them
}

// Every party starts in its kept room.
pub fn Board.new(calendar: Calendar, baseline: Baseline) -> Board {
  proved require is_valid(calendar, baseline.kept)

  rooms = calendar.office.rooms
  var board = Board {
    parties: [],
    party_of: [],
    choices: List.filled(calendar.suitable.lists.size, Choices {}),
    room_count: rooms.size,
    seats: [],
    timeline: Timeline(calendar.meetings),
    series_rivals: Map(),
    occupancy: Occupancy(calendar.meetings, rooms.size),
  }

  for booking, list in calendar.suitable.list_of {
    if not board.choices[list].set.is_empty() { continue }
    listed = calendar.rooms_for(booking)
    board.choices[list] = Choices {
      smallest_first: listed.sorted_by(room => (rooms[room].seats, rooms[room].equipment.size)),
      set: BitSet.of(listed),
    }
  }

  for index in 0..calendar.meetings.size {
    first = calendar.first_tied(index)
    party = if first < index {
      board.party_of[first]
    } else {
      board.add_party(calendar, baseline, index)
    }

    board.party_of.push(party)
  }

  board
}

fn Board.add_party(edit self, calendar: Calendar, baseline: Baseline, first: Size) -> PartyId {
  (meetings, kept_room) = (calendar.tied_dates(first), baseline.kept[first])
  @parties.push(Party {
    times: @occupancy.times_of(meetings.map(date => calendar.meetings[date])),
    choices: calendar.suitable.list_of[calendar.meetings[first].booking],
    announced: meetings.filter_map(date => baseline.announced[date]),
    meetings,
    asked_room: baseline.asked[first],
    kept_room,
  })

  @seats.push(Seat { is_pinned: kept_room is not none and calendar.is_too_late_to_move(first) })
  party = PartyId.at(@parties, @parties.size - 1)
  @move(party, kept_room)
  party
}

pub fn Board.schedule(self) -> Schedule { @party_of.map(party => @room(party)) }

pub fn Board.room(self, party: PartyId) -> Size? { @seats[Int(party)].room }

pub fn Board.seat(self, party: PartyId) -> Seat { @seats[Int(party)] }

// Returns the rooms that suit a party, smallest first.
pub fn Board.rooms_for(self, party: PartyId) -> [Size] {
  @choices[@parties[party].choices].smallest_first
}

pub fn Board.room_set(self, party: PartyId) -> read BitSet { @choices[@parties[party].choices].set }

// Lists the parties on the timeline that overlap this one, in order. It may be one of them.
fn Board.find_rivals(self, party: PartyId) -> List<PartyId> {
  var rivals = List<PartyId>()
  for meeting in @parties[party].meetings {
    for other in @timeline.during(meeting) { rivals.push(@party_of[other]) }
  }

  rivals.sort_by_int(rival => Int(rival))
  rivals.dedup()
  rivals
}

// Visits those that have a room, with that room.
fn Board.each_rival(edit self, party: PartyId, visit: fn(PartyId, Size)) {
  if @parties[party].meetings.size == 1 {
    for rival in @find_rivals(party) { visit(rival, @room(rival) else continue) }
    return
  }

  if not @series_rivals.has(party) {
    @add_to_timeline(party)  // That's how a later rival finds this list, to add itself.
    @series_rivals[party] = @find_rivals(party)
  }

  for rival in @series_rivals[party] { visit(rival, @room(rival) else continue) }
}

// Lists the parties that would have to leave a room for this one to have it, each once.
pub fn Board.blockers(edit self, room: Size, party: PartyId) -> List<PartyId> {
  var blockers = List<PartyId>()
  @each_rival(party, (rival, taken) => {
    if taken == room { blockers.push(rival) }
  })

  blockers
}

// Lists them for every room at once, which takes no longer.
pub fn Board.blockers_by_room(edit self, party: PartyId) -> List<List<PartyId>> {
  var blockers = List.filled(@room_count, List<PartyId>())
  @each_rival(party, (rival, room) => blockers[room].push(rival))
  blockers
}

pub fn Board.is_free(self, room: Size, party: PartyId) -> Bool {
  @occupancy.is_free(room, @parties[party].times)
}

// Takes the smallest, which leaves the larger rooms for those who need them.
pub fn Board.free_room(self, party: PartyId) -> Size? {
  @occupancy.first_free(@rooms_for(party), @parties[party].times)
}

// Takes a party out of its room, if it has one, and puts it in another, which has to be free.
pub fn Board.move(edit self, party: PartyId, to: Size?) {
  if to is not none { @add_to_timeline(party) }

  moved = @parties[party]
  edit seat = @seats[Int(party)]
  if replace(edit seat.room, to) is some(room) { @occupancy.toggle(room, moved.times) }
  seat.upset = 0
  if to is some(room) {
    @occupancy.toggle(room, moved.times)
    seat.upset = u32(moved.announced.count(theirs => theirs == room))
  }
}

fn Board.add_to_timeline(edit self, party: PartyId) {
  if replace(edit @parties[party].is_on_timeline, true) { return }
  for meeting in @parties[party].meetings { @timeline.add(meeting) }
  if @series_rivals.is_empty() { return }
  for rival in @find_rivals(party) {
    edit theirs = @series_rivals.get(rival) else continue
    theirs.insert(theirs.partition_point(other => other < party), party)
  }
}
