// These tests read the report back, and compare it with what the two schedules say.
import ./helpers { changed_office, crowded_office, daily, hall_and_nook, hour, once, two_days }
import ./office { Office }
import ./reshuffle { reshuffle }
import ./search { Bounds }

const bounds = Bounds { max_chain: 2, max_tries: 100 }

// Keeps a line's indent, and drops the padding between its columns.
fn unpadded(line: Str) -> Text {
  " ".repeat(line.size - line.trim_start().size) + line.words().list().join(" ")
}

fn expected_lines(outcome: Outcome, is_announced: Bool) -> List<Text> {
  Outcome { plan, obstacles } = outcome
  rooms = plan.calendar.office.rooms
  var gains = List<Text>(), moves = Map<Text, List<Text>>(), waits = List<Text>(), had = 0
  var over = 0
  for index, meeting in plan.calendar.meetings {
    booking = plan.calendar.office.bookings[meeting.booking]
    (start, end) = ("{meeting.start}".replace("T", " "), "{meeting.end}".replace("T", " "))
    span = if start[..10] == end[..10] { "{start}-{end[11..]}" } else { "{start} to {end}" }
    what = "{span} {booking.id}"
    from = if is_announced {
      plan.baseline.announced[index].map(room => plan.baseline.room_names[room])
    } else {
      plan.baseline.kept[index].map(room => Text(rooms[room].name))
    }

    to = plan.after[index].map(room => Text(rooms[room].name))
    is_over = plan.calendar.now is some(now) and meeting.end.minutes <= now.minutes
    if to is none and is_over {
      over += 1
    } else if to is none {
      waits.push("  {what} {booking.organizer} {obstacles[index].message}")
    }

    if from is some(name) {
      had += 1
      if from == to or is_over { continue }
      moves.get_or_insert(booking.organizer, []).push("    {what} {name} -> {to else "no room"}")
    } else if to is some(name) {
      gains.push("  {what} {booking.organizer} {name}")
    }
  }

  total = plan.after.size
  placed_now = total - waits.size - over
  opening = if is_announced {
    "The new schedule is valid. Of {total.with_commas()} meetings, {had.with_commas()} had a room"
  } else {
    "Both schedules are valid. Of {total.with_commas()} meetings, first fit placed "
      + (placed_now - gains.size).with_commas()
  }

  var lines: List<Text> = ["{opening} and the reshuffle places {placed_now.with_commas()}."]
  lines += ["", "Meetings gained: {gains.size.with_commas()}"]
  lines += gains
  lines += ["", "Organizers to tell: {moves.size.with_commas()}"]
  for organizer in moves.keys().sorted() {
    lines.push("  {organizer}")
    lines += moves[organizer]
  }

  lines += ["", "Still without a room: {waits.size.with_commas()}"]
  lines += waits
  if over > 0 { lines += ["", "Over, with no room: {over.with_commas()}"] }
  lines
}

fn expect_full_report(outcome: Outcome, is_announced: Bool = false) {
  expect as_text(outcome).lines().map(line => unpadded(line))
    == expected_lines(outcome, is_announced)
}

test "the report has each gain, each move under its organizer, and each meeting left out" (
  seed: u64,
) {
  expect_full_report(reshuffle(crowded_office(seed, 10, 30), bounds))
}

test "from an announced schedule, it also has each closed room and each lost one" (seed: u64) {
  office = crowded_office(seed, 10, 30)
  (_, today) = two_days(office, changed_office(seed, office), bounds)
  expect_full_report(today, is_announced: true)
}

test "at any time, it only counts the meetings that are over and have no room" (seed: u64) {
  office = crowded_office(seed, 10, 30)
  now = hour(each(12, 35))
  expect_full_report(reshuffle(office, bounds, now: now))
  (_, today) = two_days(office, changed_office(seed, office), bounds, now)
  expect_full_report(today, is_announced: true)
}

test "nothing is left out for an organizer with many moves, or when there are many to tell" {
  (organizers, dates) = each((1, 4), (1, 1100), (150, 1))
  var office = Office { rooms: hall_and_nook(), bookings: [] }
  for n in 0..organizers {
    for (name, attendees) in [("few", 3), ("many", 30), ("crowd", 20)] {
      office.bookings.push(daily(once("{name}{n}", attendees, n, n + 1), dates))
    }
  }

  outcome = reshuffle(office, bounds)
  expect notices_of(outcome.plan).values().map(moved => moved.size)
    == List.filled(organizers, dates)
  expect_full_report(outcome)
}

test "each reason is put in its own words" {
  bookings = [
    once("few", 3, 9, 10),
    once("many", 30, 9, 10),
    once("five", 5, 11, 12),
    once("crowd", 30, 11, 12),
    once("horde", 31, 13, 14),
    daily(once("retreat", 3, 15, 40), 2, one_room: true),
  ]
  office = Office { rooms: hall_and_nook(), bookings }
  text = left_out(reshuffle(office, Bounds { max_chain: 0, max_tries: 1 }))
  expect text.lines()[2..6].map(line => (line.cut_text("-lead").1 else "").trim()) == [
    "no chain of moves was found within the bounds",
    "the rooms that suit it can't be spared",
    "no room has its seats and equipment",
    "its dates overlap, so one room can't hold them all",
  ]
}
