import ./helpers {
  ample, busy_hour, changed_office, crowded_office, daily, hall_and_nook, once, two_days,
}
import ./model
import ./office { Office }
import ./reshuffle { Outcome, reshuffle }
import ./search { Bounds }

test "each meeting that's left out has its reason" {
  bookings = [
    once("few", 3, 9, 10),
    once("many", 30, 9, 10),
    once("five", 5, 11, 12),
    once("crowd", 30, 11, 12),
    once("horde", 31, 13, 14),
    daily(once("retreat", 3, 15, 40), 2, one_room: true),
  ]
  outcome = reshuffle(Office { rooms: hall_and_nook(), bookings }, Bounds { ..ample, max_chain: 0 })
  expect outcome.obstacles == Map.of_pairs<Size, Obstacle>([
    (1, :no_chain_found),
    (3, :no_space),
    (4, :no_suitable_room),
    (5, :overlaps_itself),
    (6, :overlaps_itself),
  ])
}

test "a one-room series has no space if any one of its dates has none" {
  bookings = [once("rival", 30, 33, 34), daily(once("many", 30, 9, 10), 3, one_room: true)]
  expect reshuffle(Office { rooms: hall_and_nook(), bookings }, ample).obstacles.values()
    == [:no_space, :no_space, :no_space]
}

test "a series that no room suits is told so, even if it also overlaps itself" {
  bookings = [daily(once("horde", 31, 15, 40), 2, one_room: true)]
  expect reshuffle(Office { rooms: hall_and_nook(), bookings }, ample).obstacles.values()
    == [:no_suitable_room, :no_suitable_room]
}

test "a meeting is only called impossible if no rearrangement at all has space for it" (seed: u64) {
  outcome = reshuffle(crowded_office(seed, 3, 8), Bounds { ..ample, max_chain: 1 })
  Outcome { plan, obstacles } = outcome
  for meeting, room in plan.after {
    expect obstacles.has(meeting) == (room is none)
    if room is not none or obstacles[meeting] is :no_chain_found { continue }

    party = model.party_of(plan, meeting)
    wanted = List
      .filled_by(plan.after.size, other => Size(other))
      .filter(other => plan.after[other] is not none or party.has(other))
    var given = List<Size>()
    expect not model.can_fit(plan, wanted, edit given)
  }
}

test "rooms can't be spared just when allowed moves reach none, and then nothing would help" {
  (bounds, is_announced) = (Bounds { ..ample, max_chain: each(0, 2) }, each(false, true))
  for seed in 0..100 {
    office = crowded_office(u64(seed), 5, 12)
    changed = changed_office(u64(seed), office)
    outcome = two_days(office, changed, bounds, busy_hour(seed), is_announced).1
    Outcome { plan, obstacles } = outcome
    pinned = model.pinned_meetings(plan, busy_hour(seed))
    for meeting, obstacle in obstacles {
      expect (obstacle is :over) == model.is_over(plan, meeting)
      if obstacle is :no_suitable_room | :overlaps_itself | :over { continue }
      expect (obstacle is :no_space) == model.is_shut_out(plan, meeting, pinned)
      if obstacle is :no_chain_found { continue }

      placed = List
        .filled_by(plan.after.size, other => Size(other))
        .filter(other => plan.after[other] is not none)
      var given = List<Size>()
      expect not model.can_fit(plan, model.party_of(plan, meeting) + placed, edit given, pinned)
    }
  }
}
