// What a reshuffle starts from: the rooms that people know of, and the claim that each meeting has.
import ./calendar { Calendar }
import ./schedule { Schedule }

// Each schedule has an item for each of a calendar's meetings.
pub data Baseline {
  room_names: List<Text>,  // the office's rooms, and then any announced ones that no longer exist
  told: Schedule,          // the announced room, in `room_names`, which the report compares with
  promised: Schedule,      // the room that it starts in, whatever others have booked
  asked: Schedule,         // the room that it asks to keep, if it could use it
}

pub spec fn is_first_fit(baseline: Baseline, first_fit: [Size?]) -> Bool {
  baseline.told == first_fit and baseline.promised == first_fit and baseline.asked == first_fit
}

pub fn Baseline.of_first_fit(calendar: Calendar, first_fit: Schedule) -> Baseline {
  claim is_first_fit(result, first_fit)

  Baseline {
    room_names: calendar.office.rooms.map(room => Text(room.name)),
    told: first_fit,
    promised: first_fit,
    asked: first_fit,
  }
}
