// How a plan differs from what was announced: the meetings gained, and the organizers to tell.
import ./plan { Plan }
import ./schedule { booking_of }

// Lists the meetings that had no announced room and now have one, in order of time.
pub fn gains_of(plan: Plan) -> List<Size> {
  claim every i: Size {
    result.has(i)
      == (i < plan.after.size and plan.baseline.announced[i] is none and plan.after[i] is not none)
  }

  claim every i in 1..result.size { result[i - 1] < result[i] }

  var gained = List<Size>()
  for meeting, room in plan.after {
    if room is not none and plan.baseline.announced[meeting] is none { gained.push(meeting) }
  }

  gained
}

spec fn is_move_of(plan: Plan, organizer: Text, meeting: Size) -> Bool {
  meeting < plan.after.size
    and not plan.calendar.is_over(meeting)
    and plan.baseline.announced[meeting] is not none
    and plan.baseline.announced[meeting] != plan.after[meeting]
    and booking_of(plan.calendar, meeting).organizer == organizer
}

// Returns each organizer who has to be told, with their meetings that lost the announced room and
// aren't over.
pub fn notices_of(plan: Plan) -> Map<Text, List<Size>> {
  claim every organizer: Text, i: Size {
    (result.get(organizer) is some(moved) and moved.has(i)) == is_move_of(plan, organizer, i)
  }

  claim every _, moved in result { not moved.is_empty() }
  claim every _, moved in result {
    every i in 1..moved.size { moved[i - 1] < moved[i] }
  }

  var notices = Map<Text, List<Size>>()
  for meeting, room in plan.baseline.announced {
    invariant every organizer: Text, i: Size {
      (notices.get(organizer) is some(moved) and moved.has(i))
        == (i < meeting and is_move_of(plan, organizer, i))
    }

    invariant every _, moved in notices {
      every i in 0..moved.size { moved[i] < meeting }
    }

    if room is none or room == plan.after[meeting] or plan.calendar.is_over(meeting) { continue }
    notices.get_or_insert(plan.calendar.booking(meeting).organizer, []).push(meeting)
  }

  notices
}
