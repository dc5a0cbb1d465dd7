// Starts from the old module's schedule or an announced one, and makes space for the meetings that
// it leaves out.
import ./announcement { Announcement }
import ./baseline { Baseline, follows, is_first_fit }
import ./board { Board }
import ./calendar { Calendar }
import ./changes { gains_of, notices_of }
import ./harms { could_still_have, nobody_waits_on_the_past }
import ./obstacle { Obstacle, explains, find_obstacles }
import ./office { Office, have_distinct_names }
import ./plan { BadPlan, Plan }
import ./roombook { Answer, Roombook }
import ./rounds { place_waiting }
import ./schedule { validate }
import ./search { Bounds }
import ./waiting { waiting_list }
import ./wall_time { WallTime }

pub type Outcome {
  pub readonly plan: Plan,
  pub readonly obstacles: Map<Size, Obstacle>,  // for each meeting that still has no room
}
  claim explains(@plan, @obstacles)

pub fn reshuffle(
  take office: Office,
  bounds: Bounds,
  from: Announcement? = none,
  now: WallTime? = none,
) -> Outcome {
  // The plan has the old module's meetings at the old module's times. It starts from the old
  // module's rooms, unless others were announced.
  claim if succeeds {
    result.plan.calendar.office == old office
      and any Roombook.schedule(asked) returned answer {
        asked == old office
          and result.plan.calendar.meetings == answer.meetings
          and if from is none { is_first_fit(result.plan.baseline, answer.first_fit) }
      }
  }

  claim if succeeds and from is some(announcement) and have_distinct_names((old office).rooms) {
    follows(result.plan.calendar, announcement, result.plan.baseline)
  }

  // The plan's checks go by the time that was given. Without one, nothing has started or is over.
  claim if succeeds {
    every i, meeting in result.plan.calendar.meetings {
      result.plan.calendar.has_started(i)
          == (now is some(moment) and meeting.start.minutes <= moment.minutes)
        and result.plan.calendar.is_over(i)
          == (now is some(moment) and meeting.end.minutes <= moment.minutes)
    }
  }

  // Once a meeting has started in its kept room, it stays there, whoever needs the space.
  claim if succeeds and now is some(moment) {
    every i, meeting in result.plan.calendar.meetings {
      if meeting.start.minutes <= moment.minutes and result.plan.baseline.kept[i] is not none {
        result.plan.after[i] == result.plan.baseline.kept[i]
      }
    }
  }

  // A meeting that's over is never listed as gained or moved, and never takes a room that it didn't
  // have.
  claim if succeeds and now is some(moment) {
    every i, meeting in result.plan.calendar.meetings {
      if meeting.end.minutes <= moment.minutes {
        (result.plan.after[i] is none or result.plan.after[i] == result.plan.baseline.announced[i])
          and not gains_of(result.plan).has(i)
          and every _, moved in notices_of(result.plan) { not moved.has(i) }
      }
    }
  }

  // Nor does it keep the rest of its series out of a room.
  claim if succeeds and now is some(moment) {
    every i in 0..result.plan.after.size {
      every room in 0..result.plan.calendar.office.rooms.size {
        if result.plan.after[i] is none { not could_still_have(result.plan, moment, i, room) }
      }
    }
  }

  Answer { meetings, suitable, first_fit } = Roombook.schedule(office)
  calendar = Calendar(office, meetings, suitable, now)
  baseline = match from {
    some(announcement) => Baseline.of_announcement(calendar, announcement)
    none => Baseline.of_first_fit(calendar, first_fit)
  }

  validate(calendar, baseline.kept) catch fault { fail BadPlan.old_schedule(fault) }

  var board = Board(calendar, baseline)
  waiting = waiting_list(calendar, baseline.announced, baseline.kept)
    .map(meeting => board.party_of[meeting])
  shut_out = place_waiting(edit board, waiting, bounds)
  plan = Plan(calendar, baseline, board.schedule())
  proof nobody_waits_on_the_past(plan)
  obstacles = find_obstacles(plan, shut_out)
  Outcome { plan, obstacles }
}
