// The old Go module in roombook/, as Stet sees it. Nothing here is trusted until it's been checked.
import system
import ./office { Office }
import ./suitable { Filter }
import ./wall_time { WallTime }

// One date of a booking. Rooms and bookings are named by their indexes in the Office.
pub data Meeting { booking: Size, start: WallTime, end: WallTime }

pub data Answer {
  meetings: List<Meeting>,  // in order of start
  suitable: Filter,
  first_fit: List<Size?>,  // for each meeting, the room that it was given
}

pub data BadSeries { id: Text, reason: Text }

pub BadSeries is Shown {
  fn text(self) -> LogLine {
    "booking {@id} can't be expanded: {system.unquoted_line(@reason)}"
  }
}

pub port Roombook {
  schedule(office: Office) readonly -> Answer fails BadSeries
}
