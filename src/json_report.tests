import ./helpers { daily, hall_and_nook, once }
import ./office { Office }
import ./reshuffle { reshuffle }
import ./search { Bounds }

fn expected_entry(id: Str, rooms: Str) -> Text {
  times = `"start":"2027-01-11T09:00","end":"2027-01-11T10:00"`
  "\{\"booking\":\"{id}\",\"organizer\":\"{id}-lead\",{times},{rooms}}"
}

test "the report has the gains, the notices and every meeting" {
  office = Office {
    rooms: hall_and_nook(),
    bookings: [once("few", 3, 9, 10), once("many", 30, 9, 10), once("horde", 31, 9, 10)],
  }

  few = expected_entry("few", `"old_room":"Hall","room":"Nook","obstacle":null`)
  many = expected_entry("many", `"old_room":null,"room":"Hall","obstacle":null`)
  horde = expected_entry("horde", `"old_room":null,"room":null,"obstacle":"no_suitable_room"`)
  notice = "\{\"organizer\":\"few-lead\",\"moved\":[{few}]}"
  expect as_json(reshuffle(office, Bounds { max_chain: 1, max_tries: 1 }))
    == "\{\"gained\":[{many}],\"notices\":[{notice}],\"meetings\":[{few},{many},{horde}]}\n"
}

test "the organizers are in order of name, each with all their moves" {
  bookings = [
    daily(once("zed", 3, 9, 10), 5),
    once("abe", 3, 10, 11),
    daily(once("many", 30, 9, 11), 5),
  ]
  office = Office { rooms: hall_and_nook(), bookings }
  report = json.decode<Report>(as_json(reshuffle(office, Bounds { max_chain: 1, max_tries: 1 })))
  expect report.notices.map(notice => "{notice.organizer}:{notice.moved.size}")
    == ["abe-lead:1", "zed-lead:5"]
  expect report.gained.size == 5 and report.meetings.size == 11
}
