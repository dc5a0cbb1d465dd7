package roombook

import (
	"slices"
	"testing"
	"time"
)

func TestSuitableFiltersBySeatsAndEquipment(t *testing.T) {
	rooms := []Room{
		{3, []string{"screen", "phone"}},
		{4, []string{"phone", "piano", "screen"}},
		{9, []string{"screen"}},
	}
	got := Suitable(rooms, Booking{Attendees: 4, Equipment: []string{"screen", "phone"}})
	if !slices.Equal(got, []int{1}) {
		t.Errorf("got %v", got)
	}
}

func TestScheduleTakesTheFirstFreeRoom(t *testing.T) {
	const monday, tuesday = "2027-01-11", "2027-01-12"
	twoDays := &Repeat{Period: Day, Interval: 1, Count: 2}
	oneRoom := func(booking Booking) Booking { booking.OneRoom = true; return booking }
	crowd := func(booking Booking) Booking { booking.Attendees = 30; return booking }
	cases := []struct {
		name     string
		bookings []Booking
		want     []int // each meeting's room, in order of time
	}{
		{"a small group shuts out a large one",
			[]Booking{booked(monday, 9, 10, nil), crowd(booked(monday, 9, 10, nil))},
			[]int{0, NoRoom}},
		{"one meeting may start as another ends",
			[]Booking{booked(monday, 10, 11, nil), booked(monday, 9, 10, nil), booked(monday, 11, 12, nil)},
			[]int{0, 0, 0}},
		{"an ordinary series changes rooms",
			[]Booking{booked(tuesday, 8, 10, nil), booked(monday, 9, 10, twoDays)},
			[]int{0, 0, 1}},
		{"a one-room series doesn't",
			[]Booking{booked(tuesday, 8, 10, nil), oneRoom(booked(monday, 9, 10, twoDays))},
			[]int{1, 0, 1}},
		{"a one-room series gets all its dates or none",
			[]Booking{booked(tuesday, 8, 10, nil), crowd(oneRoom(booked(monday, 9, 10, twoDays)))},
			[]int{NoRoom, 0, NoRoom}},
		{"a one-room series that overlaps itself isn't placed",
			[]Booking{oneRoom(booked(monday, 9, 34, twoDays))},
			[]int{NoRoom, NoRoom}},
	}
	for _, c := range cases {
		meetings, err := Schedule([]Room{{Seats: 30}, {Seats: 4}}, c.bookings)
		var got []int
		for _, meeting := range meetings {
			got = append(got, meeting.Room)
		}
		if err != nil || !slices.Equal(got, c.want) {
			t.Errorf("%s: got %v and error %v, want %v", c.name, got, err, c.want)
		}
	}
}

func TestALongMeetingTakesNoMoreMemoryThanAShortOne(t *testing.T) {
	allocations := func(end time.Time) float64 {
		bookings := []Booking{{Attendees: 1, Start: day("2027-01-11"), End: end}}
		return testing.AllocsPerRun(1, func() { Schedule([]Room{{Seats: 4}}, bookings) })
	}
	if short, long := allocations(day("2027-01-12")), allocations(day("9027-01-12")); long > short {
		t.Errorf("a day took %.0f allocations, and 7,000 years took %.0f", short, long)
	}
}
