package roombook

import (
	"fmt"
	"slices"
)

// A Room is a place to meet.
type Room struct {
	Seats     int
	Equipment []string
}

// NoRoom is the Room of a meeting that couldn't be placed.
const NoRoom = -1

// A Meeting is one date of a booking. Booking and Room are indexes in the lists given to Schedule.
type Meeting struct {
	Span
	Booking, Room int
}

// A BookingError says which booking couldn't be expanded, by its index.
type BookingError struct {
	Booking int
	Err     error
}

func (e *BookingError) Error() string { return fmt.Sprintf("booking %d: %v", e.Booking, e.Err) }

// Suitable lists the indexes of the rooms that have a booking's seats and equipment.
func Suitable(rooms []Room, booking Booking) []int {
	var suitable []int
	for index, room := range rooms {
		lacks := func(item string) bool { return !slices.Contains(room.Equipment, item) }
		if room.Seats >= booking.Attendees && !slices.ContainsFunc(booking.Equipment, lacks) {
			suitable = append(suitable, index)
		}
	}
	return suitable
}

// SuitableLists filters the rooms once for all the bookings that need the same seats and equipment.
// It returns the lists, and the index of each booking's.
func SuitableLists(rooms []Room, bookings []Booking) (lists [][]int, listOf []int) {
	indexes := map[string]int{}
	for _, booking := range bookings {
		needs := fmt.Sprintf("%d %q", booking.Attendees, booking.Equipment)
		index, isKnown := indexes[needs]
		if !isKnown {
			index = len(lists)
			indexes[needs] = index
			lists = append(lists, Suitable(rooms, booking))
		}
		listOf = append(listOf, index)
	}
	return lists, listOf
}

// Schedule serves the bookings in order, and gives each meeting the first suitable room that is
// free. A one-room series gets the first that is free on all its dates, or none on any of them.
// It returns every meeting, placed or not, in order of start and then of booking.
func Schedule(rooms []Room, bookings []Booking) ([]Meeting, error) {
	series := make([][]Span, len(bookings))
	for index, booking := range bookings {
		spans, err := Expand(booking)
		if err != nil {
			return nil, &BookingError{index, err}
		}
		series[index] = spans
	}

	lists, listOf := SuitableLists(rooms, bookings)
	taken := newOccupancy(len(rooms), series)
	var meetings []Meeting
	for index, booking := range bookings {
		spans, suitable := series[index], lists[listOf[index]]
		datesTogether := 1
		if booking.OneRoom {
			datesTogether = max(len(spans), 1)
		}
		for together := range slices.Chunk(spans, datesTogether) {
			room := takeFirstFree(taken, suitable, together)
			for _, span := range together {
				meetings = append(meetings, Meeting{span, index, room})
			}
		}
	}

	slices.SortStableFunc(meetings, func(a, b Meeting) int { return a.Start.Compare(b.Start) })
	return meetings, nil
}

// takeFirstFree books the first of the suitable rooms that is free for all the spans.
func takeFirstFree(taken occupancy, suitable []int, spans []Span) int {
	for i := 1; i < len(spans); i++ {
		if spans[i].Start.Before(spans[i-1].End) {
			return NoRoom // The series overlaps itself, so no one room can hold it.
		}
	}
	marks := taken.marks(spans)
	for _, room := range suitable {
		if !taken.isBusy(room, marks) {
			taken.add(room, marks)
			return room
		}
	}
	return NoRoom
}
