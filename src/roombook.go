// The Go side of roombook.stet. It only converts between Stet's types and the old module's.
package main

import (
	"errors"
	"time"

	"roombook"
)

var periods = map[Period]roombook.Period{
	PeriodDay: roombook.Day, PeriodWeek: roombook.Week, PeriodMonth: roombook.Month,
}

var weekdays = map[Weekday]time.Weekday{
	WeekdayMon: time.Monday, WeekdayTue: time.Tuesday, WeekdayWed: time.Wednesday,
	WeekdayThu: time.Thursday, WeekdayFri: time.Friday, WeekdaySat: time.Saturday,
	WeekdaySun: time.Sunday,
}

func Schedule(office Office) (Answer, error) {
	rooms := convertEach(office.Rooms, toRoom)
	bookings := convertEach(office.Bookings, toBooking)
	meetings, err := roombook.Schedule(rooms, bookings)
	if bad := (*roombook.BookingError)(nil); errors.As(err, &bad) {
		return Answer{}, BadSeries{ID: office.Bookings[bad.Booking].ID, Reason: bad.Err.Error()}
	} else if err != nil {
		return Answer{}, err
	}

	lists, listOf := roombook.SuitableLists(rooms, bookings)
	return Answer{
		Meetings: convertEach(meetings, fromMeeting),
		Suitable: Filter{Lists: lists, ListOf: listOf},
		FirstFit: convertEach(meetings, roomOf),
	}, nil
}

func toRoom(room Room) roombook.Room {
	return roombook.Room{Seats: room.Seats, Equipment: room.Equipment}
}

func toBooking(booking Booking) roombook.Booking {
	return roombook.Booking{
		Attendees: booking.Attendees,
		Equipment: booking.Equipment,
		Start:     toTime(booking.Start),
		End:       toTime(booking.End),
		Repeat:    toRepeat(booking.Repeat),
		OneRoom:   booking.OneRoom,
	}
}

func toRepeat(repeat *Repeat) *roombook.Repeat {
	if repeat == nil {
		return nil
	}
	converted := roombook.Repeat{
		Period:   periods[repeat.Period],
		Interval: repeat.Interval,
		Weekdays: convertEach(repeat.Weekdays, func(day Weekday) time.Weekday { return weekdays[day] }),
		Except:   convertEach(repeat.Canceled, toMidnight),
	}
	if repeat.Count != nil {
		converted.Count = *repeat.Count
	} else {
		converted.Until = toMidnight(*repeat.Until)
	}
	return &converted
}

func toTime(wall WallTime) time.Time { return time.Unix(int64(wall.Minutes)*60, 0).UTC() }

func fromTime(moment time.Time) WallTime { return WallTime{Minutes: int(moment.Unix() / 60)} }

func toMidnight(date TimeDate) time.Time {
	return time.Date(date.Year, time.Month(date.Month), date.Day, 0, 0, 0, 0, time.UTC)
}

func fromMeeting(meeting roombook.Meeting) Meeting {
	return Meeting{Booking: meeting.Booking, Start: fromTime(meeting.Start), End: fromTime(meeting.End)}
}

func roomOf(meeting roombook.Meeting) *int {
	if meeting.Room == roombook.NoRoom {
		return nil
	}
	return &meeting.Room
}

func convertEach[From, To any](items []From, convert func(From) To) []To {
	converted := make([]To, len(items))
	for i, item := range items {
		converted[i] = convert(item)
	}
	return converted
}
