// Package roombook is the old room scheduler. It expands recurring bookings into meetings, filters
// the rooms by size and equipment, and gives each meeting the first room that is free.
//
// Every time is a reading of the building's wall clock, held in a time.Time whose zone is UTC.
package roombook

import (
	"errors"
	"slices"
	"time"
)

// A Booking asks for a room, once or on each date of a series.
type Booking struct {
	Attendees  int
	Equipment  []string
	Start, End time.Time // of the first meeting
	Repeat     *Repeat   // nil if it happens once
	OneRoom    bool      // the series needs the same room on every date
}

// A Period is the unit in which a series repeats.
type Period int

const (
	Day Period = iota
	Week
	Month
)

// A Repeat says on which dates a series meets. It ends after Count dates, or else with Until.
type Repeat struct {
	Period   Period
	Interval int            // 2 means every other period
	Weekdays []time.Weekday // for a weekly series; if empty, the weekday of its start
	Count    int            // 0 if the series ends with Until
	Until    time.Time      // midnight at the start of its last possible date
	Except   []time.Time    // midnight on each canceled date, which still counts toward Count
}

// A Span is the time that a meeting takes. It includes Start but not End.
type Span struct{ Start, End time.Time }

// ErrTooLate means that a series runs off the end of the calendar.
var ErrTooLate = errors.New("it runs past the year 9999")

const (
	secondsPerDay = 24 * 60 * 60
	lastYear      = 9999
	calendarDays  = 366 * (lastYear + 1) // no two dates are this far apart
)

// Expand lists a booking's meetings in order of time.
func Expand(booking Booking) ([]Span, error) {
	repeat := booking.Repeat
	if repeat == nil {
		return []Span{{booking.Start, booking.End}}, nil
	}

	canceled := map[int64]bool{}
	for _, date := range repeat.Except {
		canceled[date.Unix()] = true
	}

	// An interval this long already leaves the calendar in one step, and a longer one may overflow.
	interval := min(repeat.Interval, calendarDays)
	first := booking.Start.Truncate(24 * time.Hour)
	var spans []Span
	counted := 0
	for period := 0; ; period += interval {
		for _, date := range repeat.datesIn(first, period) {
			if date.Before(first) {
				continue
			}
			if repeat.Count == 0 && date.After(repeat.Until) {
				return spans, nil
			}

			if !canceled[date.Unix()] {
				days := int((date.Unix() - first.Unix()) / secondsPerDay)
				span := Span{booking.Start.AddDate(0, 0, days), booking.End.AddDate(0, 0, days)}
				if span.End.Year() > lastYear {
					return nil, ErrTooLate
				}
				spans = append(spans, span)
			}
			if counted++; counted == repeat.Count {
				return spans, nil
			}
		}
	}
}

// datesIn lists the series' dates in the day, week or month that is so many after its first.
// Weeks begin on Monday. A month that is too short for the series' day has no date.
func (repeat *Repeat) datesIn(first time.Time, period int) []time.Time {
	switch repeat.Period {
	case Day:
		return []time.Time{first.AddDate(0, 0, period)}
	case Week:
		if len(repeat.Weekdays) == 0 {
			return []time.Time{first.AddDate(0, 0, 7*period)}
		}
		monday := first.AddDate(0, 0, 7*period-(int(first.Weekday())+6)%7)
		var dates []time.Time
		for day := range 7 {
			if date := monday.AddDate(0, 0, day); slices.Contains(repeat.Weekdays, date.Weekday()) {
				dates = append(dates, date)
			}
		}
		return dates
	default:
		if date := first.AddDate(0, period, 0); date.Day() == first.Day() {
			return []time.Time{date}
		}
		return nil
	}
}
