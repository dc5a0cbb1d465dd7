package roombook

import (
	"math"
	"strings"
	"testing"
	"time"
)

func day(date string) time.Time {
	parsed, err := time.Parse(time.DateOnly, date)
	if err != nil {
		panic(err)
	}
	return parsed
}

// booked returns a booking for one person, between two hours that are counted from date's midnight.
func booked(date string, from, to time.Duration, repeat *Repeat) Booking {
	start, end := day(date).Add(from*time.Hour), day(date).Add(to*time.Hour)
	return Booking{Attendees: 1, Start: start, End: end, Repeat: repeat}
}

func TestExpandFindsEachDate(t *testing.T) {
	mondayAndFriday := []time.Weekday{time.Friday, time.Monday}
	cases := []struct {
		name, first string
		repeat      *Repeat
		want        string
	}{
		{"once", "2027-01-06", nil, "2027-01-06"},
		{"daily, over a leap day", "2028-02-28",
			&Repeat{Period: Day, Interval: 1, Count: 3}, "2028-02-28 2028-02-29 2028-03-01"},
		{"until includes its date", "2027-01-06",
			&Repeat{Period: Week, Interval: 1, Until: day("2027-01-13")}, "2027-01-06 2027-01-13"},
		{"every other week, from midweek", "2027-01-06",
			&Repeat{Period: Week, Interval: 2, Weekdays: mondayAndFriday, Count: 3},
			"2027-01-08 2027-01-18 2027-01-22"},
		{"Sunday ends its week", "2027-01-10",
			&Repeat{Period: Week, Interval: 2, Weekdays: mondayAndFriday, Count: 1}, "2027-01-18"},
		{"short months are skipped", "2027-01-31",
			&Repeat{Period: Month, Interval: 1, Count: 3}, "2027-01-31 2027-03-31 2027-05-31"},
		{"a canceled date still counts", "2027-01-06",
			&Repeat{Period: Day, Interval: 1, Count: 3, Except: []time.Time{day("2027-01-07")}},
			"2027-01-06 2027-01-08"},
		{"a huge interval", "2027-01-31",
			&Repeat{Period: Month, Interval: math.MaxInt, Until: day("9999-12-31")}, "2027-01-31"},
	}
	for _, c := range cases {
		spans, err := Expand(booked(c.first, 23, 25, c.repeat))
		var dates []string
		for _, span := range spans {
			dates = append(dates, span.Start.Format(time.DateOnly))
			if span.Start.Hour() != 23 || span.End.Sub(span.Start) != 2*time.Hour {
				t.Errorf("%s: the time changed to %v", c.name, span)
			}
		}
		if got := strings.Join(dates, " "); err != nil || got != c.want {
			t.Errorf("%s: got %q and error %v, want %q", c.name, got, err, c.want)
		}
	}
}

func TestExpandRefusesToLeaveTheCalendar(t *testing.T) {
	for _, period := range []Period{Day, Week, Month} {
		repeat := &Repeat{Period: period, Interval: 1, Count: math.MaxInt}
		if _, err := Expand(booked("9999-01-01", 9, 10, repeat)); err != ErrTooLate {
			t.Errorf("period %d: got error %v", period, err)
		}
	}
}
