package roombook

import (
	"math/rand"
	"slices"
	"testing"
	"time"
)

func TestOccupancyAgreesWithAPlainList(t *testing.T) {
	const minutes, rooms = 12_800, 2
	rng := rand.New(rand.NewSource(1))
	spans := make([]Span, minutes)
	for i := range spans {
		start := day("1969-12-28").Add(time.Duration(rng.Intn(minutes)) * time.Minute)
		spans[i] = Span{start, start.Add(time.Duration(1+rng.Intn(1<<rng.Intn(10))) * time.Minute)}
	}

	taken := newOccupancy(rooms, [][]Span{spans})
	var plain [rooms][]Span
	for i, span := range spans {
		room, marks := rng.Intn(rooms), taken.marks([]Span{span})
		want := slices.ContainsFunc(plain[room], func(held Span) bool {
			return held.Start.Before(span.End) && span.Start.Before(held.End)
		})
		if taken.isBusy(room, marks) != want {
			t.Fatalf("after %d spans, isBusy(%d, %v) should be %v", i, room, span, want)
		}
		if !want {
			taken.add(room, marks)
			plain[room] = append(plain[room], span)
		}
	}
}
