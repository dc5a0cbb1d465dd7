package roombook

import "slices"

// An occupancy holds the times for which each room is taken. Two spans overlap just if one of them
// starts during the other, so it only has a bit for each room and each time at which some span starts.
type occupancy struct {
	starts []int64 // in order, in microseconds
	rooms  int
	words  []uint64 // Each row has a word for every room, and covers the next 64 starts.
}

// A mark is some of the bits in one row.
type mark struct {
	row  int
	bits uint64
}

// newOccupancy returns an empty occupancy that can hold any of these spans.
func newOccupancy(rooms int, series [][]Span) occupancy {
	var starts []int64
	for _, spans := range series {
		for _, span := range spans {
			starts = append(starts, span.Start.UnixMicro())
		}
	}
	slices.Sort(starts)
	starts = slices.Compact(starts)
	return occupancy{starts, rooms, make([]uint64, (len(starts)+63)/64*rooms)}
}

// marks returns the bits that some spans take up, which are the same in every room.
func (o occupancy) marks(spans []Span) []mark {
	var marks []mark
	for _, span := range spans {
		from, _ := slices.BinarySearch(o.starts, span.Start.UnixMicro())
		to, _ := slices.BinarySearch(o.starts, span.End.UnixMicro())
		for from < to {
			count := min(to-from, 64-from%64)
			marks = append(marks, mark{from / 64, ^uint64(0) >> (64 - count) << (from % 64)})
			from += count
		}
	}
	return marks
}

func (o occupancy) isBusy(room int, marks []mark) bool {
	for _, m := range marks {
		if o.words[m.row*o.rooms+room]&m.bits != 0 {
			return true
		}
	}
	return false
}

func (o occupancy) add(room int, marks []mark) {
	for _, m := range marks {
		o.words[m.row*o.rooms+room] |= m.bits
	}
}
