package roombook

import "slices"

// A diary holds the times for which each room is taken. Two spans overlap just if one of them starts
// during the other, so it only has a bit for each room and each time at which some span starts.
type diary struct {
	starts []int64 // in order, in microseconds
	rooms  int
	words  []uint64 // Each row has a word for every room, and covers the next 64 starts.
}

// A mark is some of the bits in one row.
type mark struct {
	row  int
	bits uint64
}

// newDiary returns an empty diary that can hold any of these spans.
func newDiary(rooms int, series [][]Span) diary {
	var starts []int64
	for _, spans := range series {
		for _, span := range spans {
			starts = append(starts, span.Start.UnixMicro())
		}
	}
	slices.Sort(starts)
	starts = slices.Compact(starts)
	return diary{starts, rooms, make([]uint64, (len(starts)+63)/64*rooms)}
}

// marks returns the bits that some spans take up, which are the same in every room.
func (d diary) marks(spans []Span) []mark {
	var marks []mark
	for _, span := range spans {
		from, _ := slices.BinarySearch(d.starts, span.Start.UnixMicro())
		to, _ := slices.BinarySearch(d.starts, span.End.UnixMicro())
		for from < to {
			count := min(to-from, 64-from%64)
			marks = append(marks, mark{from / 64, ^uint64(0) >> (64 - count) << (from % 64)})
			from += count
		}
	}
	return marks
}

func (d diary) isBusy(room int, marks []mark) bool {
	for _, m := range marks {
		if d.words[m.row*d.rooms+room]&m.bits != 0 {
			return true
		}
	}
	return false
}

func (d diary) add(room int, marks []mark) {
	for _, m := range marks {
		d.words[m.row*d.rooms+room] |= m.bits
	}
}
