package roombook

import (
	"slices"
	"sort"
	"time"
)

// A diary holds the times for which one room is taken, in order. They're split into pages, none of
// them empty, so that adding one only shifts the rest of its page.
type diary [][]Span

const maxPageSize = 256

// find returns the place of the first span that ends after a time, or else the end of the last page.
// The diary must not be empty.
func (d diary) find(after time.Time) (page, line int) {
	page = sort.Search(len(d)-1, func(i int) bool { return d[i][len(d[i])-1].End.After(after) })
	line = sort.Search(len(d[page]), func(i int) bool { return d[page][i].End.After(after) })
	return page, line
}

func (d diary) isBusy(span Span) bool {
	if len(d) == 0 {
		return false
	}
	page, line := d.find(span.Start)
	return line < len(d[page]) && d[page][line].Start.Before(span.End)
}

// add takes a span for which the room isn't busy.
func (d *diary) add(span Span) {
	if len(*d) == 0 {
		*d = diary{{span}}
		return
	}
	page, line := d.find(span.Start)
	spans := slices.Insert((*d)[page], line, span)
	if len(spans) <= maxPageSize {
		(*d)[page] = spans
		return
	}
	half := len(spans) / 2
	*d = slices.Replace(*d, page, page+1, slices.Clone(spans[:half]), slices.Clone(spans[half:]))
}
