package roombook

import (
	"math/rand"
	"slices"
	"testing"
	"time"
)

func TestDiaryAgreesWithAPlainList(t *testing.T) {
	const minutes = 50 * maxPageSize
	rng := rand.New(rand.NewSource(1))
	var pages diary
	var plain []Span
	for range minutes {
		start := day("1969-12-28").Add(time.Duration(rng.Intn(minutes)) * time.Minute)
		span := Span{start, start.Add(time.Duration(1+rng.Intn(1<<rng.Intn(10))) * time.Minute)}
		want := slices.ContainsFunc(plain, func(taken Span) bool {
			return taken.Start.Before(span.End) && span.Start.Before(taken.End)
		})
		if pages.isBusy(span) != want {
			t.Fatalf("after %d spans, isBusy(%v) should be %v", len(plain), span, want)
		}
		if !want {
			pages.add(span)
			plain = append(plain, span)
		}
	}
	if len(pages) < 4 {
		t.Errorf("only %d pages were filled", len(pages))
	}
}
