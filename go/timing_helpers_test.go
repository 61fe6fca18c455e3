package variants

import (
	"fmt"
	"testing"
	"time"
)

func timeOf(call func()) time.Duration {
	start := time.Now()
	call()
	return time.Since(start)
}

// inTime stops the test unless one of the tries takes less than its limit. More than one try allows
// for a machine that's busy for a while, and so does a limit that each try measures afresh.
func inTime(t *testing.T, name string, tries int, try func() (took, limit time.Duration)) {
	t.Helper()
	for range tries {
		took, limit := try()
		t.Logf("%s took %v, with a limit of %v", name, took, limit)
		if took < limit {
			return
		}
	}
	t.Fatalf("%s is too slow", name)
}

// within gives one try to a call that can't be repeated.
func within(t *testing.T, name string, limit time.Duration, call func()) {
	t.Helper()
	inTime(t, name, 1, func() (time.Duration, time.Duration) { return timeOf(call), limit })
}

// expectQuick compares a change with an empty one, which also has to report every variant.
func expectQuick(t *testing.T, p *Product, change Change) {
	t.Helper()
	preview := func(change Change) time.Duration { return timeOf(func() { must(p.Preview(change)) }) }
	inTime(t, fmt.Sprintf("previewing %d edits", len(change.Edits)), 3, func() (took, limit time.Duration) {
		return preview(change), 5 * preview(Change{})
	})
}
