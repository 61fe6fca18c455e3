package variants

import (
	"testing"
	"time"
)

func timeOf(call func()) time.Duration {
	start := time.Now()
	call()
	return time.Since(start)
}

// inTime stops the test unless one of the tries takes less than its limit. More than one try allows
// for a machine that's busy for a while, and so does a limit that each try measures afresh.
func inTime(t *testing.T, name string, tries int, try func() (took, limit time.Duration)) {
	t.Helper()
	for range tries {
		took, limit := try()
		t.Logf("%s took %v, with a limit of %v", name, took, limit)
		if took < limit {
			return
		}
	}
	t.Fatalf("%s is too slow", name)
}

// within gives one try to a call that can't be repeated.
func within(t *testing.T, name string, limit time.Duration, call func()) {
	t.Helper()
	inTime(t, name, 1, func() (time.Duration, time.Duration) { return timeOf(call), limit })
}
