package variants

import "testing"

func limitMemory(t *testing.T, bytes uint64) {
	SetMemoryLimit(bytes)
	t.Cleanup(func() { SetMemoryLimit(DefaultMemoryLimit) })
}

func TestListingNearTheLimitLoadsAgain(t *testing.T) {
	limitMemory(t, 4<<20)
	p := must(New())
	defer p.Close()
	must(p.Apply(edits(AddOption("Modelo", numbered(7000), "0"))))

	loaded, err := Load(must(p.Listing()))
	if err != nil {
		t.Fatal(err)
	}
	loaded.Close()
}
