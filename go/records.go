package variants

// Records are what a Listing remembers of accepted changes. Store them as they are, and read them
// through the Product.
type Records struct {
	Retired []Retiree `json:"retired,omitempty"`
	Choices []Choice  `json:"choices,omitempty"` // shared by the retirees
}

// Retiree is the record of a variant that has retired.
type Retiree struct {
	ID            ID    `json:"id"`
	Had           []int `json:"had,omitempty"`            // positions in Records.Choices
	Survivor      ID    `json:"survivor,omitempty"`       // the current variant that it leads to, or 0
	IsTransferred bool  `json:"is_transferred,omitempty"` // every collapse on the way was a Transfer
}

// Status says what has become of an identifier.
type Status string

const (
	Current    Status = "current"    // it's still in use
	Merged     Status = "merged"     // it collapsed into another, and leads to a current variant
	Withdrawn  Status = "withdrawn"  // it, or one that it collapsed into, was removed or excluded
	Unrecorded Status = "unrecorded" // it was given out, but the listing has no record of it
)

// Trace says where an identifier leads.
type Trace struct {
	Status Status `json:"status"`
	// Variant is the current variant or the merged one's survivor, as it is today, or else nil.
	Variant *Variant `json:"variant"`
	// Had has the choices of a merged or withdrawn variant just before the change that retired it.
	Had []Choice `json:"had"`
}

// Trace finds the variant for an identifier, such as one on an old order. It fails with
// UnknownVariant for one that was never given out.
func (p *Product) Trace(id ID) (Trace, error) {
	return read(p, func(v *version) (Trace, error) { return v.trace(id) })
}
