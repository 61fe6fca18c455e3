package variants

// Records are what a Listing remembers of accepted changes. Store them as they are, and read them
// through the Product.
type Records struct {
	Retired []Retiree `json:"retired,omitempty"`
	Choices []Choice  `json:"choices,omitempty"` // shared by the retirees

	FormerOptions []Former[string] `json:"former_options,omitempty"`
	FormerValues  []Former[Choice] `json:"former_values,omitempty"`
}

// Former is a name that's out of use, and the current option or value that it leads to.
type Former[T any] struct {
	Name string `json:"name"`
	Now  T      `json:"now"`
}

// Retiree is the record of a variant that has retired.
type Retiree struct {
	ID            ID    `json:"id"`
	Had           []int `json:"had,omitempty"`            // positions in Records.Choices
	Survivor      ID    `json:"survivor,omitempty"`       // the current variant that it leads to, or 0
	IsTransferred bool  `json:"is_transferred,omitempty"` // each collapse on the way has had a Transfer
}

// Status says what has become of an identifier.
type Status string

const (
	Current    Status = "current"    // it's still in use
	Merged     Status = "merged"     // it collapsed into another, and leads to a current variant
	Withdrawn  Status = "withdrawn"  // it, or one that it collapsed into, was removed or excluded
	Unrecorded Status = "unrecorded" // it was given out, but the listing has no record of it
)

// Trace says where an identifier leads.
type Trace struct {
	Status Status `json:"status"`
	// Variant is the current variant or the merged one's survivor, as it is today, or else nil.
	Variant *Variant `json:"variant"`
	// Had has the choices of a merged or withdrawn variant just before the change that retired it.
	Had []Choice `json:"had"`
}

// Trace finds the variant for an identifier, such as one on an old order. It fails with
// UnknownVariant for one that was never given out.
func (p *Product) Trace(id ID) (Trace, error) {
	return read(p, func(v *version) (Trace, error) { return v.trace(id) })
}

// Skipped is an identifier of a feed whose level went to no variant.
type Skipped struct {
	Variant ID     `json:"variant"`
	Stock   int64  `json:"stock"`
	Reason  Reason `json:"reason"`
}

// Reason says why an identifier was skipped. It's the first of these that fits.
type Reason string

const (
	SkipUnknown         Reason = "unknown"          // it was never given out
	SkipUnrecorded      Reason = "unrecorded"       // see Unrecorded
	SkipWithdrawn       Reason = "withdrawn"        // see Withdrawn
	SkipNotTransferred  Reason = "not_transferred"  // a collapse on its way has had no Transfer, even a late one
	SkipSurvivorMissing Reason = "survivor_missing" // the feed has no level for its survivor
)

// ImportFeed takes stock levels by identifier, old or current. If one is given twice, its later level
// counts. Each current variant in the feed gets its own level, plus those of the identifiers that were
// transferred to it. The others are returned, lowest first. A feed that fails, with NegativeStock or
// TooMuchStock, changes nothing.
func (p *Product) ImportFeed(levels ...StockLevel) (skipped []Skipped, err error) {
	err = p.update(func(v *version) (*version, error) { return v.importFeed(levels, &skipped) })
	return skipped, err
}

// Link is the selection of an old link, in the order that it was given.
type Link struct {
	Selection []Choice `json:"selection"` // in today's names, for Available and Nearest
	Dropped   []Choice `json:"dropped"`   // as they were given
}

// ReadLink puts a selection into today's names. A former name means the option or value that had it
// last, followed through later renames and merges.
//
// An option's or a value's name that leads nowhere as it's spelled is tried again without regard to
// accents, among current names and then, if none fits, among former ones. A choice is dropped if a
// name is blank or still leads nowhere, if the names that fit lead to different things, or if an
// earlier choice that was kept has the same option.
func (p *Product) ReadLink(selection ...Choice) (Link, error) {
	return read(p, func(v *version) (Link, error) { return v.readLink(selection) })
}
