package variants

// Offer has the values of one option that a shopper may pick, in display order.
type Offer struct {
	Option string   `json:"option"`
	Values []string `json:"values"`
}

// Nearest is a variant in stock. Differs has its choices that aren't what the shopper asked for, and
// is empty for a match. Show them, since one may be the voltage.
type Nearest struct {
	Variant Variant  `json:"variant"`
	Differs []Choice `json:"differs"`
}

// Available returns an offer for each option, of the values that lead to a variant in stock along
// with the shopper's choices for the other options.
func (p *Product) Available(selection ...Choice) ([]Offer, error) {
	return read(p, func(v *version) ([]Offer, error) { return v.available(selection) })
}

// Nearest returns the variant in stock that changes the fewest choices, or nil if there's no stock.
// List the choices that matter most first, since those are kept in a tie.
func (p *Product) Nearest(selection ...Choice) (*Nearest, error) {
	return read(p, func(v *version) (*Nearest, error) { return v.nearest(selection) })
}
