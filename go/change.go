package variants

import (
	"bytes"
	"cmp"
	"encoding/json"
)

// Change is applied as a whole or not at all. Its edits are made in order, each using the names
// that the earlier ones left, and collisions are judged after the last. It can be saved as JSON.
type Change struct {
	Edits       []Edit       `json:"edits,omitzero"`
	Resolutions []Resolution `json:"resolutions,omitzero"`
	Agreements  []Agreement  `json:"agreements,omitzero"`
}

// Edit comes from one of the functions below, or from JSON.
//
// A new name fails with DuplicateName if it differs only in case or accents from another option's,
// or from that of another value of the same option. A former name is free to use again. A name that
// refers to an existing option or value needs its accents.
type Edit struct {
	// Only the library looks inside it, so no field or digit is lost between saving and using it.
	encoded string
}

type fields = map[string]any

func newEdit(kind string, values fields) Edit { return Edit{string(marshal(fields{kind: values}))} }

// MarshalJSON writes the form that the library reads.
func (e Edit) MarshalJSON() ([]byte, error) { return []byte(cmp.Or(e.encoded, "null")), nil }

// UnmarshalJSON takes any JSON. If it isn't an edit, Preview and Apply fail with Malformed.
func (e *Edit) UnmarshalJSON(data []byte) error {
	var compact bytes.Buffer
	if err := json.Compact(&compact, data); err != nil {
		return err
	}
	if e.encoded = compact.String(); e.encoded == "null" {
		*e = Edit{}
	}
	return nil
}

// Exception gives one existing variant its own value of a new option.
type Exception struct {
	Variant ID     `json:"variant"`
	Value   string `json:"value"`
}

// AddOption adds an option. The variants that are already on sale keep their identifiers and stock,
// and get the value existing, apart from the exceptions.
func AddOption(option string, values []string, existing string, exceptions ...Exception) Edit {
	return newEdit("add_option", fields{
		"option": option, "values": list(values), "existing": existing, "exceptions": list(exceptions),
	})
}

// RemoveOption removes an option. Variants that differed only in it collide.
func RemoveOption(option string) Edit { return newEdit("remove_option", fields{"option": option}) }

// RenameOption gives an option a name that no other has. It may just correct the accents.
func RenameOption(option, to string) Edit {
	return newEdit("rename_option", fields{"option": option, "to": to})
}

// ReorderOptions takes every option's name, in the new display order.
func ReorderOptions(order ...string) Edit {
	return newEdit("reorder_options", fields{"order": list(order)})
}

// AddValue adds a value at the end of an option. Its variants appear with no stock.
func AddValue(option, value string) Edit {
	return newEdit("add_value", fields{"option": option, "value": value})
}

// RemoveValue retires each variant that has the value. One that has stock needs an Agreement.
func RemoveValue(option, value string) Edit {
	return newEdit("remove_value", fields{"option": option, "value": value})
}

// RenameValue gives a value a name that no other of its option has. It may just correct the accents.
func RenameValue(option, value, to string) Edit {
	return newEdit("rename_value", fields{"option": option, "value": value, "to": to})
}

// ReorderValues takes every value of the option, in the new display order.
func ReorderValues(option string, order ...string) Edit {
	return newEdit("reorder_values", fields{"option": option, "order": list(order)})
}

// MergeValues replaces value with into. Variants that differed only in those two collide.
func MergeValues(option, value, into string) Edit {
	return newEdit("merge_values", fields{"option": option, "value": value, "into": into})
}

// Exclude retires each variant that has all the choices of one of the combinations, and keeps such
// variants from appearing later. One that has stock needs an Agreement. A combination may leave
// options out, and a nil one is the same as an empty one.
func Exclude(combinations ...[]Choice) Edit {
	return newEdit("exclude", fields{"combinations": lists(combinations)})
}

// Allow lifts exclusions, each of which has to be in Listing.Excluded.
func Allow(combinations ...[]Choice) Edit {
	return newEdit("allow", fields{"combinations": lists(combinations)})
}

// Resolution is the seller's word that Variant may collapse into Into, which survives.
//
// A Transfer may also come late, from a Merged identifier into the variant that it leads to before
// the change. Feeds then count it as if every collapse on its way so far had been a Transfer. That
// moves no stock, adds nothing to the report, and doesn't cover others that were merged into it.
type Resolution struct {
	Variant ID            `json:"variant"`
	Into    ID            `json:"into"`
	Stock   StockHandling `json:"stock"`
}

// StockHandling says what becomes of a collapsed variant's stock. It has no default.
type StockHandling string

const (
	Transfer StockHandling = "transfer"  // add it to the survivor's
	WriteOff StockHandling = "write_off" // takes an Agreement too
)

// Agreement is the seller's word that up to Units of Variant's stock may be written off. It's
// refused for a variant that survives, or has its stock transferred.
type Agreement struct {
	Variant ID    `json:"variant"`
	Units   int64 `json:"units"`
}

// Report says what a change does. Each existing variant is in exactly one of Survive, Retire and an
// unresolved collision.
type Report struct {
	Survive []Variant    `json:"survive"` // as they are after the change
	Appear  []Variant    `json:"appear"`
	Retire  []Retirement `json:"retire"`
	Collide []Collision  `json:"collide"`
}

// Retirement is a variant that goes out of use.
type Retirement struct {
	Variant        Variant `json:"variant"`         // as it was before the change
	Into           ID      `json:"into"`            // the variant that it collapsed into, or 0
	WrittenOff     int64   `json:"written_off"`     // the units that leave the listing with it
	NeedsAgreement bool    `json:"needs_agreement"` // its Agreement is missing or too small
}

// Collision is several variants that would all have the same choices.
type Collision struct {
	Choices  []Choice  `json:"choices"`
	Variants []Variant `json:"variants"` // as they were before the change
	Kept     ID        `json:"kept"`     // the survivor, or 0 until the seller resolves it
}

// Preview says what Apply would do now, and changes nothing. No other call waits for it.
func (p *Product) Preview(change Change) (Report, error) {
	return read(p, func(v *version) (Report, error) { return v.preview(change) })
}

// Apply makes the change. If that needs the seller's word, it fails with UnresolvedCollision, or
// else UnagreedWriteOff. Stock may have moved since a preview, so update feeds from this report.
func (p *Product) Apply(change Change) (report Report, err error) {
	err = p.update(func(v *version) (*version, error) { return v.apply(change, &report) })
	return report, err
}
