package variants

// Error is the type of every error from this package. A call that returns one has changed nothing.
type Error struct {
	Code    Code
	Message string
}

func (e *Error) Error() string { return e.Message }

// Unwrap lets a caller write errors.Is(err, variants.UnresolvedCollision).
func (e *Error) Unwrap() error { return e.Code }

// Code says what kind of error it is.
type Code string

func (c Code) Error() string { return string(c) }

const (
	BadName             Code = "bad_name"           // blank, only accents, not UTF-8, or with an invisible character
	DuplicateName       Code = "duplicate_name"     // in use, whatever its case or accents
	UnknownOption       Code = "unknown_option"     // no option has that name
	UnknownValue        Code = "unknown_value"      // the option has no value of that name
	RepeatedOption      Code = "repeated_option"    // two choices name the same option
	LastValue           Code = "last_value"         // an option would have no values
	BadOrder            Code = "bad_order"          // a new order doesn't list each name once
	MergeIntoItself     Code = "merge_into_itself"  // both names are of the same value
	NotExcluded         Code = "not_excluded"       // Allow names no exclusion of the listing
	NothingLeft         Code = "nothing_left"       // every combination would be excluded
	TooManyVariants     Code = "too_many_variants"  // over 100,000, and more than there were
	UnresolvedCollision Code = "collision"          // Preview has the details
	NegativeStock       Code = "negative_stock"     // a stock level is below 0
	UnknownVariant      Code = "unknown_variant"    // it never existed, or has retired
	RepeatedVariant     Code = "repeated_variant"   // an identifier is given twice
	BadResolution       Code = "bad_resolution"     // it fits no collision, or contradicts another
	UnagreedWriteOff    Code = "unagreed_write_off" // Preview marks each one that needs an Agreement
	BadAgreement        Code = "bad_agreement"      // negative, or its variant survives or is transferred
	TooMuchStock        Code = "too_much_stock"     // a transfer or a feed's sum would overflow
	OutOfIDs            Code = "out_of_ids"         // NextID would overflow
	BadListing          Code = "bad_listing"        // its options, variants and records don't match
	Malformed           Code = "malformed"          // a required field is missing or invalid
	TooLarge            Code = "too_large"          // see SetMemoryLimit
	Closed              Code = "closed"             // the product was closed
	Internal            Code = "internal"           // a bug in the library
)
