// Why a call was refused. A case's name is the code that the Go caller gets.

pub type Problem =
  | bad_name(Text)
  | duplicate_name(Text)
  | unknown_option(Text)
  | unknown_value(option: Text, value: Text)
  | repeated_option(Text)
  | last_value(Text)
  | bad_order
  | merge_into_itself(Text)
  | not_excluded
  | nothing_left
  | too_many_variants(limit: Int)
  | collision(List<Int>)
  | negative_stock(Int)
  | unknown_variant(Int)
  | repeated_variant(Int)
  | bad_resolution(variant: Int, into: Int)
  | unagreed_write_off(variant: Int, stock: Int)
  | bad_agreement(Int)
  | too_much_stock(Int)
  | out_of_ids
  | bad_listing(Text)

pub Problem is Shown {
  fn text(self) -> Text {
    match self {
      :bad_name(name) => "the name \"{name}\" is blank or only accents, has a control or format character, or wasn't valid UTF-8"
      :duplicate_name(name) => "the name \"{name}\" is already in use"
      :unknown_option(name) => "there's no option \"{name}\""
      :unknown_value(option, value) => "the option \"{option}\" has no value \"{value}\""
      :repeated_option(name) => "the option \"{name}\" is chosen twice"
      :last_value(name) => "the option \"{name}\" needs at least one value"
      :bad_order => "a new order has to list every name exactly once"
      :merge_into_itself(name) => "the value \"{name}\" can't be merged into itself"
      :not_excluded =>
        "only an exclusion that the listing has, with the same choices, can be lifted"
      :nothing_left => "every combination would be excluded"
      :too_many_variants(limit) => "the change would leave more than {limit} variants"
      :collision(ids) =>
        "the stocked variants {ids} would collapse into others, and need resolutions"
      :negative_stock(id) => "the stock of variant {id} can't be negative"
      :unknown_variant(id) => "there's no variant {id}"
      :repeated_variant(id) => "variant {id} is given twice"
      :bad_resolution(variant, into) =>
        "variant {variant} doesn't collide with {into}, or another resolution keeps a different one"
      :unagreed_write_off(id, stock) =>
        "variant {id} has a stock of {stock}, which is more than the seller agreed to write off"
      :bad_agreement(id) =>
        "the agreement for variant {id} is negative, or it survives or has its stock transferred"
      :too_much_stock(id) => "the stock of variant {id} wouldn't fit in 64 bits"
      :out_of_ids => "the next identifier wouldn't fit in 64 bits"
      :bad_listing(why) => "the listing is inconsistent: {why}"
    }
  }
}
