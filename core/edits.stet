// A seller's edits, and where they take each of the existing variants.

import ./exclusions { Exclusions, RuleIndex, union }
import ./matrix { Matrix, VariantId }
import ./options { Choice, Combination, Options, ValueId }
import ./problem { Problem }

pub type Edit =
  | add_option(AddOption)
  | remove_option(RemoveOption)
  | rename_option(RenameOption)
  | reorder_options(ReorderOptions)
  | add_value(OptionValue)
  | remove_value(OptionValue)
  | rename_value(RenameValue)
  | reorder_values(ReorderValues)
  | merge_values(MergeValues)
  | exclude(Rules)
  | allow(Rules)

pub spec fn is_cosmetic(step: Edit) -> Bool {
  step is :rename_option(_) | :rename_value(_) | :reorder_options(_) | :reorder_values(_)
}

pub spec fn is_withdrawal(step: Edit) -> Bool { step is :remove_value(_) | :exclude(_) }

// The variants that are already on sale get the value `existing`, apart from the `exceptions`.
pub data AddOption {
  option: Text,
  values: List<Text> = [],
  existing: Text,
  exceptions: List<Exception> = [],
}

pub data Exception { variant: VariantId, value: Text }
pub data RemoveOption { option: Text }
pub data RenameOption { option: Text, to: Text }
pub data ReorderOptions { order: List<Text> = [] }
pub data OptionValue { option: Text, value: Text }
pub data RenameValue { option: Text, value: Text, to: Text }
pub data ReorderValues { option: Text, order: List<Text> = [] }
pub data MergeValues { option: Text, value: Text, into: Text }
pub data Rules { combinations: List<List<Choice>> = [] }

// A product partway through its edits. `places` has the combination that each of its variants has
// reached, or none for one that's retired. Several may share a place until the edits are over.
pub data Draft { options: Options, excluded: Exclusions, places: List<Combination?> }

pub spec fn all_placed(places: [Combination?]) -> Bool {
  every place in places { place is not none }
}

// `matrix` is the one that the draft started from. A draft is no use after a failure.
pub fn Draft.apply(edit self, step: Edit, matrix: Matrix) {
  claim @places.size == old @places.size
  claim if is_cosmetic(step) { @places == old @places }
  claim if not is_withdrawal(step) and all_placed(old @places) { all_placed(@places) }

  match step {
    :add_option(added) => @add_option(added, matrix)
    :remove_option(removed) => @remove_option(removed.option)
    :rename_option(renamed) => @options.rename(renamed.option, renamed.to)
    :reorder_options(reordered) => @options.reorder(reordered.order)
    :add_value(added) => @options.add_value(added.option, added.value)
    :remove_value(removed) => @remove_value(removed)
    :rename_value(renamed) => @options.rename_value(renamed.option, renamed.value, renamed.to)
    :reorder_values(reordered) => @options.reorder_values(reordered.option, reordered.order)
    :merge_values(merged) => @merge_values(merged)
    :exclude(rules) => @exclude(rules)
    :allow(rules) => @allow(rules)
  }
}

fn Draft.add_option(edit self, added: AddOption, matrix: Matrix) {
  @options.add(added.option, added.values)
  usual = @options.id_of(added.option, added.existing)

  var exceptions = Map<Size, ValueId>()
  for Exception { variant, value } in added.exceptions {
    at = matrix.position(variant)
    if exceptions.has(at) { fail Problem.repeated_variant(variant) }
    exceptions[at] = @options.id_of(added.option, value)
  }

  for at in 0..@places.size {
    if @places[at] is some(values) { @places[at] = union(values, [exceptions.get(at) else usual]) }
  }
}

fn Draft.remove_option(edit self, name: Str) {
  labels = @options.labels()
  ids = @options.remove(name).values.map(value => value.id)
  @excluded.merge(ids, none, labels)
  @places = @places.map(
    place => place.map(values => values.filter(id => not labels.same_option(id, ids[0])))
  )
}

fn Draft.remove_value(edit self, removed: OptionValue) {
  id = @options.remove_value(removed.option, removed.value)
  @excluded.forget(id)
  @retire_where(values => values.has(id))
}

fn Draft.merge_values(edit self, merged: MergeValues) {
  source = @options.id_of(merged.option, merged.value)
  target = @options.id_of(merged.option, merged.into)
  if source == target { fail Problem.merge_into_itself(merged.value) }

  @excluded.merge([source, target], target, @options.labels())
  _ = @options.remove_value(merged.option, merged.value)
  for edit place in @places {
    if place is some(values) and values.has(source) {
      place = union(values.filter(id => id != source), [target])
    }
  }
}

// The variants retire at once. Otherwise a later merge could put an excluded one back on sale
// under another value's name.
fn Draft.exclude(edit self, rules: Rules) {
  added = rules.combinations.map(choices => @options.combination_of(choices))
  for rule in added { @excluded.add(rule) }
  index = RuleIndex.of(added)
  @retire_where(values => index.excludes(values))
}

fn Draft.allow(edit self, rules: Rules) {
  lifted = rules.combinations.map(choices => @options.combination_of(choices))
  if not @excluded.lift(lifted) { fail Problem.not_excluded }
}

fn Draft.retire_where(edit self, is_gone: fn(Combination) -> Bool) {
  for edit place in @places {
    if place is some(values) and is_gone(values) { place = none }
  }
}
