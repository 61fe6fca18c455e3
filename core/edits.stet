// A seller's edits, and where they take each of the existing variants.

part proofs/edits

import ./exclusions { Exclusions, RuleIndex, are_alternatives, covers, is_merged, is_union, union }
import ./matrix { Matrix, VariantId }
import ./options {
  Choice, Combination, Meaning, NameKey, Options, ValueId, is_ascending, key_of, meaning,
  meanings_differ,
}
import ./problem { Problem }

pub type Edit =
  | add_option(AddOption)
  | remove_option(RemoveOption)
  | rename_option(RenameOption)
  | reorder_options(ReorderOptions)
  | add_value(OptionValue)
  | remove_value(OptionValue)
  | rename_value(RenameValue)
  | reorder_values(ReorderValues)
  | merge_values(MergeValues)
  | exclude(Rules)
  | allow(Rules)

pub spec fn is_cosmetic(step: Edit) -> Bool {
  step is :rename_option(_) | :rename_value(_) | :reorder_options(_) | :reorder_values(_)
}

pub spec fn is_withdrawal(step: Edit) -> Bool { step is :remove_value(_) | :exclude(_) }

// The variants that are already on sale get the value `existing`, apart from the `exceptions`.
pub data AddOption {
  option: Text,
  values: List<Text> = [],
  existing: Text,
  exceptions: List<Exception> = [],
}

pub data Exception { variant: VariantId, value: Text }
pub data RemoveOption { option: Text }
pub data RenameOption { option: Text, to: Text }
pub data ReorderOptions { order: List<Text> = [] }
pub data OptionValue { option: Text, value: Text }
pub data RenameValue { option: Text, value: Text, to: Text }
pub data ReorderValues { option: Text, order: List<Text> = [] }
pub data MergeValues { option: Text, value: Text, into: Text }
pub data Rules { combinations: List<List<Choice>> = [] }

// A product partway through its edits. `places` has the combination that each of its variants has
// reached, or none for one that's retired. Several may share a place until the edits are over.
pub data Draft { options: Options, excluded: Exclusions, places: List<Combination?> }

pub spec fn all_placed(places: [Combination?]) -> Bool {
  every place in places { place is not none }
}

// The rules are about values that exist, and each variant is at a combination that they allow.
pub spec fn Draft.is_sound(self) -> Bool {
  @excluded.fit(@options) and every place in @places {
    if place is some(values) { @excluded.allow(@options, values) }
  }
}

// `matrix` is the one that the draft started from. A draft is no use after a failure.
pub fn Draft.apply(edit self, step: Edit, matrix: Matrix) {
  proved require @is_sound()
  claim if succeeds { @is_sound() }
  claim @places.size == old @places.size
  claim if is_cosmetic(step) { @places == old @places }
  claim if not is_withdrawal(step) and all_placed(old @places) { all_placed(@places) }

  match step {
    :add_option(added) => @add_option(added, matrix)
    :remove_option(removed) => @remove_option(removed.option)
    :rename_option(renamed) => @options.rename(renamed.option, renamed.to)
    :reorder_options(reordered) => @options.reorder(reordered.order)
    :add_value(added) => @options.add_value(added.option, added.value)
    :remove_value(removed) => @remove_value(removed)
    :rename_value(renamed) => @options.rename_value(renamed.option, renamed.value, renamed.to)
    :reorder_values(reordered) => @options.reorder_values(reordered.option, reordered.order)
    :merge_values(merged) => @merge_values(merged)
    :exclude(rules) => @exclude(rules)
    :allow(rules) => @allow(rules)
  }

  prove if is_cosmetic(step) or step is :add_value(_) { @is_sound() } by {
    prove has_same_shape(old @options, @options)
    same_shape_is_sound(old self, self)
  }
}

fn Draft.add_option(edit self, added: AddOption, matrix: Matrix) {
  proved require @is_sound()
  claim if succeeds { @is_sound() }
  claim @places.size == old @places.size
  claim if all_placed(old @places) { all_placed(@places) }

  @options.add(added.option, added.values)
  usual = @options.id_of(added.option, added.existing)

  var exceptions = Map<Size, ValueId>()
  for Exception { variant, value } in added.exceptions {
    invariant every _, id in exceptions { @options.option_of(id) == key_of(added.option) }

    at = matrix.position(variant)
    if exceptions.has(at) { fail Problem.repeated_variant(variant) }
    exceptions[at] = @options.id_of(added.option, value)
  }

  prove has_new_option(old @options, @options, key_of(added.option))
  proof new_option_keeps_rules(old @options, @options, key_of(added.option), @excluded)
  for at in 0..@places.size {
    invariant @places.size == old @places.size
    invariant every i in at..@places.size { @places[i] == (old @places)[i] }
    invariant every i in 0..at {
      (@places[i] is none) == ((old @places)[i] is none)
        and if @places[i] is some(values) { @excluded.allow(@options, values) }
    }

    values = @places[at] else continue
    id = exceptions.get(at) else usual
    longer = union(values, [id])
    proof new_option_keeps_place(
      old @options,
      @options,
      key_of(added.option),
      @excluded,
      values,
      id,
      longer,
    )
    @places[at] = longer
  }
}

fn Draft.remove_option(edit self, name: Str) {
  proved require @is_sound()
  claim if succeeds { @is_sound() }

  labels = @options.labels()
  ids = @options.remove(name).values.map(value => value.id)
  prove every id: ValueId {
    ids.has(id) == ((old @options).option_of(id) == key_of(name))
  }

  prove ids.has(ids[0])
  @excluded.merge(ids, none, labels)
  @places = @places.map(
    place => place.map(values => values.filter(id => not labels.same_option(id, ids[0])))
  )

  prove every at, place in old @places {
    if place is not none and @places[at] is some(shorter) { @excluded.allow(@options, shorter) }
  } by {
    if place is some(values) and @places[at] is some(shorter) {
      prove is_ascending(shorter)
      prove every id: ValueId { shorter.has(id) == (values.has(id) and not ids.has(id)) }
      removed_option_keeps_place(old self, self, key_of(name), ids, values, shorter)
    }
  }
}

fn Draft.remove_value(edit self, removed: OptionValue) {
  proved require @is_sound()
  claim if succeeds { @is_sound() }

  id = @options.remove_value(removed.option, removed.value)
  @excluded.forget(id)
  for edit place in @places {
    if place is some(values) and values.has(id) { place = none }
  }

  proof removed_value_keeps_combinations(old @options, @options, id)
}

fn Draft.merge_values(edit self, merged: MergeValues) {
  proved require @is_sound()
  claim if succeeds { @is_sound() }
  claim @places.size == old @places.size
  claim if all_placed(old @places) { all_placed(@places) }

  source = @options.id_of(merged.option, merged.value)
  target = @options.id_of(merged.option, merged.into)
  if source == target { fail Problem.merge_into_itself(merged.value) }

  @excluded.merge([source, target], target, @options.labels())
  _ = @options.remove_value(merged.option, merged.value)
  proof meanings_differ(old @options)
  proof removed_value_keeps_combinations(old @options, @options, source)
  prove @excluded.fit(@options)
  for at in 0..@places.size {
    invariant @places.size == old @places.size
    invariant every i in at..@places.size { @places[i] == (old @places)[i] }
    invariant every i in 0..at {
      (@places[i] is none) == ((old @places)[i] is none)
        and if @places[i] is some(values) { @excluded.allow(@options, values) }
    }

    values = @places[at] else continue
    spec before = values
    if values.has(source) {
      @places[at] = union(values.filter(id => id != source), [target])
    }

    spec moved = @places[at] else before
    prove is_replaced(moved, before, source, target)
    proof merge_keeps_place(old self, self, source, target, before, moved)
  }
}

// The variants retire at once. Otherwise a later merge could put an excluded one back on sale
// under another value's name.
fn Draft.exclude(edit self, rules: Rules) {
  proved require @is_sound()
  claim if succeeds { @is_sound() }

  added = rules.combinations.map(choices => @options.combination_of(choices))
  for at, rule in added {
    invariant every other: Combination {
      @excluded.rules.has(other) == ((old @excluded).rules.has(other) or added[..at].has(other))
    }

    @excluded.add(rule)
  }

  prove @excluded.fit(@options)
  index = RuleIndex.of(added)
  for at in 0..@places.size {
    invariant @places.size == old @places.size
    invariant every i in at..@places.size { @places[i] == (old @places)[i] }
    invariant every i in 0..at {
      @places[i]
        == if (old @places)[i] is some(values) and any rule in added { covers(rule, values) } {
          none
        } else {
          (old @places)[i]
        }
    }

    if @places[at] is some(values) and index.excludes(values) { @places[at] = none }
  }
}

fn Draft.allow(edit self, rules: Rules) {
  proved require @is_sound()
  claim if succeeds { @is_sound() }

  lifted = rules.combinations.map(choices => @options.combination_of(choices))
  if not @excluded.lift(lifted) { fail Problem.not_excluded }
}
