// A seller's edits, and where they take each of the existing variants.

part proofs/drafts, proofs/places, proofs/moves

import ./combinations { Combination, covers, is_ascending, is_union, union }
import ./exclusions { Exclusions, are_alternatives, is_left_by_pooling }
import ./goods { Goods, after_edit, are_goods, first_value, has, has_all, is_place_of, replaced }
import ./labels { Labels }
import ./matrix { Matrix, Variant, VariantId }
import ./names { NameKey, check_visible, key_of }
import ./option { ValueId }
import ./options { Choice, Meaning, Options, meaning, meanings_differ }
import ./problem { Problem }
import ./rule_index { RuleIndex }

pub type Edit =
  | add_option(AddOption)
  | remove_option(RemoveOption)
  | rename_option(RenameOption)
  | reorder_options(ReorderOptions)
  | add_value(OptionValue)
  | remove_value(OptionValue)
  | rename_value(RenameValue)
  | reorder_values(ReorderValues)
  | merge_values(MergeValues)
  | exclude(Rules)
  | allow(Rules)

pub spec fn is_cosmetic(step: Edit) -> Bool {
  step is :rename_option(_) | :rename_value(_) | :reorder_options(_) | :reorder_values(_)
}

pub spec fn keeps_exclusions(step: Edit) -> Bool {
  is_cosmetic(step) or step is :add_option(_) | :add_value(_)
}

pub spec fn is_withdrawal(step: Edit) -> Bool { step is :remove_value(_) | :exclude(_) }

pub fn may_add_variants(step: Edit) -> Bool { step is :add_option(_) | :add_value(_) | :allow(_) }

// The variants that are already on sale get the value `existing`, apart from the `exceptions`.
pub data AddOption {
  option: Text,
  values: List<Text>,
  existing: Text,
  exceptions: List<Exception> = [],
}

pub data Exception { variant: VariantId, value: Text }
pub data RemoveOption { option: Text }
pub data RenameOption { option: Text, to: Text }
pub data ReorderOptions { order: List<Text> }
pub data OptionValue { option: Text, value: Text }
pub data RenameValue { option: Text, value: Text, to: Text }
pub data ReorderValues { option: Text, order: List<Text> }
pub data MergeValues { option: Text, value: Text, into: Text }
pub data Rules { combinations: List<List<Choice>> }

// A product partway through its edits. `places` has the combination that each of its variants has
// reached, or none for one that's retired. Several may share a place until the edits are over.
//
// `pending` has the new rules whose variants have yet to be taken out of `places`. A feed may send
// an edit for each combination, which is too many to go through the variants for each.
pub data Draft {
  options: Options,
  excluded: Exclusions,
  places: List<Combination?>,
  pending: List<Combination> = [],
}

// The draft as it will be once those variants are taken out.
pub spec fn Draft.settled(self) -> Draft {
  opaque

  claim identical(result.options, @options) and identical(result.excluded, @excluded)
  claim result.pending.is_empty() and result.places.size == @places.size
  claim every at, place in @places { result.places[at] == unless_covered(place, @pending) }
  claim if @pending.is_empty() { identical(result, self) }

  Draft { ..self, places: @places.map(place => unless_covered(place, @pending)), pending: [] }
}

pub spec fn Draft.will_be_sound(self) -> Bool {
  @settled().is_sound()
    and (every rule in @pending { is_ascending(rule) })
    and every place in @places { is_ascending(place else []) }
}

pub spec fn all_placed(places: [Combination?]) -> Bool {
  every place in places { place is not none }
}

// The rules are about values that exist, and each variant is at a combination that they allow.
pub spec fn Draft.is_sound(self) -> Bool {
  @excluded.fit(@options) and every place in @places { @allows(place) }
}

pub spec fn Draft.allows(self, place: Combination?) -> Bool {
  values = place else return true
  @excluded.allow(@options, values)
}

// The edit has taken each variant where core/goods.stet says that it should.
pub spec fn Draft.has_moved(self, before: Draft, step: Edit, variants: [Variant]) -> Bool {
  @places.size == before.places.size and every at in 0..min(@places.size, variants.size) {
    is_moved(before.options, before.places[at], @options, @places[at], variants[at].id, step)
  }
}

// The same, for an edit that treats every identifier alike.
spec fn Draft.has_moved_all(self, before: Draft, step: Edit) -> Bool {
  @places.size == before.places.size and every at, place in before.places {
    every id: VariantId {
      is_moved(before.options, place, @options, @places[at], id, step)
    }
  }
}

pub spec fn is_moved(
  before: Options,
  from: Combination?,
  after: Options,
  to: Combination?,
  id: VariantId,
  step: Edit,
) -> Bool {
  values = from else return to is none
  every goods: Goods {
    if are_goods(before, values, goods) { is_place_of(after, to, after_edit(goods, id, step)) }
  }
}

// `matrix` is the one that the draft started from. A draft is no use after a failure, and has to be
// settled after its last edit.
pub fn Draft.apply(edit self, step: Edit, matrix: Matrix) {
  spec before = (old self).settled()
  proved require @will_be_sound()
  claim if succeeds {
    @will_be_sound() and @settled().has_moved(before, step, matrix.variants)
  }

  claim @places.size == old @places.size
  claim if is_cosmetic(step) { @places == old @places }
  claim if not is_withdrawal(step) and (old @pending).is_empty() { @pending.is_empty() }
  claim if succeeds and is_cosmetic(step) {
    every values: Combination {
      if @options.is_full(values) { (old @options).is_full(values) }
    }
  }

  claim if succeeds { @options.adds_no_twins(old @options) }
  claim if keeps_exclusions(step) { identical(@excluded, old @excluded) }
  claim if succeeds and step is :exclude(rules) { @excluded.include(rules.combinations, @options) }
  claim if not is_withdrawal(step) and (old @pending).is_empty() and all_placed(old @places) {
    all_placed(@places)
  }

  check_new_names(step)

  // These move variants, and could put an excluded one back on sale under other values.
  if step is :add_option(_) | :remove_option(_) | :remove_value(_) | :merge_values(_) { @settle() }

  match step {
    :add_option(added) => @add_option(added, matrix)
    :remove_option(removed) => @remove_option(removed)
    :rename_option(renamed) => @options.rename(renamed.option, renamed.to)
    :reorder_options(reordered) => @options.reorder(reordered.order)
    :add_value(added) => @options.add_value(added.option, added.value)
    :remove_value(removed) => @remove_value(removed)
    :rename_value(renamed) => @options.rename_value(renamed.option, renamed.value, renamed.to)
    :reorder_values(reordered) => @options.reorder_values(reordered.option, reordered.order)
    :merge_values(merged) => @merge_values(merged)
    :exclude(rules) => @exclude(rules)
    :allow(rules) => @allow(rules)
  }

  prove if is_cosmetic(step) or step is :add_value(_) { @settled().is_sound() } by {
    prove has_same_shape(old @options, @options)
    same_shape_is_sound(before, @settled())
  }

  prove every values: Combination {
    if is_cosmetic(step) and @options.is_full(values) { (old @options).is_full(values) }
  } by {
    same_shape_goes_back(old @options, @options, values)
  }

  prove if step is not :add_option(_) { @settled().has_moved_all(before, step) } by {
    match step {
      :rename_option(renamed) => option_renamed(before, @settled(), renamed)
      :rename_value(renamed) => value_renamed(before, @settled(), renamed)
      :reorder_options(_) | :reorder_values(_) | :add_value(_) | :allow(_) =>
        names_kept(before, @settled(), step)
      else => {}
    }
  }
}

fn check_new_names(step: Edit) {
  match step {
    :add_option(added) => {
      check_visible(added.option)
      for value in added.values { check_visible(value) }
    }
    :rename_option(renamed) => check_visible(renamed.to)
    :add_value(added) => check_visible(added.value)
    :rename_value(renamed) => check_visible(renamed.to)
    :remove_option(_) | :remove_value(_) | :merge_values(_) | :exclude(_) | :allow(_) => {}
    :reorder_options(_) | :reorder_values(_) => {}
  }
}

// Retires the variants that the pending rules cover.
pub fn Draft.settle(edit self) {
  proved require @will_be_sound()
  claim identical(self, (old self).settled())

  if @pending.is_empty() { return }
  index = RuleIndex.of(@pending)
  for at in 0..@places.size {
    invariant every i in 0..at { @places[i] == unless_covered((old @places)[i], @pending) }

    if @places[at] is some(values) and index.excludes(values) { @places[at] = none }
  }

  @pending.clear()
}

fn Draft.add_option(edit self, added: AddOption, matrix: Matrix) {
  proved require @is_sound()
  claim if succeeds {
    @is_sound() and @has_moved(old self, :add_option(added), matrix.variants)
  }

  claim @places.size == old @places.size and if all_placed(old @places) { all_placed(@places) }
  claim if succeeds { @options.adds_no_twins(old @options) }

  @options.add(added.option, added.values)
  ids = @first_values(added, matrix)
  for at in 0..@places.size {
    if @places[at] is some(values) { @places[at] = union(values, [ids[at]]) }
  }

  proof option_added(old self, self, added, ids, matrix.variants)
}

// Returns the value of a new option that each variant gets.
fn Draft.first_values(self, added: AddOption, matrix: Matrix) -> List<ValueId> {
  claim if succeeds {
    result.size == @places.size and are_first_values(result, @options, added, matrix.variants)
  }

  usual = @options.id_of(added.option, added.existing)
  var exceptions = Map<Size, ValueId>()
  for done, Exception { variant, value } in added.exceptions {
    invariant every _, id in exceptions { @options.option_of(id) == key_of(added.option) }
    invariant every at, own in matrix.variants {
      exceptions.has(at) == added.exceptions[..done].any(earlier => earlier.variant == own.id)
    }

    invariant every at, own in matrix.variants {
      every earlier in added.exceptions[..done] {
        if earlier.variant == own.id and exceptions.get(at) is some(id) {
          @options.meaning_of(id) == meaning(added.option, earlier.value)
        }
      }
    }

    at = matrix.position(variant)
    if exceptions.has(at) { fail Problem.repeated_variant(variant) }
    exceptions[at] = @options.id_of(added.option, value)
  }

  List.filled_by(@places.size, at => exceptions.get(at) else usual)
}

fn Draft.remove_option(edit self, removed: RemoveOption) {
  proved require @is_sound()
  claim if succeeds {
    @is_sound() and @has_moved_all(old self, :remove_option(removed))
  }

  claim if succeeds { @options.adds_no_twins(old @options) }

  labels = Labels.of(@options)
  ids = @options.remove(removed.option).values.map(value => value.id)
  prove every id: ValueId {
    ids.has(id) == ((old @options).option_of(id) == key_of(removed.option))
  }

  @excluded.pool(ids, none, labels)
  for at in 0..@places.size {
    // Each place so far has lost its value of the option, and nothing else.
    invariant every i in 0..at { is_shortened((old @places)[i], @places[i], ids) }

    if @places[at] is some(values) { @places[at] = without_option(values, ids[0], labels) }
  }

  proof option_removed(old self, self, removed, ids)
}

// Drops the value that's of the same option as `other`.
fn without_option(values: Combination, other: ValueId, labels: Labels) -> Combination {
  claim if is_ascending(values) { is_ascending(result) }
  claim every id: ValueId {
    result.has(id)
      == (values.has(id) and labels.options.option_of(id) != labels.options.option_of(other))
  }

  values.filter(id => not labels.same_option(id, other))
}

fn Draft.remove_value(edit self, removed: OptionValue) {
  proved require @is_sound()
  claim if succeeds {
    @is_sound() and @has_moved_all(old self, :remove_value(removed))
  }

  claim if succeeds { @options.adds_no_twins(old @options) }

  id = @options.remove_value(removed.option, removed.value)
  @excluded.forget(id)
  for edit place in @places {
    if place is some(values) and values.has(id) { place = none }
  }

  proof value_removed(old self, self, removed, id)
}

fn Draft.merge_values(edit self, merged: MergeValues) {
  proved require @is_sound()
  claim if succeeds {
    @is_sound() and @has_moved_all(old self, :merge_values(merged))
  }

  claim @places.size == old @places.size and if all_placed(old @places) { all_placed(@places) }
  claim if succeeds { @options.adds_no_twins(old @options) }

  source = @options.id_of(merged.option, merged.value)
  target = @options.id_of(merged.option, merged.into)
  if source == target { fail Problem.merge_into_itself(merged.value) }

  @excluded.pool([source, target], target, Labels.of(@options))
  _ = @options.remove_value(merged.option, merged.value, heir: target)
  for at in 0..@places.size {
    invariant every i in 0..at { is_redirected((old @places)[i], @places[i], source, target) }

    if @places[at] is some(values) and values.has(source) {
      @places[at] = union(values.filter(id => id != source), [target])
    }
  }

  proof meanings_differ(old @options)
  proof values_merged(old self, self, merged, source, target)
}

fn Draft.exclude(edit self, rules: Rules) {
  proved require @will_be_sound()
  claim if succeeds {
    @will_be_sound() and @settled().has_moved_all((old self).settled(), :exclude(rules))
  }

  claim if succeeds { @excluded.include(rules.combinations, @options) }

  added = rules.combinations.map(choices => @options.combination_of(choices))
  for at, rule in added {
    invariant every other: Combination {
      @excluded.rules.has(other) == ((old @excluded).rules.has(other) or added[..at].has(other))
    }

    @excluded.add(rule)
  }

  @pending.extend(added)
  proof rules_added((old self).settled(), @settled(), rules, added)
}

fn Draft.allow(edit self, rules: Rules) {
  proved require @will_be_sound()
  claim if succeeds { @will_be_sound() }

  lifted = rules.combinations.map(choices => @options.combination_of(choices))
  if not @excluded.lift(lifted) { fail Problem.not_excluded }
}
