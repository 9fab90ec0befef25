// Compares the registry with a model that is written from the spec's words. The model keeps only
// the accepted bundles, in the order they arrived, and works out each answer from scratch.
import withdrawable { Contender, Entry, Refusal, Registry, Status }

// With so few values, random steps often tie, clash and offer equal values.
type Plugin = ann | bob | cat | dan | eve
type Slot = save | open | quit
type Small = Int where -1 <= it <= 1

// One offer in eight is exclusive. With more, few bundles would get to stack.
data Offer { key: Slot, value: Bool, priority: Small, coins: (Bool, Bool, Bool) }

type Step =
  | register_one(Plugin, Offer)
  | register_two(Plugin, Offer, Offer)
  | register_any(Plugin, List<Offer>)
  | replace_one(Plugin, Offer)
  | replace_two(Plugin, Offer, Offer)
  | replace_any(Plugin, List<Offer>)
  | withdraw(Plugin)
  | suspend(Plugin)
  | resume(Plugin)

type Slots = Registry<Plugin, Slot, Bool>
type Bundle = List<Entry<Slot, Bool>>
type Outcome = changed(List<Slot>) | refused(Refusal<Plugin, Slot>) | unknown_owner

data Accepted { owner: Plugin, bundle: Bundle, status: Status }
type Model { accepted: List<Accepted> = [] }

fn Model.ranking(self, key: Slot) -> List<Contender<Plugin, Bool>> {
  var latest_first = List<Contender<Plugin, Bool>>()
  for _, accepted in reverse @accepted {
    for entry in accepted.bundle.filter(entry => entry.key == key) {
      latest_first.push(Contender {
        owner: accepted.owner,
        value: entry.value,
        priority: entry.priority,
        is_exclusive: entry.is_exclusive,
        is_suspended: accepted.status == :suspended,
      })
    }
  }

  latest_first.sorted_by(contender => -contender.priority)  // The sort is stable.
}

fn Model.winner(self, key: Slot) -> Contender<Plugin, Bool>? {
  @ranking(key).filter(contender => not contender.is_suspended).first()
}

fn Model.visible_keys(self) -> List<Slot> {
  var keys = List<Slot>()
  for accepted in @accepted {
    for entry in accepted.bundle {
      if @winner(entry.key) is not none { keys.push_unique(entry.key) }
    }
  }

  keys
}

fn Model.refusal(self, owner: Plugin, bundle: Bundle) -> Refusal<Plugin, Slot>? {
  if @accepted.any(accepted => accepted.owner == owner) { return :already_registered }
  for at, entry in bundle {
    if bundle[..at].any(earlier => earlier.key == entry.key) { return :repeated_key(entry.key) }
    for rival in @ranking(entry.key) {
      if rival.is_exclusive { return :claimed(entry.key, rival.owner) }
      if entry.is_exclusive { return :in_use(entry.key, rival.owner) }
    }
  }

  none
}

fn Model.apply(edit self, step: Step) -> Outcome {
  before = copy self
  owner = owner_of(step)
  match step {
    :register_one(_, _) | :register_two(_, _, _) | :register_any(_, _) => {
      if @refusal(owner, bundle_of(step)) is some(refusal) { return :refused(refusal) }
      @accepted.push(Accepted { owner, bundle: bundle_of(step), status: :active })
    }
    :replace_one(_, _) | :replace_two(_, _, _) | :replace_any(_, _) => {
      at = @accepted.find_where(accepted => accepted.owner == owner) else return :unknown_owner
      others = Model { accepted: @accepted.filter(accepted => accepted.owner != owner) }
      if others.refusal(owner, bundle_of(step)) is some(refusal) { return :refused(refusal) }
      @accepted[at].bundle = bundle_of(step)
    }
    :withdraw(_) | :suspend(_) | :resume(_) => {
      at = @accepted.find_where(accepted => accepted.owner == owner) else return :unknown_owner
      if step is :withdraw(_) {
        _ = @accepted.remove(at)
      } else {
        @accepted[at].status = if step is :suspend(_) { :suspended } else { :active }
      }
    }
  }

  // Every key is compared, and not just the owner's.
  changed = Slot.all.filter(key => @winner(key)?.value != before.winner(key)?.value)

  // The owner's new entries give the order, and then its old ones.
  own = (@accepted + before.accepted).filter(it => it.owner == owner).flat_map(it => it.bundle)
  :changed(changed.sorted_by(key => own.find_where(entry => entry.key == key) else -1))
}

fn owner_of(step: Step) -> Plugin {
  match step {
    :register_one(owner, _) | :register_two(owner, _, _) | :register_any(owner, _) => owner
    :replace_one(owner, _) | :replace_two(owner, _, _) | :replace_any(owner, _) => owner
    :withdraw(owner) | :suspend(owner) | :resume(owner) => owner
  }
}

fn bundle_of(step: Step) -> Bundle {
  offers: List<Offer> = match step {
    :register_one(_, offer) | :replace_one(_, offer) => [offer]
    :register_two(_, first, second) | :replace_two(_, first, second) => [first, second]
    :register_any(_, all) | :replace_any(_, all) => all
    :withdraw(_) | :suspend(_) | :resume(_) => []
  }

  offers.map(Offer { key, value, priority, coins } => {
    Entry<Slot, Bool> { key, value, priority, is_exclusive: coins == (true, true, true) }
  })
}

fn apply(edit registry: Slots, step: Step) -> Outcome {
  match step {
    :withdraw(owner) => :changed(registry.withdraw(owner) catch _ { return :unknown_owner })
    :suspend(owner) => :changed(registry.suspend(owner) catch _ { return :unknown_owner })
    :resume(owner) => :changed(registry.resume(owner) catch _ { return :unknown_owner })
    :replace_one(owner, _) | :replace_two(owner, _, _) | :replace_any(owner, _) => :changed(
      registry.replace(owner, bundle_of(step)) catch failure {
        return if failure is Refusal(refusal) { :refused(refusal) } else { :unknown_owner }
      }
    )
    else =>
      :changed(registry.register(owner_of(step), bundle_of(step)) catch e { return :refused(e) })
  }
}

test "every answer matches the model's" (steps: List<Step>) {
  var registry = Slots.new(), model = Model {}
  for step in steps {
    expect apply(edit registry, step) == model.apply(step)
    expect_matches(registry, model)
  }
}

fn expect_matches(registry: Slots, model: Model) {
  for key in Slot.all {
    winner = model.winner(key)
    expect registry.winner(key) == winner and registry.get(key) == winner?.value
    expect registry.hidden(key) == model.ranking(key).filter(contender => contender != winner)
    expect registry.visible_keys().has(key) == (winner is not none)
  }

  expect registry.visible_keys().keys() == model.visible_keys()
  expect registry.owners() == model.accepted.map(accepted => accepted.owner)
  for owner in Plugin.all {
    own = model.accepted.first_where(accepted => accepted.owner == owner)
    expect registry.status(owner) == own?.status and registry.bundle(owner) == own?.bundle
  }
}

test "withdrawing owners leaves what a history without them would have" (
  steps: List<Step>,
  leavers: List<Plugin>,
) {
  var registry = Slots.new(), without = Slots.new()
  for step in steps {
    is_accepted = apply(edit registry, step) is :changed(_)
    if is_accepted and not leavers.has(owner_of(step)) {
      expect apply(edit without, step) is :changed(_)
    }
  }

  for owner in leavers {
    if registry.status(owner) is not none { _ = registry.withdraw(owner) }
  }

  expect_alike(registry, without)
}

fn expect_alike(a: Slots, b: Slots) {
  expect Slot.all.all(key => a.winner(key) == b.winner(key))
  expect Slot.all.all(key => a.hidden(key) == b.hidden(key))
  expect Plugin.all.all(owner => a.status(owner) == b.status(owner))
  expect Plugin.all.all(owner => a.bundle(owner) == b.bundle(owner))
  expect a.visible_keys().keys() == b.visible_keys().keys()
  expect a.owners() == b.owners()
}

test "a registry reads like a fresh one that was given its present bundles" (steps: List<Step>) {
  var registry = Slots.new()
  for step in steps {
    _ = apply(edit registry, step)
    var fresh = Slots.new()
    for owner in registry.owners() {
      _ = fresh.register(owner, registry.bundle(owner) else panic("a listed owner has a bundle"))
      if registry.status(owner) == :suspended { _ = fresh.suspend(owner) }
    }

    expect_alike(registry, fresh)
  }
}

test "putting back the bundle that was read undoes a replacement" (steps: List<Step>) {
  var registry = Slots.new()
  for step in steps {
    for owner in registry.owners() {
      var restored = copy registry
      saved = restored.bundle(owner) else panic("a listed owner has a bundle")
      _ = restored.replace(owner, bundle_of(step)) catch _ { expect_alike(restored, registry) }
      _ = restored.replace(owner, saved)
      expect_alike(restored, registry)
    }

    _ = apply(edit registry, step)
  }
}

test "suspending or resuming an owner never reorders keys" (steps: List<Step>) {
  var registry = Slots.new()
  for step in steps {
    before = registry.visible_keys().keys()
    _ = apply(edit registry, step)
    after = registry.visible_keys().keys()
    if step is :suspend(_) | :resume(_) {
      expect before.filter(key => after.has(key)) == after.filter(key => before.has(key))
    }
  }
}

// Random steps seldom build a deep stack, so this tries every one of four contenders.
test "any change to any stack of four matches the model" {
  var registry = Slots.new(), model = Model {}, steps = List<Step>()
  owners = Plugin.all[..4]
  for owner in owners {
    priority: Small = if each(false, true) { 1 } else { 0 }
    offer = Offer { key: :save, value: each(false, true), priority, coins: (false, false, false) }
    steps.push(:register_one(owner, offer))
    if each(false, true) { steps.push(:suspend(owner)) }
  }

  for step in steps { expect apply(edit registry, step) == model.apply(step) }
  for owner in owners {
    for step in [Step.withdraw(owner), Step.suspend(owner), Step.resume(owner)] {
      var registry_after = copy registry, model_after = copy model
      expect apply(edit registry_after, step) == model_after.apply(step)
      expect registry_after.winner(:save) == model_after.winner(:save)
    }
  }
}

fn plain_offer(key: Slot, value: Bool, priority: Small) -> Offer {
  Offer { key, value, priority, coins: (false, false, false) }
}

// Random steps seldom land between two owners that tie, so this tries every way among three.
test "any replacement among any three owners matches the model" {
  var registry = Slots.new(), model = Model {}, steps = List<Step>()
  owners = Plugin.all[..3]
  offers = [
    plain_offer(:open, false, 0),
    plain_offer(:save, false, 0),
    plain_offer(:save, false, 1),
    plain_offer(:save, true, 0),
    plain_offer(:save, true, 1),
  ]

  for owner in owners {
    steps.push(:register_one(owner, offers[each(0..5)]))
    if each(false, true) { steps.push(:suspend(owner)) }
  }

  for step in steps { expect apply(edit registry, step) == model.apply(step) }
  for owner in owners {
    for offer in offers {
      var registry_after = copy registry, model_after = copy model
      step = Step.replace_one(owner, offer)
      expect apply(edit registry_after, step) == model_after.apply(step)
      winner = model_after.winner(:save)
      expect registry_after.winner(:save) == winner
      expect registry_after.hidden(:save) == model_after.ranking(:save).filter(it => it != winner)
    }
  }
}

// Takes one owner after another, and lists each key where it first changes. A key that ends as it
// began is left out, as it is from any change.
fn Model.switch_all(edit self, owners: [Plugin], status: Status) -> Outcome {
  before = copy self
  var joined = List<Slot>()
  for owner in owners {
    :changed(keys) = @apply(switching(owner, status)) else {
      @accepted = before.accepted
      return :unknown_owner
    }

    for key in keys { joined.push_unique(key) }
  }

  // Every key is compared, and not just the joined ones.
  changed = Slot.all.filter(key => @winner(key)?.value != before.winner(key)?.value)
  :changed(changed.sorted_by(key => joined.find(key) else panic("some owner changed the key")))
}

fn switching(owner: Plugin, status: Status) -> Step {
  if status == :suspended { :suspend(owner) } else { :resume(owner) }
}

fn switch_all(edit registry: Slots, owners: [Plugin], status: Status) -> Outcome {
  keys = {
    if status == :suspended { registry.suspend_all(owners) } else { registry.resume_all(owners) }
  } catch _ {
    return :unknown_owner
  }

  :changed(keys)
}

data Round { steps: List<Step>, owners: List<Plugin>, status: Status }

test "suspending or resuming several owners matches the model, among other changes" (
  rounds: List<Round>,
) {
  var registry = Slots.new(), model = Model {}
  for Round { steps, owners, status } in rounds {
    for step in steps { expect apply(edit registry, step) == model.apply(step) }

    // A random list often has an unknown owner, so it's tried again without those.
    for listed in [owners, owners.filter(owner => registry.status(owner) is not none)] {
      expect switch_all(edit registry, listed, status) == model.switch_all(listed, status)
      expect_matches(registry, model)
    }
  }
}

// Random steps seldom change a value and change it back, so this tries every list of three.
test "suspending or resuming any three of any three owners matches the model" {
  var registry = Slots.new(), model = Model {}, steps = List<Step>()
  owners = Plugin.all[..3]
  for at, owner in owners {
    shared_offer = plain_offer(:save, each(false, true), 0)
    steps.push(:register_two(owner, shared_offer, plain_offer(Slot.all[1 + at % 2], true, 0)))
    if each(false, true) { steps.push(:suspend(owner)) }
  }

  for step in steps { expect apply(edit registry, step) == model.apply(step) }

  // The fourth owner is unknown.
  listed = List.filled_by(3, _ => Plugin.all[each(0..4)])
  for status in Status.all {
    var registry_after = copy registry, model_after = copy model
    expect switch_all(edit registry_after, listed, status) == model_after.switch_all(listed, status)
    expect_matches(registry_after, model_after)
  }
}
