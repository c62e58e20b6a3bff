// The descriptions that can be blamed: one attribute's value, or the values of two.
import ./report { Attributes, Name }

pub type Kind = network | server | device | quality

pub data Trait { kind: Kind, name: Name }

// The order of a pair is fixed, so that no group has two spellings.
pub data Group { first: Trait, second: Trait? = none }
  where if second is some(other) { Int(first.kind) < Int(other.kind) } else { true }

fn name_of(attributes: Attributes, kind: Kind) -> Str {
  match kind {
    :network => attributes.network
    :server => attributes.server
    :device => attributes.device
    :quality => attributes.quality
  }
}

pub fn trait_of(attributes: Attributes, kind: Kind) -> Trait {
  Trait { kind, name: name_of(attributes, kind) }
}

pub fn Trait.matches(self, attributes: Attributes) -> Bool { name_of(attributes, @kind) == @name }

pub fn Group.matches(self, attributes: Attributes) -> Bool {
  @first.matches(attributes)
    and if @second is some(other) { other.matches(attributes) } else { true }
}

// Lists each group that these attributes belong to, once.
pub fn groups_of(attributes: Attributes) -> [Group; 10] {
  claim every group: Group {
    result.count(listed => listed == group) == Int(group.matches(attributes))
  }

  network = Trait { kind: :network, name: attributes.network }
  server = Trait { kind: :server, name: attributes.server }
  device = Trait { kind: :device, name: attributes.device }
  quality = Trait { kind: :quality, name: attributes.quality }
  [
    Group { first: network },
    Group { first: server },
    Group { first: device },
    Group { first: quality },
    Group { first: network, second: server },
    Group { first: network, second: device },
    Group { first: network, second: quality },
    Group { first: server, second: device },
    Group { first: server, second: quality },
    Group { first: device, second: quality },
  ]
}

pub fn Group.trait_count(self) -> Int {
  if @second is none { 1 } else { 2 }
}

fn Trait.label(self) -> Text { "{@kind.name}={@name}" }

pub fn Group.label(self) -> Text {
  // This is the only way that a player's words reach a staff screen.
  claim every b in result.bytes { ' ' <= b <= '~' }

  // Staff are shown the whole of each name.
  claim if @second is some(shown) {
    result.contains(@first.name) and result.ends_with(shown.name)
  } else {
    result.ends_with(@first.name)
  }

  if @second is some(other) { "{@first.label()} {other.label()}" } else { @first.label() }
}
