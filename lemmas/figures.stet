part of figures

// Only the readings at a step's two times bear on its figure.
proof fn is_carried_alike(
  figure: Figure?,
  pump: Pump,
  near: [Reading],
  given: [Reading],
  from: Reading,
  to: Reading,
) {
  require is_carried(figure, pump, near, from, to), every reading in near { given.has(reading) }
  require every reading in given {
    if reading.at == from.at or reading.at == to.at { near.has(reading) }
  }

  claim is_carried(figure, pump, given, from, to)
}

pub proof fn order_is_ignored(
  figures: [Figure?],
  pump: Pump,
  kept: [Reading],
  one: [Reading],
  other: [Reading],
) {
  require is_permutation(one, other), are_carried(figures, pump, kept, one)
  claim are_carried(figures, pump, kept, other)

  prove every at in 0..kept.size - 1 {
    is_carried(figure_at(figures, at), pump, other, kept[at], kept[at + 1])
  }
}
