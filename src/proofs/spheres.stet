// Why there can't be more states than spheres that fit in the word.
part of bounds

// The number of ways to choose `flips` of `bits` positions, by Pascal's triangle.
spec fn choose(bits: Int, flips: Int) -> Int {
  decreases max(bits, 0)
  claim result >= 0
  claim if flips <= 0 { result == Int(flips == 0) }

  if bits <= 0 { return Int(flips == 0) }
  choose(bits - 1, flips) + choose(bits - 1, flips - 1)
}

// The number of words that are within `radius` flips of one word.
spec fn volume(bits: Int, radius: Int) -> Int {
  decreases max(bits, 0)
  claim result >= 0, (result == 0) == (radius < 0)

  if bits <= 0 { return Int(radius >= 0) }
  volume(bits - 1, radius) + volume(bits - 1, radius - 1)
}

// This is how the code goes from one shell of a sphere to the next.
proof fn next_choice(bits: Int, flips: Int) {
  require bits >= 0
  decreases bits
  claim choose(bits, flips + 1) * (flips + 1) == choose(bits, flips) * (bits - flips)
  claim volume(bits, flips) == volume(bits, flips - 1) + choose(bits, flips)

  if bits > 0 {
    next_choice(bits - 1, flips)
    next_choice(bits - 1, flips - 1)
  }
}

spec data Sphere { center: u64, radius: Int }

spec fn are_disjoint(spheres: [Sphere], bits: Int) -> Bool {
  every a in 0..spheres.size {
    every b in 0..a {
      word.flips_below(spheres[a].center, spheres[b].center, bits)
        > spheres[a].radius + spheres[b].radius
    }
  }
}

proof fn sphere_packing_bound(asked: Demands, values: [u64], gap: Int, bits: Int) {
  require asked.allows(values), 1 <= gap <= asked.width
  require bits == if gap % 2 == 0 { asked.width - 1 } else { asked.width }
  require every a in 0..asked.size() {
    every b in 0..a { gap <= asked.gaps[a][b] }
  }

  claim values.size * volume(bits, (gap - 1) / 2) <= 1 << bits

  radius = (gap - 1) / 2
  prove every a in 0..values.size {
    every b in 0..a { word.flips_below(values[a], values[b], bits) > 2 * radius }
  } by {
    word.flips_below_width(values[a], values[b], asked.width)
  }

  spheres = values.map(center => Sphere { center, radius })
  disjoint_spheres_fit(spheres, bits)
}

// The part of a sphere in which one bit has a given value is a sphere in the bits below it.
spec fn Sphere.half(self, bit: Int, is_set: Bool) -> Sphere {
  Sphere { center: @center, radius: @radius - Int(word.has_bit(@center, bit) != is_set) }
}

proof fn disjoint_spheres_fit(spheres: [Sphere], bits: Int) {
  require bits >= 0, are_disjoint(spheres, bits)
  decreases bits
  claim spheres.sum(sphere => volume(bits, sphere.radius)) <= 1 << bits

  if bits > 0 {
    top = bits - 1
    disjoint_spheres_fit(spheres.map(sphere => sphere.half(top, false)), top)
    disjoint_spheres_fit(spheres.map(sphere => sphere.half(top, true)), top)
    halves_add_up(spheres, top)
  }
}

proof fn halves_add_up(spheres: [Sphere], top: Int) {
  require top >= 0
  claim spheres.sum(sphere => volume(top + 1, sphere.radius))
    == spheres.map(sphere => sphere.half(top, false)).sum(sphere => volume(top, sphere.radius))
      + spheres.map(sphere => sphere.half(top, true)).sum(sphere => volume(top, sphere.radius))

  if spheres.size > 0 { halves_add_up(spheres[..spheres.size - 1], top) }
}
