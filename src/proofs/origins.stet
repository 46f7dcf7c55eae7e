part of origins

spec fn are_origins(bytes: [u8], packed: [u8], origins: [Position]) -> Bool {
  bytes.size < 1 << 31
    and descends(listing_of(bytes), own_origins(bytes.size), listing_of(packed), origins)
    and origins.size == packed.size + 1
    and every at, origin in origins { is_visitable(listing_of(packed), at) or origin == nowhere }
}

spec fn can_invert(origins: [Position], size: Int) -> Bool {
  every i, origin in origins {
    origin == nowhere or (origin < size and every j in 0..i { origins[j] != origin })
  }
}

spec fn is_inverse(positions: [Position], origins: [Position]) -> Bool {
  (every at, origin in origins {
    origin == nowhere or (origin < positions.size and positions[origin] == at)
  })
    and every origin, at in positions {
      at == nowhere or (at < origins.size and origins[at] == origin)
    }
}

proof fn origins_are_boundaries(bytes: [u8], packed: [u8], origins: [Position]) {
  require is_program(bytes), is_program(packed), are_origins(bytes, packed, origins)

  claim origins[packed.size] == bytes.size and can_invert(origins, bytes.size + 1)
  claim every at, origin in origins {
    if is_boundary(packed, at) { is_boundary(bytes, origin) } else { origin == nowhere }
  }

  (listing, own) = (listing_of(bytes), own_origins(bytes.size))
  prove every at in 0..bytes.size + 1 { is_visitable(listing, at) == is_boundary(bytes, at) } by {
    boundaries_are_visitable(bytes, at)
  }

  prove every at in 0..packed.size + 1 {
    is_visitable(listing_of(packed), at) == is_boundary(packed, at)
  } by {
    boundaries_are_visitable(packed, at)
  }

  prove are_distinct(listing, own)
  prove are_distinct(listing_of(packed), origins)
    and are_among(listing_of(packed), origins, listing, own)
}
