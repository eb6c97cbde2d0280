part of pieces

// Whether `id` is the name's number, or rightly says that it has none.
spec fn is_id(known: [Name], name: [u8], id: u32) -> Bool {
  if id == not_found { not known.has(name) } else { known.get(id) == name }
}

// Whether the piece has the right id for each of `mentioned`, or else has it among the missing.
pub spec fn Piece.has_looked_up(self, mentioned: [Name], long_names: [u8], known: [Name]) -> Bool {
  opaque

  @sighting_of.size == mentioned.size
    and @missing.size <= @chosen.size
    and (every position, sighting in @sighting_of {
      sighting < @ids.size
        and (known.get(@ids[sighting]) == mentioned[position]
          or any at in 0..@missing.size { @chosen[at] == sighting })
    })
    and every position, sighting in @sighting_of {
      every at, spelling in @missing {
        if @chosen[at] == sighting { spelling.name(long_names) == mentioned[position] }
      }
    }
}

// Whether all that it's missing really are new names, from among `mentioned`.
pub spec fn Piece.misses_only_new(
  self,
  mentioned: [Name],
  long_names: [u8],
  known: [Name],
) -> Bool {
  @missing_hashes.size == @missing.size and every at, spelling in @missing {
    spelling.is_valid(long_names)
      and @missing_hashes[at] == hash_for(spelling.name(long_names))
      and mentioned.has(spelling.name(long_names))
      and not known.has(spelling.name(long_names))
  }
}

pub spec fn names_of(spellings: [Spelling], long_names: [u8]) -> [Name] {
  opaque

  claim result.size == spellings.size
  claim every at, name in result { name == spellings[at].name(long_names) }

  spellings.map(spelling => spelling.name(long_names))
}

pub spec fn are_valid(spellings: [Spelling], long_names: [u8]) -> Bool {
  every spelling in spellings { spelling.is_valid(long_names) }
}

spec fn are_sightings(mentioned: [Name], sighting_of: [u16], positions: [u16], count: Int) -> Bool {
  sighting_of.size == mentioned.size
    and 0 <= count <= min(positions.size, mentioned.size)
    and (every at in 0..count { at <= positions[at] < mentioned.size })
    and every position, sighting in sighting_of {
      sighting < count and mentioned[positions[sighting]] == mentioned[position]
    }
}

// Whether `id` is the sighting's, once the first `count` of the missing have their numbers.
spec fn Piece.is_its_id(self, numbers: [u32], count: Int, sighting: Int, id: u32) -> Bool {
  count <= min(numbers.size, @chosen.size)
    and ((any at in 0..count { @chosen[at] == sighting and numbers[at] == id })
      or @ids.get(sighting) == id and every at in 0..count { @chosen[at] != sighting })
}

pub spec fn Piece.are_its_ids(self, numbers: [u32], ids: [u32]) -> Bool {
  opaque

  @sighting_of.size <= ids.size and every position, sighting in @sighting_of {
    @is_its_id(numbers, numbers.size, sighting, ids[position])
  }
}
