// What can be grown.

pub table Species | nights_to_flower: Int {
  daisy           | 4
  tulip           | 5
  sunflower       | 8
  vine            | 6
}

pub type Color = red | yellow | blue | white | orange | green | purple | pink | cream | sky

// What a plant and its flowers look like.
pub data Seed { species: Species, color: Color }
