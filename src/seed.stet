// What can be grown.

pub type Species = daisy | tulip | sunflower | vine
pub type Color = red | yellow | blue | white | orange | green | purple | pink | cream | sky

// What a plant and its flowers look like.
pub data Seed { species: Species, color: Color }
