// What can be grown.

pub table Species | nights_to_flower: Int {
  daisy           | 4
  tulip           | 5
  sunflower       | 8
  vine            | 6
}

pub type Color = red | yellow | blue | white | orange | green | purple | pink | cream | sky

// What a plant and its flowers look like.
pub data Seed { species: Species, color: Color }

Seed is Shown {
  fn text(self) -> Text {
    "{if @color == :sky { "sky-blue" } else { @color.name }} {@species.name}"
  }
}

// The seedling of two flowers has its mother's species, and one pigment from each of them.
pub fn Seed.crossed_with(self, partner: Seed) -> Seed {
  claim never panics

  Seed { species: @species, color: mix(pigments(@color).0, pigments(partner.color).1) }
}

type Pigment = red | yellow | blue | white

table pigments(color: Color) -> (Pigment, Pigment) {
  :red    => (:red, :red)
  :yellow => (:yellow, :yellow)
  :blue   => (:blue, :blue)
  :white  => (:white, :white)
  :orange => (:red, :yellow)
  :green  => (:yellow, :blue)
  :purple => (:blue, :red)
  :pink   => (:red, :white)
  :cream  => (:yellow, :white)
  :sky    => (:blue, :white)
}

fn mix(a: Pigment, b: Pigment) -> Color {
  Color.all.first_where(color => pigments(color) == (a, b) or pigments(color) == (b, a))
    else panic("each pair of pigments has a color")
}
