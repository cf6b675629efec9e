// What each gardener has to thank the other for.

import ./action { Day, Gardener, PlantId }

pub type Happening =
  | opened(PlantId)
  | spread(vine: PlantId, runner: PlantId)
  | crossed(mother: PlantId, partner: PlantId, seedling: PlantId)
  | picked(picker: Gardener, plant: PlantId)

pub type Care =
  | planted(PlantId)
  | brought_about(PlantId)  // Their care helped this wild plant to come up.
  | watered(plant: PlantId, nights: Int)  // For that many nights, it grew on their water alone.
  | moved(PlantId)  // It spread or crossed from the bed where they had placed it.

pub data Credit { gardener: Gardener, care: Care }

// Something that happened in a replay, with the care that went into it from both gardeners.
pub data Event { day: Day, happening: Happening, credits: List<Credit> }

// Something that happened, and what the other gardener did to make it possible.
pub data Entry { day: Day, happening: Happening, helper: Gardener, care: List<Care> }

// The reader's entry for an event, or none if they have nothing to thank the other for.
pub fn Event.entry_for(self, reader: Gardener) -> Entry? {
  helper = reader.other()
  if @happening is :picked(picker, _) and picker == helper { return none }

  care = @credits.filter(credit => credit.gardener == helper).map(credit => credit.care)
  if care.is_empty() { return none }
  Entry { day: @day, happening: @happening, helper, care }
}

// In English, and without the day, which only the app can turn into a date.
Entry is Shown {
  fn text(self) -> Text {
    var text = "{describe(@happening)}. Your {@helper.name} "
    for at, care in @care {
      is_same_plant = at > 0 and @care[at - 1].plant() == care.plant()
      if at > 0 {
        text.add(if is_same_plant { " and " } else { ", and " })
      }

      needs_name = @happening is :crossed(_, _, _) and not is_same_plant
      text.add(care.phrase(if needs_name { "the {care.plant().seed}" } else { "it" }))
    }

    text + "."
  }
}

fn describe(happening: Happening) -> Text {
  match happening {
    :opened(plant) => "The {plant.seed} opened"
    :spread(vine, _) => "The {vine.seed} spread to the next bed"
    :crossed(mother, partner, seedling) => "The {mother.seed} crossed with the {partner.seed} beside it, and a new {seedling.seed} came up"
    :picked(_, plant) => "You picked the {plant.seed}"
  }
}

fn Care.plant(self) -> PlantId {
  match self {
    :planted(plant) | :brought_about(plant) | :watered(plant, _) | :moved(plant) => plant
  }
}

fn Care.phrase(self, name: Str) -> Text {
  match self {
    :planted(_) => "planted {name}"
    :brought_about(_) => "helped {name} come up"
    :watered(_, nights) => "kept {name} watered for {nights.with_noun("night", "nights")}"
    :moved(_) => "moved {name} into place"
  }
}
