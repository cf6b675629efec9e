// What each gardener has to thank the other for.

import ./action { Day, Gardener, PlantId }

pub type Happening =
  | opened(PlantId)
  | spread(vine: PlantId, runner: PlantId)
  | crossed(mother: PlantId, partner: PlantId, seedling: PlantId)
  | picked(picker: Gardener, plant: PlantId)

pub type Care =
  | planted(PlantId)
  | brought_about(PlantId)                // Their care helped this wild plant to come up.
  | watered(plant: PlantId, nights: Int)  // For that many nights, it grew on their water alone.

pub data Credit { gardener: Gardener, care: Care }

// Something that happened in a replay, with the care that went into it from both gardeners.
pub data Event { day: Day, happening: Happening, credits: List<Credit> }

// Something that happened, and what the other gardener did to make it possible.
pub data Entry { day: Day, happening: Happening, helper: Gardener, care: List<Care> }

// The reader's entry for an event, or none if they have nothing to thank the other for.
pub fn Event.entry_for(self, reader: Gardener) -> Entry? {
  helper = reader.other()
  if @happening is :picked(picker, _) and picker == helper { return none }

  care = @credits.filter(credit => credit.gardener == helper).map(credit => credit.care)
  if care.is_empty() { return none }
  Entry { day: @day, happening: @happening, helper, care }
}
