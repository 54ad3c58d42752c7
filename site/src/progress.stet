// The most stars that this browser has won at each occasion, and the family that it last played.
import json { Json }
import storage
import ./rules/occasions { FamilyNumber, Occasion }
import ./rules/stars { Stars }

data Progress { best: Map<Text, Stars> = Map() }
Progress is Json

live progress = storage.slot("progress", Progress {})

pub fn best_stars(occasion: Occasion) -> Stars { @progress.value.best.get(occasion.name) else 0 }

pub fn record(occasion: Occasion, stars: Stars) {
  if stars <= best_stars(occasion) { return }
  @progress.change(it => it.best[occasion.name] = max(stars, it.best.get(occasion.name) else 0))
}

// The family whose timer was last started, by occasion. It's apart from the stars, so that damage
// to it can't cost them.
data LastPlayed { families: Map<Text, FamilyNumber> = Map() }
LastPlayed is Json

// It's saved along with a sitting, and the game has its own words for when that fails.
live last_played = storage.slot("last-played", LastPlayed {}, shows_notice: false)

// Where a link to an occasion leads.
pub fn address_of(occasion: Occasion) -> Href {
  number = @last_played.value.families.get(occasion.name) else 1
  "/?occasion={occasion.name}&family={number}"
}

pub fn note_press(occasion: Occasion, number: FamilyNumber) {
  @last_played.change(it => it.families[occasion.name] = number)
}
