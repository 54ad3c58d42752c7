// The most stars that this browser has won at each occasion.
import json { Json }
import storage
import ./rules/occasions { Occasion }
import ./rules/stars { Stars }

data Progress { best: Map<Text, Stars> = Map() }
Progress is Json

live progress = storage.slot("progress", Progress {})

pub fn best_stars(occasion: Occasion) -> Stars { @progress.value.best.get(occasion.name) else 0 }

pub fn record(occasion: Occasion, stars: Stars) {
  if stars <= best_stars(occasion) { return }
  @progress.change(it => it.best[occasion.name] = max(stars, it.best.get(occasion.name) else 0))
}
