import ./helpers { picture }

// This family asks for Waffles with Mimi, and Mimi with Grandpa.
fn caption_of(sketch: Str) -> Text { caption(Family(:garden, 1), picture(sketch), 0) }

expect caption_of("ssx") == "Waffles and Mimi, in on the same joke. Grandpa blinked."
expect caption_of("sxs") == "A good one of Waffles and Grandpa. Mimi blinked."
expect caption_of("...") == "All of us, on our best behavior. Nobody even blinked."
expect caption_of("xxx") == "The one we don't talk about. Waffles blinked."
