// What the player takes home: the fewest pictures that cover what they caught, with captions.
import icons { Icon }
import ../art/print { Print }
import ../progress
import ../rules/album { lay_out }
import ../rules/captions { aside, caption }
import ../rules/family { Family }
import ../rules/sitting { Sitting }
import ../rules/stars { Stars, is_under_par }
import ../rules/words { summary }
import ./heart { Heart }
import ./star_row { StarRow }

pub view Album(family: Family, sitting: Sitting, stars: Stars, on.heart: Size, on.replay) {
  live layout = lay_out(sitting.pictures, sitting.requests, sitting.favorite)
  live unmet = sitting.unmet()

  // The picture may move into the shoebox or out of it, and the focus follows.
  fn use_heart(frame: Size) {
    on.heart(frame)
    Window.focus("heart-{frame}")
  }

  <main class="album">
    <header>
      <StarRow stars={stars}/>
      if is_under_par(sitting.pictures, sitting.requests, family.occasion.par, sitting.had_hint) {
        <p class="ribbon">"Under par"</p>
      }
      <h2 tabindex="-1" autofocus>"{family.occasion.title}: {headline(stars)}"</h2>
      <p class="tally">{tally(sitting, @layout.pages.size)}</p>
      if not @unmet.is_empty() {
        <p class="missed">"Never caught: {summary(family, @unmet)}."</p>
      }
      if stars == 2 {
        <p class="missed">
          "For a third star, do it in an album of {family.occasion.par}, with no hints."
        </p>
      }
    </header>
    <div class="pages">
      for frame in @layout.pages {
        <AlbumPage family={family} sitting={sitting} frame={frame} on.heart={use_heart(value)}/>
      }
    </div>
    if @layout.apart is some(frame) {
      <section class="apart">
        <h3>"Your favorite"</h3>
        <p class="note">"The album doesn't need it, so it gets a frame of its own."</p>
        <AlbumPage
          key={frame}
          family={family}
          sitting={sitting}
          frame={frame}
          on.heart={use_heart(value)}
        />
      </section>
    }
    <footer>
      <button class.primary={stars < 2} on.click={on.replay()}>
        <Icon name={icons.rotate_ccw}/>"Try this family again"
      </button>
      if family.occasion.next() is some(next) {
        <a class="button" class.primary={stars >= 2} href={progress.address_of(next)}>
          "Next: {next.title}"<Icon name={icons.arrow_right}/>
        </a>
      }
    </footer>
    if not @layout.shoebox.is_empty() {
      <Shoebox
        family={family}
        sitting={sitting}
        frames={@layout.shoebox}
        on.heart={use_heart(value)}
      />
    }
  </main>
}

table headline(stars: Stars) -> Str {
  0 => "we'll laugh about it one day"
  1 => "everyone has a good one"
  2 => "the whole family is delighted"
  3 => "one for the mantelpiece"
}

fn tally(sitting: Sitting, page_count: Size) -> Text {
  asked = sitting.requests.size
  met = asked - sitting.unmet().size
  if met == 0 {
    return "You met none of the {asked} requests, so the album is empty."
  }

  score = "You met {met} of {asked} requests."
  if sitting.pictures.size == 1 { return "{score} Your one picture shows it." }
  "{score} The album needs {page_count} of your {sitting.pictures.size} pictures to show it."
}

view AlbumPage(family: Family, sitting: Sitting, frame: Size, on.heart: Size) {
  live picture = sitting.pictures[frame]
  live met = @picture.credits(family.requests)

  <figure class="page">
    <Print family={family} picture={@picture}/>
    <Heart frame={frame} favorite={sitting.favorite} on.heart={on.heart(value)}/>
    <figcaption>
      <p class="caption">{caption(family, @picture, frame)}</p>
      <p class="credit">
        "Exposure {frame + 1}"
        if not @met.is_empty() { ": {summary(family, @met)}" }
      </p>
    </figcaption>
  </figure>
}

view Shoebox(family: Family, sitting: Sitting, frames: [Size], on.heart: Size) {
  <section class="shoebox">
    <h3>"Left in the shoebox"</h3>
    <div>
      for frame in frames {
        picture = sitting.pictures[frame]
        <figure>
          <Print family={family} picture={picture}/>
          <Heart frame={frame} favorite={sitting.favorite} on.heart={on.heart(value)}/>
          <figcaption>"Exposure {frame + 1}. {aside(family, picture, frame)}"</figcaption>
        </figure>
      }
    </div>
  </section>
}
