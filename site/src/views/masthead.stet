import icons { Icon }
import router
import ../progress
import ../rules/family { Family }
import ../rules/occasions { Occasion, family_after, family_count }
import ../sound
import ./star_row { StarRow }

pub view Masthead(family: Family, on.help) {
  fn meet_another_family() {
    other = family_after(family.number, Random.below(family_count - 1))
    router.push("/?occasion={family.occasion.name}&family={other}")
  }

  <header class="masthead">
    <h1>"Ten Seconds to "<em>"Smile"</em></h1>
    <nav aria-label="Occasions">
      for occasion in Occasion.all {
        // A link to the current occasion could swap this family for another. On a phone the links
        // scroll sideways, and a browser leaves one that's partly showing where it is.
        <a
          id="occasion-{occasion.name}"
          href={if occasion != family.occasion { progress.address_of(occasion) }}
          aria-current={if occasion == family.occasion { "page" }}
          on.focus={Window.scroll_into_view("occasion-{occasion.name}")}
        >
          {occasion.title}
          <StarRow stars={progress.best_stars(occasion)}/>
        </a>
      }
    </nav>
    <div class="actions">
      <button
        class="ghost"
        data-tip="This is family {family.number} of {family_count}"
        on.click={meet_another_family()}
      >
        <Icon name={icons.shuffle}/><span>"New family"</span>
      </button>
      <button class="ghost" on.click={on.help()}>
        <Icon name={icons.circle_question_mark}/><span>"How to play"</span>
      </button>
      <button
        class="ghost icon"
        aria-label="Mute"
        aria-pressed={sound.is_muted}
        on.click={sound.toggle()}
      >
        <Icon name={if sound.is_muted { icons.volume_off } else { icons.volume_2 }}/>
      </button>
    </div>
  </header>
}
