// One game: a family, a roll of film and a clock that counts whole seconds.
//
// The claims write out the numbers that the player is promised: 4 exposures, 2 swaps, a landing at
// 5 and a click at 10. If they used the code's constants, a slip in one would still be proved.
import ./acts { Act }
import ./kept { Kept }
import ./pictures { Picture, Press, Request, is_met }
import ./row { Swap, stands_still }
import ./scene { Landing, Scene, agree_before, keeps_acts, keeps_picture, settling_seconds }
import ./temper { Temper }

pub const exposures = 4
pub const swaps_per_exposure = 2

// The clock stands still while a picture is reviewed, and once the sitting has finished.
pub type Phase = aiming | counting(Press) | reviewing | finished

pub type Sitting {
  pub readonly scene: Scene,
  pub readonly requests: List<Request>,
  pub readonly now: Size,
  pub readonly phase: Phase = :aiming,
  pub readonly pictures: List<Picture> = [],
  pub readonly had_hint: Bool = false,
  pub readonly favorite: Size? = none,  // This is a picture's position on the roll.
}
  // The pictures
  //
  // Each picture has exactly the poses and the row that were there when its shutter fired, and
  // nothing that has happened since has changed that.
  claim every picture in @pictures {
    picture.press.second + 10 <= @now
      and picture.poses == @scene.poses(picture.press.shutter_second())
      and picture.row == @scene.row(picture.press.shutter_second())
  }
  // The favorite is a picture that has been taken.
  claim if @favorite is some(frame) { frame < @pictures.size }

  // The film
  //
  // The film never runs over, and a timer that's running always has an exposure to use.
  claim @pictures.size <= 4
  claim if @phase is :aiming | :counting(_) { @pictures.size < 4 }
  // No exposure is offered once every request is met.
  claim if @phase is :aiming | :counting(_) {
    @pictures.is_empty() or not meets_all(@pictures, @requests)
  } else {
    @pictures.size == 1
      or (@pictures.size > 1 and not meets_all(@pictures[..@pictures.size - 1], @requests))
  }
  // The player is never sent to the album with both film and a request left.
  claim if @phase == :finished { @pictures.size == 4 or meets_all(@pictures, @requests) }

  // The clock
  //
  // It starts once the family has settled, and a countdown never runs past its click.
  claim @now >= settling_seconds
  claim if @phase is :counting(press) { press.second <= @now < press.second + 10 }
  // It stands at the last picture's click during the review, and once the album is open.
  claim if @phase is :reviewing | :finished {
    @pictures.last() is some(picture) and @now == picture.press.second + 10
  }

  // The presses
  //
  // No press is lost: each run of the photographer's has its picture, or is being counted down.
  claim @scene.landings.size == @pictures.size + (if @phase is :counting(_) { 1 } else { 0 })
  claim every at, picture in @pictures { lands(picture.press, @scene.landings[at]) }
  claim if @phase is :counting(press) { lands(press, @scene.landings[@pictures.size]) }
  // Every press was for a gap that the family has, and came after the picture before it.
  claim every at, picture in @pictures { follows(picture.press, @pictures[..at], @scene) }
  claim if @phase is :counting(press) { follows(press, @pictures, @scene) }

  // The swaps
  //
  // Each swap took a second of its own, and none was made while a timer ran.
  claim every swap in @scene.swaps { settling_seconds < swap.second <= @now }
  claim every later, swap in @scene.swaps {
    every earlier in 0..later { @scene.swaps[earlier].second < swap.second }
  }
  claim every swap in @scene.swaps {
    every picture in @pictures {
      not (picture.press.second < swap.second <= picture.press.second + 10)
    }
  }
  claim if @phase is :counting(press) {
    every swap in @scene.swaps { swap.second <= press.second }
  }
  // The family never has to put up with three swaps without a picture in between.
  claim every at in 2..@scene.swaps.size {
    any picture in @pictures {
      @scene.swaps[at - 2].second <= picture.press.second < @scene.swaps[at].second
    }
  }

spec fn lands(press: Press, landing: Landing) -> Bool {
  landing.second == press.second + 5 and landing.gap == press.gap
}

spec fn follows(press: Press, earlier: [Picture], scene: Scene) -> Bool {
  press.gap <= scene.tempers.size
    and press.second >= settling_seconds
    and every picture in earlier { press.second >= picture.press.second + 10 }
}

spec fn meets_all(pictures: [Picture], requests: [Request]) -> Bool {
  every request in requests {
    any picture in pictures { picture.meets(request) }
  }
}

// The family has been standing there for a while, so its fidgets are already in full swing.
pub fn Sitting.new(tempers: [Temper], requests: [Request]) -> Sitting {
  claim identical(result.scene.tempers, tempers) and result.requests == requests
  claim result.phase == :aiming and result.pictures.is_empty() and not result.had_hint
  claim result.row() == List.filled_by(tempers.size, who => Size(who)) and result.swaps_left() == 2
  claim result.favorite is none

  Sitting { scene: Scene { tempers }, requests, now: settling_seconds }
}

// Starts the timer and sends the photographer off. Any other press does nothing.
pub fn Sitting.press(edit self, gap: Size) {
  spec is_allowed = old @phase == :aiming and gap <= (old @scene).tempers.size
  claim if not is_allowed { identical(self, old self) }
  claim if is_allowed {
    @phase is :counting(press)
      and press.second == @now
      and press.gap == gap
      and @scene.landings == old @scene.landings + [Landing { second: @now + 5, gap }]
  }

  claim @now == old @now and @pictures == old @pictures and @requests == old @requests
  claim identical(@scene.tempers, old @scene.tempers) and @had_hint == old @had_hint
  claim @scene.swaps == old @scene.swaps and @favorite == old @favorite

  if @phase != :aiming or gap > @scene.tempers.size { return }
  press = Press { second: @now, gap }
  @scene.landings.push(press.landing())
  @phase = :counting(press)
  prove every picture in @pictures {
    picture.poses == @scene.poses(picture.press.shutter_second())
      and picture.row == @scene.row(picture.press.shutter_second())
  } by {
    keeps_picture(old @scene, @scene, @now + 1, picture.press.shutter_second())
  }
}

// The relatives from left to right.
pub fn Sitting.row(self) -> List<Size> { @scene.row(@now) }

pub fn Sitting.swaps_left(self) -> Int {
  ready = @pictures.last()?.press.shutter_second() else settling_seconds
  swaps_per_exposure - @scene.swaps.count(swap => swap.second > ready)
}

pub fn Sitting.can_swap(self, gap: Size) -> Bool {
  @phase == :aiming and 0 < gap < @scene.tempers.size and @swaps_left() > 0
}

// Takes one second, after which the two beside this gap have changed places. A swap that isn't
// allowed does nothing.
pub fn Sitting.swap(edit self, gap: Size) {
  spec size = (old @scene).tempers.size
  spec is_allowed = old @phase == :aiming and 0 < gap < size and old @swaps_left() > 0
  claim if not is_allowed { identical(self, old self) }
  claim if is_allowed {
    @now == old @now + 1 and @swaps_left() == old @swaps_left() - 1
  }

  // The two beside the gap change places, and nobody else moves.
  claim if is_allowed {
    every place in 0..size {
      @row()[place]
        == (old @row())[if place == gap { gap - 1 } else if place == gap - 1 { gap } else { place }]
    }
  }

  // Nobody's habit or reactions change, and nor does anything else that the stars depend on.
  claim identical(@scene.tempers, old @scene.tempers) and @scene.landings == old @scene.landings
  claim @pictures == old @pictures and @requests == old @requests
  claim @phase == old @phase and @had_hint == old @had_hint and @favorite == old @favorite

  // The past stays as it was, down to who stood where.
  claim every second in 0..=old @now { @scene.row(second) == (old @scene).row(second) }
  claim every who in 0..size {
    every act: Act {
      every second in 0..=@now {
        @scene.begins(who, act, second) == (old @scene).begins(who, act, second)
      }
    }
  } by {
    keeps_acts(old @scene, @scene, @now, who, act, second)
  }

  if not @can_swap(gap) { return }
  @now += 1
  @scene.swaps.push(Swap { second: @now, gap })
  prove agree_before(old @scene, @scene, @now)
  prove every second in 0..@now {
    @scene.poses(second) == (old @scene).poses(second)
      and @scene.row(second) == (old @scene).row(second)
  } by {
    keeps_picture(old @scene, @scene, @now, second)
  }

  prove every place in 0..size {
    (old @scene).who_at(place, @now) == (old @scene).who_at(place, old @now)
  } by {
    stands_still(old @scene.swaps, place, old @now, @now)
  }
}

// Lets one second pass, and takes the picture if that ends the countdown.
pub fn Sitting.tick(edit self) {
  claim if old @phase is :counting(press) and @now == press.second + 10 {
    @pictures.size == old @pictures.size + 1
      and @pictures[..old @pictures.size] == old @pictures
      and @pictures[old @pictures.size].press == press
      and @phase == :reviewing
      and @swaps_left() == 2
  } else {
    @pictures == old @pictures and @phase == old @phase
  }

  claim @now == old @now + (if old @phase is :aiming | :counting(_) { 1 } else { 0 })
  claim identical(@scene, old @scene) and @requests == old @requests and @had_hint == old @had_hint
  claim @favorite == old @favorite

  if @phase is :reviewing | :finished { return }
  @now += 1
  if @phase is :counting(press) and @now == press.shutter_second() {
    @pictures.push(Picture(@scene, press))
    @phase = :reviewing
  }
}

// Leaves the review, for another exposure if there's film and a request left.
pub fn Sitting.wind_on(edit self) {
  claim identical(self, Sitting { ..old self, phase: @phase })
  claim if old @phase != :reviewing {
    @phase == old @phase
  } else if @pictures.size == 4 or meets_all(@pictures, @requests) {
    @phase == :finished
  } else {
    @phase == :aiming
  }

  if @phase != :reviewing { return }
  @phase = if @is_over() { :finished } else { :aiming }
}

pub fn Sitting.note_hint(edit self) {
  claim identical(self, Sitting { ..old self, had_hint: true })

  @had_hint = true
}

// Moves the heart to this picture, or clears it if it's there already.
pub fn Sitting.toggle_favorite(edit self, frame: Size) {
  require frame < @pictures.size
  claim if old @favorite == frame { @favorite is none } else { @favorite == frame }

  // No time passes, and nothing changes that a picture, a request, a star or the ribbon depends on.
  claim identical(self, Sitting { ..old self, favorite: @favorite })

  @favorite = if @favorite == frame { none } else { frame }
}

// Whether the player has taken a picture or made a swap.
pub fn Sitting.has_begun(self) -> Bool { not @pictures.is_empty() or not @scene.swaps.is_empty() }

pub fn Sitting.is_over(self) -> Bool {
  claim result == (@pictures.size == 4 or meets_all(@pictures, @requests))

  @pictures.size == exposures or @unmet().is_empty()
}

pub fn Sitting.unmet(self) -> List<Request> {
  claim every request: Request {
    result.has(request)
      == (@requests.has(request) and every picture in @pictures { not picture.meets(request) })
  }

  @requests.filter(request => not is_met(request, @pictures))
}

// The press that's being counted down or reviewed.
pub fn Sitting.current_press(self) -> Press? {
  match @phase {
    :counting(press) => press
    :reviewing => @pictures.last()?.press
    else => none
  }
}

// Every press so far, including one whose timer is still running.
pub fn Sitting.presses(self) -> List<Press> {
  taken = @pictures.map(picture => picture.press)
  if @phase is :counting(press) { taken + [press] } else { taken }
}

pub fn Sitting.kept(self) -> Kept {
  Kept {
    presses: @presses(),
    is_wound_on: @phase is :aiming | :finished,
    had_hint: @had_hint,
    swaps: @scene.swaps,
    favorite: @favorite,
  }
}

// Brings a sitting back at the second of its last picture or swap. Gives none if it couldn't have
// been played with this family. kept.stet judges that, but only this file can build a Sitting.
pub fn Sitting.resume(tempers: [Temper], requests: [Request], kept: Kept) -> Sitting? {
  claim if result is some(sitting) {
    identical(sitting.scene.tempers, tempers)
      and sitting.requests == requests
      and sitting.kept() == kept
  }

  if not kept.has_possible_moves(tempers.size) { return none }
  scene = Scene { tempers, landings: kept.presses.map(press => press.landing()), swaps: kept.swaps }
  pictures = kept.presses.map(press => Picture(scene, press))
  prove every at in 0..pictures.size { pictures[at].press == kept.presses[at] }

  Sitting {
    scene,
    requests,
    now: max(kept.last_click(), kept.last_swap()),
    phase: try kept.phase(pictures, requests),
    pictures,
    had_hint: kept.had_hint,
    favorite: kept.favorite,
  }
}
