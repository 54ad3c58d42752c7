// One game: a family, a roll of film and a clock that counts whole seconds.
import ./pictures { Picture, Press, Request, is_met, run_seconds, timer_seconds }
import ./scene { Landing, Scene, keeps_poses, settling_seconds }
import ./temper { Temper }

pub const exposures = 4

// The clock stands still while a picture is reviewed, and once the sitting has finished.
pub type Stage = aiming | counting(Press) | reviewing | finished

pub type Sitting {
  pub readonly scene: Scene,
  pub readonly requests: List<Request>,
  pub readonly now: Size,
  pub readonly stage: Stage = :aiming,
  pub readonly pictures: List<Picture> = [],
  pub readonly had_hint: Bool = false,
}
  // Each picture has exactly the poses that were present when its shutter fired, and nothing that
  // has happened since has changed that.
  claim every picture in @pictures {
    picture.press.second + timer_seconds <= @now
      and picture.poses == @scene.poses(picture.press.shutter_second())
  }
  // The film never runs over, and a timer that's running always has an exposure to use.
  claim @pictures.size <= 4
  claim if @stage is :aiming | :counting(_) { @pictures.size < 4 }
  claim if @stage is :counting(press) { press.second <= @now < press.second + timer_seconds }
  // The picture under review is the one that has just been taken.
  claim if @stage == :reviewing {
    @pictures.last() is some(picture) and @now == picture.press.second + 10
  }
  // The player is never sent to the album with both film and a request left.
  claim if @stage == :finished { @pictures.size == 4 or meets_all(@pictures, @requests) }
  // No press is lost: each run of the photographer's has its picture, or is being counted down.
  claim @scene.landings.size == @pictures.size + (if @stage is :counting(_) { 1 } else { 0 })

spec fn meets_all(pictures: [Picture], requests: [Request]) -> Bool {
  every request in requests {
    any picture in pictures { picture.meets(request) }
  }
}

// The family has been standing there for a while, so its fidgets are already in full swing.
pub fn Sitting.new(tempers: [Temper], requests: [Request]) -> Sitting {
  claim identical(result.scene.tempers, tempers) and result.requests == requests
  claim result.stage == :aiming and result.pictures.is_empty() and not result.had_hint

  Sitting { scene: Scene { tempers }, requests, now: settling_seconds }
}

// Starts the timer and sends the photographer off. Any other press does nothing.
pub fn Sitting.press(edit self, gap: Size) {
  spec is_allowed = old @stage == :aiming and gap <= (old @scene).tempers.size
  claim if not is_allowed { identical(self, old self) }
  claim if is_allowed {
    @stage is :counting(press)
      and press.second == @now
      and press.gap == gap
      and @scene.landings == old @scene.landings + [Landing { second: @now + 5, gap }]
  }

  claim @now == old @now and @pictures == old @pictures and @requests == old @requests
  claim identical(@scene.tempers, old @scene.tempers) and @had_hint == old @had_hint

  if @stage != :aiming or gap > @scene.tempers.size { return }
  press = Press { second: @now, gap }
  @scene.landings.push(press.landing())
  @stage = :counting(press)
  prove every picture in @pictures {
    picture.poses == @scene.poses(picture.press.shutter_second())
  } by {
    keeps_poses(old @scene, @scene, press.landing(), picture.press.shutter_second())
  }
}

// Lets one second pass, and takes the picture if that ends the countdown.
pub fn Sitting.tick(edit self) {
  claim if old @stage is :counting(press) and @now == press.second + 10 {
    @pictures.size == old @pictures.size + 1
      and @pictures[..old @pictures.size] == old @pictures
      and @pictures[old @pictures.size].press == press
      and @stage == :reviewing
  } else {
    @pictures == old @pictures and @stage == old @stage
  }

  claim @now == old @now + (if old @stage is :aiming | :counting(_) { 1 } else { 0 })
  claim identical(@scene, old @scene) and @requests == old @requests and @had_hint == old @had_hint

  if @stage is :reviewing | :finished { return }
  @now += 1
  if @stage is :counting(press) and @now == press.shutter_second() {
    @pictures.push(Picture { press, poses: @scene.poses(@now) })
    @stage = :reviewing
  }
}

// Leaves the review, for another exposure if there's film and a request left.
pub fn Sitting.go_on(edit self) {
  claim identical(self, Sitting { ..old self, stage: @stage })
  claim if old @stage != :reviewing {
    @stage == old @stage
  } else if @pictures.size == 4 or meets_all(@pictures, @requests) {
    @stage == :finished
  } else {
    @stage == :aiming
  }

  if @stage != :reviewing { return }
  @stage = if @is_over() { :finished } else { :aiming }
}

pub fn Sitting.note_hint(edit self) {
  claim identical(self, Sitting { ..old self, had_hint: true })

  @had_hint = true
}

pub fn Sitting.is_over(self) -> Bool {
  claim result == (@pictures.size == 4 or meets_all(@pictures, @requests))

  @pictures.size == exposures or @unmet().is_empty()
}

pub fn Sitting.unmet(self) -> List<Request> {
  claim every request: Request {
    result.has(request)
      == (@requests.has(request) and every picture in @pictures { not picture.meets(request) })
  }

  @requests.filter(request => not is_met(request, @pictures))
}

// The press that's being counted down or reviewed.
pub fn Sitting.current_press(self) -> Press? {
  match @stage {
    :counting(press) => press
    :reviewing => @pictures.last()?.press
    else => none
  }
}
