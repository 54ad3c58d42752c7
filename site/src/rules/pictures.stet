// Pictures, and what the family wants from them.
import json { Json }
import ./acts { Look, Pose, look_of }
import ./scene { Landing, Scene }

pub const run_seconds = 5
pub const timer_seconds = 10

// A press of the shutter button, and the gap that the photographer then runs for.
pub data Press { second: Size, gap: Size }
pub Press is Json

pub fn Press.landing(self) -> Landing { Landing { second: @second + run_seconds, gap: @gap } }

pub fn Press.shutter_second(self) -> Size {
  claim result == @second + 10

  @second + timer_seconds
}

// The poses are listed by relative, and `row` has the relatives from left to right.
pub data Picture { press: Press, poses: List<Pose>, row: List<Size> }

pub fn Picture.new(scene: Scene, press: Press) -> Picture {
  second = press.shutter_second()
  Picture { press, poses: scene.poses(second), row: scene.row(second) }
}

pub type Request = well(who: Size) | together(one: Size, other: Size)

// Someone who isn't in a picture doesn't look good in it.
pub fn Picture.look(self, who: Size) -> Look {
  if who < @poses.size { look_of(@poses[who]) } else { :spoiled }
}

pub fn Picture.meets(self, request: Request) -> Bool {
  claim result == match request {
    :well(who) => who < @poses.size and @poses[who] is none | some(:smile | :laugh)
    :together(one, other) => one < @poses.size
      and other < @poses.size
      and @poses[one] is some(:smile | :laugh)
      and @poses[other] is some(:smile | :laugh)
  }

  match request {
    :well(who) => @look(who) != :spoiled
    :together(one, other) => @look(one) == :smiling and @look(other) == :smiling
  }
}

// The requests that a picture meets, with the pairs first, and everyone named from left to right.
pub fn Picture.credits(self, requests: [Request]) -> List<Request> {
  met = requests.filter(request => @meets(request))
  var pairs = List<Request>()
  for request in met {
    :together(one, other) = request else continue
    is_reversed = @row.first_where(who => who == one or who == other) == other
    pairs.push(if is_reversed { :together(other, one) } else { request })
  }

  pairs + @row.map(who => Request.well(who)).filter(request => met.has(request))
}

pub fn is_met(request: Request, pictures: [Picture]) -> Bool {
  claim result == any picture in pictures { picture.meets(request) }

  pictures.any(picture => picture.meets(request))
}

// The position of the first picture that meets a request.
pub fn first_to_meet(request: Request, pictures: [Picture]) -> Size? {
  pictures.find_where(picture => picture.meets(request))
}

// The requests that the picture at this position meets, and that none before it did.
pub fn first_met_by(position: Size, pictures: [Picture], requests: [Request]) -> List<Request> {
  requests.filter(request => first_to_meet(request, pictures) == position)
}
