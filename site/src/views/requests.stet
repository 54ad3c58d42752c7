// What the family has asked for, and the pictures taken so far.
import icons { Icon }
import ../art/print { Portrait, Print }
import ../rules/acts { Act }
import ../rules/family { Family }
import ../rules/pictures { Picture, Request, is_met }
import ../rules/sitting { exposures }
import ../rules/words { summary }
import ./heart { Heart }

pub view Requests(family: Family, pictures: [Picture]) {
  live met = family.requests.count(request => is_met(request, pictures))

  <section class="requests" aria-label="Requests">
    <h2>"The family wants "<small>"{@met} of {family.requests.size}"</small></h2>
    <h3>"Everyone looking well, at least once"</h3>
    <ul class="singles">
      for request in family.requests key request {
        :well(who) = request else continue
        <Wish family={family} request={request} is_met={is_met(request, pictures)}>
          <Portrait family={family} who={who} pose={none}/>
        </Wish>
      }
    </ul>
    <h3>"These pairs smiling together"</h3>
    <ul class="pairs">
      for request in family.requests key request {
        :together(one, other) = request else continue
        <Wish family={family} request={request} is_met={is_met(request, pictures)}>
          <Portrait family={family} who={one} pose={Act.smile}/>
          <Portrait family={family} who={other} pose={Act.smile}/>
          <span>"{family.name(one)} & {family.name(other)}"</span>
        </Wish>
      }
    </ul>
  </section>
}

view Wish(family: Family, request: Request, is_met: Bool, children: view()) {
  live label = "{summary(family, [request])}: {if is_met { "got it" } else { "not yet" }}"

  <li class.met={is_met} aria-label={@label} data-tip={@label}>
    children()
    <span class="tick">
      if is_met { <Icon name={icons.check}/> }
    </span>
  </li>
}

pub view Roll(family: Family, pictures: [Picture], favorite: Size?, on.heart: Size) {
  <ol class="roll" aria-label="The roll of film">
    for frame in 0..exposures {
      <li>
        if pictures.get(frame) is some(picture) {
          <Print family={family} picture={picture}/>
          <Heart frame={frame} favorite={favorite} on.heart={on.heart(value)}/>
        } else {
          "{frame + 1}"
        }
      </li>
    }
  </ol>
}
