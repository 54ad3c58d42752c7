// The kinds of relative, and what's in character for each.
import ./acts { Act }

pub type Role = dog | toddler | kid | teen | mom | dad | aunt | uncle | grandma | grandpa

pub table names(role: Role) -> List<Text> {
  :dog     => ["Biscuit", "Waffles", "Pickle", "Noodle", "Bruno", "Pepper"]
  :toddler => ["Mimi", "Otis", "Juno", "Teddy", "Lulu", "Kai"]
  :kid     => ["Zadie", "Milo", "Nico", "Poppy", "Remy", "Suki"]
  :teen    => ["Jules", "Ash", "Dev", "Noor", "Quinn", "Sasha"]
  :mom     => ["Mom"]
  :dad     => ["Dad"]
  :aunt    => ["Aunt Bea", "Aunt Flo", "Aunt Mei", "Aunt Ida"]
  :uncle   => ["Uncle Raj", "Uncle Lou", "Uncle Sal", "Uncle Ike"]
  :grandma => ["Grandma"]
  :grandpa => ["Grandpa"]
}

pub table habits(role: Role) -> List<Act> {
  :dog     => [:bark, :bark, :sneeze]
  :toddler => [:wail, :clown, :sneeze, :blink]
  :kid     => [:clown, :clown, :sneeze]
  :teen    => [:phone, :phone, :sulk]
  :mom     => [:shush, :blink, :phone]
  :dad     => [:sneeze, :clown, :phone]
  :aunt    => [:phone, :blink, :sneeze]
  :uncle   => [:clown, :snore, :sneeze]
  :grandma => [:blink, :snore, :shush]
  :grandpa => [:snore, :snore, :sneeze]
}

// Everything that someone can be provoked into.
table repertoire(role: Role) -> List<Act> {
  :dog                       => [:sneeze, :bark, :blink, :smile]
  :toddler                   => [:wail, :clown, :laugh, :smile]
  :kid                       => [:wail, :clown, :laugh, :sulk, :smile]
  :teen                      => [:shush, :laugh, :phone, :sulk, :smile]
  :mom or :aunt or :grandma  => [:sneeze, :shush, :laugh, :blink, :smile]
  :dad or :uncle or :grandpa => [:sneeze, :shush, :clown, :laugh, :smile]
}

// The reactions to a disturbance that make sense. Nobody laughs at a crying child.
table fitting_answers(cause: Act) -> List<Act> {
  :bump   => [:sneeze, :bark, :wail, :clown, :laugh]
  :sneeze => [:bark, :wail, :shush, :laugh, :blink]
  :snore  => [:bark, :shush, :clown, :laugh, :phone]
  :bark   => [:wail, :shush, :laugh, :blink]
  :wail   => [:shush, :clown, :blink, :phone]
  :shush  => [:clown, :sulk, :smile]
  :clown  => [:laugh, :sulk, :smile]
  :laugh  => [:smile]
  else    => []
}

pub fn answers(role: Role, cause: Act) -> List<Act> {
  fitting_answers(cause).filter(act => repertoire(role).has(act))
}
