// The page tests mostly play the first family, with answers worked out by hand from its cards.
//
//     Waffles  Woof at 5 of 12   Bump +2 Achoo   Bleh +3 Smile   Haha +2 Smile
//     Mimi     Bleh at 2 of 12   Bump +2 Haha    Achoo +3 Haha   Woof +3 Waah
//     Grandpa  Snore at 3 of 12  Bump +1 Haha    Waah +3 Bleh    Bleh +2 Haha
import test_tabs { BrowserTab, css, open_blank_tab, open_tab, wait }
import ./sound { Note, Speaker }

pub data FakeSpeaker {}

pub FakeSpeaker is Speaker {
  fn play(self, _note: Note) {}
}

pub const beach_42 = "/?occasion=beach&family=42"
pub const first_beach_row = "Uncle Sal, Waffles, Grandpa, Dad, Otis"
pub const warning = "This browser can't save, so your pictures won't be kept when you leave."

// Reading the page

pub fn stage(tab: BrowserTab) -> Text { tab.attribute(css(".stage > svg"), "aria-label") else "" }

// How many exposures are left, and how many requests are met.
pub fn standing(tab: BrowserTab) -> Text { tab.texts(css(".film, .requests small")).join(", ") }

// The names on the cards, from the left.
pub fn row(tab: BrowserTab) -> Text { tab.texts(css(".traits h2")).join(", ") }

pub fn swaps_left(tab: BrowserTab) -> Text { tab.texts(css(".swaps-left")).join("") }

pub fn seconds_left(tab: BrowserTab) -> Text { tab.texts(css(".seconds")).join("") }

pub fn coach(tab: BrowserTab) -> Text { tab.texts(css(".coach")).join("") }

pub fn on_the_roll(tab: BrowserTab, exposure: Int) -> Text {
  tab.attribute(css(".roll li:nth-child({exposure}) .print"), "aria-label") else ""
}

// The exposures whose hearts are lit.
pub fn hearts(tab: BrowserTab) -> List<Int> {
  [1, 2, 3, 4].filter(
    exposure => tab.count(css("[aria-label='Favorite exposure {exposure}'][aria-pressed=true]")) > 0
  )
}

fn exposures_in(tab: BrowserTab, labels: Str) -> Text {
  tab.texts(css(labels)).map(label => Text(label["Exposure ".size.."Exposure 1".size])).join(" ")
}

// The exposures on the album's pages, apart from them and in the shoebox, as in "1 3 | 4 | 2".
pub fn places(tab: BrowserTab) -> Text {
  [".pages .credit", ".apart .credit", ".shoebox figcaption"]
    .map(labels => exposures_in(tab, labels))
    .map(exposures => if exposures.is_empty() { Text("-") } else { exposures })
    .join(" | ")
}

pub fn stars(tab: BrowserTab, place: Str) -> Text {
  tab.attribute(css(place + " .stars"), "aria-label") else ""
}

// The gold stars beside each occasion's name.
pub fn saved_stars(tab: BrowserTab) -> List<Int> {
  List.filled_by(5, at => tab.count(css("nav a:nth-child({at + 1}) .won")))
}

// What a tab shows of its sitting. The best stars in the header are no part of that.
pub fn shown(tab: BrowserTab) -> Text {
  words = tab.texts(css(".paused, .swaps-left, .coach, #shutter, .film, .credit, .unsaved, dialog"))
  counts = [".print", ".fog", ".gaps :last-child > :checked"].map(it => tab.count(css(it)))
  poses = if tab.count(css(".stage")) == 1 { stage(tab) } else { "" }
  "{poses} {words.join(" | ")} {counts} {hearts(tab)}"
}

// Moves

pub fn open_paused(address: Str) -> BrowserTab {
  tab = open_tab(address)
  tab.click("Pause")
  tab
}

pub fn wait_for(tab: BrowserTab, seconds: Int) {
  for _ in 0..seconds { tab.click("Wait 1 s") }
}

// Presses the button, and stays for the click.
pub fn run_the_timer(tab: BrowserTab) {
  tab.click("Start the timer")
  wait(10100ms)
}

// Waits a number of seconds, runs for the gap and stays for the click.
pub fn shoot(tab: BrowserTab, seconds: Int, gap: Str) {
  wait_for(tab, seconds)
  tab.click(gap)
  run_the_timer(tab)
}

pub fn shoot_and_wind_on(tab: BrowserTab, seconds: Int, gap: Str) {
  shoot(tab, seconds, gap)
  tab.click("Wind the film on")
}

pub fn click_heart(tab: BrowserTab, exposure: Int) { tab.click("Favorite exposure {exposure}") }

// Pictures that several files take

// The first picture is made needless by the second. The third has Grandpa laughing at Mimi's face
// of 2, while she laughs at the sneeze that the run draws from Waffles.
pub fn play_with_a_spare(tab: BrowserTab) {
  shoot_and_wind_on(tab, 1, "Right of Grandpa")
  shoot_and_wind_on(tab, 1, "Between Waffles and Mimi")
  shoot(tab, 9, "Left of Waffles")
}

// These take three pictures of Sunday Lunch 1. The album needs the third, and either of the first
// two. The second is left under review.
pub fn take_first_at_lunch(tab: BrowserTab) {
  shoot_and_wind_on(tab, 0, "Between Waffles and Mimi")
}

pub fn take_second_at_lunch(tab: BrowserTab) { shoot(tab, 3, "Between Waffles and Mimi") }

pub fn take_two_at_lunch(tab: BrowserTab) {
  take_first_at_lunch(tab)
  take_second_at_lunch(tab)
}

pub fn finish_at_lunch(tab: BrowserTab) {
  tab.click("Wind the film on")
  shoot(tab, 8, "Left of Waffles")
  tab.click("Open the album")
}

// Both timers run at once.
pub fn shoot_two_families() -> (BrowserTab, BrowserTab) {
  (beach, lunch) = (open_paused(beach_42), open_paused("/"))
  wait_for(lunch, 7)
  lunch.click("Left of Waffles")
  for tab in [beach, lunch] { tab.click("Start the timer") }

  wait(10100ms)
  (beach, lunch)
}

// Saves

// The keys and the saved text are written out here, and not made by the page's own code, since
// browsers will hold them long after that has changed.
pub const lunch_key = "sitting/garden/1"
pub const beach_key = "sitting/beach/42"

// Each press and each swap is a second and a gap.
pub fn saved(
  presses: [(Int, Int)],
  is_wound_on: Bool,
  had_hint: Bool = false,
  swaps: [(Int, Int)] = [],
  favorite: Int? = none,
) -> Text {
  heart = if favorite is some(frame) { ",\"favorite\":{frame}" } else { "" }
  "\{\"presses\":{saved_moves(presses)},\"is_wound_on\":{is_wound_on},\"had_hint\":{had_hint},\"swaps\":{saved_moves(swaps)}{heart}}"
}

fn saved_moves(moves: [(Int, Int)]) -> Text {
  "[{moves.map(((second, gap)) => "\{\"second\":{second},\"gap\":{gap}}").join(",")}]"
}

// Opens a family in a browser that has kept this text for it.
pub fn open_saved(occasion: Str, family: Int, text: Str) -> BrowserTab {
  tab = open_blank_tab()
  tab.store(:local, "sitting/{occasion}/{family}", text)
  tab.visit("/?occasion={occasion}&family={family}")
  tab
}
