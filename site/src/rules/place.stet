// Which desert is being played, and the name that it has in a link.
import time { Date }
import ./chart
import ./grid { Direction }
import ./journey { Level, levels }
import ./sketch { Sketch }
import ./wilds

// The journey's deserts are numbered from 1.
pub type Stop = Int where 1 <= it <= levels.size

pub const wild_count = 999_999
pub type Seed = Int where 1 <= it <= wild_count

pub type Place = journey(Stop) | wild(Seed) | daily(Date) | drawn(code: Text)

pub fn Place.name(self) -> Text {
  match self {
    :journey(stop) => "{stop}"
    :wild(seed) => "wild-{seed}"
    :daily(date) => "{date}"
    :drawn(code) => "drawn-{code}"
  }
}

pub fn Place.named(name: Str) -> Place? {
  if name.strip_prefix("wild-") is some(seed) { return :wild(try Seed.of(try seed.to_int())) }
  if name.strip_prefix("drawn-") is some(code) { return :drawn(code) }
  if Date.parse(name) is some(date) { return :daily(date) }
  :journey(try Stop.of(try name.to_int()))
}

// So a link leads back to its place, and no two places share a line of the logbook.
pub proof fn is_found_by_its_name(place: Place) { claim Place.named(place.name()) == place }

pub fn Place.link(self) -> Href { "?desert={@name()}" }

pub fn Place.link_to_walk(self, route: [Direction]) -> Href {
  "?desert={@name()}&walk={chart.write_route(route)}"
}

// Off the journey this takes a search, which may last a few seconds. A drawing gives none if it's
// faulty, or if no route through it is found.
pub fn Place.level(self) -> Level? {
  // The journey's routes are written by hand, so a test runs the search on each of those.
  claim if result is some(level) { self is :journey(_) or level.desert.has_no_shorter_route() }
  claim if self is :wild(_) | :daily(_) { result is some(level) and level.desert.route.size >= 11 }

  // If a drawing's link has an ending, it spells exactly the water that the traveler starts with.
  claim if self is :drawn(code) and code.cut('-').1 is some(ending) and result is some(level) {
    ending.bytes == signed_decimal(level.desert.start.water) and 1 <= level.desert.start.water <= 30
  }

  match self {
    :journey(stop) => levels[stop - 1]
    :wild(seed) => wilds.level(seed)
    :daily(date) => wilds.level(seed_of(date))
    :drawn(code) => Level {
      hour: :dusk,
      title: "Lines in the Sand",
      note: "Someone drew this desert by hand. There is a way to the water.",
      desert: try (try Sketch.read(code)).desert(),
    }
  }
}

fn seed_of(date: Date) -> Int { date.year * 10_000 + date.month * 100 + date.day }

// The journey leads on into the wilds, and nothing follows a drawing.
pub fn Place.next(self) -> Place? {
  match self {
    :journey(stop) => :journey(Stop.of(stop + 1) else return :wild(1))
    :wild(seed) => :wild(seed % wild_count + 1)
    :daily(date) => :wild(seed_of(date).floor_mod(wild_count) + 1)
    :drawn(_) => none
  }
}

pub fn Place.caption(self) -> Text {
  match self {
    :journey(stop) => "{stop} of {levels.size}"
    :wild(seed) => "Uncharted no. {seed}"
    :daily(date) => "Desert of {date}"
    :drawn(code) if Sketch.read(code)?.canteen is some(sips) =>
      "Drawn by a player, {sips.with_noun("sip", "sips")}"
    :drawn(_) => "Drawn by a player"
  }
}
