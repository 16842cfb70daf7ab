// Which desert is being played, and the name that it has in a link.
import ./journey { levels }

// The journey's deserts are numbered from 1.
pub type Stop = Int where 1 <= it <= levels.size

pub type Place = journey(Stop)

pub fn Place.name(self) -> Text {
  match self {
    :journey(stop) => "{stop}"
  }
}

pub fn Place.named(name: Str) -> Place? { :journey(try Stop.of(try name.to_int())) }

pub fn Place.link(self) -> Href { "?desert={@name()}" }

// Where to go after this one.
pub fn Place.next(self) -> Place? {
  match self {
    :journey(stop) => :journey(try Stop.of(stop + 1))
  }
}

pub fn Place.caption(self) -> Text {
  match self {
    :journey(stop) => "{stop} of {levels.size}"
  }
}
