// The colors of the desert at each hour.
import ../rules/journey { Hour }

// Each color is written as "#rrggbb", so that a drawing can add two digits of opacity.
pub data Light {
  sky: [Text; 3],  // From overhead down to the horizon.
  sun: Text,
  sun_across: F64,
  sun_down: F64,
  star_count: Int,
  mesas: Text,
  far_sand: Text,
  near_sand: Text,
  shade: Text,
  clay: Text,
  cracks: Text,
}

pub fn light_at(hour: Hour) -> Light {
  match hour {
    :dawn => dawn
    :noon => noon
    :dusk => dusk
    :night => night
  }
}

const dawn = Light {
  sky: ["#3d3f73", "#96648d", "#fbb98c"],
  sun: "#fff0c9",
  sun_across: 0.29,
  sun_down: 0.84,
  star_count: 25,
  mesas: "#99587a",
  far_sand: "#f3b58c",
  near_sand: "#d98a6a",
  shade: "#8c4560",
  clay: "#bd7560",
  cracks: "#98574f",
}

const noon = Light {
  sky: ["#175a94", "#3584b8", "#cfe6e0"],
  sun: "#fffbe6",
  sun_across: 0.72,
  sun_down: 0.42,
  star_count: 0,
  mesas: "#b58a72",
  far_sand: "#f7dfa8",
  near_sand: "#e8b264",
  shade: "#b06a35",
  clay: "#c4874c",
  cracks: "#9f6538",
}

const dusk = Light {
  sky: ["#2b1a4a", "#8c3558", "#ff9445"],
  sun: "#ffd98a",
  sun_across: 0.73,
  sun_down: 0.9,
  star_count: 45,
  mesas: "#5e2447",
  far_sand: "#ec8a4f",
  near_sand: "#a8473c",
  shade: "#4d1c42",
  clay: "#8c4340",
  cracks: "#672e38",
}

const night = Light {
  sky: ["#080c26", "#17204d", "#42518c"],
  sun: "#e6edff",
  sun_across: 0.3,
  sun_down: 0.56,
  star_count: 170,
  mesas: "#181d45",
  far_sand: "#59619c",
  near_sand: "#33376b",
  shade: "#11132f",
  clay: "#34366a",
  cracks: "#21224c",
}
