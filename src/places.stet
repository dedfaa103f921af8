// Districts, and the areas that a closure can cover.
import unicode

// A name in the one spelling that's used to compare it.
type Name = Text

// A district or township, written as "Taipei/Da'an". It needs its county or city, since names
// repeat: Taichung has a Da'an too.
pub type District { pub readonly county: Name, pub readonly name: Name }

// A county or city. Only this module can build one, so no name skips `read_name`.
pub type County { pub readonly name: Name }

// What an announcement closes: a whole county or city, as in "Taipei", or one district. Make one
// with `Area.read`.
pub type Area = county(County) | district(District)

pub fn Area.covers(self, place: District) -> Bool {
  match self {
    :county(county) => county.name == place.county
    :district(district) => district == place
  }
}

// Governments write 臺北 where most people type 台北, so the two count as the same.
fn read_name(text: Str) -> Name? {
  name = unicode.name_key(text).replace("臺", "台")
  if name.is_empty() or name.has('/') { none } else { name }
}

pub District is Shown {
  fn text(self) -> Text { "{@county}/{@name}" }
}

pub District is FromText {
  misfit = "must be a county and a district, such as Taipei/Xinyi"

  fn read(text: Str) -> District? {
    (county, name) = text.cut('/')
    District { county: try read_name(county), name: try read_name(try name) }
  }
}

pub Area is Shown {
  fn text(self) -> Text {
    match self {
      :county(county) => county.name
      :district(district) => "{district}"
    }
  }
}

pub Area is FromText {
  misfit = "must be a county such as Taipei, or a district such as Taipei/Xinyi"

  fn read(text: Str) -> Area? {
    if text.has('/') { return :district(try District.read(text)) }
    :county(County { name: try read_name(text) })
  }
}
