// The league's invented clubs.
import ./coach { Temperament }
import ./league { ClubId, club_count }
import ./squad { Ability, Rating }
import ./styles { Style }

// `level` is about how good the first eleven is, and `forte` is what the club recruits for.
pub data Club {
  name: Text,
  short: Text,
  level: Rating,
  forte: Ability,
  coach: Text,
  favorite: Style,
  temperament: Temperament,
}

fn club(
  name: Str,
  level: Rating,
  forte: Ability,
  coach: Str,
  favorite: Style,
  temperament: Temperament,
) -> Club {
  Club {
    name,
    short: name.first_bytes(3).upper_ascii(),
    level,
    forte,
    coach,
    favorite,
    temperament,
  }
}

pub const all: [Club; club_count] = [
  club("Alderport Royal", 13, :passing, "Ines Valcourt", :possession, :stubborn),
  club("Brassmoor Forge", 12, :stamina, "Jurgen Stahlke", :high_press, :stubborn),
  club("Cinder Vale", 12, :vision, "Marta Quill", :wing_backs, :studious),
  club("Dunmarsh Rovers", 11, :shooting, "Archie Tarn", :long_ball, :restless),
  club("Eastwick Lamps", 11, :touch, "Noor Halabi", :two_banks, :restless),
  club("Foxhollow Town", 11, :pace, "Teo Brandt", :high_press, :studious),
  club("Gullhaven Quay", 10, :tackling, "Sal Okoro", :low_block, :stubborn),
  club("Harrow Mill", 10, :keeping, "Wyn Pritchett", :two_banks, :studious),
]

// The place that the board expects, which is the lowest of any club that's as strong.
pub fn expected_place(id: ClubId) -> Int { all.count(other => other.level >= all[id].level) }

expect expected_place(0) == 1 and expected_place(7) == club_count
expect all.all(a => all.count(b => a.short == b.short) == 1)

// A tie in the table goes to the lower id, and so by the alphabet.
expect all.map(each => each.name).is_sorted()
