// Makes up a team's players. Every team gets the same amount of talent, spread differently.
import random { Rng }
import ./players { Batter, Hand, Pitcher, Rating, Roster, batter_count, pitcher_count }

// Each player's average rating: nine regulars and a bench, then the starters and a bullpen.
const batter_talent: [Rating; batter_count] = [6, 6, 7, 6, 5, 5, 5, 4, 4, 5, 4, 4, 4]
const pitcher_talent: [Rating; pitcher_count] = [7, 5, 5, 4, 4, 4, 5, 6, 7]
const pitcher_stamina: [Rating; pitcher_count] = [9, 8, 8, 7, 5, 4, 3, 3, 2]

const first_names = """
  Abe Ada Alma Augie Bea Benny Birdie Boomer Buck Cal Cleo Cricket Dash Dell Dot Duke Effie Eli
  Fern Fitz Gus Hattie Hiro Ida Iggy Imani Jo Jun Kit Lalo Lou Lupe Mabel Mack Moose Nell Nico
  Odie Omar Opal Paz Pepper Priya Ravi Red Rosa Rusty Sal Scout Skip Sunny Tad Tess Tito Vera
  Wally Wren Yuki Zeke Zora
  """

const last_names = """
  Abernathy Applewhite Barlow Bellweather Birdsong Blackwood Brickley Buckthorn Calloway Castellano
  Cobbler Crabtree Delacroix Dewberry Dunmore Eastlake Fairbanks Featherstone Figueroa Gallagher
  Goodnight Greenbriar Halloran Hayashida Hickory Holloway Ironside Jablonski Kettleman Kowalczyk
  Larkspur Lindqvist Longacre Maldonado Marbles Merriweather Nakagawa Nightingale Oakhurst Okonkwo
  Pennywhistle Pickett Quackenbush Quintero Rainwater Ramaswamy Rutabaga Sandoval Shoemaker
  Stovepipe Tanglewood Thistle Turnipseed Underhill Valdivia Vandermeer Whitlock Winterbottom
  Yarborough Zabriskie
  """

pub fn new_roster(edit rng: Rng) -> Roster {
  // Teammates never share a name, so that an account of a game is unambiguous.
  firsts = rng.sample(first_names.words().list(), players.roster_size)
  lasts = rng.sample(last_names.words().list(), players.roster_size)
  names = List.filled_by(players.roster_size, i => "{firsts[i]} {lasts[i]}")

  batters = List.filled_by(batter_count, i => {
    (contact, power) = trade_off(edit rng, batter_talent[i])
    (eye, speed) = trade_off(edit rng, batter_talent[i])
    Batter { number: i + 1, name: names[i], hand: hand(edit rng), contact, power, eye, speed }
  })

  pitchers = List.filled_by(pitcher_count, i => {
    number = batter_count + i + 1
    (stuff, control) = trade_off(edit rng, pitcher_talent[i])
    stamina = pitcher_stamina[i]
    Pitcher { number, name: names[number - 1], hand: hand(edit rng), stuff, control, stamina }
  })

  Roster { batters, pitchers }
}

// Returns two ratings that average to `talent`.
fn trade_off(edit rng: Rng, talent: Rating) -> (Rating, Rating) {
  claim result.0 + result.1 == 2 * talent

  room = min(3, min(talent - 1, 9 - talent))
  lean = rng.between(-room, room)
  (talent + lean, talent - lean)
}

fn hand(edit rng: Rng) -> Hand {
  if rng.below(3) == 0 { :left } else { :right }
}
