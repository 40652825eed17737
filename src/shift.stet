// The plot of a vowel shift. One vowel at a time sets out for another home. If that home is taken,
// its tenant has to flee, which carries the chain on, or be swallowed, which ends it.
import random { Rng }
import ./pace
import ./speech { Speech }
import ./vowels { Point, Vowel }

// In these, `home` is always named for the vowel that first lived there.
pub type Event =
  | creeps(vowel: Vowel, home: Vowel)  // It sets out for a home that is taken.
  | drifts(vowel: Vowel, home: Vowel)  // It is drawn to a home that stands empty.
  | crowds(intruder: Vowel, tenant: Vowel)
  | flees(vowel: Vowel, home: Vowel, is_dive: Bool)
  | swallows(eater: Vowel, prey: Vowel)
  | settles(vowel: Vowel, home: Vowel)

// Distances are in the mouth's units, and speeds in those units for each season.
const elbow_room = 64  // A vowel backs away from a traveler that is nearer than this.
const hearthside = 36  // An intruder that gets this near the hearth has won the home.
const walking_speed = 3
const running_speed = 5

const max_mergers = 2  // With fewer than four vowels left, there would be nobody to chase.
const middle = Point { x: 350, y: 196 }

// A dive goes through the middle of the mouth. Other routes lead next door.
data Route { from: Vowel, to: Vowel, weight: F64, is_dive: Bool = false }

// As in the great shift in English, vowels tend to rise, and those at the top tend to dive.
const routes: List<Route> = [
  Route { from: :eye, to: :ay, weight: 4.0 },
  Route { from: :eye, to: :aw, weight: 3.0 },
  Route { from: :ay, to: :ee, weight: 5.0 },
  Route { from: :ay, to: :eye, weight: 1.0 },
  Route { from: :ee, to: :eye, weight: 3.0, is_dive: true },
  Route { from: :ee, to: :aw, weight: 1.0, is_dive: true },
  Route { from: :ee, to: :ay, weight: 2.0 },
  Route { from: :ee, to: :oo, weight: 1.0 },
  Route { from: :aw, to: :oh, weight: 5.0 },
  Route { from: :aw, to: :eye, weight: 2.0 },
  Route { from: :oh, to: :oo, weight: 6.0 },
  Route { from: :oh, to: :aw, weight: 1.0 },
  Route { from: :oo, to: :ee, weight: 5.0 },
  Route { from: :oo, to: :eye, weight: 1.0, is_dive: true },
  Route { from: :oo, to: :aw, weight: 1.0, is_dive: true },
  Route { from: :oo, to: :oh, weight: 1.0 },
]

data Journey {
  vowel: Vowel,
  route: Route,
  speed: Int,
  is_past_middle: Bool = false,
  seasons_since_border: Int = 0,
  has_met_tenant: Bool = false,
}

type Phase = resting(seasons_left: Int) | traveling(Journey) | swallowing(eater: Vowel, prey: Vowel)

// `berths` has the home that each vowel holds or is making for.
pub type Shift { pub readonly speech: Speech, berths: [Vowel; 6], phase: Phase, rng: Rng }

pub fn Shift.new(take rng: Rng) -> Shift {
  Shift { speech: Speech.first(), berths: [:ee, :ay, :eye, :aw, :oh, :oo], phase: :resting(6), rng }
}

// Moves on by one season. Only a vowel in `restless` may start a new chain.
pub fn Shift.advance(edit self, restless: [Vowel]) -> Event? {
  claim speech.keeps_mergers(old @speech, @speech)

  match @phase {
    :resting(seasons_left) => {
      for vowel in @speech.survivors() { @speech.move(vowel, @step_home(vowel)) }
      if seasons_left == 0 { return @start_chain(restless) }
      @phase = :resting(seasons_left - 1)
      none
    }
    :traveling(journey) => @travel(journey)
    :swallowing(eater, prey) => @close_in(eater, prey)
  }
}

fn Shift.berth(self, vowel: Vowel) -> Vowel { @berths[Int(vowel)] }

fn Shift.tenant(self, home: Vowel, besides: Vowel? = none) -> Vowel? {
  @speech.survivors().first_where(vowel => vowel != besides and @berth(vowel) == home)
}

fn Shift.step_home(self, vowel: Vowel) -> Point {
  vowels.step(@speech.place(vowel), @berth(vowel).hearth, walking_speed)
}

fn Shift.rest(edit self) { @phase = :resting(@rng.between(24, 48)) }

fn Shift.set_out(edit self, vowel: Vowel, route: Route, speed: Int) {
  @berths[Int(vowel)] = route.to
  @phase = :traveling(Journey { vowel, route, speed })
}

fn Shift.start_chain(edit self, restless: [Vowel]) -> Event? {
  choices =
    routes.filter(route => restless.any(vowel => @berth(@speech.voice(vowel)) == route.from))
  route = try pick_route(edit @rng, choices)
  vowel = @tenant(route.from) else panic("the route was chosen for its tenant")
  is_taken = @tenant(route.to) is not none
  @set_out(vowel, route, walking_speed)
  if is_taken { :creeps(vowel, route.to) } else { :drifts(vowel, route.to) }
}

fn pick_route(edit rng: Rng, choices: [Route]) -> Route? {
  choices[try rng.weighted(choices.map(route => route.weight))]
}

// Returns where a traveler is a season later. At the border it goes forward, loses its nerve, backs
// out and tries again, which is what makes a word waver.
fn Journey.step(edit self, from: Point) -> Point {
  if @route.is_dive and not @is_past_middle {
    next = vowels.step(from, middle, @speed)
    @is_past_middle = next == middle
    return next
  }

  if vowels.home_at(from) == @route.to or @seasons_since_border > 0 { @seasons_since_border += 1 }
  speed = match @seasons_since_border {
    0 => @speed
    1..=3 => 2
    4..=10 => -2
    else => walking_speed
  }

  vowels.step(from, @route.to.hearth, speed)
}

fn Shift.travel(edit self, take journey: Journey) -> Event? {
  (vowel, home) = (journey.vowel, journey.route.to)
  place = journey.step(@speech.place(vowel))
  @speech.move(vowel, place)
  for other in @speech.survivors() {
    if other != vowel { @make_way(other, place) }
  }

  @phase = :traveling(journey)
  tenant = @tenant(home, besides: vowel) else {
    if vowels.distance(place, home.hearth) > hearthside { return none }
    @rest()
    return :settles(vowel, home)
  }

  if not journey.has_met_tenant {
    if @speech.home(vowel) != home or not pace.nearly_collide(@speech, vowel, tenant) {
      return none
    }

    @phase = :traveling(Journey { ..journey, has_met_tenant: true })
    return :crowds(vowel, tenant)
  }

  if vowels.distance(place, home.hearth) > hearthside { return none }
  @evict(tenant, journey)
}

// A vowel keeps to its hearth, as far as it can while it stays clear of the traveler.
fn Shift.make_way(edit self, vowel: Vowel, traveler: Point) {
  wanted = @step_home(vowel)
  overlap = max(elbow_room - vowels.distance(wanted, traveler), 0)
  @speech.move(vowel, vowels.step(wanted, traveler, -min(overlap, 2 * walking_speed)))
}

fn Shift.evict(edit self, tenant: Vowel, intruder: Journey) -> Event? {
  mergers = Vowel.all.size - @speech.survivors().size
  if mergers < max_mergers and @rng.chance(0.14) {
    @phase = :swallowing(intruder.vowel, tenant)
    return none
  }

  // It can't leave by the way that the intruder came in.
  exits =
    routes.filter(route => route.from == intruder.route.to and route.to != intruder.route.from)
  route = pick_route(edit @rng, exits) else panic("every home has two ways out")
  @set_out(tenant, route, running_speed)
  :flees(tenant, route.to, route.is_dive)
}

fn Shift.close_in(edit self, eater: Vowel, prey: Vowel) -> Event? {
  @speech.move(eater, @step_home(eater))
  @speech.move(prey, vowels.step(@speech.place(prey), @speech.place(eater), walking_speed))
  if @speech.place(prey) != @speech.place(eater) { return none }

  @speech.swallow(eater, prey)
  @rest()
  :swallows(eater, prey)
}
