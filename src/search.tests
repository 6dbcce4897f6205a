import random
import time
import ./airport { AcceptedDocument, Airport, Area, Closing, Link }
import ./group { Group }
import ./layover { Flight, Flights, Layover }
import ./papers { Permit }
import ./samples { at, march, passport, permit, sample_airport, traveler }

// Each leg's area and times, from pier A to pier B.
fn way(start: Str, end: Str, to: Str = "pier-b") -> List<(Text, Moment, Moment)>? {
  trip = Trip { from: "pier-a", start: at(start), to, end: at(end) }
  legs = try best_route(Timetable(sample_airport(), trip.start, trip.end), trip, is_watched: false)
  legs.map(leg => ("{leg.area}", leg.from, leg.until))
}

test "by day the bus keeps people behind the border" {
  expect way("01T10:00", "01T12:00")
    == [("pier-a", at("01T10:00"), at("01T10:00")), ("pier-b", at("01T10:20"), at("01T12:00"))]
}

test "a night is spent in the country, even between flights at one pier" {
  expect way("01T22:00", "02T07:00", to: "pier-a") == [
    ("pier-a", at("01T22:00"), at("01T22:00")),
    ("hall", at("01T22:30"), at("02T04:30")),
    ("pier-a", at("02T05:00"), at("02T07:00")),
  ]
}

test "there's no way to a flight that's too soon, that has left or whose gate is closed" {
  expect way("01T10:00", "01T10:20") is not none and way("01T10:00", "01T10:19") is none
  expect way("03T10:00", "01T10:00") is none and way("01T10:00", "02T03:00") is none
  expect way("01T10:00", "01T12:00", to: "moon") is none
}

// Small airports in which everything takes whole hours, so that a model can try every hour.
type Spot = Int where 0 <= it <= 3
type Hour = Int where 0 <= it <= 23
type Hours = Int where 1 <= it <= 3
type Shut = List<(Hour, Hour)> where it.size <= 2
data SmallArea { is_landside: Bool, escorted: Bool, shut: Shut, terminal: Int = 1 }
data SmallLink { from: Spot, to: Spot, hours: Hours, one_way: Bool, escorted: Bool, shut: Shut }

// `is_watched` says that someone in the group needs an escort to change terminals airside.
data World { areas: List<SmallArea>, links: List<SmallLink>, is_watched: Bool = false }

fn random_world(edit rng: random.Rng) -> World {
  var world = World { areas: [], links: [] }
  for _ in 0..4 {
    world.areas.push(SmallArea {
      is_landside: rng.below(3) == 0,
      escorted: rng.below(4) == 0,
      shut: random_shut(edit rng),
    })
  }

  for _ in 0..2 + rng.below(7) {
    from = rng.below(4)
    world.links.push(SmallLink {
      from,
      to: (from + 1 + rng.below(3)) % 4,
      hours: 1 + rng.below(3),
      one_way: rng.below(3) == 0,
      escorted: rng.below(4) == 0,
      shut: random_shut(edit rng),
    })
  }

  world
}

fn random_shut(edit rng: random.Rng) -> Shut {
  var shut = List<(Hour, Hour)>()
  for _ in 0..rng.below(3) {
    from = rng.below(24)
    shut.push((from, (from + rng.below(10)) % 24))
  }

  shut
}

fn closings(shut: Shut) -> List<Closing> {
  shut.map(((from, until)) => Closing {
    from: time.TimeOfDay { hour: from, minute: 0, second: 0, ms: 0 },
    until: time.TimeOfDay { hour: until, minute: 0, second: 0, ms: 0 },
  })
}

fn World.tables(self) -> Airport {
  documents = [
    AcceptedDocument { kind: "passport", issuer: "FREE", transit: :alone, entry: :free },
    AcceptedDocument { kind: "passport", transit: :escorted, entry: :free },
  ]

  var tables = Airport { time_zone: "UTC", areas: [], links: [], documents }
  for i, area in @areas {
    tables.areas.push(Area {
      id: "{i}",
      terminal: "{area.terminal}",
      side: if area.is_landside { :landside } else { :airside },
      escorted: area.escorted,
      closed: closings(area.shut),
    })
  }

  for i, link in @links {
    tables.links.push(Link {
      id: "{i}",
      from: "{link.from}",
      to: "{link.to}",
      minutes: link.hours * 60,
      one_way: link.one_way,
      escorted: link.escorted,
      closed: closings(link.shut),
    })
  }

  tables
}

// Whether the hour that begins at `hour` is closed.
fn is_shut(shut: Shut, hour: Int) -> Bool {
  shut.any(((from, until)) => if from < until {
    from <= hour % 24 < until
  } else {
    hour % 24 >= from or hour % 24 < until
  })
}

// Entries, escorted legs and hours of walking.
type Price = (Int, Int, Int)

fn World.price_after(self, price: Price, link: SmallLink, from: Int, to: Int) -> Price {
  enters = @areas[to].is_landside and not @areas[from].is_landside
  is_airside = not @areas[to].is_landside and not @areas[from].is_landside
  is_escorted = link.escorted
    or @areas[to].escorted
    or (@is_watched and is_airside and @areas[from].terminal != @areas[to].terminal)
  (price.0 + Int(enters), price.1 + Int(is_escorted), price.2 + link.hours)
}

// Whether someone may set off along a link at this hour, and come into the area `there`.
fn World.is_clear(self, link: SmallLink, hour: Int, there: Int) -> Bool {
  not is_shut(@areas[there].shut, hour + link.hours)
    and every walking in hour..hour + link.hours { not is_shut(link.shut, walking) }
}

// The model. Each hour, a traveler either waits or sets off along a link.
fn World.lowest_price(self, start: Int, end: Int, gate: Int) -> Price? {
  var lowest = Map<(Int, Int), Price>()
  lowest[(start, 0)] = (0, 0, 0)
  for hour in start..end {
    for here in 0..4 {
      price = copy (lowest.get((hour, here)) else continue)
      var moves = List<(Int, Int, Price)>()
      if not is_shut(@areas[here].shut, hour) { moves.push((hour + 1, here, price)) }
      for link in @links {
        if link.from != here and (link.one_way or link.to != here) { continue }
        there = link.from + link.to - here
        if @is_clear(link, hour, there) {
          moves.push((hour + link.hours, there, @price_after(price, link, here, there)))
        }
      }

      for (then, there, total) in moves {
        if total <= (lowest.get((then, there)) else total) { lowest[(then, there)] = total }
      }
    }
  }

  lowest.get((end, gate))
}

fn World.price_of(self, legs: [Leg]) -> Price {
  var price = (0, 0, 0)
  for i in 1..legs.size {
    link = @links[number(legs[i].walk?.link else panic("it has a walk"))]
    price = @price_after(price, link, number(legs[i - 1].area), number(legs[i].area))
  }

  price
}

fn number(id: Str) -> Int { id.to_int() else panic("these ids are numbers") }

test "the search finds a route whenever a model does, and one that's as good" {
  var rng = random.new(1), found = 0, entering_twice = 0
  for _ in 0..5_000 {
    world = random_world(edit rng)
    (start, gate) = (rng.below(24), rng.below(4))
    end = start + rng.below(60)
    midnight = at("01T00:00")
    trip = Trip { from: "0", start: midnight + 1h * start, to: "{gate}", end: midnight + 1h * end }
    price = best_route(Timetable(world.tables(), trip.start, trip.end), trip, is_watched: false)
      .map(legs => world.price_of(legs))
    expect price == world.lowest_price(start, end, gate)

    if price is some((entries, _, _)) {
      found += 1
      entering_twice += Int(entries >= 2)
    }
  }

  // The worlds are neither too easy nor too hard.
  expect 1_000 < found < 4_000 and entering_twice > 50
}

// A world with several terminals, and the hours and the gate of a layover in it.
data Visitors { world: World, start: Int, end: Int, gate: Int }

fn random_visitors(edit rng: random.Rng) -> Visitors {
  var world = random_world(edit rng)
  (start, gate) = (rng.below(24), rng.below(4))
  world.is_watched = rng.below(2) == 0
  for i, edit area in world.areas {
    area.terminal = rng.below(3)
    if i == 0 or i == gate { area.is_landside = false }
  }

  Visitors { world, start, end: start + rng.below(60), gate }
}

fn Visitors.layover(self) -> Layover {
  midnight = at("01T00:00")
  flights = Flights {
    arrival: Flight { flight: "IN 1", area: "0", at: midnight + 1h * @start },
    departure: Flight { flight: "OUT 2", area: "{@gate}", at: midnight + 1h * @end },
  }

  Layover(@world.tables(), flights, midnight)
}

fn Visitors.with_passes(self) -> Group {
  child = traveler("kid", [passport(if @world.is_watched { "UN" } else { "FREE" })])
  var group = Group(traveler("ann", [passport("FREE")]), [child]), layover = @layover()
  group.rework(edit layover, [], :start_afresh)
  group
}

// The price that staff would read off a group's passes.
fn price_on_passes(group: Group) -> Price? {
  if not group.has_passes() { return none }
  journey = group.travelers[0].journey
  var escorts = 0, walking = 0s
  for i in 1..journey.passes.size {
    escorts += Int(group.travelers.any(it => it.journey.passes[i].needs_escort()))
    walking += journey.passes[i].stop.leg.from - journey.passes[i - 1].stop.leg.until
  }

  (journey.planned_entries().size, escorts, walking.seconds() / 3600)
}

test "a group's passes show as few entries, escorts and hours of walking as the model's best" {
  var rng = random.new(2), dearer_if_watched = 0
  for _ in 0..3_000 {
    visitors = random_visitors(edit rng)
    Visitors { world, start, end, gate } = visitors
    price = world.lowest_price(start, end, gate)
    expect price_on_passes(visitors.with_passes()) == price
    dearer_if_watched += Int(
      price != World { ..world, is_watched: false }.lowest_price(start, end, gate)
    )
  }

  expect dearer_if_watched > 100
}

test "new tables add an entry to a group's passes only if no route does without it" {
  var rng = random.new(3), added = 0
  for _ in 0..3_000 {
    var visitors = random_visitors(edit rng), group = visitors.with_passes()
    (entries_before, _, _) = price_on_passes(group) else continue

    // Any area but the two gates may be replaced, and any link.
    other = random_world(edit rng)
    for i, edit area in visitors.world.areas {
      if i != 0 and i != visitors.gate and rng.below(2) == 0 { area = other.areas[i] }
    }

    if rng.below(2) == 0 { visitors.world.links[0] = other.links[0] }

    var layover = visitors.layover()
    group.rework(edit layover, [], :keep_passes)
    lowest = visitors.world.lowest_price(visitors.start, visitors.end, visitors.gate)
    entries = price_on_passes(group)?.0
    expect group.has_passes() == (lowest is not none)
    if (entries else 0) > entries_before {
      expect entries == lowest?.0
      added += 1
    }
  }

  expect added > 30
}

// The permits of each traveler in a group. Days count from 0, which is the 2nd of March.
data Wallets { permits: List<List<Permit>> }

fn random_wallets(edit rng: random.Rng) -> Wallets {
  var permits = List.filled(2, List<Permit>())
  for who, edit own in permits {
    for i in 0..1 + rng.below(3) {
      own.push(Permit {
        ..permit("V{who}X{i}", if rng.below(5) == 0 { :multiple } else { :single }),
        valid_from: march(2 + rng.below(4)),
      })
    }
  }

  Wallets { permits }
}

// Whether everyone can make so many entries, if the first sets off at this hour.
fn Wallets.cover(self, entries: Int, first_entry: Int) -> Bool {
  @permits.all(own => {
    begun = own.filter(it => it.valid_from <= march(2 + first_entry / 24))
    begun.size >= entries or begun.any(it => it.entries is :multiple)
  })
}

// The model for people with permits. It keeps apart the ways that differ in their entries or in the
// day of the first, and in the end takes the cheapest that the permits cover.
fn Visitors.lowest_covered_price(self, wallets: Wallets) -> Price? {
  var ways = List.filled(@end + 4, Map<(Int, Int, Int), Price>())
  ways[@start][(0, 0, 0)] = (0, 0, 0)
  for hour in @start..@end {
    for (here, _, first_day), price in copy ways[hour] {
      var moves = List<(Int, Int, Price)>()
      if not is_shut(@world.areas[here].shut, hour) { moves.push((hour + 1, here, price)) }
      for link in @world.links {
        if link.from != here and (link.one_way or link.to != here) { continue }
        there = link.from + link.to - here
        if @world.is_clear(link, hour, there) {
          moves.push((hour + link.hours, there, @world.price_after(price, link, here, there)))
        }
      }

      for (then, there, total) in moves {
        key = (there, total.0, if price.0 == 0 and total.0 == 1 { hour / 24 } else { first_day })
        if total <= (ways[then].get(key) else total) { ways[then][key] = total }
      }
    }
  }

  ways[@end]
    .filter_map(((here, entries, first_day), price) => {
      if here == @gate and wallets.cover(entries, first_day * 24) { price } else { none }
    })
    .min()
}

// This airport is in Tokyo, so that its days aren't those of UTC.
fn tokyo_midnight() -> Moment { at("01T15:00") }

// A group that has no passes yet, and its layover.
fn Visitors.in_tokyo(self, wallets: Wallets) -> (Group, Layover) {
  var tables = Airport { ..@world.tables(), time_zone: "Asia/Tokyo" }, flights = @layover().flights
  for edit row in tables.documents { row.entry = :with_permit }
  flights.arrival.at = tokyo_midnight() + 1h * @start
  flights.departure.at = tokyo_midnight() + 1h * @end
  child =
    traveler("kid", [passport(if @world.is_watched { "UN" } else { "FREE" }, wallets.permits[1])])
  group = Group(traveler("ann", [passport("FREE", wallets.permits[0])]), [child])
  (group, Layover(tables, flights, tokyo_midnight()))
}

fn Visitors.with_permits(self, wallets: Wallets) -> Group {
  var (group, layover) = @in_tokyo(wallets)
  group.rework(edit layover, [], :start_afresh)
  group
}

// No walk could begin at an earlier hour, with the wait at its other end.
fn World.expect_early_walks(self, group: Group, wallets: Wallets) {
  journey = group.travelers[0].journey
  first_entry = journey.passes.find_where(pass => pass.border is :enter(_))
  legs = journey.route()
  for i in 1..legs.size {
    link = @links[number(legs[i].walk?.link else panic("it has a walk"))]
    there = number(legs[i].area)
    sets_off = (legs[i - 1].until - tokyo_midnight()).seconds() / 3600
    for hour in (legs[i - 1].from - tokyo_midnight()).seconds() / 3600..sets_off {
      expect not @is_clear(link, hour, there)
        or (any waiting in hour..sets_off { is_shut(@areas[there].shut, waiting + link.hours) })
        or (first_entry == i and not wallets.cover(journey.planned_entries().size, hour))
    }
  }
}

test "a group with permits gets the best route that they cover, whenever the model finds one" {
  set_time_limit(120s)
  var rng = random.new(4), waited = 0, waited_for_dearer = 0
  for _ in 0..30_000 {
    var visitors = random_visitors(edit rng)
    visitors.end += rng.below(24)
    Visitors { world, start, end, gate } = visitors
    best = world.lowest_price(start, end, gate) else continue
    if best.0 == 0 { continue }

    wallets = random_wallets(edit rng)
    group = visitors.with_permits(wallets)
    price = visitors.lowest_covered_price(wallets)
    expect price_on_passes(group) == price
    world.expect_early_walks(group, wallets)
    expect group.has_passes() != group.needs().any(own => own.has(:entry_permit))

    waited += Int(price is not none and not wallets.cover(best.0, start))
    waited_for_dearer += Int(price is some(found) and found > best)
  }

  expect waited > 100 and waited_for_dearer > 30
}

// A booking, in hours from the same midnight as the visitors' own.
data Wish { area: Int, from: Int, until: Int }

fn random_wish(edit rng: random.Rng, visitors: Visitors) -> Wish {
  from = visitors.start - 3 + rng.below(1 + (visitors.end - visitors.start) / 2)
  Wish { area: rng.below(4), from, until: from + 1 + rng.below(40) }
}

fn Wish.booking(self, midnight: Moment) -> Booking {
  Booking { area: "{@area}", from: midnight + 1h * @from, until: midnight + 1h * @until }
}

// Entries, the stay's half hours as a negative number, escorted legs and hours of walking. A stay
// that ends a minute early, to reach an area before it closes, loses a whole half.
type Rank = (Int, Int, Int, Int)

fn rank(price: Price, halves: Int) -> Rank { (price.0, -halves, price.1, price.2) }
fn halves(stay: Booking) -> Int { (stay.until - stay.from).seconds() / 1800 }

// Where a traveler is, how many half hours of their stay they've had, and the day of their first
// entry, if they need permits.
data Progress { here: Int, stayed: Int = 0, is_over: Bool = false, first_day: Int = 0 }

// The model for beds. Each half hour, a traveler waits, adds to their stay or sets off along a
// link.
fn Visitors.best_rank(self, wish: Wish, wallets: Wallets? = none) -> Rank? {
  var ways = List.filled(2 * @end + 8, Map<Progress, Price>())
  ways[2 * @start][Progress { here: 0 }] = (0, 0, 0)
  for half in 2 * @start..2 * @end {
    for was, price in copy ways[half] {
      var moves = List<(Int, Progress, Price)>()
      broken_off = Progress { ..was, is_over: was.stayed > 0 }
      if not is_shut(@world.areas[was.here].shut, half / 2) {
        moves.push((half + 1, broken_off, price))
        counts = was.here == wish.area and wish.from <= half / 2 < min(wish.until, @end - 2)
        if counts and not was.is_over {
          moves.push((half + 1, Progress { ..was, stayed: was.stayed + 1 }, price))
        }
      }

      for link in @world.links {
        if link.from != was.here and (link.one_way or link.to != was.here) { continue }
        (there, arrives) = (link.from + link.to - was.here, half + 2 * link.hours)
        if is_shut(@world.areas[there].shut, arrives / 2) { continue }
        if any walking in half..arrives { is_shut(link.shut, walking / 2) } { continue }
        total = @world.price_after(price, link, was.here, there)
        is_first_entry = wallets is not none and price.0 == 0 and total.0 == 1
        first_day = if is_first_entry { half / 48 } else { was.first_day }
        moves.push((arrives, Progress { ..broken_off, here: there, first_day }, total))
      }

      for (then, next, total) in moves {
        if total <= (ways[then].get(next) else total) { ways[then][next] = total }
      }
    }
  }

  ways[2 * @end]
    .filter_map((last, price) => {
      if wallets is some(held) and not held.cover(price.0, last.first_day * 24) { return none }
      if last.here == @gate and last.stayed > 0 { rank(price, last.stayed) } else { none }
    })
    .min()
}

// No walk could begin at an earlier hour, with the wait at its other end, unless that would cut
// into the stay.
fn World.expect_early_walks_around(self, stay: Booking, legs: [Leg], midnight: Moment) {
  for i in 1..legs.size {
    link = @links[number(legs[i].walk?.link else panic("it has a walk"))]
    (there, here) = (number(legs[i].area), legs[i - 1])
    ready = if here.from <= stay.from < here.until { stay.until } else { here.from }
    sets_off = (here.until - midnight).seconds().ceil_div(3600)
    for hour in (ready - midnight).seconds().ceil_div(3600)..sets_off {
      expect not @is_clear(link, hour, there)
        or any waiting in hour..sets_off { is_shut(@areas[there].shut, waiting + link.hours) }
    }
  }
}

test "the search finds a route with a stay whenever a model does, and one that's as good" {
  set_time_limit(120s)
  var rng = random.new(5), found = 0, dearer = 0, cut_by_a_minute = 0
  midnight = at("01T00:00")
  for _ in 0..3_000 {
    visitors = random_visitors(edit rng)
    Visitors { world, start, end, gate } = visitors
    wish = random_wish(edit rng, visitors)
    trip = Trip { from: "0", start: midnight + 1h * start, to: "{gate}", end: midnight + 1h * end }
    times = Timetable(world.tables(), trip.start, trip.end)
    wanted = wish.booking(midnight).usable(midnight, trip.end)
    nearby = ways_without_entry(times, trip, world.is_watched) else panic("both ends exist")
    there = nearby.with_entries(times, trip, trip.start)
    legs = there.best_route(times, trip, there.ways_on(times, trip, trip.start), wanted) else {
      expect visitors.best_rank(wish) is none
      continue
    }

    stay = wanted.stay_on(legs) else panic("the route has no stay")
    expect rank(world.price_of(legs), halves(stay)) == visitors.best_rank(wish)
    world.expect_early_walks_around(stay, legs, midnight)

    found += 1
    dearer += Int(world.price_of(legs) != world.lowest_price(start, end, gate))
    cut_by_a_minute += Int(stay.until.seconds() % 3600 != 0)
  }

  expect found > 1_000 and dearer > 300 and cut_by_a_minute > 10
}

test "a group with permits gets the best stay that they cover, and is told why if there's none" {
  set_time_limit(120s)
  var rng = random.new(6), waited = 0, without_papers = 0
  for _ in 0..4_000 {
    var visitors = random_visitors(edit rng)
    visitors.end += rng.below(24)
    (wish, wallets) = (random_wish(edit rng, visitors), random_wallets(edit rng))
    if not visitors.world.areas.any(area => area.is_landside) { continue }

    covered = visitors.best_rank(wish, wallets)
    var (group, layover) = visitors.in_tokyo(wallets)
    group.book_beds(wish.booking(tokyo_midnight()), edit layover, []) catch e {
      best = visitors.best_rank(wish)
      expect covered is none and e.code == if best is none { "no_route" } else { "no_papers" }
      without_papers += Int(best is not none)
      continue
    }

    stay = group.bed.booking() else panic("it was booked")
    price = price_on_passes(group) else panic("it has passes")
    expect rank(price, halves(stay)) == covered
    waited += Int(not wallets.cover(price.0, visitors.start))
  }

  expect waited > 50 and without_papers > 100
}
