// Draws a random day in a small factory, and reports it to a scene's server.
import random
import ./model { Event }
import ./scenes { admin, hour }

pub const hours = 12
pub const wafers: List<Text> = List.filled_by(16, i => "w{i}")
const stations: List<Text> = ["P", "Q", "R", "S", "T", "U"]
const carriers: List<Text> = ["P", "Q", "V"]  // Two share their names with stations.
const lots: List<Text> = ["A", "B", "C", "D"]

fn one_of(names: [Text], edit rng: random.Rng) -> Text { names[rng.below(names.size)] }

// Any other lot, or out of the factory.
fn destination(from: Text?, edit rng: random.Rng) -> Text? {
  lot = one_of(lots, edit rng)
  if from == lot { none } else { lot }
}

// Each hour has moves, handling and an inspection, all at the same moment.
pub fn draw(edit rng: random.Rng) -> List<Event> {
  var day = List<Event>(), places = Map<Text, Text?>()
  for index, wafer in wafers {
    places[wafer] = lots[index % lots.size]
    day.push(:moved(0, wafer, none, places[wafer]))
  }

  for at in 0..hours {
    for _ in 0..2 {
      wafer = one_of(wafers, edit rng)
      to = destination(places[wafer], edit rng)
      move: Event = :moved(at, wafer, places[wafer], to)
      if day.has(move) { continue }  // That would be one report sent twice.
      day.push(move)
      places[wafer] = to
    }

    if rng.below(3) < 2 {
      day.push(:handled(at, one_of(lots, edit rng), "carrier", one_of(carriers, edit rng)))
    }

    day.push(:handled(at, one_of(lots, edit rng), "station", one_of(stations, edit rng)))
    result = if rng.below(5) < 2 { "scratched" } else { "clean" }
    day.push(:inspected(at, one_of(wafers, edit rng), result))
  }

  day
}

// Where an hour of a drawn day falls when that's stretched over four days. Every third is midnight.
pub fn stretched(at: Int) -> Int { (at - 9) * 8 }

pub fn stretch(day: [Event]) -> List<Event> {
  day.map(event => match event {
    :moved(at, wafer, from, to) => Event.moved(stretched(at), wafer, from, to)
    :handled(at, lot, kind, name) => Event.handled(stretched(at), lot, kind, name)
    :inspected(at, wafer, result) => Event.inspected(stretched(at), wafer, result)
  })
}

pub fn try_move(at: Int, wafer: Str, from: Text?, to: Text?) -> Text {
  match (from, to) {
    (none, some(lot)) => scenes.arrive(at, lot, wafer)
    (some(source), some(lot)) => scenes.move(at, source, lot, wafer)
    (some(source), none) => scenes.depart(at, source, wafer)
    (none, none) => panic("a move has a lot at one end")
  }
}

fn send_move(at: Int, wafer: Str, from: Text?, to: Text?) {
  expect try_move(at, wafer, from, to) == "204"
}

fn withdraw(event: Event) {
  path = match event {
    :moved(at, wafer, _, to) => "/moves?wafer={wafer}&at={hour(at)}&to={to else ""}"
    :handled(at, lot, kind, name) => "/handlings?lot={lot}&at={hour(at)}&kind={kind}&name={name}"
    :inspected(at, wafer, result) => "/inspections?wafer={wafer}&at={hour(at)}&result={result}"
  }

  expect admin().delete(path).status() == 204
}

// A report that didn't happen. For a move it's the wafer's next one, and for anything else it's the
// same record with one part wrong.
fn mistake_after(event: Event, edit rng: random.Rng) -> Event {
  match event {
    :moved(at, wafer, _, to) => :moved(at + rng.below(3), wafer, to, destination(to, edit rng))
    :handled(at, lot, kind, name) => match rng.below(4) {
      0 => :handled(rng.below(hours), lot, kind, name)
      1 => :handled(at, one_of(lots, edit rng), kind, name)
      2 => :handled(at, lot, if kind == "carrier" { "station" } else { "carrier" }, name)
      else => :handled(at, lot, kind, one_of(stations, edit rng))
    }
    :inspected(at, wafer, result) => match rng.below(3) {
      0 => :inspected(rng.below(hours), wafer, result)
      1 => :inspected(at, one_of(wafers, edit rng), result)
      else => :inspected(at, wafer, if result == "clean" { "scratched" } else { "clean" })
    }
  }
}

// Reports the day along with some mistakes, and withdraws those as late as it can. The handling and
// the inspections only reach the server after all the moves, shuffled.
pub fn report(day: [Event], edit rng: random.Rng) {
  var wrong_moves = Map<Text, Event>(), wrong_records = List<Event>()
  for index, event in day {
    if event is :moved(at, wafer, from, to) {
      if wrong_moves.swap_remove(wafer) is some(wrong) { withdraw(wrong) }
      send_move(at, wafer, from, to)
    }

    if rng.below(3) > 0 { continue }
    mistake = mistake_after(event, edit rng)
    if mistake is :moved(at, wafer, from, to) {
      if day[..index].has(mistake) { continue }
      send_move(at, wafer, from, to)
      wrong_moves[wafer] = mistake
    } else if not day.has(mistake) {
      wrong_records.push_unique(mistake)
    }
  }

  send_records(day + wrong_records, edit rng)
  for mistake in wrong_moves.values() + wrong_records { withdraw(mistake) }
}

fn send_records(events: [Event], edit rng: random.Rng) {
  var handlings = List<Text>(), inspections = List<Text>()
  for event in events {
    match event {
      :moved(_, _, _, _) => {}
      :handled(at, lot, kind, name) => {
        handlings.push(scenes.handling_record(hour(at), lot, kind, name))
      }
      :inspected(at, wafer, result) => {
        inspections.push(scenes.inspection_record(hour(at), wafer, result))
      }
    }
  }

  rng.shuffle(edit handlings)
  rng.shuffle(edit inspections)
  expect scenes.post_batch("inspections", inspections).status() == 200
  expect scenes.post_batch("handlings", handlings).status() == 200
}

// ## Whole lots

// Reports a drawn day, but with other moves after its arrivals. Some take a whole lot, and some are
// sent late or withdrawn. It returns what happened, with a move for each wafer that was taken.
pub fn report_with_whole_lots(edit rng: random.Rng) -> List<Event> {
  drawn = draw(edit rng)
  var moves = drawn[..wafers.size].map(arrival => copy arrival)
  for arrival in moves {
    if arrival is :moved(at, wafer, from, to) { send_move(at, wafer, from, to) }
  }

  var made_whole = List<Event>()
  for now in 0..hours {
    for _ in 0..4 {
      try_leaving(edit moves, edit made_whole, max(now - rng.below(2), 0), edit rng)
      if rng.below(5) == 0 and moves.size > wafers.size and moves.pop() is some(last) {
        withdraw(last)
        made_whole.retain(move => move != last)
      }
    }
  }

  send_records(drawn, edit rng)
  model.in_order(moves + drawn.filter(event => event is not :moved(_, _, _, _)))
}

// Reports that all of a lot left it, or that one wafer did, and checks the reply against the model.
fn try_leaving(
  edit moves: List<Event>,
  edit made_whole: List<Event>,
  at: Int,
  edit rng: random.Rng,
) {
  from = one_of(lots, edit rng)
  to: Text? = if rng.below(12) == 0 {
    none
  } else {
    one_of(lots.filter(lot => lot != from), edit rng)
  }

  present = model.wafers_in(moves, from, at)
  is_whole = present.is_empty() or rng.below(3) == 0
  taken: List<Text> = if is_whole { present } else { [one_of(present, edit rng)] }
  answer = if is_whole { scenes.take_lot(at, from, to) } else { try_move(at, taken[0], from, to) }
  if is_whole and model.is_repeat(made_whole, at, from, to) {
    expect answer == "409 already_made -"
    return
  }

  if model.refusal(moves, taken, at, from, to) is some(code) {
    expect answer == "409 {code} {if is_whole { "-" } else { "wafers[0]" }}"
    return
  }

  expect answer == if is_whole { "200 {taken.join(" ")}" } else { "204" }
  made = taken.map(wafer => Event.moved(at, wafer, from, to))
  moves.extend(made)
  if is_whole { made_whole.extend(made) }
}
