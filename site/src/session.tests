// Takes random steps on the page and on a plain model of it, which shares no code with the page.
import random
import test_tabs { BrowserTab, css, wait }
import ./helpers { Listener, chord_shown, chords_listed, open_slowly_drawn }
import ./musician { played_for, read_note }
import ./plain_trips { Wish, chord_of, obeys, verdict }
import ./speaker { Speaker }
import ./names

with test_tabs, Speaker = Listener {}

const children: List<Text> = ["Milo", "Juno", "Pip", "Rosa", "Theo"]

// A choice among however many there are at the time.
type Pick = Int where 0 <= it < 60

type Step =
  | move_child(Pick, Pick)
  | add_leap(Pick, Pick)
  | remove_leap(Pick)
  | one_more
  | one_fewer
  | undo
  | redo
  | choose_chord(Pick)
  | add_chord(Pick)
  | remove_chord(Pick)
  | flip_come_home
  | flip_named_only
  | open_progression
  | flip_bass
  | play_or_pause
  | leap_on
  | leap_on_and_back
  | slide(Pick)
  | pass_time(Pick)

// Each leap is a leaper and their friend.
data ModelPlan { start: List<Int>, order: List<(Int, Int)>, wish: Wish = Wish {} }

data Model {
  plan: ModelPlan,
  past: List<ModelPlan> = [],
  future: List<ModelPlan> = [],
  is_on_route: Bool = false,
  is_on_progression: Bool = false,
  has_fifths: Bool = false,
}

fn Model.change_to(edit self, plan: ModelPlan) {
  if plan == @plan { return }
  @past.push(replace(edit @plan, plan))
  @future.clear()
}

fn stops_along(start: [Int], leaps: [(Int, Int)]) -> List<List<Int>> {
  var places = start.map(pitch => pitch), stops = [copy places].map(stop => copy stop)
  for (leaper, friend) in leaps {
    places[leaper] = (places[friend] + (places[friend] - places[leaper]) + 12) % 12
    stops.push(places)
  }

  stops
}

fn journey(plan: ModelPlan) -> List<List<Int>> {
  var rounds = 1
  while stops_along(plan.start, plan.order.repeat(rounds)).last() != plan.start { rounds += 1 }
  stops_along(plan.start, plan.order.repeat(rounds))
}

fn read_chord(name: Str) -> List<Int> { played_for(name).map(pitch => Int(pitch)) }

fn chosen_chord(tab: BrowserTab) -> List<Int> {
  read_chord(tab.name_of(css(".island[aria-pressed=true]")).cut(':').0)
}

fn child_named(name: Str) -> Int { children.find(name) else panic("there's no such child") }

fn listed_leaps(tab: BrowserTab) -> List<(Int, Int)> {
  tab.texts(css(".who")).map(line => {
    words = line.words().list()
    (child_named(words[0]), child_named(words[2]))
  })
}

// Reads "The globe, with Milo on C, Juno on E, …".
fn places_shown(tab: BrowserTab) -> List<Int> {
  description = tab.name_of(css(".globe"))
  description.split(',').list()[1..].map(part => read_note(part.cut_last(' ').1 else ""))
}

fn number_in(text: Str) -> Int { text.to_int() else panic("that isn't a number") }

fn position(tab: BrowserTab) -> Int { number_in(tab.value("Place in the trip")) }

fn edit_plan(tab: BrowserTab, edit model: Model, step: Step) {
  var plan = copy model.plan
  count = plan.start.size
  match step {
    :move_child(child, pitch) => {
      plan.start[child % count] = pitch % 12
      if plan != model.plan {
        tab.type("{children[child % count]} starts on", names.pitch_name(pitch % 12))
      }
    }
    :add_leap(child, further) if plan.order.size < 12 => {
      (leaper, friend) = (child % count, (child + 1 + further % (count - 1)) % count)
      plan.order.push((leaper, friend))
      tab.click("Add {children[leaper]} over {children[friend]}")
    }
    :remove_leap(pick) if not plan.order.is_empty() => {
      at = pick % plan.order.size
      (leaper, friend) = plan.order.remove(at)
      tab.click("Remove leap {at + 1}, {children[leaper]} over {children[friend]}")
    }
    :one_more if count < 5 => {
      tab.click("One more")
      plan.start.push(number_in(tab.value("{children[count]} starts on")))
    }
    :one_fewer if count > 3 => {
      plan.start.truncate(count - 1)
      plan.order.retain(((leaper, friend)) => leaper != count - 1 and friend != count - 1)
      tab.click("One fewer")
    }
    else => {}
  }

  model.change_to(plan)
}

fn edit_progression(tab: BrowserTab, edit model: Model, step: Step) {
  tab.click("Progression")
  (model.is_on_route, model.is_on_progression) = (false, true)
  var plan = copy model.plan
  match step {
    :remove_chord(pick) if not plan.wish.chords.is_empty() => {
      turn = pick % plan.wish.chords.size
      plan.wish.chords.remove(turn)
      tab.click(css("[aria-label^='Remove chord {turn + 1},']"))
    }
    :flip_come_home => {
      plan.wish.comes_home = not plan.wish.comes_home
      tab.click("Come home")
    }
    :flip_named_only => {
      plan.wish.is_named_only = not plan.wish.is_named_only
      tab.click("Named chords only")
    }
    else => {}
  }

  model.change_to(plan)
}

fn take_step(tab: BrowserTab, edit model: Model, step: Step) {
  match step {
    :undo => if model.past.pop() is some(plan) {
      tab.click("Undo")
      model.future.push(replace(edit model.plan, plan))
    }
    :redo => if model.future.pop() is some(plan) {
      tab.click("Redo")
      model.past.push(replace(edit model.plan, plan))
    }
    :choose_chord(pick) => {
      tab.click("Atlas")
      cells = tab.texts(css("tbody tr:not(.divider) td"))
      islands = List.filled_by(cells.size, at => at).filter(at => cells[at] != "")
      at = islands[pick * islands.size / 60]
      tab.click(css("#island-{at / 12}-{at % 12}"))
      (model.is_on_route, model.is_on_progression) = (true, false)
    }
    :add_chord(pick) => {
      take_step(tab, edit model, :choose_chord(pick))
      var plan = copy model.plan
      plan.wish.chords.push(chosen_chord(tab))
      tab.click("Add to progression")
      model.change_to(plan)
    }
    :remove_chord(_) | :flip_come_home | :flip_named_only | :open_progression =>
      edit_progression(tab, edit model, step)
    :flip_bass => {
      model.has_fifths = not model.has_fifths
      tab.type("Bass", if model.has_fifths { "Root and fifth" } else { "Root" })
    }
    :play_or_pause => if tab.is_enabled(css(".play")) { tab.click(css(".play")) }
    :leap_on => if tab.is_enabled("One leap on") { tab.click("One leap on") }
    :leap_on_and_back => if tab.is_enabled("One leap on") {
      tab.click("One leap on")

      // If that only hurried the trip's last leap to its end, nobody is in the air.
      took_off = position(tab) - if tab.is_enabled("One leap on") { 0 } else { 1 }
      tab.click("One leap back")
      expect position(tab) == took_off
    }
    :slide(pick) => {
      last = number_in(tab.attribute("Place in the trip", "max") else "")
      tab.type("Place in the trip", "{pick % (last + 1)}")
    }
    :pass_time(tenths) => wait(100ms * tenths)
    else => {
      tab.click("Journey")
      (model.is_on_route, model.is_on_progression) = (false, false)
      edit_plan(tab, edit model, step)
    }
  }
}

// The page picks one of the shortest trips, so that's checked here.
fn progression_stops(tab: BrowserTab, plan: ModelPlan) -> List<List<Int>> {
  expect chords_listed(tab).map(name => read_chord(name)) == plan.wish.chords
  expect tab.is_checked("Come home") == plan.wish.comes_home
  expect tab.is_checked("Named chords only") == plan.wish.is_named_only
  stops = stops_along(plan.start, listed_leaps(tab))
  :fewest(leap_count) = verdict(plan.start, plan.wish) else {
    expect stops.size == 1 and tab.is_visible("There's no way") and tab.is_disabled("Play")
    return stops
  }

  expect stops.size == leap_count + 1 and obeys(stops, plan.wish) and tab.is_enabled(css(".play"))
  stops
}

// The stops of the trip that should be on show. The page picks the route, so that's checked here.
fn expected_stops(tab: BrowserTab, model: Model) -> List<List<Int>> {
  if model.is_on_progression { return progression_stops(tab, model.plan) }
  if not model.is_on_route {
    expect tab.count(css(".island[aria-pressed=true]")) == 0
    if tab.count(css(".journey")) == 1 { expect listed_leaps(tab) == model.plan.order }
    return journey(model.plan)
  }

  stops = stops_along(model.plan.start, listed_leaps(tab))
  expect chord_of(stops[stops.size - 1]) == chosen_chord(tab)
  stops
}

fn roll(edit dice: random.Rng) -> Pick { Pick(dice.below(60)) }

// Each kind of step comes three times, in a shuffled order.
fn shuffled_steps(seed: Int) -> List<Step> {
  var dice = random.new(u64.wrap(seed)), steps = List<Step>()
  for _ in 0..3 {
    steps.push(:move_child(roll(edit dice), roll(edit dice)))
    steps.append([:add_leap(roll(edit dice), roll(edit dice)), :remove_leap(roll(edit dice))])
    steps.append([:one_more, :one_fewer, :undo, :redo, :choose_chord(roll(edit dice))])
    steps.append([:add_chord(roll(edit dice)), :remove_chord(roll(edit dice)), :open_progression])
    steps.append([:flip_come_home, :flip_named_only, :flip_bass, :leap_on_and_back])
    steps.append([:play_or_pause, :leap_on, :slide(roll(edit dice)), :pass_time(roll(edit dice))])
  }

  dice.shuffle(edit steps)
  steps
}

// A session takes some seconds in Chromium, so there are a few long ones in place of 200 generated.
test "whatever is pressed, the children follow the rules, and what's heard is what's shown" {
  set_time_limit(120s)
  steps = shuffled_steps(each(0..5))
  tab = open_slowly_drawn("/?plan=0.4.7-MJ.PM_0.4.9")
  plan = ModelPlan { start: [0, 4, 7], order: [(0, 1), (2, 0)], wish: Wish { chords: [[0, 4, 9]] } }
  var model = Model { plan, is_on_progression: true }
  for step in steps {
    (before, batches) = (copy model.plan, Speaker.play.calls.size)
    take_step(tab, edit model, step)
    is_new_plan = model.plan.start != before.start or model.plan.order != before.order
    if is_new_plan or (model.is_on_progression and model.plan.wish != before.wish) {
      model.is_on_route = false
      expect position(tab) == if step is :add_leap(_, _) { model.plan.order.size - 1 } else { 0 }
    }

    stops = expected_stops(tab, model)
    at = position(tab)
    expect tab.attribute("Place in the trip", "max") == "{stops.size - 1}"
    expect places_shown(tab) == stops[at] and played_for(chord_shown(tab)) == chord_of(stops[at])
    expect tab.is_enabled("Undo") == not model.past.is_empty()
    expect tab.is_enabled("Redo") == not model.future.is_empty()

    // Each new bar has the bass that's chosen, and a strum has none.
    for call in Speaker.play.calls[batches..] {
      bass_notes = call.args.notes.count(note => note.voice == :bass)
      expect bass_notes
        == if call.args.notes.size < 8 { 0 } else if model.has_fifths { 2 } else { 1 }
    }

    // While a child is in the air, the speaker already has the chord that they'll land on.
    if tab.is_visible("Pause") and Speaker.play.calls.last() is some(latest) {
      heard = chord_of(latest.args.notes.map(note => note.key % 12))
      coming = stops[if at + 1 < stops.size { at + 1 } else { min(1, at) }]
      expect heard == chord_of(stops[at]) or heard == chord_of(coming)
    }
  }
}
