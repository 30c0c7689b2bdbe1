import random
import ./bottleneck { Bottleneck }
import ./model { Model, Rider, label_of }
import ./samples { edit_at_random, sample_tiles, small_city }
import ./tally { Tally }

fn expect_same_packets(network: Network, model: Model, plan: Plan) {
  expect network.links.size == model.pipes.size
  for at, link in network.links {
    var riders = List<Rider>()
    for crossed, stretch in reverse link.stretches {
      for sent in stretch {
        (label, to) = (label_of(sent), link.wire.to)
        riders.push(Rider { label, crossed })
        expect network.can_work_out(to, sent) == model.can_work_out(to, label)
      }
    }

    expect link.wire == model.pipes[at].wire and riders == model.pipes[at].riders
    expect link.queue().map(label_of) == model.pipes[at].owed + model.pipes[at].queue
  }

  for site in plan.sites {
    expect network.held(site.id).map(label_of) == model.held(site.id)
  }
}

fn expect_same_tiles(network: Network, model: Model, plan: Plan) {
  tiles = sample_tiles()
  for screen in plan.screens() {
    var count = 0
    for tile, bits_at_source in tiles {
      is_known = model.knows(screen.id, tile)
      expect network.shown(screen.id, tile) == if is_known { some(bits_at_source) } else { none }
      if is_known { count += 1 }
      if not is_known and tile % 5 == 0 {
        expect network.freed_by(screen.id, tile).map(other => Int(other))
          == model.freed_by(screen.id, tile)
      }
    }

    expect count_shown(network, screen.id) == count
    Tally { received, shown, tied_up, no_news, needed } = Tally.of(network, screen.id)
    expect [received, shown, tied_up, no_news, needed] == model.counts(screen.id)
  }
}

test "a race agrees with a plain model, through any edits" (seed: Int) {
  set_time_limit(2m)
  var rng = random.new(seed), plan = small_city()
  var race = Race(sample_tiles(), plan), coded = Model(3), ghost = Model(3)
  for _ in 0..20 {
    for _ in 0..3 { edit_at_random(edit plan, edit rng) }
    race.rewire(plan)
    coded.rewire(plan.wires)
    ghost.rewire(plan.wires)
    for _ in 0..rng.below(4) {
      race.beat(plan)
      coded.beat(plan.sites.filter(site => site.role == :relay(:blend)).map(site => site.id))
      ghost.beat([])
    }

    expect_same_packets(race.coded, coded, plan)
    expect_same_packets(race.ghost, ghost, plan)
  }

  expect_same_tiles(race.coded, coded, plan)
  expect_same_tiles(race.ghost, ghost, plan)
}

// How long the model takes to fill every screen, or none if its links run dry first.
fn model_beats(plan: Plan, blenders: [SiteId]) -> Int? {
  var model = Model(3), beats = 0
  model.rewire(plan.wires)
  loop {
    model.beat(blenders)
    beats += 1
    if plan.screens().all(screen => model.knows_all(screen.id, 192)) { return beats }
    if model.pipes.all(pipe => pipe.riders.is_empty()) { return none }
  }
}

test "a forecast is how long the model takes" (seed: Int) {
  set_time_limit(2m)
  var rng = random.new(seed), plan = small_city()
  for _ in 0..6 { edit_at_random(edit plan, edit rng) }
  Forecast { coded, ghost, endings } = Forecast.of(plan)
  expect coded == model_beats(plan, plan.blenders()) and ghost == model_beats(plan, [])
  for screen in plan.screens() {
    expect endings.get(screen.id)
      == some((model_ending(plan, plan.blenders(), screen.id), model_ending(plan, [], screen.id)))
  }
}

fn model_ending(plan: Plan, blenders: [SiteId], screen: SiteId) -> Ending {
  var model = Model(3), beats = 0
  model.rewire(plan.wires)
  loop {
    model.beat(blenders)
    beats += 1
    if model.knows_all(screen, 192) { return :fills(beats) }
    if model.pipes.all(pipe => pipe.riders.is_empty()) { return :short(model.counts(screen)[4]) }
  }
}

test "no whole show beats a stadium's floor, and switching a relay does as foretold" (seed: Int) {
  set_time_limit(2m)
  var rng = random.new(seed), plan = small_city()
  for _ in 0..rng.below(30) { edit_at_random(edit plan, edit rng) }
  stadium = 3 + rng.below(2)
  for relay in plan.blenders() {
    var switched = copy plan
    switched.toggle(relay)
    ending = model_ending(switched, switched.blenders(), stadium)
    expect fills_if_forwarding(plan, relay, stadium) == (ending is :fills(_))
  }

  :narrowest(cut) = Bottleneck.of(plan, stadium) else return
  relays = plan.sites.filter(site => site.role is :relay(_)).map(site => site.id)
  for blenders in [relays, plan.blenders(), []] {
    match model_ending(plan, blenders, stadium) {
      :fills(beat) => expect beat >= cut.floor()
      :short(_) => expect not blenders.is_empty()
    }
  }
}
