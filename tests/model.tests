// A plain model, which forecasts nothing and does no arithmetic on fractions. Time goes by in
// ticks, each tick takes whole grains of sand, wax or water, and a watcher notes what can be seen.

import /src/fraction { Fraction }
import /src/plan { Action, Cue, Event, PropId, Step, Until }
import /src/props { Prop }
import /src/refusal { Reason }
import /src/timeline { Entry }

// Each of two candles can halve a time, and the rest is for marks.
const ticks_per_minute = 24

// A jug that leaks loses a drop in each tick, which is 2/3 of a unit in a minute.
const drops_per_unit = 36

// No prop or cue in these tests lasts as long as this.
const patience = 20 * ticks_per_minute

type Thing {
  prop: Prop,
  grains: Int,
  is_lying: Bool = false,
  is_lit: [Bool; 2] = [false, false],
  burned_from_top: Int = 0,
  // The last tick at which it was drained or poured from.
  tipped_at: Int? = none,
}

pub type Model {
  things: List<Thing>,
  tick: Int = 0,
  pub entries: List<Entry> = [],
  // Each event that a step has waited for, with the step's tick.
  used: List<(Event, Int)> = [],
}

fn count(amount: Fraction, per_unit: Int) -> Int {
  require amount.numerator * per_unit % amount.denominator == 0

  amount.numerator * per_unit / amount.denominator
}

fn Thing.new(prop: Prop) -> Thing {
  grains = match prop {
    :glass(_) => 0
    :candle(candle) => count(candle.duration, ticks_per_minute)
    :jug(jug) => count(jug.water, drops_per_unit)
  }

  Thing { prop, grains }
}

fn Thing.grains_per_unit(self) -> Int {
  match @prop {
    :glass(_) => ticks_per_minute
    :candle(candle) => count(candle.duration, ticks_per_minute)
    :jug(_) => drops_per_unit
  }
}

fn Thing.is_uneven(self) -> Bool { @prop is :candle(candle) and candle.burn is :uneven }

fn Thing.marks(self) -> List<Fraction> {
  if @prop is :jug(jug) { return jug.marks }
  if @prop is :candle(candle) and candle.burn is :even(marks) {
    marks.map(mark => mark)
  } else {
    []
  }
}

// Returns whether a mark is under water, or has wax on both sides.
fn Thing.covers(self, mark: Fraction) -> Bool {
  at = count(mark, @grains_per_unit())
  if @prop is :jug(_) { at < @grains } else { 0 < at - @burned_from_top < @grains }
}

fn Thing.tick(edit self, id: PropId) -> List<Event> {
  if @grains == 0 { return [] }

  covered = @marks().filter(mark => @covers(mark))
  @grains -= match @prop {
    :glass(_) => if @is_lying { 0 } else { 1 }
    :candle(_) => @is_lit.count(is_lit => is_lit)
    :jug(jug) => if jug.leak.numerator == 0 { 0 } else { 1 }
  }

  if @is_lit[0] { @burned_from_top += 1 }

  var seen = covered.filter(mark => not @covers(mark)).map(mark => Event.reaches_mark(id, mark))
  if @grains == 0 {
    if @is_lit == [true, true] { seen.push(:flames_meet(id)) }
    seen.push(:runs_out(id))
  }

  seen
}

fn Thing.brim(self) -> Int {
  :jug(jug) = @prop else panic("only a jug has a brim")
  count(jug.capacity, drops_per_unit)
}

fn Thing.shows_its_level(self) -> Bool {
  @grains == 0 or @grains == @brim() or @marks().has(Fraction(@grains, drops_per_unit))
}

pub fn Model.new(props: [Prop]) -> Model {
  var model = Model { things: props.map(prop => Thing(prop)) }
  model.note([])
  model
}

fn Model.time(self) -> Fraction { Fraction(@tick, ticks_per_minute) }

pub fn Model.take_step(edit self, step: Step) fails Reason {
  @wait_for(step.cue)
  last = @entries.size - 1
  if @entries[last].time != @time() { fail :guess(:nothing_to_see(@time())) }

  for action in step.actions { @act(action) }
  @entries[last].actions.extend(step.actions)
  @entries[last].left = @left()
}

fn Model.left(self) -> List<Fraction?> {
  @things.map(thing => {
    if thing.is_uneven() { none } else { some(Fraction(thing.grains, thing.grains_per_unit())) }
  })
}

fn Model.note(edit self, events: [Event]) {
  @entries.push(Entry { time: @time(), events, actions: [], left: @left() })
}

fn Model.sees(self, event: Event) -> Bool {
  @entries.last() is some(entry) and entry.events.has(event) and entry.time == @time()
}

fn Model.is_tipped_out(self, id: PropId) -> Bool {
  @things[id].grains == 0 and @things[id].tipped_at == @tick
}

// Lets ticks go by until the cue has come. If it never does, nothing changes.
fn Model.watch(edit self, has_come: fn(Model) -> Bool) {
  var later = copy self
  for _ in 0..patience {
    later.tick += 1
    var seen = List<Event>()
    for id in 0..later.things.size { seen.append(later.things[id].tick(id)) }
    if not seen.is_empty() { later.note(seen) }
    if has_come(later) {
      self = later
      return
    }
  }
}

fn Model.wait_until(edit self, has_come: fn(Model) -> Bool) fails Reason {
  if not has_come(self) { @watch(has_come) }
  if not has_come(self) { fail :mistake(:never_comes) }
}

fn Model.wait_for(edit self, cue: Cue) fails Reason {
  began = @tick
  match cue {
    :now => {}
    :at(time) => @wait_until(model => model.time() == time)
    :after(wait) => @wait_until(model => model.tick == began + count(wait, ticks_per_minute))
    :on(event) => @wait_to_see(event)
    :left(id, amount) if amount.numerator == 0 and @is_tipped_out(id) =>
      @used.push((:runs_out(id), @tick))
    :left(id, amount) if amount.numerator == 0 => @wait_to_see(:runs_out(id))
    :left(id, _) if @things[id].is_uneven() => fail :guess(:uneven_candle(id))
    :left(id, amount) => @wait_until(model => model.left()[id] == amount)
  }
}

fn Model.wait_to_see(edit self, event: Event) fails Reason {
  if event is :reaches_mark(id, mark) {
    if @things[id].is_uneven() { fail :guess(:uneven_candle(id)) }
    if not @things[id].marks().has(mark) { fail :guess(:no_such_mark(id, mark)) }
  }

  @watch(model => model.sees(event))
  if not @sees(event) or @used.has((event, @tick)) { fail :mistake(:never_comes) }

  is_undone = match event {
    :runs_out(id) => @things[id].grains > 0
    :reaches_mark(id, mark) => @things[id].prop is :jug(_) and @left()[id] != mark
    :flames_meet(_) => false
  }

  if is_undone { fail :mistake(:never_comes) }
  @used.push((event, @tick))
}

fn Model.act(edit self, action: Action) fails Reason {
  match action {
    :flip(id) => {
      edit thing = @things[id]
      :glass(glass) = thing.prop else panic("only a glass is flipped")
      thing.grains = count(glass.duration, ticks_per_minute) - thing.grains
      thing.is_lying = false
    }
    :lay_down(id) => @things[id].is_lying = true
    :stand_up(id) => @things[id].is_lying = false
    :light(id, _) if @things[id].grains == 0 => fail :mistake(:spent_candle(id))
    :light(id, end) => @things[id].is_lit[Int(end)] = true
    :snuff(id, end) => @things[id].is_lit[Int(end)] = false
    :fill(id) => @move_water(none, id, @things[id].brim() - @things[id].grains)
    :fill_to(id, level) => @move_water(none, id, count(level, drops_per_unit) - @things[id].grains)
    :drain(id) => @move_water(id, none, @things[id].grains)
    :drain_to(id, level) => @move_water(id, none, @things[id].grains - count(level, drops_per_unit))
    :pour(from, into, _) if from == into => fail :mistake(:same_jug(from))
    :pour(from, into, until) =>
      @move_water(from, into, drops_to_pour(@things[from], @things[into], until))
  }
}

fn drops_to_pour(source: Thing, target: Thing, until: Until) -> Int {
  match until {
    :empty_or_full => min(source.grains, target.brim() - target.grains)
    :source_at(level) => source.grains - count(level, drops_per_unit)
    :target_at(level) => count(level, drops_per_unit) - target.grains
    :moved(amount) => count(amount, drops_per_unit)
  }
}

// Water comes from the tap if `from` is none, and goes down the drain if `into` is.
fn Model.move_water(edit self, from: PropId?, into: PropId?, drops: Int) fails Reason {
  if from is some(id) {
    @things[id].grains -= drops
    @things[id].tipped_at = @tick
  }

  if into is some(id) { @things[id].grains += drops }

  jugs = [from, into].filter_map(id => id).map(id => @things[id])
  if drops < 0 or not jugs.all(jug => 0 <= jug.grains <= jug.brim()) {
    fail :mistake(:out_of_reach)
  }

  if drops > 0 and not jugs.any(jug => jug.shows_its_level()) { fail :guess(:unmarked_level) }
}
