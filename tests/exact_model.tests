// A model for props of any size, in fractions that can't overflow. Each prop is a column of sand,
// wax or water, whose ends move at steady speeds. Time leaps to the next place where something
// could be seen, and a watcher notes what has changed.

import ./ratio { Ratio, exact, exactly }
import /src/candle { Burn }
import /src/fraction { Fraction, zero }
import /src/plan { Action, Cue, Event, PropId, Step, Until }
import /src/props { Prop }
import /src/refusal { Reason }
import /src/timeline { Entry }

// Only a candle's foot ever moves. A whole candle is 1 high.
type Column {
  prop: Prop,
  head: Ratio,
  foot: Ratio = exactly(0),
  is_lying: Bool = false,
  is_lit: [Bool; 2] = [false, false],
}

pub type ExactModel {
  columns: List<Column>,
  time: Ratio,
  pub entries: List<Entry>,
  // The time and the cue of each step so far.
  taken: List<(Ratio, Cue)> = [],
  // Whether the last step needed a fraction that doesn't fit, out of those that NOTES.md lists.
  pub may_overflow: Bool = false,
}

fn Column.new(prop: Prop) -> Column {
  head = match prop {
    :glass(_) => exactly(0)
    :candle(_) => exactly(1)
    :jug(jug) => exact(jug.water)
  }

  Column { prop, head }
}

fn Column.amount(self) -> Ratio { @head.minus(@foot) }

fn Column.is_empty(self) -> Bool { @head == @foot }

fn Column.is_uneven(self) -> Bool { @prop is :candle(candle) and candle.burn is :uneven }

// Returns how fast the head falls, and how fast the foot rises.
fn Column.speeds(self) -> [Ratio; 2] {
  still = exactly(0)
  if @is_empty() { return [still, still] }

  match @prop {
    :glass(_) => [if @is_lying { still } else { exactly(1) }, still]
    :jug(jug) => [exact(jug.leak), still]
    :candle(candle) => {
      flame = exactly(1).over(exact(candle.duration))
      [if @is_lit[0] { flame } else { still }, if @is_lit[1] { flame } else { still }]
    }
  }
}

fn Column.speed(self) -> Ratio { @speeds()[0].plus(@speeds()[1]) }

fn Column.marks(self) -> List<Fraction> {
  var marks = List<Fraction>()
  if @prop is :jug(jug) {
    for mark in jug.marks { marks.push_unique(mark) }
  } else if @prop is :candle(candle) and candle.burn is :even(listed) {
    for mark in listed { marks.push_unique(mark) }
  }

  marks
}

fn Column.height_of(self, mark: Fraction) -> Ratio {
  if @prop is :jug(_) { exact(mark) } else { exactly(1).minus(exact(mark)) }
}

// Returns whether a mark is under water, or has wax on both sides.
fn Column.covers(self, mark: Fraction) -> Bool {
  height = @height_of(mark)
  height.is_below(@head) and (@prop is :jug(_) or @foot.is_below(height))
}

// Returns how long it takes for each covered mark to be reached, and for the column to be gone.
fn Column.waits(self) -> List<Ratio> {
  if @speed().sign() == 0 { return [] }

  [fall, rise] = @speeds()
  var waits = List<Ratio>()
  for mark in @marks().filter(mark => @covers(mark)) {
    var arrivals = List<Ratio>()
    if fall.sign() > 0 { arrivals.push(@head.minus(@height_of(mark)).over(fall)) }
    if rise.sign() > 0 { arrivals.push(@height_of(mark).minus(@foot).over(rise)) }
    if least(arrivals) is some(wait) { waits.push(wait) }
  }

  waits + [@amount().over(@speed())]
}

// Returns how far each end moves until each of the column's coming events.
fn Column.distances(self) -> List<Ratio> {
  @waits().flat_map(wait => @speeds().map(speed => speed.times(wait)))
}

// Returns what's left, the sand in the lower bulb, and the wax that has gone from each end.
fn Column.contents(self) -> List<Ratio> {
  if @prop is :jug(_) { [@amount()] } else { [@amount(), @brim().minus(@head), @foot] }
}

fn least(values: [Ratio]) -> Ratio? {
  var lowest = copy try values.first()
  for value in values {
    if value.is_below(lowest) { lowest = value }
  }

  lowest
}

// Lets time pass, and returns what's seen.
fn Column.run(edit self, id: PropId, elapsed: Ratio) -> List<Event> {
  if @speed().sign() == 0 { return [] }

  covered = @marks().filter(mark => @covers(mark))
  [fall, rise] = @speeds()
  @head = @head.minus(fall.times(elapsed))
  @foot = @foot.plus(rise.times(elapsed))

  var seen = covered.filter(mark => not @covers(mark)).map(mark => Event.reaches_mark(id, mark))
  if @is_empty() {
    if @is_lit == [true, true] { seen.push(:flames_meet(id)) }
    seen.push(:runs_out(id))
  }

  seen
}

fn Column.brim(self) -> Ratio {
  match @prop {
    :glass(glass) => exact(glass.duration)
    :candle(_) => exactly(1)
    :jug(jug) => exact(jug.capacity)
  }
}

fn Column.shows_its_level(self) -> Bool {
  @is_empty() or @head == @brim() or @marks().any(mark => exact(mark) == @head)
}

pub fn ExactModel.new(props: [Prop]) -> ExactModel {
  var model = ExactModel { columns: props.map(prop => Column(prop)), time: exactly(0), entries: [] }
  model.note([]) catch _ { panic("the props were given as fractions") }
  model
}

pub fn ExactModel.present(self) -> read Entry { @entries[@entries.size - 1] }

// All that an action can change about a prop, or an answer can ask. Only a jug has water, and only
// a candle has a way to burn.
pub data Look { water: Ratio?, burn: Burn?, amount: Ratio, is_lying: Bool, flames: [Bool; 2] }

pub fn ExactModel.looks(self) -> List<Look> {
  @columns.map(column => Look {
    water: if column.prop is :jug(_) { column.amount() } else { none },
    burn: if column.prop is :candle(candle) { candle.burn } else { none },
    amount: column.amount(),
    is_lying: column.is_lying,
    flames: if column.is_empty() { [false, false] } else { column.is_lit },
  })
}

pub fn ExactModel.take_step(edit self, step: Step) fails Reason {
  @may_overflow = false
  due = @time_of(step.cue) else fail :mistake(:never_comes)
  if due.is_below(@time) { fail :mistake(:never_comes) }

  @need([due])
  while @time.is_below(due) {
    wait = @next_wait() else fail :guess(:nothing_to_see(fit(due)))
    if due.is_below(@time.plus(wait)) { fail :guess(:nothing_to_see(fit(due))) }
    @pass(wait)
  }

  @taken.push((@time, step.cue))
  for action in step.actions { @act(action) }
  last = @entries.size - 1
  @entries[last].actions.extend(step.actions)
  @entries[last].left = @left()
}

// Moves on to the next time that something is seen, if there is one.
pub fn ExactModel.leap(edit self) fails Reason {
  if @next_wait() is some(wait) { @pass(wait) }
}

fn ExactModel.next_wait(edit self) -> Ratio? {
  waits = @columns.flat_map(column => column.waits())
  @need(waits + @columns.flat_map(column => column.distances()))
  wait = try least(waits)
  @need([@time.plus(wait)])
  wait
}

fn ExactModel.pass(edit self, wait: Ratio) fails Reason {
  var seen = List<Event>()
  for id in 0..@columns.size {
    @need(@columns[id].speeds().map(speed => speed.times(wait)))
    seen.append(@columns[id].run(id, wait))
    @need(@columns[id].contents())
  }

  @time = @time.plus(wait)
  @note(seen)
}

fn ExactModel.need(edit self, values: [Ratio]) {
  if values.any(value => value.abs().fitted() is none) { @may_overflow = true }
}

// A number that a timeline or a refusal gives has to fit.
fn fit(value: Ratio) -> Fraction fails Reason { value.fitted() else fail :overflow }

fn ExactModel.left(self) -> List<Fraction?> fails Reason {
  @columns.map(column => if column.is_uneven() { none } else { some(fit(column.amount())) })
}

fn ExactModel.note(edit self, events: [Event]) fails Reason {
  @entries.push(Entry { time: fit(@time), events, actions: [], left: @left() })
}

fn ExactModel.column(self, id: PropId) -> edit Column fails Reason {
  @columns.get(id) else fail :mistake(:no_such_prop(id))
}

fn ExactModel.time_of(edit self, cue: Cue) -> Ratio? fails Reason {
  match cue {
    :now => @time
    :at(time) => exact(time)
    :after(wait) => @time.plus(exact(wait))
    :on(event) => @time_to_see(event)
    :left(id, amount) if amount.numerator == 0 => {
      is_tipped = @present().actions.any(action => {
        action is :drain(jug) | :drain_to(jug, _) | :pour(jug, _, _) and jug == id
      })

      if is_tipped and @column(id).is_empty() { @time } else { @time_to_see(:runs_out(id)) }
    }
    :left(id, amount) => {
      column = @column(id)
      if column.is_uneven() { fail :guess(:uneven_candle(id)) }

      excess = column.amount().minus(exact(amount))
      if excess.sign() == 0 { return @time }
      if excess.sign() < 0 or column.speed().sign() == 0 { return none }

      wait = excess.over(column.speed())
      @need([excess, wait])
      if column.is_lit == [true, true] { @need([excess.over(exactly(2))]) }
      @time.plus(wait)
    }
  }
}

// Watches a copy of the prop by itself, until the event is seen or the prop is still.
fn ExactModel.time_to_see(edit self, event: Event) -> Ratio? fails Reason {
  id = match event {
    :runs_out(prop) | :flames_meet(prop) | :reaches_mark(prop, _) => prop
  }

  var column = copy @column(id), time = copy @time
  if event is :reaches_mark(_, mark) {
    if column.is_uneven() { fail :guess(:uneven_candle(id)) }
    if not column.marks().has(mark) { fail :guess(:no_such_mark(id, mark)) }
  }

  @need(column.waits() + column.distances())
  while least(column.waits()) is some(wait) {
    time = time.plus(wait)
    if column.run(id, wait).has(event) { return time }
  }

  is_used = @taken.has((@time, :on(event)))
    or (event is :runs_out(_) and @taken.has((@time, :left(id, zero))))
  is_undone = match event {
    :runs_out(_) => not @column(id).is_empty()
    :reaches_mark(_, mark) => @column(id).prop is :jug(_) and @column(id).head != exact(mark)
    :flames_meet(_) => false
  }

  if @present().events.has(event) and not is_used and not is_undone { @time } else { none }
}

fn ExactModel.glass(self, id: PropId) -> edit Column fails Reason {
  if @column(id).prop is not :glass(_) { fail :mistake(:wrong_kind(id)) }
  @columns[id]
}

fn ExactModel.candle(self, id: PropId) -> edit Column fails Reason {
  if @column(id).prop is not :candle(_) { fail :mistake(:wrong_kind(id)) }
  @columns[id]
}

fn ExactModel.jug(self, id: PropId) -> edit Column fails Reason {
  if @column(id).prop is not :jug(_) { fail :mistake(:wrong_kind(id)) }
  @columns[id]
}

fn ExactModel.act(edit self, action: Action) fails Reason {
  match action {
    :flip(id) => {
      edit glass = @glass(id)
      glass.head = glass.brim().minus(glass.head)
      glass.is_lying = false
    }
    :lay_down(id) => @glass(id).is_lying = true
    :stand_up(id) => @glass(id).is_lying = false
    :light(id, end) => {
      if @candle(id).is_empty() { fail :mistake(:spent_candle(id)) }
      @candle(id).is_lit[Int(end)] = true
    }
    :snuff(id, end) => @candle(id).is_lit[Int(end)] = false
    :fill(id) => @move_water(none, id, @jug(id).brim().minus(@jug(id).head))
    :fill_to(id, level) => @move_water(none, id, exact(level).minus(@jug(id).head))
    :drain(id) => @move_water(id, none, @jug(id).amount())
    :drain_to(id, level) => @move_water(id, none, @jug(id).head.minus(exact(level)))
    :pour(from, into, until) => {
      water = water_to_pour(@jug(from), @jug(into), until)
      if from == into { fail :mistake(:same_jug(from)) }
      @need([water, @jug(from).head.minus(water), @jug(into).head.plus(water)])
      if until is :empty_or_full { @need([@jug(into).brim().minus(@jug(into).head)]) }
      @move_water(from, into, water)
    }
  }
}

fn water_to_pour(source: Column, target: Column, until: Until) -> Ratio {
  match until {
    :empty_or_full => {
      space = target.brim().minus(target.head)
      if space.is_below(source.head) { space } else { source.head }
    }
    :source_at(level) => source.head.minus(exact(level))
    :target_at(level) => exact(level).minus(target.head)
    :moved(amount) => exact(amount)
  }
}

// Water comes from the tap if `from` is none, and goes down the drain if `into` is.
fn ExactModel.move_water(edit self, from: PropId?, into: PropId?, water: Ratio) fails Reason {
  if from is some(id) { @columns[id].head = @columns[id].head.minus(water) }
  if into is some(id) { @columns[id].head = @columns[id].head.plus(water) }

  jugs = [from, into].filter_map(id => id).map(id => @columns[id])
  if water.sign() < 0 or jugs.any(jug => jug.head.sign() < 0 or jug.brim().is_below(jug.head)) {
    fail :mistake(:out_of_reach)
  }

  if water.sign() > 0 and not jugs.any(jug => jug.shows_its_level()) {
    fail :guess(:unmarked_level)
  }
}
