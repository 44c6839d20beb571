// A chain of kindnesses, each answering the last, and the search for those that come full circle.
import ./reasons { answers }
import ./scene { Deed, Scene, Thing }

// scenes[i] is what the stranger who does deeds[i] finds, and scenes[i + 1] is what they leave.
pub type Chain { pub readonly scenes: List<Scene>, pub readonly deeds: List<Deed> }
  claim @scenes.size == @deeds.size + 1
  // Each lap's deed is possible, and it's the only change on that lap.
  claim every i in 0..@deeds.size {
    @scenes[i].allows(@deeds[i]) and @scenes[i + 1] == @scenes[i].after(@deeds[i])
  }
  // Each stranger answers what the last one left.
  claim every i in 1..@deeds.size { answers(@deeds[i], @deeds[i - 1]) }

fn Chain.new(start: Scene) -> Chain { Chain { scenes: [start], deeds: [] } }

fn Chain.latest(self) -> Scene { @scenes[@deeds.size] }

fn Chain.can_take(self, deed: Deed) -> Bool {
  @latest().allows(deed) and (@deeds.is_empty() or answers(deed, @deeds[@deeds.size - 1]))
}

fn Chain.followed_by(self, deed: Deed) -> Chain {
  proved require @can_take(deed)

  Chain { scenes: @scenes + [@latest().after(deed)], deeds: @deeds + [deed] }
}

// Whether everything is back as it began, and the first stranger answers the last.
pub fn Chain.is_loop(self) -> Bool {
  laps = @deeds.size
  laps > 0 and @scenes[laps] == @scenes[0] and answers(@deeds[0], @deeds[laps - 1])
}

// The fewest laps that could put everything back, and give the suitcase and the ribbon a turn each.
fn Chain.laps_needed(self) -> Int {
  Thing.all.sum(thing => {
    is_waiting = thing is :suitcase | :ribbon and not @deeds.any(deed => deed.to.thing == thing)
    if is_waiting { 2 } else if @latest().spot(thing) != @scenes[0].spot(thing) { 1 } else { 0 }
  })
}

// With fewer laps the notes have no time to soften, and with more they don't fit in the margin.
pub const min_laps = 7
pub const max_laps = 9

// The limits are written out, so that a change to the constants can't slip through.
pub spec fn Chain.is_full_loop(self) -> Bool { @is_loop() and 7 <= @deeds.size <= 9 }

// Adds every loop that begins with `chain`, and that has no deed or scene twice.
fn collect_loops(chain: Chain, edit loops: List<Chain>) {
  proved require every found in loops { found.is_full_loop() }
  claim every found in loops { found.is_full_loop() }

  laps = chain.deeds.size
  if chain.laps_needed() > max_laps - laps { return }
  if chain.scenes[..laps].has(chain.latest()) {
    if laps >= min_laps and chain.laps_needed() == 0 and chain.is_loop() { loops.push(chain) }
    return
  }

  for deed in Deed.all {
    if chain.can_take(deed) and not chain.deeds.has(deed) {
      collect_loops(chain.followed_by(deed), edit loops)
    }
  }
}

// Returns every loop that starts with all the lost property on the rack.
pub fn all_loops() -> List<Chain> {
  claim every found in result { found.is_full_loop() }

  var loops = List<Chain>()
  collect_loops(Chain(Scene { suitcase: :lying }), edit loops)
  collect_loops(Chain(Scene { suitcase: :upright }), edit loops)
  loops
}
