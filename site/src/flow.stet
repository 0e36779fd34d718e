// Tries to pass the pull of the cells that are in tension, from joint to joint, to the cells that
// are in compression. It's a search for a maximum flow, and seam.stet checks each answer.
//
// A cell goes by its index here.
import ./grid { Mask, grid_size }
import ./section { Section }

const places = grid_size * grid_size

// The force that each cell passes to the one on its right, and then to the one below it.
pub type Flows { forces: List<Int> }

fn Flows.new() -> Flows { Flows { forces: List.filled(2 * places, 0) } }

fn joint(a: Int, b: Int) -> Int {
  2 * min(a, b) + if (a - b).abs() == 1 { 0 } else { 1 }
}

pub fn Flows.between(self, from: Int, to: Int) -> Int {
  if from < to { @forces[joint(from, to)] } else { -@forces[joint(from, to)] }
}

// A stranded part has more pull than the joints round it can carry.
pub type Outcome = carried(Flows) | stranded(Mask)

// What earlier searches found, which makes a search of a similar section quicker. It's the last
// flows that carried everything, with their joints' strength, and the last part that was stranded.
pub type Hints { stranded: Wave? = none, flows: Flows = Flows(), strength: Int = 0 }

pub fn Hints.new() -> Hints { Hints {} }

// `strength` is the most that one joint can carry. The pulls have to add up to nothing.
pub fn share_out(section: Section, pulls: [Int], strength: Int, edit hints: Hints) -> Outcome {
  metal = section.cells.map(cell => cell.index())
  var network = Network(metal, pulls, strength)

  // Until some part has been stranded, the joints have room, and it's quicker to start afresh.
  if hints.stranded is some(wave) {
    if network.is_overloaded(wave) { return :stranded(wave.part_of(section)) }
    if hints.strength > 0 { network.imitate(metal, hints) }
  }

  // If the joints have strength to spare, a wave from any one cell settles everything.
  if metal.first() is some(first) { network.settle(network.wave_from([first])) }

  // Each round either cancels all the compression that it reaches, or leaves some of it farther
  // from any tension than it was. No cell ever gets nearer, which limits the number of rounds.
  for _ in 0..places * places {
    sources = metal.filter(at => network.pulls[at] > 0)
    if sources.is_empty() {
      hints.flows = copy network.flows
      hints.strength = strength
      return :carried(network.flows)
    }

    wave = network.wave_from(sources)
    if wave.order.all(at => network.pulls[at] >= 0) {
      hints.stranded = copy wave
      return :stranded(wave.part_of(section))
    }

    network.settle(wave)
  }

  panic("the flows settle within that many rounds")
}

// `pulls` has what each cell has yet to pass on.
type Network { is_metal: List<Bool>, pulls: List<Int>, flows: Flows, strength: Int }

fn Network.new(metal: [Int], pulls: [Int], strength: Int) -> Network {
  var is_metal = List.filled(places, false)
  for at in metal { is_metal[at] = true }
  Network { is_metal, pulls, flows: Flows(), strength }
}

const steps = [1, grid_size, -1, -grid_size]

// Returns none if there's no metal there, or the step would leave the grid.
fn Network.beside(self, at: Int, step: Int) -> Int? {
  next = at + step
  if next < 0 or next >= places or not @is_metal[next] { return none }
  if step.abs() == 1 and max(at, next) % grid_size == 0 { none } else { next }
}

// The cells that force can still get to, nearest first, and how many joints away each one is.
type Wave { order: List<Int>, distances: List<Int> }

const out_of_reach = places

fn Wave.has(self, at: Int) -> Bool { @distances[at] != out_of_reach }

fn Wave.part_of(self, section: Section) -> Mask {
  Mask.of(section.cells.filter(cell => @has(cell.index())))
}

// Whether the metal in the wave would be stranded. Nothing may have been passed on yet.
fn Network.is_overloaded(self, wave: Wave) -> Bool {
  var pull = 0, joints = 0
  for at in wave.order {
    if not @is_metal[at] { continue }
    pull += @pulls[at]
    joints += steps.count(step => @beside(at, step) is some(next) and not wave.has(next))
  }

  pull > @strength * joints
}

// Each joint starts by using the same share of its strength as it did before.
fn Network.imitate(edit self, metal: [Int], hints: Hints) {
  scale = F64(@strength) / F64(hints.strength)
  for at in metal {
    for step in [1, grid_size] {
      next = @beside(at, step) else continue
      force = F64(hints.flows.between(at, next)) * scale
      @pass(at, next, force.to_int_clamped(-@strength, @strength))
    }
  }
}

fn Network.wave_from(self, starts: [Int]) -> Wave {
  var wave = Wave { order: starts, distances: List.filled(places, out_of_reach) }
  for at in starts { wave.distances[at] = 0 }
  for done in 0..places {
    at = wave.order.get(done) else break
    for step in steps {
      next = @beside(at, step) else continue
      if not wave.has(next) and @flows.between(at, next) < @strength {
        wave.distances[next] = wave.distances[at] + 1
        wave.order.push(next)
      }
    }
  }

  wave
}

// From the farthest inward, each cell passes what it can to those nearer the start of the wave.
fn Network.settle(edit self, wave: Wave) {
  for _, at in reverse wave.order {
    for step in steps {
      if @pulls[at] == 0 { break }
      next = @beside(at, step) else continue
      if wave.distances[next] < wave.distances[at] { @pass(at, next, @pulls[at]) }
    }
  }
}

// Passes as much of `force` as the joint has room for.
fn Network.pass(edit self, from: Int, to: Int, force: Int) {
  carried = @flows.between(from, to)
  amount = force.clamp(-@strength - carried, @strength - carried)
  @pulls[from] -= amount
  @pulls[to] += amount
  @flows.forces[joint(from, to)] += if from < to { amount } else { -amount }
}
