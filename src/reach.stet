// From which corners directions can reach a word in few sentences. With few patterns, it could take
// over a dozen from the far side of town, and some landmarks are out of the usual reach altogether.
import random
import ./directions { Way }
import ./errand { max_length }
import ./grid { Corner, Heading, Pose }
import ./phrasebook { Pattern }
import ./planner
import ./town { Town }
import ./words { Drill, Landmark }

// Whether an errand of the usual length can name the landmark, from a passerby's usual corners.
// With few patterns there may be none, as when they all go on past it and its streets end there.
pub fn can_name(town: Town, patterns: [Pattern], label: Landmark) -> Bool {
  var rng = random.new(0)  // The game's own would be moved on, and with it the errands.
  corners = errand.inner_corners().filter(corner => town.landmark_at(corner) is none)
  for length in errand.length_after(0)..=max_length {
    for corner in corners {
      for heading in Heading.all {
        from = Pose { corner, heading }
        plans = planner.routes_naming(town, patterns, from, length, [label], edit rng)
        if plans.any(plan => not plan.way.crosses_itself()) { return true }
      }
    }
  }

  false
}

// `excess` is how many sentences past the usual limit a drill takes from here, added up over the
// ways that she could face. `door` is where the shortest of them leads.
data Stand { corner: Corner, excess: Int, door: Corner }

// The corners where a passerby could stand to drill an overdue word, the best first. Among equals,
// the `usual` ones lead, so that nobody moves for nothing, and those at the edge of town come last.
pub fn best_corners(
  town: Town,
  patterns: [Pattern],
  drill: Drill,
  usual: [Corner],
) -> List<Corner> {
  claim never panics

  stands = Set.of(usual + errand.inner_corners() + grid.all_corners())
    .keys()
    .filter(corner => town.landmark_at(corner) is none)
    .filter_map(corner => stand_at(town, patterns, drill, corner))
    .sorted_by(stand => stand.excess)

  // No door is at a passerby's corner, so they mustn't crowd out the drill's last one.
  door = stands.first()?.door
  stands.map(stand => stand.corner).filter(corner => corner != door)
}

fn stand_at(town: Town, patterns: [Pattern], drill: Drill, corner: Corner) -> Stand? {
  claim never panics

  var ways = List<Way>()
  for heading in Heading.all {
    from = Pose { corner, heading }
    drills = planner.shortest_drills(town, patterns, from, [corner], drill)
    ways.push((try drills.first()).way)
  }

  Stand {
    corner,
    excess: ways.sum(way => max(way.legs.size - max_length, 0)),
    door: (try ways.min_by(way => way.legs.size)).end().corner,
  }
}
