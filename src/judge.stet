// Decides whether a request gets a layout, and if not, how far short it falls. That takes no marks,
// so a search can try many sizes quickly.
import ./request { Degrees, Mm, Request, length_places }
import ./solver
import ./walls

pub type Refusal =
  | thin_gap(Shortfall)
  | thin_wall(ThinWall)  // The gap is enough, but two stones come too close.
  | crowded(Shortfall)   // No gap fills the arc, so this is the least that it falls short by.
  | sparse               // Neighbors would be more than half the circle apart.

// How much metal there would be, which is negative for an overlap, and how much more is needed.
pub data Shortfall { metal: Mm, missing: Mm }

// Two stones that have less than the minimum between them. They're counted from 0.
pub data ThinWall { stone: Size, other: Size, shortfall: Shortfall }

// Rounds the metal down, so that a shortfall never looks smaller than it is.
pub fn shortfall(request: Request, metal: Mm) -> Shortfall {
  claim result.metal + result.missing == request.min_metal
  claim 0 <= result.missing - (request.min_metal - metal) < 0.001

  shown = metal.round(length_places, :floor) else panic("a wall is a few kilometers at most")
  Shortfall { metal: shown, missing: request.min_metal - shown }
}

fn thin_wall(request: Request, wall: walls.Wall) -> ThinWall {
  ThinWall { stone: wall.stone, other: wall.other, shortfall: shortfall(request, wall.metal) }
}

// The stones where the solver put them, before any mark is rounded for printing.
pub fn solved_stones(request: Request, solution: solver.Solution) -> List<walls.Stone> {
  walls.set_by_angle(request, solution.rounded_angles(Degrees.places))
}

fn refusal_for(request: Request, unsolvable: solver.Unsolvable) -> Refusal {
  if unsolvable.cause == :sparse and unsolvable.max_gap >= request.min_metal { return :sparse }

  // This is an upper bound, so rounding it down would make it false.
  :crowded(Shortfall { metal: unsolvable.max_gap, missing: request.min_metal - unsolvable.max_gap })
}

// Fails with a Refusal if no gap fills the arc.
pub fn solve_or_refuse(request: Request) -> solver.Solution {
  solver.solve(request) catch unsolvable { fail refusal_for(request, unsolvable) }
}

// Returns the refusal for a thin gap or a thin wall, or none if the solution has enough metal.
pub fn thin_metal(request: Request, solution: solver.Solution) -> Refusal? {
  if solution.gap < request.min_metal { return :thin_gap(shortfall(request, solution.gap)) }

  wall = walls.thinnest(solved_stones(request, solution))
  if wall.metal < request.min_metal { :thin_wall(thin_wall(request, wall)) } else { none }
}

// Fails with the request's Refusal, if it has one.
pub fn accepted_solution(request: Request) -> solver.Solution {
  claim if accepts(request) returns is_accepted { succeeds == is_accepted }

  solution = solve_or_refuse(request)
  if thin_metal(request, solution) is some(reason) { fail reason }
  solution
}

// This is quicker than `accepted_solution`, since it stops at the first wall that's too thin.
pub fn accepts(request: Request) -> Bool {
  solution = solver.solve(request) catch _ { return false }
  solution.gap >= request.min_metal
    and walls.all_leave(solved_stones(request, solution), request.min_metal)
}

// If the gap is too thin, returns the thinnest other wall, so long as that reads as thinner still.
// It isn't part of the Refusal, so that a search can reject a thin gap without trying every pair.
pub fn worse_wall(request: Request) -> ThinWall? {
  claim if solver.solve(request) fails _ { result is none }
  claim if solver.solve(request) returns solution {
    if solution.gap < request.min_metal
        and walls.thinnest_besides_gaps(request, solved_stones(request, solution)) is some(wall)
        and wall.metal < shortfall(request, solution.gap).metal {
      result is some(worse)
        and (worse.stone, worse.other) == (wall.stone, wall.other)
        and 0 <= wall.metal - worse.shortfall.metal < 0.001
        and worse.shortfall.metal + worse.shortfall.missing == request.min_metal
    } else {
      result is none
    }
  }

  // After a thin gap, no other two stones fall further short than the jeweler is told.
  claim if solver.solve(request) returns solution and solution.gap < request.min_metal {
    told = if result is some(worse) { worse.shortfall } else { shortfall(request, solution.gap) }
    stones = solved_stones(request, solution)
    every other in 0..stones.size {
      every stone in 0..other {
        walls.is_gap(request, stone, other)
          or request.min_metal - walls.metal_between(stones[stone], stones[other]) <= told.missing
      }
    }
  }

  solution = solver.solve(request) catch _ { return none }
  if solution.gap >= request.min_metal { return none }

  wall = try walls.thinnest_besides_gaps(request, solved_stones(request, solution))
  thin = thin_wall(request, wall)
  if thin.shortfall.metal < shortfall(request, solution.gap).metal { thin } else { none }
}
