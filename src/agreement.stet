// Puts the proofs about the vector code together. This makes the calls that a `Worker` makes to
// score one job on one route, and is proved to get the cost that `Route.best_fit` does. The program
// never runs it. It shows that each step leaves what the next one's claim asks for.
import ./blocks { Blocks, Costs, no_fit }
import ./gaps { is_answer }
import ./route { Job, Route, Visit, are_timed, fitting_of, is_rider }
import ./travel { TravelTimes }
import ./trials { Meaning, Outcome, Trials }
import ./variants { Lane, Variants, are_paired, lanes, show, whole_route }

// The job to fit is in lane `k` of its block. It's tried in the route without the rider
// `first + variant`, or in the whole route.
pub data Question { block: Size, k: Lane, first: u16, variant: Lane }

pub fn costs_agree(
  route: Route,
  jobs: [Job],
  job_of: [u32],
  question: Question,
  travel: TravelTimes,
) -> Bool {
  claim if are_timed(route.visits, travel)
      and are_riders(route.visits, jobs, job_of)
      and every job in jobs { job.is_sound(travel) } {
    result
  }

  Question { block, k, first, variant } = question
  visits = route.visits[..]
  places = visits.map(visit => visit.place)
  blocks = Blocks.new(jobs, places, travel)
  var variants = Variants.new(jobs.size), trials = Trials.new()
  variants.start(visits, job_of, blocks.site_of, travel)
  variants.fill(visits, first)

  var costs = List<Costs>.filled(1, [0; lanes]), outcomes = List.filled(1, Outcome {})
  trials.add_if(true, 0, blocks.wholes[block], variant)
  trials.run(blocks, variants.stages_of(visits), edit costs, edit outcomes)

  var plain = copy route
  if variant != whole_route {
    plain.remove(jobs[variants.riders[first + variant].job], travel)
  }

  job = jobs.chunks(lanes).list()[block][k]
  fit = plain.best_fit(job, travel)

  proof {
    if are_timed(visits, travel)
        and are_riders(visits, jobs, job_of)
        and every other in jobs { other.is_sound(travel) } {
      if variant == whole_route {
        variants.last_lane_is_whole(visits, first, blocks.site_of, blocks.sites, travel)
      } else {
        spec holder = variants.riders[first + variant].job
        prove any i in 1..visits.size - 1 { job_of.get(visits[i].ride) == holder }
        prove every i in 1..visits.size - 1 {
          if job_of.get(visits[i].ride) == holder {
            show(variants.stages_of(visits), variant, plain.visits, blocks.sites)
          }
        } by {
          spec (pickup, drop) = ends_of(visits, visits[i].ride)
          variants.lane_is_without(
            visits, first, variant, pickup, drop, plain.visits, job_of, blocks.site_of,
            blocks.sites, travel,
          )
        }
      }

      prove show(variants.stages_of(visits), variant, plain.visits, blocks.sites)
      spec lane = Meaning { jobs, k, visits: plain.visits, travel }
      prove lane.job(blocks.wholes[block]) == job and job.is_sound(travel)
      prove lane.applies(blocks.wholes[block], variant, blocks, variants.stages_of(visits))
      prove is_answer(fitting_of(plain.visits, job, travel), costs[0][k])
    }
  }

  costs[0][k] == (fit?.added else no_fit)
}

// Each visit between the two at home is one end of a job's ride, and the route has both.
spec fn are_riders(visits: [Visit], jobs: [Job], job_of: [u32]) -> Bool {
  are_paired(visits, job_of) and every i in 1..visits.size - 1 {
    (pickup, drop) = ends_of(visits, visits[i].ride)
    is_rider(visits, pickup, drop)
      and (i == pickup or i == drop)
      and job_of.get(visits[i].ride) is some(job)
      and jobs.get(job)?.ride == visits[i].ride
  }
}

spec fn ends_of(visits: [Visit], ride: u32) -> (Int, Int) {
  opaque
  (
    visits.find_where(visit => visit.ride == ride) else 0,
    visits.find_last_where(visit => visit.ride == ride) else 0,
  )
}
