// The proofs show that `is_valid` agrees with the stated rules. These tests show that those rules
// say what was meant, by breaking a good plan in one way at a time.
import ./input

fn sample_week() -> Week {
  input.read_week("""
    road, A, B, 10
    volunteer, Ann, A, seats 1, wheelchairs 1
    hours, Ann, mon, 09:00-09:34
    hours, Ann, tue, 09:00-10:00
    ride, Walker, mon, A, 09:00-09:01, B, by 09:17
    ride, Wheeler, mon, A, 09:02-09:05, B, by 09:30, wheelchair
    ride, Unlucky, sun, A, 09:00, B, by 10:00
    """) catch _ {
    panic("the sample is well formed")
  }
}

// This has no minute or seat to spare.
fn sample_plan() -> Plan {
  stops: List<Stop> = [
    Stop { ride: 0, action: :pick_up, at: 540 },
    Stop { ride: 1, action: :pick_up, at: 542 },
    Stop { ride: 0, action: :drop_off, at: 557 },
    Stop { ride: 1, action: :drop_off, at: 559 },
  ]
  Plan {
    outings: [
      Outing { leaves: 540, stops, returns: 574 },
      Outing { leaves: 0, stops: [], returns: 0 },
    ],
    left_over: [2],
  }
}

test "a good plan passes" { expect is_valid(sample_week(), sample_plan()) }

type Fault =
  | never_dropped_off
  | dropped_off_first
  | picked_up_early
  | picked_up_late
  | arrives_late
  | wrong_day
  | too_few_seats
  | no_wheelchair_space
  | two_wheelchairs
  | drives_too_fast
  | leaves_too_soon
  | leaves_too_late
  | home_too_late
  | home_too_fast
  | ride_lost
  | ride_placed_and_left_over
  | ride_unknown

test "a plan with any one fault is refused" {
  var week = sample_week(), plan = sample_plan()
  match each(Fault.all) {
    :never_dropped_off => { _ = plan.outings[0].stops.pop() }
    :dropped_off_first => {
      week.rides[0].pickup.closes = 600
      (week.rides[0].from, week.rides[0].to) = (1, 0)
      plan.outings[0].stops[0].action = :drop_off
      plan.outings[0].stops[2].action = :pick_up
    }
    :picked_up_early => week.rides[0].pickup.opens = 541
    :picked_up_late => week.rides[1].pickup = week.rides[0].pickup
    :arrives_late => week.rides[0].arrive_by = 556
    :wrong_day => plan.outings.swap(0, 1)
    :too_few_seats => week.rides[1].companions = 1
    :no_wheelchair_space => week.volunteers[0].wheelchair_spaces = 0
    :two_wheelchairs => week.rides[0].uses_wheelchair = true
    :drives_too_fast => plan.outings[0].stops[2].at = 556
    :leaves_too_soon => plan.outings[0].leaves = 539
    :leaves_too_late => plan.outings[0].leaves = 541
    :home_too_late => plan.outings[0].returns = 575
    :home_too_fast => plan.outings[0].returns = 573
    :ride_lost => plan.left_over.clear()
    :ride_placed_and_left_over => plan.left_over.push(0)
    :ride_unknown => plan.left_over.push(3)
  }

  expect not is_valid(week, plan)
}

test "a plan with only one half of a trip is refused" {
  week = input.read_week("""
    road, A, B, 10
    volunteer, Ann, A, seats 1
    hours, Ann, mon, 09:00-12:00
    trip, Cy, mon, A, 09:00, B, by 09:30, back 10:00, by 10:30
    """)
  var stops = List<Stop>(), left_over = List<Size>()
  for ride in 0..2 {
    if each(false, true) {
      left_over.push(ride)
    } else {
      stops.push(Stop { ride, action: :pick_up, at: 540 + 60 * ride })
      stops.push(Stop { ride, action: :drop_off, at: 552 + 60 * ride })
    }
  }

  plan = Plan { outings: [Outing { leaves: 540, stops, returns: 720 }], left_over }
  expect is_valid(week, plan) == (left_over.size != 1)
}
