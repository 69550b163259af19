// Which stages a variant goes through.
part of variants

// The two visits that a variant leaves out. For the whole route, they're past its end.
pub spec data Skipped { pickup: Int, drop: Int }

pub spec fn skipped_in(stages: [Stage], lane: Lane) -> Skipped {
  opaque
  Skipped {
    pickup: stages.find_where(stage => stage.latest[lane] == left_out) else stages.size,
    drop: stages.find_last_where(stage => stage.latest[lane] == left_out) else stages.size + 1,
  }
}

// The stage of the variant's visit `m`.
pub spec fn Skipped.stage(self, m: Int) -> Int {
  if m < @pickup { m } else if m + 1 < @drop { m + 1 } else { m + 2 }
}

pub spec fn Skipped.visit(self, stage: Int) -> Int {
  if stage < @pickup { stage } else if stage < @drop { stage - 1 } else { stage - 2 }
}

pub spec fn Skipped.leg_count(self, stage_count: Int) -> Int {
  if @pickup < stage_count { stage_count - 3 } else { stage_count - 1 }
}

pub spec fn Skipped.fits_in(self, stage_count: Int) -> Bool {
  stage_count >= 2
    and (0 < @pickup < @drop < stage_count - 1
      or (@pickup == stage_count and @drop == stage_count + 1))
}

// The hops lead through every stage but the two that are left out.
pub spec fn is_linked(stages: [Stage], lane: Lane) -> Bool {
  opaque
  skipped = skipped_in(stages, lane)
  skipped.fits_in(stages.size)
    and (every i, stage in stages {
      (stage.latest[lane] == left_out) == (i == skipped.pickup or i == skipped.drop)
    })
    and every m in 0..skipped.leg_count(stages.size) {
      skipped.stage(m + 1) == skipped.stage(m) + stages[skipped.stage(m)].hop[lane]
    }
}
