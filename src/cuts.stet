// A cutback as an operator follows it, one valve at a time.
import ./cutback { before_stage, steps_at, turns_down }
import ./plan { Plan }

// One valve's turn, in steps. Cuts of the same stage are made together.
pub data Cut { stage: Size, well: Size, from: Size, to: Size }

// Making these cuts in order leads from the plan through each of the stages.
pub spec fn lists_the_cuts(plan: Plan, stages: [Plan], cuts: [Cut]) -> Bool {
  are_real(plan, stages, cuts)
    and are_in_order(cuts)
    and every number in 0..stages.size { cover(plan, stages, cuts, number, plan.points.size) }
}

// Each cut takes a valve from where the plan has it, down to where its stage has it.
spec fn are_real(plan: Plan, stages: [Plan], cuts: [Cut]) -> Bool {
  every cut in cuts {
    stages.get(cut.stage) is some(stage)
      and cut.from == steps_at(plan, cut.well)
      and cut.from == steps_at(before_stage(plan, stages, cut.stage), cut.well)
      and cut.to == steps_at(stage, cut.well)
      and cut.to < cut.from
  }
}

// They go stage by stage, and name no well twice.
spec fn are_in_order(cuts: [Cut]) -> Bool {
  every at, cut in cuts {
    every earlier in 0..at {
      cuts[earlier].stage <= cut.stage and cuts[earlier].well != cut.well
    }
  }
}

// This stage turns no valve that isn't listed, among the first `wells`.
spec fn cover(plan: Plan, stages: [Plan], cuts: [Cut], number: Int, wells: Int) -> Bool {
  stages.get(number) is some(stage) and every well in 0..wells {
    steps_at(stage, well) == steps_at(before_stage(plan, stages, number), well)
      or cuts.any(cut => cut.stage == number and cut.well == well)
  }
}

pub fn cuts_of(plan: Plan, stages: [Plan]) -> List<Cut> {
  proved require turns_down(plan, stages)
  claim lists_the_cuts(plan, stages, result)

  var cuts = List<Cut>()
  for number, stage in stages {
    invariant are_real(plan, stages, cuts) and are_in_order(cuts)

    before = if number == 0 { plan } else { stages[number - 1] }
    for well, point in stage.points {
      invariant are_real(plan, stages, cuts) and are_in_order(cuts)
      invariant every done in 0..number { cover(plan, stages, cuts, done, plan.points.size) }
      invariant cover(plan, stages, cuts, number, well)
      invariant every cut in cuts {
        (cut.stage < number and steps_at(before, cut.well) == cut.to)
          or (cut.stage == number and cut.well < well)
      }

      (from, to) = (before.points[well].steps, point.steps)
      if from != to { cuts.push(Cut { stage: number, well, from, to }) }
    }
  }

  cuts
}
