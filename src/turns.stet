// A series of stages as an operator follows it, one valve at a time.
import ./cutback { before_stage, steps_at, turns_down, turns_none_again }
import ./plan { Plan }

// One valve's turn, in steps. Turns of the same stage are made together.
pub data Turn { stage: Size, well: Size, from: Size, to: Size }

// Making these turns in order leads from the start through each of the stages.
pub spec fn lists_the_turns(start: Plan, stages: [Plan], turns: [Turn]) -> Bool {
  are_real(start, stages, turns)
    and are_in_order(turns)
    and every number in 0..stages.size { cover(start, stages, turns, number, start.points.size) }
}

// Each turn takes a valve from where the start has it, to where its stage has it.
spec fn are_real(start: Plan, stages: [Plan], turns: [Turn]) -> Bool {
  every turn in turns {
    stages.get(turn.stage) is some(stage)
      and turn.from == steps_at(start, turn.well)
      and turn.from == steps_at(before_stage(start, stages, turn.stage), turn.well)
      and turn.to == steps_at(stage, turn.well)
      and turn.to != turn.from
  }
}

// They go stage by stage, and name no well twice.
spec fn are_in_order(turns: [Turn]) -> Bool {
  every at, turn in turns {
    every earlier in 0..at {
      turns[earlier].stage <= turn.stage and turns[earlier].well != turn.well
    }
  }
}

// This stage turns no valve that isn't listed, among the first `wells`.
spec fn cover(start: Plan, stages: [Plan], turns: [Turn], number: Int, wells: Int) -> Bool {
  stages.get(number) is some(stage) and every well in 0..wells {
    steps_at(stage, well) == steps_at(before_stage(start, stages, number), well)
      or turns.any(turn => turn.stage == number and turn.well == well)
  }
}

// Every stage turns some valve, and none that an earlier stage has turned.
pub spec fn turns_each_once(start: Plan, stages: [Plan]) -> Bool {
  every index, stage in stages {
    before = before_stage(start, stages, index)
    stage.points.size == start.points.size
      and (any well, point in stage.points { point.steps != steps_at(before, well) })
      and turns_none_again(start, before, stage)
  }
}

pub fn turns_of(start: Plan, stages: [Plan]) -> List<Turn> {
  proved require turns_each_once(start, stages)
  claim lists_the_turns(start, stages, result)
  claim if turns_down(start, stages) { result.all(turn => turn.to < turn.from) }

  var turns = List<Turn>()
  for number, stage in stages {
    invariant are_real(start, stages, turns) and are_in_order(turns)

    before = if number == 0 { start } else { stages[number - 1] }
    for well, point in stage.points {
      invariant are_real(start, stages, turns) and are_in_order(turns)
      invariant every done in 0..number { cover(start, stages, turns, done, start.points.size) }
      invariant cover(start, stages, turns, number, well)
      invariant every turn in turns {
        (turn.stage < number and steps_at(before, turn.well) == turn.to)
          or (turn.stage == number and turn.well < well)
      }

      (from, to) = (before.points[well].steps, point.steps)
      if from != to { turns.push(Turn { stage: number, well, from, to }) }
    }
  }

  turns
}
