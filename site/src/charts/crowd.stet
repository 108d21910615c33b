// Many studies on one chart, each drawn as far as the plan lets it run.
import ../rules/outcome { winning_look, weeks_run }
import ../rules/plan { Plan }
import ../rules/study { Drug, Study }
import ./chart { Dot }
import ./scale { path_through }

pub view CrowdLines(studies: [Study], drug: Drug, plan: Plan) {
  <g class="crowd {drug.name}">
    for i, study in studies key i {
      <path
        class.won={winning_look(plan, study) is not none}
        d={path_through(study.scores[..weeks_run(plan, study)])}
      />
    }
  </g>
}

// A dot where each of the winning studies stopped.
pub view CrowdWins(studies: [Study], drug: Drug, plan: Plan) {
  for i, study in studies key i {
    if winning_look(plan, study) is some(look) {
      <Dot class="win {drug.name}" week={look.week} score={study.score(look.week)}/>
    }
  }
}
