// A button under each look but the last, which gives it a floor or takes its floor away.
import icons { Icon }
import widgets/toasts
import ../charts/scale { percent_across }
import ../rules/study { last_week }
import ./draft
import ./labels
import ./mark { floor_of }

// The room that a button takes, in rem.
const pitch = 1.65

// A new floor gives up a pill that's behind the placebo, and fits under any threshold.
const new_floor = 0

pub view FloorButtons() {
  live looks = draft.plan.looks[..draft.plan.looks.size - 1].list()
  live places = spread_out(
    @looks.map(look => percent_across(look.week)),
    labels.plot_rems.map(width => 100.0 * pitch / width) else 0.0,
  )

  <div class="floor-buttons" role="group" aria-label="Floors">
    for index, look in @looks key index {
      name = "{if look.floor is none { "Add a" } else { "Remove the" }} floor in week {look.week}"
      <button
        class.has-floor={look.floor is not none}
        aria-label={name}
        title={name}
        style.left="{@places[index]}%"
        on.click={if look.floor is none { add_floor(index) } else { draft.set_floor(index, none) }}
      >
        <Icon name={if look.floor is none { icons.plus } else { icons.x }}/>
      </button>
    }
  </div>
}

// A look that has a floor keeps it. Either way the focus goes to the floor, ready to move it.
pub fn add_floor(index: Int) {
  look = draft.plan.looks[index]
  if look.week == last_week {
    toasts.show("The final look can’t have a floor.")
    return
  }

  draft.set_floor(index, look.floor else new_floor)
  Window.focus(floor_of(index).id())
}

// Close looks' buttons make way for each other, so that each can be pressed. All are percentages.
fn spread_out(wanted: [F64], gap: F64) -> List<F64> {
  var places = List<F64>()
  for index, place in wanted {
    least = places.last().map(previous => previous + gap) else 0.0
    most = 100.0 - gap * F64(wanted.size - 1 - index)
    places.push(min(max(place, least), most))
  }

  places
}

expect spread_out([20.0, 22.0, 50.0, 95.0, 97.0], 10.0) == [20.0, 30.0, 50.0, 90.0, 100.0]
