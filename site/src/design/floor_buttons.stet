// A button under each look but the last, which gives it a floor or takes its floor away.
import icons { Icon }
import ../charts/scale { percent_across }
import ./draft
import ./labels

// The room that a button takes, in rem.
const pitch = 1.65

pub view FloorButtons(on.add: Int) {
  live looks = draft.plan.looks[..draft.plan.looks.size - 1].list()
  live places = spread_out(
    @looks.map(look => percent_across(look.week)),
    labels.plot_rems.map(width => 100.0 * pitch / width) else 0.0,
  )

  <div class="floor-buttons" role="group" aria-label="Floors">
    for index, look in @looks key index {
      name = "{if look.floor is none { "Add a" } else { "Remove the" }} floor in week {look.week}"
      <button
        class.has-floor={look.floor is not none}
        aria-label={name}
        title={name}
        style.left="{@places[index]}%"
        on.click={if look.floor is none { on.add(index) } else { draft.set_floor(index, none) }}
      >
        <Icon name={if look.floor is none { icons.plus } else { icons.x }}/>
      </button>
    }
  </div>
}

// Close looks' buttons make way for each other, so that each can be pressed. All are percentages.
fn spread_out(wanted: [F64], gap: F64) -> List<F64> {
  var places = List<F64>()
  for index, place in wanted {
    least = places.last().map(previous => previous + gap) else 0.0
    most = 100.0 - gap * F64(wanted.size - 1 - index)
    places.push(min(max(place, least), most))
  }

  places
}

expect spread_out([20.0, 22.0, 50.0, 95.0, 97.0], 10.0) == [20.0, 30.0, 50.0, 90.0, 100.0]
