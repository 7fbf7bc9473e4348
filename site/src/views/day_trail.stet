// Where this story comes in the school day.
import ../rules/places { Place }

pub view DayTrail(day: Int, here: Place) {
  <div class="trail">
    <b>"Day {day}"</b>
    <ol aria-label="The school day">
      for place in Place.all {
        <li
          class.past={Int(place) < Int(here)}
          aria-current={if place == here { "step" } else { none }}
        >
          <span class="time">{place.time}</span>
          " "
          <span class="title">{place.title}</span>
        </li>
      }
    </ol>
  </div>
}
