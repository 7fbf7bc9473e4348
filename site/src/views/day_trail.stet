// Where this story comes in the school day. Pressing a place asks for a story there.
import icons { Drawing, Icon }
import ../rules/drill { Drill }
import ../rules/places { Place }
import ../wording { Wording, both }
import ./say { Say }

table icon(place: Place) -> Drawing {
  :kitchen    => icons.coffee
  :street     => icons.bus
  :classroom  => icons.book_open
  :canteen    => icons.utensils
  :playground => icons.volleyball
  :bedroom    => icons.moon
}

pub view DayTrail(drill: Drill, on.choose: Place) {
  here = drill.reading.place

  <div class="trail">
    <p class="day">
      <b>"Day {drill.day}"</b>
      <span class="here" aria-hidden="true">"{here.time} {here.title}"</span>
    </p>
    <ol aria-label="The school day">
      for place in Place.all {
        <li>
          <button
            class="plain place"
            class.past={Int(place) < Int(here)}
            class.chosen={drill.chosen_place == place}
            aria-label={place.title}
            aria-current={if place == here { "step" } else { none }}
            on.click={on.choose(place)}
          >
            <Icon name={icon(place)}/>
            <span class="name"><span class="time">{place.time}</span> " {place.title}"</span>
          </button>
        </li>
      }
    </ol>
  </div>
  <div role="status">
    if drill.chosen_place is some(place) {
      <p class="note asking up-next"><Say wording={up_next(place, drill)}/></p>
    }
  </div>
}

// Why the story that she asked for hasn't begun yet.
fn up_next(place: Place, drill: Drill) -> Wording {
  (english, ukrainian): (Str, Str) = if drill.phase is :questioned(_) {
    ("First, answer the question.", "Спершу дай відповідь на запитання.")
  } else if drill.revisit is not none {
    ("First, the sentences that have come back.", "Спершу — речення, які повернулися.")
  } else {
    ("Press Next when you’re ready.", "Натисни «Next», коли захочеш продовжити.")
  }

  both("Next story: {place.title}. {english}", "Наступна історія: {place.title}. {ukrainian}")
}
