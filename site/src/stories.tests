// What turns up in the stories when she presses a place many times.
import ./rules/drill { Drill }
import ./rules/grammar { Puzzle }
import ./rules/places { Place }
import ./rules/words { Noun }

// Each gap of the story that she gets, with the lines above it.
fn story_after(take drill: Drill, place: Place, seed: Int) -> List<Puzzle> {
  drill.choose_place(place, seed)
  expect drill.reading.place == place and drill.is_at_a_beginning()
  var reading = copy drill.reading, gaps = [reading.puzzle].list()
  while not reading.to_come.is_empty() {
    reading.move_on(reading.puzzle.best_answer())
    gaps.push(reading.puzzle)
  }

  gaps
}

fn stories_in(place: Place, presses: Int) -> List<List<Puzzle>> {
  List.filled_by(presses, seed => story_after(Drill(), place, seed))
}

fn has(story: [Puzzle], noun: Noun) -> Bool { story.any(puzzle => puzzle.noun() == noun) }

test "no story has both money and a coin, and each still turns up" {
  stories = stories_in(each(Place.street, Place.classroom), 400)
  expect stories.count(story => has(story, :money) and has(story, :coin)) == 0
  expect stories.any(story => has(story, :money)) and stories.any(story => has(story, :coin))
}
