// One side of a contrast: a short opening, a sketch of what it brings in, and the sentence.
import ../rules/grammar { Puzzle }
import ../rules/story { Article }
import ../rules/words { Noun }
import ../wording { Wording }
import ./emoji { One }
import ./passage { Passage }
import ./say { Say }

pub view Opening(
  title: Wording,
  puzzle: Puzzle,
  written: Article?,
  struck: Article? = none,
  gap_id: HtmlName? = none,
  ...figure,
) {
  <figure class="opening" ...>
    <figcaption>
      <Say wording={title}/>
      <span class="sketch" aria-hidden="true">
        for i, noun in sketch(puzzle) key i { <One noun={noun}/> }
      </span>
    </figcaption>
    <Passage
      puzzle={puzzle}
      written={written}
      struck={struck}
      gap_id={gap_id}
      shows_clues={written is not none}
    />
    if written is not none and puzzle.answers().size > 1 {
      <p class="also">
        "Both are right here: " {puzzle.answers().map(answer => answer.name).join(" / ")}
      </p>
    }
  </figure>
}

// Pictures of what the reader has in mind on reaching the gap.
fn sketch(puzzle: Puzzle) -> List<Noun> {
  // A known plural is several, even if one of them has been picked out since.
  if puzzle.kind() == :plural and puzzle.standing() != :new { return List.filled(3, puzzle.noun()) }

  latest = puzzle.opening.last_where(line => line.topic.noun() is not none)
  if latest is some(line) and line.topic.noun() is some(noun) {
    return List.filled(if line.topic.is_plural() { 3 } else { 1 }, noun)
  }

  if puzzle.standing() == :new { [] } else { [puzzle.noun()] }
}
