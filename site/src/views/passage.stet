// Draws a puzzle as lines in an exercise book.
import ../rules/grammar { Puzzle }
import ../rules/story { Article, Line }

// `written` is what's in the gap, if anything is yet. `struck` is a wrong choice to show crossed
// out. With `shows_clues`, whatever decides the answer is highlighted.
pub view Passage(
  puzzle: Puzzle,
  written: Article?,
  struck: Article? = none,
  shows_clues: Bool = false,
  gap_id: HtmlName? = none,
) {
  gap = puzzle.gap

  <ol class="passage">
    for i, line in puzzle.opening key i {
      <Told line={line} is_clue={shows_clues and puzzle.is_clue(line)}/>
    }
    <li class="gapped" id={gap_id} key={puzzle.opening.size}>
      {gap.frame.before}
      if struck is some(wrong) { <del>{wrong.name}</del> " " }
      if written is some(article) {
        <Written article={article}/>
      } else {
        <span class="blank" role="img" aria-label="gap">"?"</span>
      }
      " "
      <b>{gap.phrase.text()}</b>
      {gap.frame.after}
    </li>
  </ol>
}

view Told(line: Line, is_clue: Bool) {
  <li>
    {line.frame.before}
    <span class.clue={is_clue}>
      if line.topic is :filled(article, phrase) {
        <Written article={article}/>
        " {phrase.text()}"
      } else {
        {line.topic.text()}
      }
    </span>
    {line.frame.after}
  </li>
}

// An article in its own colour. Nothing is shown as a dash, so that it can be seen to be an answer.
pub view Written(article: Article) {
  if article == :nothing {
    <span class="article article-nothing" role="img" aria-label="no article">"–"</span>
  } else {
    <span class="article article-{article.name}">{article.word}</span>
  }
}
