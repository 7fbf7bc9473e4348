import ./state
import ./views/practice { Practice }

view Page() {
  <div class="page">
    <header class="masthead">
      <h1>
        <span class="article-a">"A,"</span>
        " "
        <span class="article-the">"The"</span>
        " or "
        <span class="article-nothing">"Nothing"</span>
      </h1>
      <label class="help-switch">
        <input
          type="checkbox"
          role="switch"
          checked={state.shows_ukrainian}
          on.change={state.set_shows_ukrainian(checked)}
        />
        <span lang="uk">"Підказки українською"</span>
      </label>
    </header>
    <main><Practice/></main>
  </div>
}
