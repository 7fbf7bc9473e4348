import widgets/dialog
import widgets/tabs
import ./keys
import ./rules/drill { Drill }
import ./state
import ./views/anchor { Anchor }
import ./views/practice { Practice }
import ./views/progress { Progress }
import ./views/try_it { TryIt }
import ./views/unreadable { Unreadable }
import ./views/word_list { WordList }
import ./voice { BrowserVoice, Voice }

with Voice = BrowserVoice {}

// Her progress is erased only once she has agreed to that. The other two claims leave no way round
// the first: nothing else makes a blank drill, apart from a first visit, and nothing else saves.
claim before state.start_over() { dialog.confirm(accept: "Erase") returned true }
claim never uses Drill.new except [state.saved, state.start_over]
claim never uses Storage.set except [state.take_step, state.start_over, state.set_shows_ukrainian]

table Screen | label: Str {
  story      | "Story"
  try_it     | "Try it"
  words      | "Words"
  progress   | "Progress"
}

var screen = Screen.story

view Page() {
  <div class="page" on.keydown={if @screen == :story { keys.press(event) }}>
    <header class="masthead" id={Anchor.top.id}>
      <Title/>
      <tabs.Tabs
        id="screens"
        aria-label="Screens"
        items={Screen.all}
        selected={@screen}
        on.select={@screen = value}
      >
        view label(tab) { {tab.label} }
      </tabs.Tabs>
      <HelpSwitch/>
    </header>
    <main>
      <tabs.Panel id="screens">
        match @screen {
          :story | :progress if state.is_unreadable => <Unreadable/>
          :story => <Practice/>
          :try_it => <TryIt/>
          :words => <WordList/>
          :progress => <Progress/>
        }
      </tabs.Panel>
    </main>
    <dialog.ConfirmDialog/>
  </div>
}

view Title() {
  <h1>
    <span class="article-a">"A, "</span>
    <span class="article-the">"The"</span>
    " or "
    <span class="article-nothing">"Nothing"</span>
  </h1>
}

view HelpSwitch() {
  <label class="help-switch">
    <input
      type="checkbox"
      role="switch"
      checked={state.shows_ukrainian}
      on.change={state.set_shows_ukrainian(checked)}
    />
    <span lang="uk">"Українська"</span>
  </label>
}
