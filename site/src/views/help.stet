import widgets/dialog
import ../words/words

pub view Help(on.close) {
  <dialog.Dialog class="help" aria-label="How to play" on.close={on.close()}>
    <h2>"How to play"</h2>
    <p>"Get the middle of the cracker over the nest, in as few words as you can."</p>
    <ul>
      <li>
        <b>"Type a word. "</b>
        "Its letters tug one after another, so an ant pulls once for each time its letter appears. Letters that no ant wears do nothing."
      </li>
      <li>
        <b>"Each ant pulls the way it faces. "</b>
        "Those at the corners turn the cracker too, and all the ants turn with it."
      </li>
      <li>
        <b>"Walls stop a tug, "</b>
        "and the word goes on to its next letter. That can be a handy way to line up with a gap."
      </li>
      <li>
        <b>"Try any letters. "</b>
        "An outline shows where they would leave the cracker. It turns green when they make one of the {words.all.size.with_commas()} words on the list."
      </li>
    </ul>
    <p>
      "Scouts find a way through each kitchen before you see it. They only know words of up to five letters, so you may do better."
    </p>
    <p>
      <b>"Build your own. "</b>
      "Build opens a copy of the kitchen that you're in. Move its things, add more and name it. Once the scouts have got through, you can play it and send its link to a friend."
    </p>
    <button class="primary" on.click={on.close()}>"Got it"</button>
  </dialog.Dialog>
}
