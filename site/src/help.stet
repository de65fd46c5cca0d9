// How to play, and the way to start again.
import widgets/dialog
import widgets/shortcuts
import ./orders
import ./rules/aging { slender_wood, strength_for_stone }
import ./rules/network { brace_percent }
import ./rules/root { bamboo_seasons, seasons_to_fuse, stone_weight }
import ./rules/work { Task }
import ./tools { ToolIcon }

pub view Help(on.close, on.start_over) {
  <dialog.Dialog class="paper light help" aria-label="How to play" on.close={on.close()}>
    <h2 tabindex="-1" autofocus>"How to grow a bridge"</h2>
    <p>
      "In the hills of Meghalaya, Khasi villages guide the roots of rubber figs across their rivers, "
      "and walk on them for centuries. Spend each dry season's days on yours, and then let the year pass. "
      "Click to use a tool, or drag it along several roots."
    </p>
    <ul>
      for task in Task.all {
        <li>
          <ToolIcon task={task}/>
          <span><b>{tools.label_of(task)}</b>" {lesson_for(task)}"</span>
        </li>
      }
    </ul>
    <h3>"Seeing a storm coming"</h3>
    <p>
      "A "
      <b>"red triangle"</b>
      " marks a root that will snap, rot through or lose its twist this year. "
      "An "
      <b>"amber diamond"</b>
      " marks one that will be red next year if you let this one pass now. "
      "Nobody can tell where new rot will start, so that may turn others red too."
    </p>
    <p>
      "The almanac counts the red roots under this monsoon, and the amber under the next. "
      "Point at a root to see how hard each monsoon pulls, and what it will hold by then. "
      "The goal warns you if this year will break the way across."
    </p>
    <p>
      <b>"Prop up"</b>
      ", or P, puts Bamboo under the most pressing root that it would clear of its mark, "
      "whichever tool you hold. Red comes before amber, the deck before the rest, and then whatever's "
      "nearest a bank. It passes over a root that would die anyway. "
      "When the keeper asks for bamboo, the root that she means is lit in blue."
    </p>
    <h3>"What the keepers know"</h3>
    <p>
      "People cross only by an unbroken path on which every root bears their whole load. "
      "Each closed triangle adds {brace_percent}% to every joined root that touches it, even at a corner. "
      "A root that's cut off from both trees dies, so a second way round is worth having."
    </p>
    <details>
      <summary>"Keys"</summary>
      <shortcuts.Sheet commands={orders.commands}/>
      <p>"Enter uses the tool at the place that you've chosen."</p>
    </details>
    <footer>
      <button on.click={on.start_over()}>"Start in a new gorge"</button>
      <button class="primary" on.click={on.close()}>"Close"</button>
    </footer>
  </dialog.Dialog>
}

fn lesson_for(task: Task) -> Text {
  match task {
    :lead => "a young root along new bamboo, from a tree or from living wood. It gets across within the year."
    :twist => "a tip that has met other wood. They fuse after {seasons_to_fuse} seasons in contact, but a monsoon undoes a twist that has no bamboo."
    :stone => "weighs {stone_weight} kg, and thickens a root that bears at least {strength_for_stone}. Footsteps do the same. With no load, a root stops at {slender_wood} kg."
    :bamboo => "holds a thin root through the monsoon, and decays in {bamboo_seasons} seasons."
    :clear =>
      "soon. It stops a root's growth, takes a quarter of its strength each year, and spreads."
    :cut => "away a root that you don't want, unless others live by it. A drag cuts nothing."
  }
}
