// How to play.
import icons { Icon }
import widgets/dialog
import widgets/shortcuts
import ./keys

pub view Help(on.close) {
  <dialog.Dialog class="help" aria-label="How to play" on.close={on.close()}>
    <header class="row">
      <h2>"How to play"</h2>
      <button class="ghost icon end" aria-label="Close" on.click={on.close()}>
        <Icon name={icons.x}/>
      </button>
    </header>
    <ol>
      <li>
        <strong>"Count. "</strong>
        "Pick a circle on the ice, and spend a stop to see what share of its rubble is blue, red or "
        "plain. Stones only travel downstream, so a count tells you of the valleys above it."
      </li>
      <li>
        <strong>"Flag. "</strong>
        "Pick a valley that you suspect, and plant a flag of that color. Flags cost no stops."
      </li>
      <li>
        <strong>"Reveal. "</strong>"See how you did, and watch seven centuries of stones come down."
      </li>
    </ol>
    <h3>"Reading a trace"</h3>
    <Dilution/>
    <ul>
      <li>
        "A valley’s number is the stones that it sheds in a century. A small outcrop colors 20% of "
        "them, a fair one 50% and a rich one 80%. No valley has two."
      </li>
      <li>"Blue and red shares are rounded up, so 0% means that there’s none upstream."</li>
    </ul>
    <HowSumsWork/>
    <HowMarksWork/>
    <h3>"Keys"</h3>
    <p>"Tab to the selected circle, and the arrows walk up and down the ice."</p>
    <shortcuts.Sheet commands={keys.commands}/>
    <footer><button class="primary" on.click={on.close()}>"Back to the ice"</button></footer>
  </dialog.Dialog>
}

view HowSumsWork() {
  <h3>"The sums"</h3>
  <p>
    "Each place shows the fewest and most stones of each color that could pass it. The sums know "
    "your counts, that loads add up, and that a valley sheds from none to 80% of its stones in a "
    "color. They don’t use how many outcrops there are, so that reasoning is yours."
  </p>
  <p>
    "A valley lists which of none and its three yields are in its range. It loses its blue or red "
    "arc when only none is left."
  </p>
  <p class="worked">
    "Say you count 36–40 blue stones at a junction, and 14–18 on one of its two branches. The other "
    "branch then brings at least " <strong>"36 − 18 = 18"</strong> " and at most "
    <strong>"40 − 14 = 26"</strong>
    ". If it’s a valley of 40, where an outcrop would color 8, 20 or "
    "32, only 20 is left."
  </p>
}

view HowMarksWork() {
  <h3>"Crossing off, and checking your flags"</h3>
  <ul>
    <li>
      "Cross off a color to note your own guess. It puts an × on that arc in a valley, or in every "
      "valley above a junction or the foot, unless it has a flag of that color. If they’re all "
      "crossed already, it rubs them out. Nothing stops you crossing off a real outcrop."
    </li>
    <li>
      "Once all of a color’s flags are planted, a line beside them says whether some sizes of "
      "outcrop there would give every count. If not, it names the first count that they can’t give "
      "along with those before it. Flags that fit may still be wrong."
    </li>
    <li>
      "Undo takes back your latest press of Flag or Cross off, and then the one before, as far back "
      "as when you opened this puzzle in this tab. It can’t take back a count, and there’s no redo."
    </li>
    <li>"None of this costs a stop, or counts as a question to the guide."</li>
  </ul>
}

// Two glaciers that leave the same trace.
view Dilution() {
  <div class="dilution">
    <figure>
      <svg viewBox="0 0 220 96" aria-hidden="true">
        <path class="stream" d="M20 24Q50 66 96 66H196M84 24Q96 66 130 66"/>
        <path class="stain" d="M84 24Q96 62 130 63H196"/>
        <Head x={20} supply={40}/>
        <Head x={84} supply={60} class="blue"/>
        <text x="178" y="48">"12%"</text>
      </svg>
      <figcaption>"A small outcrop nearby: 12 of 100"</figcaption>
    </figure>
    <figure>
      <svg viewBox="0 0 220 96" aria-hidden="true">
        <path class="stream" d="M20 24Q30 66 70 66H196M66 24Q76 66 106 66M112 24Q122 66 152 66"/>
        <path class="stain" d="M20 24Q30 68 70 69H196"/>
        <Head x={20} supply={30} class="blue"/>
        <Head x={66} supply={80}/>
        <Head x={112} supply={90}/>
        <text x="178" y="48">"12%"</text>
      </svg>
      <figcaption>"A rich one far up: 24 of 200"</figcaption>
    </figure>
  </div>
}

view Head(x: Int, supply: Int, ...g) {
  <g class="source" ...>
    <circle cx={x} cy="22" r="13"/>
    <text x={x} y="26.5">"{supply}"</text>
  </g>
}

// Shown until the first stop has been made.
pub view FirstStep() {
  <p class="first-step">
    <strong>"Where to begin? "</strong>
    "Pick a circle where a big branch comes in, and count its stones. If none is blue, you can "
    "forget blue in every valley above it."
  </p>
}
