// The paper that explains the game, with the key to the marks and the list of shortcuts.
import widgets/shortcuts
import ./keys
import ./roundel { Roundel }
import ./rules/horse { Color }
import ./rules/workshop { most_timber }

pub view Help() {
  <p>
    "The painter has to wash his gun at every change of color. The saddlers have to stop for tea before a third elaborate horse in a row, and those are the ones with plumes. You build the lanes that put the horses in a kinder order."
  </p>
  <p>
    "Each horse wears the mark of the color that was ordered for it. In the order of the color wheel, they are:"
  </p>
  <ol class="key" aria-label="The colors’ marks">
    for color in Color.all { <li><Roundel color={color}/>{color.name}</li> }
  </ol>
  <ul>
    <li>
      "Tap a chalk + to build a lane out to there. Drag its brass knob to change its length, or tap the knob to take a stall down."
    </li>
    <li>
      "To build both banks at once, type or paste a plan such as 33200/33000 into the Plan field at the top of the Plans, and press Enter or Build. It’s built whole or not at all."
    </li>
    <li>
      "Each bank does its own sorting. A horse that’s passed over too often is overdue, and goes next whatever it costs. Tap a lane’s horse to hurry that lane, or use the Plans."
    </li>
    <li>
      "A bigger bank can do worse. More lanes put more horses in front, where they can fall overdue and force a wash."
    </li>
    <li>
      "The bar shows the newest herd that each shop has begun, by stopping for or finishing one of its horses. Stragglers are still charged to their own herd, which gets its message and its row in the Ledger once it’s finished."
    </li>
    <li>
      "Every herd earns timber, up to {most_timber} stalls in all. A rosette earns more, and also makes that herd’s next goal harder."
    </li>
    <li>"Scroll or pinch to zoom, and drag the floor to look around."</li>
    <li>"The day isn’t saved, so a reload starts a new one."</li>
  </ul>
  <h3>"Commissions"</h3>
  <ul>
    <li>
      "A commission is a puzzle: 48 horses in a fixed order, and timber that never grows. Taking one sets the day aside, and Back to the day resumes it just as it stood."
    </li>
    <li>
      "Read its horses in the bar, from left to right, build your banks, and press Start. After that there’s no building or hurrying, so the same banks always give the same result. Try again returns to planning with the banks that you had."
    </li>
    <li>
      "It ends when the last horse joins the parade. To win its rosette, meet both goals. The Ledger lists this visit’s finished attempts, and one that you leave isn’t recorded."
    </li>
    <li>
      "Your best attempt at each is saved. A win beats a loss, then fewer washes and tea breaks together are better, and then fewer stalls."
    </li>
    <li>
      "A plan such as 33200/33000 gives the lengths of lanes 1 to 5, the painter’s and then the saddlers’. Enter one in the Plans to go back to your best attempt, or to try a friend’s."
    </li>
  </ul>
  <shortcuts.Sheet commands={keys.commands}/>
}
