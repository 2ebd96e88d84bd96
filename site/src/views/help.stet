import widgets/dialog
import widgets/shortcuts

import ../rules/kinds { Kind }
import ../state/commands

pub view Help() {
  <dialog.Dialog class="help" aria-label="How the council works" on.close={commands.close_help()}>
    <div class="row">
      <h2>"How the council works"</h2>
      <button class="end" on.click={commands.close_help()}>"Close"</button>
    </div>
    <div class="parts">
      <section>
        <h3>"Streets"</h3>
        <p>
          "The straightest two roads at a junction go on as one street. A junction gets crossings once eight houses are within two tiles, where a landmark counts as four."
        </p>
        <h3>"Numbers"</h3>
        <p>
          "Odd numbers have red roofs, and even numbers have blue ones. Extending a street never renumbers it, so a house before number 1 is 1A. If you join two streets, the one that you draw from keeps its numbers."
        </p>
        <p>
          "To tidy a street's numbers, look it up and press Renumber. Choose an end to start from, or a way round a ring, and the map shows the new numbers before you agree."
        </p>
        <h3>"Keys"</h3>
        <p>
          "On the map, the arrows move and Enter uses the tool. Home, End, Page Up and Page Down move on a slant. Shift with any move starts a stroke, and Enter finishes it."
        </p>
        <shortcuts.Sheet class="keys" commands={commands.all}/>
      </section>
      <section>
        <h3>"Names"</h3>
        <p>
          "The first word comes from a landmark, a bridge, water or trees nearby, and the first street with sixteen homes is High. The second is the first of these that fits."
        </p>
        <dl class="kinds">
          for kind in Kind.all {
            <dt>{kind.word}</dt>
            <dd>{kind.reason}</dd>
          }
        </dl>
        <h3>"Addresses"</h3>
        <p>
          "Look on a house gives every address that it has had. Type a whole address in the index's search, such as “1A Lovelace Street”, to find each house that has it or once did."
        </p>
        <p>
          "To choose a house's number, use Look on it and press Change number. Type 1 to 999, perhaps with a letter, as in 221B. It has to be free in that street, and odd or even to suit its side. Later houses count on from it, and Renumber replaces it."
        </p>
      </section>
    </div>
  </dialog.Dialog>
}
