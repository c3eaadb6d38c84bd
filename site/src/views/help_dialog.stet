import widgets/dialog
import ../dialogs

pub view HelpDialog() {
  <dialog.Dialog class="help" aria-labelledby="help-title" on.close={dialogs.close()}>
    <h2 id="help-title" tabindex="-1" autofocus>"How it works"</h2>
    <dl>
      <dt>"Chain ladder"</dt>
      <dd>
        "Claims from one accident year go on being paid for years. If earlier years' totals grew by half between ages 1 and 2, the newest year's is expected to do the same, and so on up to the oldest age in the book, and then by any tail. What that adds after the year of the book's latest payments is the unpaid estimate."
      </dd>
      <dt>"Pooling"</dt>
      <dd>
        "A small class's growth is noisy. A pool adds up its classes' histories, measures growth from that sum, and applies it to each class. This helps if they're paid at the same pace, and misleads if they aren't."
      </dd>
      <dt>"The trial"</dt>
      <dd>
        "The latest year's payments are hidden, and growth is measured again without them. Each class's hidden payments are then predicted and compared with the real ones. The errors add up to its miss, which is also shown as a share of what was paid. The newest accident year has no total to grow, and the oldest has no growth to go by, so those usually aren't tested."
      </dd>
      <dt>"The suggestion"</dt>
      <dd>
        "A branch is pooled if that misses by less than the best way of splitting it. A class fits badly if its pool's growth misses by over twice as much as its own, and the extra is over a fifth of what it paid. It's erratic if both miss by over half of what it paid."
      </dd>
      <dt>"Leaving out a ratio"</dt>
      <dd>
        "One large claim can distort a step of growth. Under History, press a class's ratio to take its two totals out of that step, for the class and every pool above it. The trial leaves it out too, but still scores its payment. It's put back if either total changes."
      </dd>
      <dt>"Leaving out highest and lowest"</dt>
      <dd>
        "Each class has a switch by its ratios. While it's on, each step's ratios are ranked, apart from those from zero and those left out by hand. If there are four or more, the highest and the lowest are left out, for the class and every pool above it. A tie goes to the oldest year. The picks follow every change of figures, and the trial picks afresh among the ratios that it doesn't hide. Press a pick to leave it out by hand, and the switch picks again."
      </dd>
      <dt>"Choosing a factor"</dt>
      <dd>
        "Under History, type a factor from 0.5 to 100 for any step, or a blank to remove it. Step 2 is the growth from age 1 to age 2. It replaces that row's growth and is what the row lends, but changes nothing in the pools above. The trial ignores it, since you chose it with the hidden payments in view."
      </dd>
      <dt>"Tails"</dt>
      <dd>
        "A tail is one more factor, for all growth after the oldest age. A class takes its own, or else that of the nearest pool above that has one, and 1 means none. The trial ignores it. An accident year that reached the oldest age before the book's latest year has paid an unknown part of its tail, so it can't be estimated."
      </dd>
      <dt>"Before judgment"</dt>
      <dd>
        "This is what the page would give with every ratio put back, every switch off, and no chosen factors or tails. Each piece of judgment is listed by the final estimate, and a pen marks its row in the outline."
      </dd>
      <dt>"Missing figures"</dt>
      <dd>
        "A gap is never a zero. Where a class lacks a figure, so does every pool above it. Growth that a history can't measure is borrowed from the pool above, and a year that still can't be estimated shows as “+ ?”. A ? or a dash counts towards the book's first accident year and oldest age, as a figure does, unless it's dated after the latest payments. Blanks that end a row don't."
      </dd>
    </dl>
    <footer><button on.click={dialogs.close()}>"Close"</button></footer>
  </dialog.Dialog>
}
