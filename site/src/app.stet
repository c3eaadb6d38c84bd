import ./desk
import ./views/outline_panel { OutlinePanel }

view Page() {
  <div class="page">
    <header class="masthead">
      <hgroup>
        <h1>"Pooling Claims"</h1>
        <p>"Estimate what's unpaid, class by class or together, and test which works."</p>
      </hgroup>
    </header>
    <main>
      if desk.figures is not none {
        <div class="workspace"><OutlinePanel/></div>
      }
    </main>
  </div>
}
