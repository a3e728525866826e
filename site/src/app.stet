import site
import widgets/toasts
import widgets/tooltips
import ./deck
import ./globe { Globe }
import ./grip
import ./panel { Panel }
import ./ribbon { Ribbon }
import ./speaker { Speaker }
import ./synth { Synth }

const config = site.Config { base: "./" }

with Speaker = Synth {}

view Page() {
  <main on.keydown.escape={grip.let_go()}>
    <header>
      <h1>"Leapfrog " <em>"Around the Octave"</em></h1>
      <p>
        "One child vaults another, lands equally far beyond, and the chord changes by one note."
      </p>
    </header>
    <section class="stage" aria-label="The globe">
      <div class="sky">
        <Globe/>
      </div>
      <deck.Caption/>
      <Ribbon/>
      <div class="controls"><deck.Transport/><deck.SoundSettings/></div>
    </section>
    <Panel/>
    <toasts.ToastList/>
    <tooltips.Tooltips/>
  </main>
}
