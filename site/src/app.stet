import site
import widgets/toasts
import widgets/tooltips
import ./commands
import ./deck
import ./globe { Globe }
import ./help { Help }
import ./panel { Panel }
import ./ribbon { Ribbon }
import ./speaker { Speaker }
import ./synth { Synth }

const config = site.Config { base: "./" }

with Speaker = Synth {}

view Page() {
  <main on.keydown={commands.press(event)}>
    <header>
      <h1>"Leapfrog " <em>"Around the Octave"</em></h1>
      <p>"A child vaults a friend and lands equally far beyond, and one note changes."</p>
    </header>
    <section class="stage" aria-label="The globe">
      <div class="sky">
        <Globe/>
      </div>
      <deck.Caption/>
      <Ribbon/>
      <div class="controls"><deck.Transport/><deck.SoundSettings/></div>
    </section>
    <Panel/>
    <Help/>
    <toasts.ToastList/>
    <tooltips.Tooltips/>
  </main>
}
