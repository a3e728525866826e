import ./globe { Globe }
import ./leaps { Leap }
import ./score
import ./speaker { Speaker }
import ./synth { Synth }

with Speaker = Synth {}

view Page() {
  <main class="flow narrow">
    <h1>"Leapfrog Around the Octave"</h1>
    <button on.click={Speaker.play(score.bar([0, 4, 7, 11], none, score.Style {}, 0s))}>
      "Play"
    </button>
    <Globe places={[0, 4, 7, 11]} coming={Leap { leaper: 3, over: 1 }} flight={none}/>
  </main>
}
