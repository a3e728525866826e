import ./globe { Globe }
import ./leaps { Leap }

view Page() {
  <main class="dark flow narrow">
    <h1>"Leapfrog Around the Octave"</h1>
    <Globe places={[0, 4, 7, 11, 4]} coming={Leap { leaper: 3, over: 1 }} flight={none}/>
  </main>
}
