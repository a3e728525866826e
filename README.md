# Leapfrog Around the Octave

This web page is a toy for finding chord progressions and hearing them. Three to five children stand on a globe whose equator has the twelve pitches. When one leaps over another, they land equally far beyond, and that one note of the chord changes. The page plays each chord as a rolling arpeggio, and synthesizes all its own sound.

## Try it

The page is written in Stet, whose pages are experimental, and it needs Node 22.15 or later. Start it from this folder:

    stet run

1. Open http://127.0.0.1:8080 and press **Play**. You hear C major 7, A minor 7, F major 7 and D minor 7, and the children come home after 24 leaps. This is the *journey*, which repeats a short order of leaps.
2. Turn to **Atlas**, which maps every chord that the children can reach. Press the 2 in the row "major 7", under G. They take a shortest *route* there, and you hear C major 7, E minor 7 and G major 7.
3. Press **Add to progression**, turn to **Progression**, turn on both switches, and press **Play**. You hear C major 7, E minor 7, G major 7 and E minor 7, round and round. A *progression* visits the chords that you've chosen.
4. Press **Save as MIDI**, which is the downward arrow, to take those four bars into other music software.

To make your own journey, turn to **Journey**. Pick each child's start or drag them round the globe, press a friend's name to add a leap, and drag the leaps into order. The start and the order are called the *plan*, and **Tours** has some ready-made ones. Slide along the ribbon under the globe to go to any stop of the trip, and press `?` to see the keys.

## The rules

The rules that are proved are under [What is proved](#what-is-proved). These are the rest.

### Chords and leaps

- A plan has three to five children and up to twelve leaps, each between two of its own children. A progression has up to eight chords, repeats included.
- A chord is the set of pitches that sound. It doesn't matter who stands on which, and children may share one.
- Each chord has one name, so C6 is under A minor 7, and Csus2 is under G sus4. A chord with no common name goes by its notes.
- A leap over a friend who's on the same pitch, or straight opposite, lands where it began, and the page says so.
- A route may use any leaps, and not just those in the order.

### Changes and links

- Changing the plan starts the journey again. A leap that you add or press is made at once, and any music goes on from there.
- Each change to the plan or the progression is a step for Undo. A change to the progression, or the undoing of one, starts its own trip again, but a journey or a route plays on.
- Turning to or from Progression stops the music, and the children go back to the start. A tour or a surprise turns from there to Journey.
- The address holds the plan and the progression, so a reload keeps them and a link shares them. A link opens on Progression if it has chords, and otherwise on Journey. If any of it is damaged, all of it is refused.
- The tempo, the arpeggio, the instrument and the bass aren't kept, and aren't steps for Undo.

### Progressions

- The same start, chords and switches always give the same trip. A chord that the children are already on takes no leap.
- **Come home** ends the trip with every child on their own starting pitch, and Play then goes round.
- **Named chords only** allows no passing stop on a chord with no common name. The start, the homecoming and each chosen chord in its turn may be nameless. A nameless chord that's chosen twice running still allows only one stop.
- A new plan keeps the progression. If there's no way, the page marks each chord that's out of reach, or else says what's blocked. The children then wait at the start, with nothing to play or save.
- An empty progression is a trip with no leaps, so Play sounds the start. Clear leaves the switches alone.

### Sound and MIDI files

- Every bar that's played or saved has a bass, which strikes the chord's root as the bar begins, on a key from D2 to C♯3. With **Root**, which is chosen at first, that's all. **Root and fifth** adds a note halfway through the bar, with the arpeggio's fifth note. It's the perfect, the diminished or the augmented fifth above the root, whichever is the first that a child stands on, or else the root's key again. A strum has no bass.
- A new arpeggio or bass is heard from the next bar whose leaper hasn't taken off, and doesn't stop the music.
- Notes ring on into the next bars, so an old bass note may be heard under a chord that it isn't in.
- While the browser withholds sound, as during a call, the children go on and the missed bars are dropped.
- Save as MIDI writes the trip on show to leapfrog.mid, once through from its start, and playback goes on.
- A saved bar is in 4/4, and has a marker that names its chord, with # and b for ♯ and ♭. Quarter notes a minute are four times the chords a minute.
- One track has the chosen arpeggio as eight eighth notes, and another has the bass as a whole note or two half notes. The file has no chime, and chooses no instrument.

### The controls

- One leap on and One leap back both count a leap in the air as made, so One leap back returns to where it took off, and any music goes on from there. Once a trip has gone round and leap 1 has landed, One leap back goes to the start.
- A click on a child sounds their note. It becomes a drag only after ten pixels.
- Holding a key repeats only a step along the trip, Undo or Redo.
- A swipe that scrolls the page does nothing else. The ribbon and Tempo follow a finger once it slides sideways, and take a tap when it lifts. A finger isn't a tap if it stops the page coasting, or lands beside another.
- In a narrow window, a small globe beside Play shows the leaps of a route or a progression.
- No notice covers the playback bar. In a narrow window they pile upward from just above it, with the newest lowest.
- In any window from 320 pixels wide, every leap of a route can be scrolled wholly into sight, and the map stays in use. In a narrow window the route floats over the map, unless the window is under 288 pixels high, and then it's below the map.
- A leap's line shows the note that changes, as in "B → A", except in a window under 480 pixels wide. From 992 to 1,199 pixels, only a route's lines show it.
- When the system's colors are forced, the page takes them, and only the globes keep their night sky. The atlas keeps its dots and its ring, and the ribbon's threads keep the children's hues.

## Limits

- The page has only been tried in Chromium.
- Undo keeps 200 changes, and none after a reload. So a plan that a tour, a surprise or Clear has replaced is lost on reloading, and the browser's Back doesn't help.
- The keyboard can't sound one child's note, which is the one thing that needs a pointer.
- The picture doesn't wait for slow speakers, so with wireless headphones a child lands before their note is heard.
- After a break in the sound, the bar that it stopped on may overlap the next, and its fifth may come late.
- On a touch screen 320 pixels wide, Journey is cut off, and has to be swiped sideways. It fits at 360.
- On a narrow touch screen, the playback bar runs off both sides during a route or a progression. At 320 pixels, the small globe and One leap on each lose up to 12, but the button still works.
- When children share a pitch, dragging one by their side may move their neighbor. Dragging by the middle takes the right child.

## What is proved

`stet prove` shows that these hold for every start of three to five children. They're about the answers that the page works out. They don't cover running out of memory or time, and they rule out a panic or an endless wait only in the last row.

| Rule | In site/src |
|-|-|
| A leap mirrors the leaper's pitch across their friend's, wrapping at twelve, and nobody else moves. Making it twice puts everyone back. | leaps.stet |
| Each stop of a trip is one leap on from the stop before. | trips.stet |
| A journey repeats its order, always comes home, and ends with the first round that does. | trips.stet, rounds.stet |
| The atlas has every chord that can be reached, and no others. The route to a chord ends on it, and no series of leaps gets there sooner. | atlas.stet, search.stet |
| The map has each of the atlas's chords once, and no others. Each is its row's intervals, counted up from its column's root, and its number is how many leaps its route has. | chart.stet, names.stet |
| A progression's trip reaches each chosen chord in order, at the stop that's marked, and obeys both switches. No shorter trip does that. | itinerary.stet, pathfinder.stet |
| There's said to be no way only when there's none. If every chord is in reach, the cause is Named chords only, and the answer names the first chord that it blocks, or else the way home. | itinerary.stet |
| A played or saved bar strikes all of its chord's pitches and no others, counting the bass and any chime. So does the arpeggio alone, and so does a strum. | arpeggio.stet, score.stet, bars.stet |
| The bass has the keys that are given above, and its second note comes four eighth notes after its first. A saved bar has the same bass as the played one. | bass.stet, score.stet, bars.stet |
| A saved trip has a bar for each stop, and the arpeggio and the bass each fill it exactly. A trip that goes round leaves out its last stop, unless that's its only one. | bars.stet |
| Moving a start, or adding, removing or moving a leap, leaves the rest of the plan alone. A newcomer gets a free pitch, and a child who leaves takes just the leaps that they were in. | plan.stet |
| Adding, removing or moving a progression's chord leaves the other chords and the switches alone. | progression.stet |
| Making the atlas, its map or a progression's answer always ends, and never panics. Reading a link never panics, whatever is in it. | atlas.stet, chart.stet, itinerary.stet, links.stet |

The limits on a plan and a progression are checked as the page runs. No button goes past them, a link that does is refused, and code that did would panic.

## What is only tested

`stet test` runs the .tests files in site/src, some of them in Chromium. With `--scripts`, it also tries the built page with the scripts in test/.

- **What's drawn** is read back by page tests. For several starts, they compare every cell of the map with a plain search of their own. The order of its rows and its arrow keys are tested by example.
- **Which chord is shown and played, and when,** is compared with a plain model after each of many random steps. Tests by example cover the steps under Try it, the tempo, the choice of bass, Pause, Undo, dragging and held keys. One leap back is tried from every stop of each kind of trip.
- **What can be seen and pressed** is measured in windows from 320 pixels wide. Touch and forced colors are emulated, so no real phone or contrast theme has been tried.
- **Names and roots** are checked for all 4,095 chords against the chord book in musician.tests, where a new title needs a line. A root is proved to be one of its chord's pitches, but not the one that a musician would choose. Nor is it proved which chords have a name for Named chords only.
- **A progression's length** is also compared with a slow search, in case the proved rule is misstated. With five children and eight chords, an answer takes 0.1 to 0.2 seconds.
- **A MIDI file's bytes** are read back, since the proofs stop at the bars. No other music software has opened one.
- **The sound** is recorded on a simulated clock, and measured for tuning, timing, fading and clipping. The proofs don't say how long an eighth note is, when the arpeggio's notes and the chime come, or which pitch the chime takes. Phone calls, a laptop's sleep and quick gestures are imitated. No loudspeaker has been tried, and no test can say whether it sounds good.
- **Links** are tested to read back as they were written, and to be to what's on show. It's also only tested that the search for a newcomer's pitch ends.

## For the next programmer

`stet run --watch` rebuilds the page as you edit it, and `stet release` writes the site to site/dist.

The files in the table above have no page in them. The state is in studio.stet, which says which trip is on show, in player.stet, which keeps the place in it, and in grip.stet, which follows a drag. synth.stet makes the sound, app.stet puts the views together, and site/floating.css says what floats above what in a narrow window. The page tests share helpers.tests and sight.tests, and the scripts share test/page.mjs and test/hand.js.

The spec functions, the slow models, the chord book, the MIDI reader and test/ear.mjs look like copies of the code that they check. Keep them apart from it, or one slip would change both.

The page uses Stet's look, icons, data_table, sortable, undo, tabs, menus, dialog, toasts, tooltips and shortcuts. It leaves out these parts:

- extra/sortable/dragging has a finger rest before it lifts something, but a child should follow at once.
- extra/data_table/grid is for editing cells, and widgets/list_keys goes along one line, but the map's arrows go both ways across empty cells.
- widgets/range_slider has two thumbs, and extra/gestures would stop the page from scrolling, so slider.stet wraps the browser's own slider.
- A toast for an added chord would cover the button that adds the next.
- `sound` isn't needed, since the browser's oscillators already keep time on the audio thread, and need no https.
