# Leapfrog Around the Octave

Three to five children stand on a globe whose equator has the twelve pitches. When one leaps over another, they land equally far beyond, and that one note of the chord changes. A short order of leaps, repeated, unfolds into a long chord journey, which the page plays as rolling arpeggios. It synthesizes all its own sound.

- **Press Play,** or pick one of the **Tours**. The ribbon under the globe shows the whole trip, and you can slide along it.
- **Under Journey,** set where each child starts, or drag them round the globe. Press a friend's name to add a leap, up to twelve, and drag the leaps to reorder them.
- **Under Atlas,** see every chord that can be reached from this start. Choose one, and the children take a shortest way there.
- **Under Progression,** put in order the chords that you've added from the atlas, and the children take a shortest trip through them all.
- **Bass,** beside the arpeggio and the instrument, plays each chord's root, or goes from root to fifth.
- **Save as MIDI,** beside Copy a link, takes the trip on show into other music software.
- On a phone, a small globe beside Play shows the leaps of a route or a progression.
- The address holds the start, the order and the progression, so a reload keeps them and a link shares them. A link with a progression opens on its page. The tempo, the arpeggio, the instrument and the bass aren't kept. Press `?` for the keys.

It's written in Stet, whose pages are experimental. It has only been tried in Chromium.

    stet run --watch    # serves it at http://127.0.0.1:8080, and needs Node 22.15 or later
    stet prove          # proves the claims
    stet test           # runs the tests, some of them in Chromium. With --scripts, it tries the built page too
    stet release        # writes the site to site/dist

## Limits

- **A replaced plan doesn't survive a reload.** A tour, a surprise or Clear replaces it, in the address too. Undo brings it back, but keeps only 200 changes, and none after a reload. The browser's Back doesn't help.
- **The keyboard can't sound one child's note.** A click on a child does, and it's the one thing that needs a pointer.
- **The picture doesn't wait for slow speakers.** With wireless headphones, a child will land before their note is heard.
- **After a break in the sound, the last bar's fifth may come late,** in the next bar.
- **On a 320 pixel touch screen, Journey is cut off,** and has to be swiped sideways to read the ends of its rows. It fits at 360.
- **On a narrow touch screen, the playback bar runs off both sides during a route or a progression.** At 320 pixels, the small globe and One leap on each lose up to 12. The button still works.
- **When children share a pitch, dragging one by their side may move their neighbor.** Dragging by the middle takes the right child.

## The controls

- No notice covers the playback bar. In a narrow window they pile upward from just above it, with the newest lowest.
- A swipe that scrolls the page does nothing else. The ribbon and Tempo follow a finger once it slides sideways, and take a tap when it lifts. A finger that stops the page coasting isn't a tap, and nor is one that lands beside another.
- Every leap of a route can be scrolled wholly into sight, in any window from 320 pixels wide, and the map stays in use. In a narrow window the route floats over the map, unless the window is under 288 pixels high, and then it's below the map.
- A leap's line shows the note that changes, as in "B → A", except in a window under 480 pixels wide. From 992 to 1,199 pixels, only a route's lines show it.
- One leap on and One leap back both count a leap in the air as made, so One leap back returns to the stop where it took off, and any music goes on from there. Once a leap from the end of a trip that goes round has landed, it's leap 1, and One leap back goes to the start, where the children stand the same.
- With the system's colors forced, the page takes them, and only the globes keep their night sky. The atlas keeps its dots and its ring, and the ribbon's threads keep the children's hues.

## Progressions

- A progression has up to eight chords, repeats included. While its page is open, the children leave their start and reach each in turn, in the fewest leaps for the whole trip. A chord that they're already on takes no leap. The same start, chords and switches always give the same trip.
- **Come home** ends with every child on their own starting pitch, and Play then goes round.
- **Named chords only** allows no passing stop on a chord with no common name. The start, the homecoming and each chosen chord in its turn may be nameless.
- A new start or order keeps the progression. If there's then no way, the page marks each chord that's out of reach, or else names the first chord, or the way home, that Named chords only blocks. There's nothing to play or save, and the children wait at the start.
- Each change to the chords or the switches is a step for Undo, and starts the progression's trip again. A tour or a surprise turns from this page to Journey.
- A journey or a route plays on through a change to the progression, or the undoing of one. Turning to or from the Progression page stops the music, and the children go back to the start.
- A nameless chord that's chosen twice running is reached once, so it doesn't allow a second stop on that chord.
- An empty progression is a trip with no leaps, so Play sounds the start, and it saves as one bar. Clear leaves the switches alone, and a link with switches but no chords opens on Journey.
- A link whose progression is damaged is refused whole, plan and all.

## The bass

- **Root** strikes the chord's root as each bar begins, on a key from D2 to C♯3. It's chosen at first.
- **Root and fifth** does that too, and halfway through the bar, with the arpeggio's fifth note, strikes the fifth above that root.
- The bass strikes only the chord's pitches. If no child stands on the perfect fifth, it takes the diminished fifth, or else the augmented fifth, or else the root's key again. So it plays B and F under B diminished, C and A♭ under C augmented, and C twice under C major 7, no 5.
- Bass notes may ring on into the next bar.
- The choice goes for every bar that's played or saved. A strum has no bass.
- Like a new arpeggio, a change is heard from the next bar whose leaper hasn't yet taken off. It doesn't stop the music, and isn't a step for Undo.

## MIDI files

Save as MIDI writes the trip on show to leapfrog.mid, once through from its start, and playback goes on.

- Each stop is a bar of 4/4, with a marker that names its chord. A trip that goes round leaves out its last stop, and a trip with no leaps is one bar.
- One track has the arpeggio as eight eighth notes, in the chosen pattern, and another has the bass as a whole note, or as two half notes with Root and fifth. There's no chime.
- Quarter notes a minute are four times the chords a minute.
- Markers write ♯ and ♭ as # and b, since a MIDI file can't say how its text is encoded. The file doesn't choose an instrument.

## Its rules

### What's proved

These hold for every start of three to five children.

| Rule | In site/src |
|-|-|
| A leap mirrors the leaper's pitch across their friend's, wrapping at twelve. Nobody else moves. | leaps.stet |
| Making the same leap twice puts everyone back, and so restores the chord. | leaps.stet |
| The atlas has every chord that can be reached, and no others. | atlas.stet |
| The route to a chord really ends on it, and no series of leaps gets there sooner. | atlas.stet, search.stet |
| The map has each of the atlas's chords once, and no others. A chord's number there is the fewest leaps to it, which is how many its route has. | chart.stet |
| Each chord on the map is its row's intervals, counted up from its column's root. | chart.stet, names.stet |
| Making the atlas and its map always ends, and never panics. | atlas.stet, chart.stet |
| Each stop of a journey or a route is one leap on from the stop before. | trips.stet |
| A journey repeats its order, always comes home, and ends with the first round that does. | trips.stet, rounds.stet |
| A progression's trip is made of true leaps, reaches every chosen chord in order at the stop that's marked, and obeys both switches. No shorter trip does that. | itinerary.stet, pathfinder.stet |
| There's said to be no way only when there's none. If every chord is in reach, the cause is Named chords only, and the answer names the first chord that it blocks, or else the way home. Finding the answer always ends, and never panics. | itinerary.stet |
| A saved trip has a bar for each stop, less the last if it goes round. Each bar has all of its stop's pitches and no others, and its arpeggio and its bass each fill it exactly. | bars.stet |
| A played bar strikes all of its chord's pitches and no others, counting its bass and its chime. So does the arpeggio alone, and so does a strum. | arpeggio.stet, score.stet |
| A bar's bass begins on the root, from D2 to C♯3. With Root that's all. With Root and fifth, one more note comes four eighth notes later. It's the perfect fifth above if a child stands on it, and otherwise as [The bass](#the-bass) says. | bass.stet, score.stet |
| A saved bar has the same bass keys as the bar that's played for its stop, on the same eighth notes. | bars.stet |
| Moving a child's start, or adding, removing or moving a leap, leaves the other starts and leaps as they were. A newcomer gets a free pitch, and a child who leaves takes away just the leaps that they were in. | plan.stet |
| Adding, removing or moving a progression's chord leaves the other chords and the switches as they were. | progression.stet |
| Reading a link never panics, whatever is in it. | links.stet |

### Where the proofs stop

The proofs are about the answers that the page works out. They don't cover running out of memory or time, and rule out a panic or an endless wait only where the table says so. These are only tested:

- **What's drawn.** Page tests read back the globe, the small globe, the ribbon and the lists, with a progression's marks. For several starts, they read every cell of the map by its headings, and compare it with a plain search of their own. The order of the map's rows and its arrow keys are tested by example, and so are how its rows' names break, how the sound settings fit from 320 pixels up, and keeping the focus and the small globe in sight in a narrow window.
- **What can be seen and pressed.** atlas_page.tests brings each leap of a route into sight in a dozen windows, by the wheel and by Tab. test/notices.mjs piles up notices in five. test/swipes.mjs scrolls from each kind of control, and watches the music on every frame. test/contrast.mjs compares screenshots in the ordinary colors with those in a light and a dark forced theme. Touch and forced colors are emulated, so no real phone or contrast theme is tried.
- **Which chord is shown and played, and when.** session.tests takes random steps on the page and on a plain model, and compares the two after each. player.tests tries One leap on and then One leap back from every stop of each kind of trip. Tests by example cover the tempo, the choice of bass, Pause, Undo, dragging and held keys.
- **Names and roots.** A chord's root is proved to be one of its pitches, but not to be the one that a musician would choose. Nor is it proved that a name is right, or which chords have one for Named chords only. musician.tests has a chord book, spelled by letter, and checks all 4,095 chords against it. A new title needs a line there.
- **A progression's numbers and speed.** In case the proved rule for a trip is itself misstated, plain_trips.tests compares the answers with a second, slow search. test/largest.mjs times five children and eight chords in the built page, where an answer takes 0.1 to 0.2 s.
- **A MIDI file's bytes.** The proofs stop at the bars. sequencer.tests reads the files back, to check each note's key and time, the markers, the tempo, and which trip and bass were saved. One file with Root is compared byte for byte with what the page saved before there was a choice. No other music software has opened one.
- **The sound.** The proofs cover the notes that a bar strikes, and not all that's heard in it. Notes ring on into the next bars, so at a fast tempo an old bass note can be heard under a chord that it isn't in. Nor do the proofs say how long an eighth note is, when the arpeggio's notes and the chime come, or which pitch the chime takes. test/sound.mjs plays the built page in Chromium, records its output, and measures each instrument's tuning, the arpeggio's notes and timing, the bass and its fifth, the chime, the fade on Pause, clipping, and going on after a phone call or a laptop's sleep. It also checks that quick gestures don't overwork the browser, and that notes don't pile up while it withholds sound. The recording is made by an offline context on a simulated clock, with calls and the rules on autoplay imitated, so no real phone or loudspeaker is tried. No test can say whether it sounds good.
- **Links and edits.** That a link reads back as its plan and progression, that the copied link is to what's on show, and that the search for a newcomer's pitch ends.

### What's checked as it runs

A plan has three to five children and up to twelve leaps, each between two of its own children. A progression has up to eight chords. That's part of their types, so code that made any other would panic. The buttons don't offer one, and a link that asks for one is refused.

## Where the brief was silent

- A chord is the set of pitches that sound. It doesn't matter who stands on which, and children may share one.
- A leap over a friend on the same pitch, or straight opposite, lands where it began. It's allowed, and the page says what happened.
- Each chord has one name and one place on the map, so C6 is under A minor 7, and Csus2 under G sus4. A chord with no common name goes by its notes.
- A route may use any leaps, and not just those in the order.
- Changing the plan starts the journey again. A leap that you add or press is made at once, so that you can hear it, and any music goes on from there.
- A click on a child sounds their note. It becomes a drag only after ten pixels.
- Holding a key repeats only a step along the trip, Undo or Redo.
- While the browser withholds sound, as during a call, the children go on and the missed bars are dropped. The bar that it stopped on may still overlap the next.

## The code

The files in the table have no page in them, and nor do chords, midi, sketch, stage, tours and twins. The state is in studio.stet (the plan, the progression and the open page), player.stet (the place in the trip) and grip.stet (a drag). synth.stet makes the sound, behind the port in speaker.stet, and app.stet puts the views together.

The page uses Stet's look, icons, data_table, sortable, undo, tabs, menus, dialog, toasts, tooltips and shortcuts. It leaves out these parts:
- extra/sortable/dragging, for the children. It has a finger rest before it lifts something, and here a child should follow at once.
- extra/data_table/grid and widgets/list_keys, for the map's arrow keys. The grid is for selecting and editing cells, and list_keys goes along one line. Here the arrows go both ways, to the nearest chord across empty cells.
- widgets/range_slider and extra/gestures, for the ribbon and Tempo. The first has two thumbs, and the second takes every finger, so the page couldn't scroll. slider.stet wraps the browser's own slider instead.
- toasts, for saying that a chord was added. One would cover the button that adds the next.
- `sound`, which fills samples on the audio thread. The browser's oscillators already keep time there, and need no https.
