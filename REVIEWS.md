# Reviews

## 2027-01-09, at 63d45ab

There are three bugs, all of layout. No wrong chord, route, note or file was found, and no panic.

### What was tried

All of it was in the built page, in Chromium. Phones were emulated, and sound was read from the tones that the page scheduled, so nobody listened.

- 120 random links, with three to five children and up to eight chords, against a separate search. That covered every atlas number, a route from each, the progression's length or what blocks it, and 7,615 saved bars with either bass.
- The bass in real time: the ticket's cases 1, 2 and 6, One leap on, and changes of tempo in mid-bar.
- About 9,900 random clicks, keys and drags, including keys in mid-drag and Undo in play. Also double clicks, held Undo, and typing in the menu and the choices.
- Journey, a route and a progression in 19 windows, from 320×568 to 1920×1080.

### Bugs

1. **In a small laptop's window, a long route's last leap can't be seen.**
   - Input: in a window of 1024×600, open the first screen, turn to Atlas, choose A♭ open fifth, and scroll the route to its end.
   - Right answer: six leaps, the last being Pip over Milo, to A♭ open fifth. The heading says "6 leaps", and SPEC.md says that each offered route ends on the chosen chord.
   - What it did: the list seems to end after five leaps, on A♭ sus4. The sixth is below the panel's edge, where neither the wheel nor Tab brings it into sight. The route does play to its end.
   - From this start, 15 chords lose more than half of their last line at that size. At 1093×525, 34 do, including C♯ major and B♭ major. It wasn't seen at 1100×640 or 1280×551.
2. **On a 320 pixel touch screen, Journey is cut off and scrolls sideways.**
   - Input: open the first screen at 320×640 with touch, and press One more.
   - Right answer: it fits, as it does at 360. The ticket asks for phones down to 320 pixels, and its case 7 for no sideways scrolling.
   - What it did: the panel holds 321 pixels in a width of 294. Each child's last friend reads "The" or "Ro", and One more, Clear and both hints lose their ends, until the panel is swiped sideways. It overflows as much before One more is pressed. The four sound settings do fit.
3. **On a narrow touch screen, the playback bar runs off both sides during a route or a progression.**
   - Input: open `?plan=0.4.7.11_0.4.9` at 320×640 with touch.
   - Right answer: the small globe and all four buttons are on the screen, since README.md has that globe show the leaps on a phone.
   - What it did: 12 pixels of the globe are off the left edge, and 12 of One leap on's 44 are off the right. The button still works. It's 8 pixels each at 320×568, and 9 at 344×882.

### For the owner to decide

README.md names each of these gaps, and each was seen.

- **Root and fifth often plays no perfect fifth.** The ticket says "the fifth above that root", and README.md asks about the exception. It comes up in three of the six tours. Up the stairs strikes the root twice in 6 of its 24 bars. The attic has no perfect fifth in any of its 8. The long way home has none in 277 of its 560, and 129 of those repeat the root.
- **The fifth rings on under the next chord.** Play `?plan=0.4.7-PM` with Root and fifth. Pip leaves G, but as the next bar begins, the bass's G still has 20% of its level at 36 chords a minute, and 49% at 80. The root has 4% and 24%. Should the bass be damped at the bar line, as it is in the saved file?
- **After a break in the sound, the last bar's fifth can come in the next bar.** At 16 chords a minute, the sound was suspended for 2.2 seconds, half a second into the first bar. The first bar's 55 was then struck 0.3 seconds after the second bar's 45.

A surprise and then a reload still loses the old plan, which the owner has already accepted as a limit.

## 2027-01-09, a second review, at fcc9864

There are three more bugs, all small, in what can be seen or pressed. No panic or lost work was found. The code hasn't changed since the review above, so its bugs stand, and its checks of chords, routes and files weren't repeated.

### What was tried

All of it was in the built page, in Chromium. Touch and high contrast were emulated, and nobody listened.

- Leaving and coming Back, with and without the browser's page cache. Serving from a subfolder, damaged links, and the address during 132 quick changes.
- Swipes, two fingers, reordering by touch, and double taps where the route opens under the finger. Phones on their side, tablets, large text, high contrast and reduced motion.
- Holding Enter on eight buttons, the shortcuts from each kind of control and behind the help, and where the focus goes when its button does.
- Eight minutes of The long way home at the top tempo, once round and on. It kept time, and its memory stayed near 6 MB. The music also kept time in a hidden tab, and while turning pages on a processor slowed six times.
- No sound, sound at 8 kHz, and no clipboard. Also 40 random progressions of eight chords for five children, whose slowest answer took 0.17 s.

### Bugs

1. **On a phone, a notice covers Pause, and trying to press Pause keeps it there.**
   - Input: open the first screen at 390×844 with touch. Press Play, then Copy a link, and then tap Pause.
   - Right answer: the music stops. The playback bar floats so that Pause is always within reach.
   - What it did: "Copied a link to this journey" lies over all four playback buttons for five seconds, and takes the tap. Each tap starts those seconds again, so 30 taps, a second apart, never stopped the music. Its × does close it.
   - The notice for a damaged link, as at `?plan=bad`, covers Play in the same way. Both also cover it at 360×740 and 667×375.
2. **In high contrast, the atlas loses its marks, and three playback buttons all but vanish.**
   - Input: with `forced-colors: active`, as Windows' contrast themes set it, open the first screen at 1280×800 and turn to Atlas.
   - Right answer: the journey's 24 chords have dots, since the page says "Dotted ones are on your journey". The chord that's sounding is marked, and the buttons can be seen.
   - What it did: in a light or a dark theme, no chord has a dot, and the sounding chord has no ring. The ribbon's playhead is the color of its background. In a light theme, Back to the start, One leap back and One leap on are black on the night sky, and so are the names in a route's current leap on its dark blue.
3. **When children share a pitch, dragging one by their side moves their neighbor.**
   - Input: open `?plan=0.0.7` at 1280×800. Press on Milo's shirt, 7 pixels right of its middle, and drag to A.
   - Right answer: Milo starts on A, which is `?plan=9.0.7`, as when he's dragged by his middle.
   - What it did: Juno moved, giving `?plan=0.9.7`. In each of five crowds, 12 to 15% of a child's figure picks up the next child on that pitch.

### For the owner to decide

- **Should a swipe that scrolls the page also move the music?** At 390×844, the ribbon is 87 pixels tall, across the lower part of the first screen, and the panel is below it. In play, a swipe straight up from near its right end scrolled the page, and also jumped from the start to leap 21 of 24. One from Tempo changed 36 to 72. That's how Chromium's sliders behave, but the ribbon looks like a picture, and Undo takes back neither.
- **Should One leap back undo a leap that's still in the air?** At leap 3, press One leap on, and One leap back 0.6 seconds later. The children end at leap 2, and not 3. Three quick leaps on and one back end at leap 1. One leap on counts a leap in the air as made, and One leap back doesn't. README.md doesn't say which is meant.
