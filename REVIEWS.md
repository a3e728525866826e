# Reviews

## 2027-01-09, at 63d45ab

There are three bugs, all of layout. No wrong chord, route, note or file was found, and no panic.

### What was tried

All of it was in the built page, in Chromium. Phones were emulated, and sound was read from the tones that the page scheduled, so nobody listened.

- 120 random links, with three to five children and up to eight chords, against a separate search. That covered every atlas number, a route from each, the progression's length or what blocks it, and 7,615 saved bars with either bass.
- The bass in real time: the ticket's cases 1, 2 and 6, One leap on, and changes of tempo in mid-bar.
- About 9,900 random clicks, keys and drags, including keys in mid-drag and Undo in play. Also double clicks, held Undo, and typing in the menu and the choices.
- Journey, a route and a progression in 19 windows, from 320×568 to 1920×1080.

### Bugs

1. **In a small laptop's window, a long route's last leap can't be seen.**
   - Input: in a window of 1024×600, open the first screen, turn to Atlas, choose A♭ open fifth, and scroll the route to its end.
   - Right answer: six leaps, the last being Pip over Milo, to A♭ open fifth. The heading says "6 leaps", and SPEC.md says that each offered route ends on the chosen chord.
   - What it did: the list seems to end after five leaps, on A♭ sus4. The sixth is below the panel's edge, where neither the wheel nor Tab brings it into sight. The route does play to its end.
   - From this start, 15 chords lose more than half of their last line at that size. At 1093×525, 34 do, including C♯ major and B♭ major. It wasn't seen at 1100×640 or 1280×551.
2. **On a 320 pixel touch screen, Journey is cut off and scrolls sideways.**
   - Input: open the first screen at 320×640 with touch, and press One more.
   - Right answer: it fits, as it does at 360. The ticket asks for phones down to 320 pixels, and its case 7 for no sideways scrolling.
   - What it did: the panel holds 321 pixels in a width of 294. Each child's last friend reads "The" or "Ro", and One more, Clear and both hints lose their ends, until the panel is swiped sideways. It overflows as much before One more is pressed. The four sound settings do fit.
3. **On a narrow touch screen, the playback bar runs off both sides during a route or a progression.**
   - Input: open `?plan=0.4.7.11_0.4.9` at 320×640 with touch.
   - Right answer: the small globe and all four buttons are on the screen, since README.md has that globe show the leaps on a phone.
   - What it did: 12 pixels of the globe are off the left edge, and 12 of One leap on's 44 are off the right. The button still works. It's 8 pixels each at 320×568, and 9 at 344×882.

### For the owner to decide

README.md names each of these gaps, and each was seen.

- **Root and fifth often plays no perfect fifth.** The ticket says "the fifth above that root", and README.md asks about the exception. It comes up in three of the six tours. Up the stairs strikes the root twice in 6 of its 24 bars. The attic has no perfect fifth in any of its 8. The long way home has none in 277 of its 560, and 129 of those repeat the root.
- **The fifth rings on under the next chord.** Play `?plan=0.4.7-PM` with Root and fifth. Pip leaves G, but as the next bar begins, the bass's G still has 20% of its level at 36 chords a minute, and 49% at 80. The root has 4% and 24%. Should the bass be damped at the bar line, as it is in the saved file?
- **After a break in the sound, the last bar's fifth can come in the next bar.** At 16 chords a minute, the sound was suspended for 2.2 seconds, half a second into the first bar. The first bar's 55 was then struck 0.3 seconds after the second bar's 45.

A surprise and then a reload still loses the old plan, which the owner has already accepted as a limit.
