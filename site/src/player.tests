import test_tabs { BrowserTab, css, open_tab, wait }
import ./helpers {
  Listener, caption, chord_shown, chords_heard, drawn_at, link_to, open_slowly_drawn,
}

with test_tabs, Speaker = Listener {}

test "the page is silent until Play, and then each chord is heard and shown in turn" {
  tab = open_tab("/")
  wait(3s)
  expect chords_heard() == []
  tab.type("Tempo", "30")
  tab.click("Play")
  wait(1900ms)
  expect chord_shown(tab) == "C major 7" and caption(tab) == "Rosa leaps over Juno, from B to A"
  wait(200ms)
  expect chord_shown(tab) == "A minor 7" and caption(tab) == "Pip leaps over Milo, from G to F"
  wait(4s)
  expect chord_shown(tab) == "D minor 7"
  expect chords_heard() == ["C major 7", "A minor 7", "F major 7", "D minor 7"]
}

test "a leaper is above their friend at halfway, and their note sounds as they land" {
  tab = open_tab("/")
  tab.set_frame_rate(100)
  expect drawn_at(tab, "Rosa") == "rotate(330.0) translate(0 -186.0)"
  tab.type("Tempo", "30")
  tab.click("One leap on")
  expect Speaker.play.calls[0].args.notes[0].delay == 900ms
  wait(450ms)
  expect drawn_at(tab, "Rosa") == "rotate(480.0) translate(0 -232.0)"
  wait(460ms)
  expect drawn_at(tab, "Rosa") == "rotate(270.0) translate(0 -186.0)"
  wait(10s)
  expect chords_heard() == ["A minor 7"]
}

test "the journey comes home and goes round again, even in a hidden tab" {
  tab = open_tab("/")
  tab.type("Tempo", "60")
  tab.click("Play")
  tab.hide()
  wait(25200ms)
  expect chords_heard()[23..] == ["E minor 7", "C major 7", "A minor 7"]
}

test "Pause in mid-air hushes the next chord and puts the leaper back" {
  tab = open_tab("/")
  tab.click("Play")
  wait(1300ms)
  hushes = Speaker.hush.calls.size
  tab.click("Pause")
  wait(5s)
  expect Speaker.hush.calls.size == hushes + 1 and chords_heard().size == 2
  expect chord_shown(tab) == "C major 7" and tab.count(css(".ringing")) == 0
  expect drawn_at(tab, "Rosa") == "rotate(330.0) translate(0 -186.0)"
}

test "quick presses each make one leap, and going back stops at the start" {
  tab = open_tab("/")
  for _ in 0..3 { tab.click("One leap on") }
  wait(1s)
  expect chord_shown(tab) == "D minor 7"
  tab.click("One leap back")
  expect chord_shown(tab) == "F major 7"
  tab.click("Back to the start")
  tab.click("One leap back")
  expect chord_shown(tab) == "C major 7"
}

test "the chosen arpeggio and instrument are played, and each note lights its pitch" {
  tab = open_tab("/")
  tab.type("Tempo", "30")
  tab.type("Arpeggio", "Falling")
  tab.type("Instrument", "Marimba")
  tab.click("Play")
  expect Speaker.play.calls[0].args.notes[0].voice == :lead(:marimba)
  var lit = List<Text>()
  for _ in 0..4 {
    wait(125ms)
    lit.append(tab.texts(css(".ringing")))
    wait(125ms)
  }

  expect lit == ["C", "B", "G", "E"]
}

test "the chime is on the pitch that the leaper lands on" {
  tab = open_tab("/?plan=0.4.7-MJ")
  tab.click("One leap on")
  chimes = Speaker.play.calls[0].args.notes.filter(note => note.voice == :chime)
  expect chimes.map(note => arpeggio.pitch_of(note.key)) == [8]
}

test "the music keeps its tempo, so the fortieth chord lands on time" {
  tab = open_tab("/")
  tab.type("Tempo", "60")
  expect tab.is_visible("60 chords a minute")
  tab.click("Play")
  tab.hide()
  wait(39950ms)
  expect tab.is_visible("Leap 15 of 24")
  wait(100ms)
  expect tab.is_visible("Leap 16 of 24")
}

test "a change of arpeggio or instrument is heard from the next bar" {
  tab = open_tab("/?plan=0.4.7-MJ.MJ")
  tab.type("Tempo", "30")
  tab.click("Play")
  wait(2100ms)
  tab.type("Arpeggio", "Rising")
  tab.type("Instrument", "Music box")
  wait(2s)
  lead = Speaker.play.calls[2].args.notes.filter(note => note.voice == :lead(:music_box))
  expect lead.map(note => note.key) == [60, 64, 67, 72, 64, 67, 72, 76]
}

test "going to another stop in mid-air calls off the leap and its chord" {
  tab = open_tab("/")
  tab.click("One leap on")
  wait(300ms)
  hushes = Speaker.hush.calls.size
  tab.type("Place in the trip", "6")
  wait(5s)
  expect Speaker.hush.calls.size > hushes and chords_heard() == ["A minor 7", "E♭ major 7"]
  expect tab.is_visible("Leap 6 of 24")
}

test "a route's chord is heard when its last leap is hurried" {
  tab = open_tab("/")
  tab.click("Atlas")
  tab.click("A minor 7: 1 leap")
  wait(1300ms)
  (hushes, batches) = (Speaker.hush.calls.size, chords_heard().size)
  tab.click("One leap on")
  wait(5s)
  expect chord_shown(tab) == "A minor 7"
  expect Speaker.hush.calls.size == hushes or chords_heard()[batches..] == ["A minor 7"]
}

test "whichever control moves the children, and whenever, they're heard where they end up" {
  tab = open_slowly_drawn("/?plan=0.4.7-MP.PM")
  tab.type("Tempo", "60")
  if each(true, false) {
    tab.click("Atlas")
    tab.click("E minor 7, no 5: 1 leap")
  } else {
    tab.click("Play")
  }

  // Each leap is in the air for the last 450 ms of its second.
  wait(each(800ms, 1200ms, 1800ms))
  (before, batches) = (chord_shown(tab), chords_heard().size)
  tab.press(each(".", ",", "0", "p"))
  wait(500ms)
  expect chord_shown(tab) == before or chords_heard()[batches..].has(chord_shown(tab))
}

test "One leap back takes back a leap that's in the air, and then the one before" {
  tab = open_tab("/")
  tab.type("Place in the trip", "3")
  tab.click("One leap on")
  wait(300ms)
  tab.click("One leap back")
  expect chord_shown(tab) == "D minor 7" and tab.is_visible("Leap 3 of 24")
  wait(2s)
  expect chord_shown(tab) == "D minor 7" and tab.is_visible("Leap 3 of 24")
  tab.click("One leap back")
  expect chord_shown(tab) == "F major 7" and tab.is_visible("Leap 2 of 24")
}

test "three quick leaps on and one back make two" {
  tab = open_tab("/")
  for key in [".", ".", ".", ","] {
    tab.press(key)
    wait(200ms)
  }

  wait(2s)
  expect tab.is_visible("Leap 2 of 24")
}

test "a leap from the journey's end is taken back to its end" {
  tab = open_tab("/")
  tab.type("Place in the trip", "24")
  tab.click("One leap on")
  wait(200ms)
  tab.click("One leap back")
  wait(2s)
  expect chord_shown(tab) == "C major 7" and tab.is_visible("Leap 24 of 24")
}

test "in play, the music goes on from where the leap that's taken back took off" {
  tab = open_tab("/")
  tab.click("Play")

  // The fourth leap is in the air from 5.9 to 6.7 seconds.
  wait(6300ms)
  batches = chords_heard().size
  tab.click("One leap back")
  expect tab.is_visible("Leap 3 of 24") and tab.is_visible("Pause")
  wait(2s)
  expect chords_heard()[batches..] == ["D minor 7", "B♭ major 7"] and tab.is_visible("Leap 4 of 24")
}

type TripKind = journey | progression | progression_that_goes_round | route

fn open_paused(kind: TripKind) -> BrowserTab {
  match kind {
    :journey => open_slowly_drawn("/?plan=0.4.7-MJ.PM")
    :progression => open_slowly_drawn(link_to(["C major"]))
    :progression_that_goes_round => open_slowly_drawn(link_to(["C major"], "_home"))
    :route => {
      tab = open_slowly_drawn("/?plan=0.4.7")
      for control in ["Atlas", "D major: 4 leaps", "Pause"] { tab.click(control) }
      tab
    }
  }
}

test "from any stop of any trip, and however quickly, One leap back undoes One leap on" {
  set_time_limit(120s)
  tab = open_paused(each(TripKind.all))

  // A leap is in the air for 750 ms.
  gap = each(0ms, 300ms, 749ms, 751ms, 3s)
  last = (tab.attribute("Place in the trip", "max") else "").to_int() else panic("it has an end")
  for stop in 0..=last {
    tab.type("Place in the trip", "{stop}")
    if tab.is_disabled("One leap on") { continue }
    (standing, chord) = (tab.name_of(css(".globe")), chord_shown(tab))
    for uses_keys in [false, true] {
      if uses_keys { tab.press(".") } else { tab.click("One leap on") }
      wait(gap)
      if uses_keys { tab.press(",") } else { tab.click("One leap back") }
      wait(2s)
      expect tab.name_of(css(".globe")) == standing and chords_heard().last() == chord

      // A leap that lands after going round is the first, and the stop before that is the start.
      has_gone_round = stop == last and gap > 750ms
      expect tab.value("Place in the trip") == "{if has_gone_round { 0 } else { stop }}"
    }
  }
}
