import test_tabs { css, open_tab }

test "the globe marks the pitches that are stood on, and names their chord" with test_tabs {
  tab = open_tab("/")
  expect tab.count(css(".pitch")) == 12
  expect tab.texts(css(".pitch.taken")) == ["C", "E", "G", "B"]
  expect tab.texts(css(".chord-name text")) == ["C", "major 7"]
}

test "the real synthesizer plays without a complaint from the browser" with test_tabs {
  test_tabs.browser_only()
  tab = open_tab("/")
  tab.click("Play")
  expect tab.browser_messages() == []
}
