import test_tabs { css, open_tab, wait }

// A call that Web Audio refuses is a panic, which would fail this.
test "a real browser accepts all that the synthesizer asks of it" with test_tabs {
  tab = open_tab("/")
  tab.click("Listen")
  wait(800ms)
  expect tab.texts(css(".ringing")) == ["E"]
}
