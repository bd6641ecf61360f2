// A drill that the browser couldn't save.
import test_tabs { css, wait }
import ./readings { clocks }
import ./trainee { drill_link, end_drill, enter_loss, start }

with test_tabs

test "she still gets her record if the browser's storage is full" {
  tab = start()
  tab.set_storage_full(true)
  end_drill(tab)
  expect tab.texts(css("h1")) == ["Ended without a declaration"]
}

test "a reload asks first, just if the drill couldn't be saved" {
  is_full = each(false, true)
  tab = start()
  tab.set_storage_full(is_full)
  enter_loss(tab, "480")
  tab.reload()
  expect tab.browser_messages().has("Leave site?") == is_full
}

// A page test's tab says no to this question, so test/staying.mjs has the other answer.
test "the link asks first just if the drill couldn't be saved, and staying keeps the record" {
  is_full = each(false, true)
  tab = start()
  tab.set_storage_full(is_full)
  end_drill(tab)
  shown = tab.screen()
  tab.click(drill_link)
  if is_full {
    expect tab.browser_messages() == ["This browser couldn't save the drill. Leave anyway?"]
    expect tab.screen() == shown
  } else {
    expect tab.browser_messages().is_empty() and tab.address() == "/?exercise=single-trip&seed=5"
  }
}

// The page loads again if its saved drill changes under it, and none of these is such a change.
test "a drill that couldn't be saved stays while she uses another tab" {
  tab = start()
  tab.set_storage_full(true)
  wait(2s)
  tab.hide()
  tab.store(:local, "runs", "[]")
  tab.show()
  expect clocks(tab) == ["0:02", "2:58"] and tab.browser_messages().is_empty()
}
