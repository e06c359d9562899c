// Stopping Show me, and whose meal it is afterward.
import random
import test_tabs { BrowserTab, css, role, wait }
import ./helpers {
  at_par, belly_list, entries, feed, finish_gulp, first_verdict, fit_crate, open_game, overhang,
  pixel_of, point_at, press_keys, report, save_after, saved_list, serve_crate, served,
  showing_verdict, shown_crate, shown_warning, stage, start_over, store_save, tally, until_report,
  verdict,
}

with test_tabs

// By this time Show me has reached the stored pose, and the gulp hasn't begun.
const until_it_rests = 2s

const crate_as_shown = "Tea crate shown 8.2 mm to spare no stars yet"
const crate_by_hand = "Tea crate 0.5 mm to spare Best 0.5 mm one star"

fn open_showing_for(time: Duration) -> BrowserTab {
  tab = open_game()
  tab.click("Show me")
  wait(time)
  tab
}

// Nothing that follows needs many frames.
fn open_stopped_after(time: Duration) -> BrowserTab {
  tab = open_showing_for(time)
  expect verdict(tab) == showing_verdict
  tab.click("Stop")
  tab.set_frame_rate(2)
  tab
}

test "Stop leaves the meal where it has got to, for the usual controls" {
  set_time_limit(120s)
  tab = open_stopped_after(500ms)
  stopped = verdict(tab)
  expect 15.0 < overhang(tab) < 35.0 and not tab.is_visible("Stop")
  expect ["Reset", "Hint", "Show me"].all(label => tab.is_enabled(label))
  wait(until_report)
  expect verdict(tab) == stopped
  tab.press("a")
  expect verdict(tab) != stopped
  tab.press("d")
  expect verdict(tab) == stopped
  tab.click("Reset")
  expect verdict(tab) == first_verdict and belly_list(tab).is_empty()
}

test "Show me goes on from where it was stopped, and the meal is listed once, as shown" {
  set_time_limit(120s)
  tab = open_stopped_after(500ms)
  tab.set_frame_rate(10)
  wait(500ms)
  halfway = overhang(tab)

  // From its first pose, the crate would still be farther out than it was left.
  tab.click("Show me")
  wait(300ms)
  tab.click("Stop")
  expect 0.0 < overhang(tab) < halfway
  tab.set_frame_rate(2)
  tab.click("Show me")
  wait(until_report)
  expect report(tab) == ["Narrowest clearance: 8.2 mm", "No stars yet"]
  expect entries(tab) == [crate_as_shown]
}

test "the button keeps the focus, so Enter starts Show me and stops it" {
  tab = open_game()
  tab.press_in("Show me", "enter")
  wait(500ms)
  expect tab.is_focused("Stop")
  tab.press("enter")
  expect tab.is_focused("Show me") and 15.0 < overhang(tab) < 35.0
}

test "a key that's pressed before the meal has moved makes its usual move, and Show me is over" {
  tab = open_showing_for(0s)
  tab.press("up")
  tab.set_frame_rate(2)
  for _ in 0..2 {
    expect verdict(tab) == "7 corners stick out, the worst by 39.2 mm"
    expect tally(tab).starts_with("0 of 12 meals")
    wait(until_report)
  }
}

test "a mouse or a finger stops the meal as it's pressed, and drags it on from there" {
  set_time_limit(120s)
  is_finger = each(false, true)
  tab = open_showing_for(500ms)

  // Chromium reports no move of a finger until it has gone 15 pixels.
  (from, to) = (pixel_of(tab, 0.0, 0.0), pixel_of(tab, 8.0, 0.0))
  if is_finger {
    tab.finger_down(stage, from.0, from.1)
  } else {
    tab.point_at(stage, from.0, from.1)
    expect verdict(tab) == showing_verdict
    tab.pointer_down()
  }

  stopped = overhang(tab)
  tab.set_frame_rate(2)
  wait(3s)
  expect 15.0 < stopped < 35.0 and overhang(tab) == stopped

  // No corner moves farther than the pointer does, and this way turns the crate toward end-on.
  if is_finger { tab.finger_move(stage, to.0, to.1) } else { tab.point_at(stage, to.0, to.1) }
  expect 0.0 < stopped - overhang(tab) <= 8.0
}

// The verdict stands for the pose.
test "the wheel or a key stops it, and makes the same move that it would make after Stop" {
  set_time_limit(180s)
  move = each("wheel", "up", "q", "w", "shift+a")
  tab = open_game()
  var verdicts = List<Text>()
  for presses_stop in [true, false] {
    tab.click("Reset")
    tab.click("Show me")
    wait(500ms)
    if presses_stop {
      tab.click("Stop")
      verdicts.push(verdict(tab))
    }

    if move == "wheel" { tab.scroll_by(stage, 0.0, 100.0) } else { tab.press(move) }
    wait(500ms)
    verdicts.push(verdict(tab))
  }

  expect 15.0 < overhang(tab) < 35.0
  expect verdicts[0] != verdicts[1] and verdicts[1] == verdicts[2]
}

test "a drag that began before Show me stops it with its next move" {
  tab = open_game()
  point_at(tab, 0.0, 0.0)
  tab.pointer_down()
  tab.press_in("Show me", "enter")
  wait(500ms)
  expect verdict(tab) == showing_verdict
  point_at(tab, 3.0, 0.0)
  expect 15.0 < overhang(tab) < 35.0
}

test "the fish waits for a meal that's caught in the stored pose to be let go" {
  set_time_limit(120s)
  tab = open_showing_for(until_it_rests)
  point_at(tab, 0.0, 0.0)
  tab.pointer_down()
  tab.set_frame_rate(2)
  wait(until_report)
  expect verdict(tab) == "It fits! Let go." and belly_list(tab).is_empty()
  tab.pointer_up()
  wait(1s)
  expect entries(tab) == [crate_as_shown]
}

test "the tools, F, the sound button and the help don't stop it, and nothing stops the gulp" {
  set_time_limit(120s)
  tab = open_showing_for(300ms)
  for label in ["Nudge", "Tumble", "Spin", "Sound", "How to play"] { tab.click(label) }
  tab.press("up")
  tab.click("Got it")
  tab.press("f")
  expect verdict(tab) == showing_verdict and tab.is_visible("Stop")
  expect tab.is_disabled("Reset") and tab.is_disabled("Hint")

  tab.set_frame_rate(2)
  wait(3s)
  expect verdict(tab) == "Down it goes…" and not tab.is_visible("Stop")
  tab.press("up")
  tab.scroll_by(stage, 0.0, 100.0)
  point_at(tab, 60.0, 0.0)
  tab.pointer_down()
  point_at(tab, 60.0, -60.0)
  tab.pointer_up()
  expect verdict(tab) == "Down it goes…"
  finish_gulp()
  expect verdict(tab) == "Narrowest clearance: 8.2 mm" and entries(tab) == [crate_as_shown]
}

test "a pose that Show me found earns nothing, whatever is done between Stop and the gulp" {
  set_time_limit(120s)
  tab = open_stopped_after(until_it_rests)
  expect verdict(tab) == "It fits!"
  match each("nothing", "a nudge", "out and back", "another meal", "Show me", "cleared data") {
    "nothing" => {}
    "a nudge" => press_keys(tab, "a d")
    "out and back" => press_keys(tab, "w w w w w w s s s s s s")
    "another meal" => {
      tab.click("Serve Sofa")
      tab.click("Reset")
      tab.click(serve_crate)
    }
    "Show me" => {
      tab.click("Show me")
      tab.click("Stop")
    }
    else => {
      store_save(tab, save_after([]))
      store_save(tab, none)
    }
  }

  finish_gulp()
  expect report(tab) == ["Narrowest clearance: 8.2 mm", "No stars yet"]
  expect entries(tab) == [crate_as_shown] and tally(tab).ends_with(" 0 of 36 stars")
}

test "a meal is the player's own after Reset or Start over, or if Show me never moved it" {
  set_time_limit(120s)
  way = each("Reset", "Start over", "unmoved")
  tab = open_stopped_after(if way == "unmoved" { 0s } else { 500ms })
  if way == "Reset" { tab.click("Reset") }
  if way == "Start over" {
    store_save(tab, save_after([at_par(:sofa)]))
    start_over(tab)
  }

  expect verdict(tab) == first_verdict
  fit_crate(tab)
  finish_gulp()
  expect entries(tab) == [crate_by_hand]
}

test "a stopped meal comes back as it was left, and leaves the others the player's own" {
  set_time_limit(120s)
  tab = open_game()
  tab.click("Serve Sofa")
  tab.click("Show me")
  wait(500ms)
  tab.click("Stop")
  stopped = verdict(tab)

  // It's left during a later Show me, so it comes back as it was just before that.
  tab.set_frame_rate(2)
  tab.click("Show me")
  wait(1500ms)
  tab.click(serve_crate)
  fit_crate(tab)
  finish_gulp()
  tab.click("Serve Sofa")
  expect verdict(tab) == stopped and entries(tab) == [crate_by_hand]
}

test "another tab's meal leaves a stopped one alone, and its Start over gives it back afresh" {
  set_time_limit(120s)
  tab = open_stopped_after(500ms)
  stopped = verdict(tab)
  other = open_game()
  other.set_frame_rate(1)
  other.click("Serve Sofa")
  other.click("Show me")
  wait(until_report)
  expect belly_list(tab) == ["Sofa"] and verdict(tab) == stopped

  start_over(other)
  other.close()
  expect verdict(tab) == first_verdict
  fit_crate(tab)
  finish_gulp()
  expect entries(tab) == [crate_by_hand]
}

test "a second helping never starts from where Show me was stopped, and earns its own best" {
  set_time_limit(120s)
  tab = open_stopped_after(until_it_rests)
  if each(false, true) {
    store_save(tab, save_after([shown_crate]), is_heard: each(false, true))
  }

  finish_gulp()
  tab.click(serve_crate)
  expect served(tab) == "Tea crate" and verdict(tab) == first_verdict
  fit_crate(tab)
  feed(tab)
  expect entries(tab) == ["Tea crate shown 8.2 mm to spare Best 0.5 mm one star"]
}

// A screen reader announces a status.
fn is_warned(tab: BrowserTab) -> Bool { tab.texts(role(:status)).has(shown_warning) }

test "a meal that's taken over says that it counts as shown, until Reset makes it the player's" {
  set_time_limit(120s)
  tab = open_stopped_after(500ms)
  expect is_warned(tab)
  tab.press("up")
  expect is_warned(tab)
  tab.click("Hint")
  expect is_warned(tab)
  tab.click("Serve Sofa")
  expect not is_warned(tab)
  tab.click(serve_crate)
  expect is_warned(tab)
  tab.click("Reset")
  expect not is_warned(tab)
  fit_crate(tab)
  finish_gulp()
  expect report(tab)[1..3] == ["New best", "one star"] and entries(tab) == [crate_by_hand]
}

test "the warning lasts until the gulp begins, and a second helping has none" {
  set_time_limit(120s)
  tab = open_stopped_after(500ms)
  tab.click("Show me")
  wait(1s)
  expect verdict(tab) == showing_verdict and is_warned(tab)
  wait(3s)
  expect verdict(tab) == "Down it goes…" and not is_warned(tab)
  finish_gulp()
  expect report(tab) == ["Narrowest clearance: 8.2 mm", "No stars yet"] and not is_warned(tab)
  tab.click("Try again")
  expect verdict(tab) == first_verdict and not is_warned(tab)
}

type Step =
  | take_over
  | stop_at_once
  | leave_showing
  | try_another
  | reset
  | start_afresh
  | clear_data

type Takeover = by_stop | by_press | by_key

// Each way of taking over ends with the crate 12 mm above its stored pose, where it sticks out.
fn take_over(tab: BrowserTab, way: Takeover) {
  tab.click("Show me")
  wait(until_it_rests)
  match way {
    :by_stop => tab.click("Stop")
    :by_press => tab.click(stage)
    :by_key => {}
  }

  press_keys(tab, "w w w w w w")
}

test "in any play, a meal says that it counts as shown just when it would go down as shown" {
  set_time_limit(180s)
  var dice = random.new(each(0..6))
  tab = open_game()
  tab.set_frame_rate(4)
  var is_helped = false
  for round in 0..8 {
    // Taking over is three times as likely as each other step.
    match Step.all[max(dice.below(9) - 2, 0)] {
      :take_over => {
        take_over(tab, Takeover.all[dice.below(Takeover.all.size)])
        is_helped = true
      }
      :stop_at_once => {
        tab.click("Show me")
        tab.click("Stop")
      }
      :leave_showing => {
        tab.click("Show me")
        wait(750ms)
        tab.click("Serve Sofa")
        tab.click(serve_crate)
      }
      :try_another => {
        tab.click("Serve Sofa")
        expect not is_warned(tab)
        tab.click(serve_crate)
      }
      :reset => {
        tab.click("Reset")
        is_helped = false
      }
      :start_afresh => {
        store_save(tab, save_after([], feast_id: "feast {round}"))
        is_helped = false
      }
      :clear_data => store_save(tab, none)
    }

    expect is_warned(tab) == is_helped
  }

  if is_helped { press_keys(tab, "s s s s s s") } else { fit_crate(tab) }
  was_warned = is_warned(tab)
  wait(1s)
  expect saved_list(tab).map(item => item.was_shown) == [was_warned] and not is_warned(tab)
}
