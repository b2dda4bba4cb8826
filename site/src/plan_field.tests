import shading { vec2 }
import test_tabs { BrowserTab, becomes_true, css, open_tab, wait }
import ./viewing {
  click_and_wait, enter_plan, gallop_through, is_in_window, lanes_shown, look, open_workshop,
  read_ledger, shows_stall, spare_timber, take_commission,
}

with test_tabs

const form = "A plan is five digits from 0 to 8, a slash, and five more, as in 33200/33000."

// What the field holds, the lanes below it, and any message.
fn read_field(tab: BrowserTab) -> (Text, Text, Text) {
  (tab.value("Plan"), lanes_shown(tab), tab.texts(css(".plan [role=alert]")).join("|"))
}

fn fronts(tab: BrowserTab) -> List<Text> { tab.texts(css(".lane small")) }

// Closes the plans, runs the commission, and returns its row of the ledger.
fn run_plan(tab: BrowserTab) -> Text {
  click_and_wait(tab, "Close")
  _ = gallop_through(tab)
  read_ledger(tab)[0]
}

test "the field follows the sliders, and entering it unchanged changes nothing" {
  tab = open_tab("/")
  tab.click("Plans")
  expect read_field(tab) == ("04440/03300", "04440/03300", "")
  tab.type("Painter’s bank, lane 1", "2")
  expect read_field(tab) == ("24440/03300", "24440/03300", "")
  before = tab.screen()
  tab.press_in("Plan", "enter")
  expect tab.screen() == before
}

test "a plan moves no horse in the day, and a lane that it takes down empties and takes no more" {
  set_time_limit(8m)
  tab = open_workshop()
  tab.click("Plans")
  before = fronts(tab)
  enter_plan(tab, "55500/00330")
  wait(1s)
  expect read_field(tab) == ("55500/00330", "55500/00330", "") and tab.is_focused("Plan")
  expect spare_timber(tab) == "12 stalls to build"
  expect fronts(tab) == before
    and before[3].starts_with("No. 72:")
    and before[7].starts_with("No. 40:")
  expect tab.attribute("Pause", "aria-pressed") == "true"
  expect tab.texts(css(".washes")) == ["13 washes"]

  tab.click("Close")
  tab.click("Gallop")
  tab.click("Plans")
  expect becomes_true(30s, () => fronts(tab)[3] == "Empty")
  for _ in 0..100 {
    wait(100ms)
    expect fronts(tab)[3] == "Empty"
  }
}

test "typing builds nothing and sets off no shortcut, until Enter builds the plan" {
  set_time_limit(8m)
  tab = open_workshop()
  take_commission(tab, "Village fair")
  tab.click("Plans")
  for text in ["123 pcbl?", "  22220/33000 "] {
    tab.type("Plan", text)
    expect read_field(tab) == (text, "00100/00100", "")
    expect tab.attribute("Pause", "aria-pressed") == "true"
  }

  tab.press("enter")
  expect read_field(tab) == ("22220/33000", "22220/33000", "")
  expect spare_timber(tab) == "0 stalls to build"
  expect run_plan(tab) == "1 | 22220/33000 | 9 | 0 | Won"
}

test "a plan is built whatever the banks were, though they had all the timber or a single stall" {
  set_time_limit(8m)
  (first, second, outcome) = each(
    ("44400/11000", "11000/44400", "23 | 0 | Missed by 13 washes"),
    ("33331/10000", "33331/00001", "8 | 7 | Missed by 6 tea breaks"),
  )
  tab = open_workshop()
  take_commission(tab, "Village fair")
  tab.click("Plans")
  for plan in [first, second] {
    enter_plan(tab, plan)
    expect read_field(tab) == (plan, plan, "") and spare_timber(tab) == "0 stalls to build"
  }

  expect run_plan(tab) == "1 | {second} | {outcome}"
}

test "text that isn't a plan stays beside a message, until the plans are closed" {
  set_time_limit(8m)
  tab = open_workshop()
  take_commission(tab, "Nursery")
  click_and_wait(tab, "Plans")
  for text in [
    "", "4333/22200", "43330/222000", "4333022200", "43330 / 22200", "90000/10000", "4333o/22200",
  ] {
    enter_plan(tab, text)
    expect read_field(tab) == (text, "00100/00100", form)
    expect tab.attribute("Plan", "aria-invalid") == "true"
  }

  click_and_wait(tab, "Close")
  tab.click("Plans")
  expect read_field(tab) == ("00100/00100", "00100/00100", "")
  enter_plan(tab, "43330/22200")
  expect spare_timber(tab) == "1 stall to build"
  expect run_plan(tab) == "1 | 43330/22200 | 10 | 0 | Won"
}

test "a plan that can't be built changes neither bank, and stays beside the reason" {
  set_time_limit(2m)
  tab = open_tab("/")
  take_commission(tab, "Village fair")
  click_and_wait(tab, "Plans")
  for (plan, reason) in [
    ("33330/30000", "That plan takes 15 stalls, and there was only timber for 14."),
    ("22200/00000", "That plan leaves a bank with no stall, so no horse could get through."),
    ("00000/22200", "That plan leaves a bank with no stall, so no horse could get through."),
  ] {
    enter_plan(tab, plan)
    expect read_field(tab) == (plan, "00100/00100", reason)
  }

  tab.click("Close")
  tab.click("Start")
  tab.click("Plans")
  enter_plan(tab, "22220/33000")
  expect read_field(tab)
    == ("22220/33000", "00100/00100", "That plan wasn’t built, since the commission has started.")
}

test "the message goes when a plan is built or a lane's length changes, and not before" {
  tab = open_tab("/")
  tab.click("Plans")
  enter_plan(tab, "4")
  tab.type("Plan", " 04440/03300")
  expect read_field(tab) == (" 04440/03300", "04440/03300", form)
  tab.click("Build")
  expect read_field(tab) == ("04440/03300", "04440/03300", "")

  // Hurrying changes no length, and nor does a slider that's refused.
  enter_plan(tab, "04440/00100")
  enter_plan(tab, "4")
  tab.click("Hurry Painter’s bank, lane 4")
  tab.press_in("Saddlers’ bank, lane 3", "left")
  expect read_field(tab) == ("4", "0444!0/00100", form)
  tab.press_in("Saddlers’ bank, lane 3", "right")
  expect read_field(tab) == ("04440/00200", "0444!0/00200", "")
  tab.press_in("Saddlers’ bank, lane 3", "left")
  expect read_field(tab) == ("04440/00100", "0444!0/00100", "")
}

test "half a plan stays in the field while the day runs and earns timber" {
  set_time_limit(8m)
  tab = open_workshop()
  tab.click("Gallop")
  tab.click("Plans")
  enter_plan(tab, "55500")
  expect becomes_true(30s, () => spare_timber(tab) != "15 stalls to build")
  expect read_field(tab) == ("55500", "04440/03300", form)
  tab.paste("Plan", "/00330")
  tab.press("enter")
  expect read_field(tab) == ("55500/00330", "55500/00330", "")
}

test "the keyboard alone can reach the field and Build, and Escape discards what wasn't entered" {
  tab = open_tab("/")
  tab.press("b")

  // A phone's keyboard would cover the plans if they opened with the focus in the field.
  expect tab.is_focused("Close")
  tab.press("tab")
  expect tab.is_focused("Plan")
  tab.type("Plan", "55500/00330")
  tab.press("tab")
  expect tab.is_focused("Build") and read_field(tab) == ("55500/00330", "04440/03300", "")
  tab.press("enter")
  tab.type("Plan", "11111/11111")
  tab.press("escape")
  tab.press("b")
  expect read_field(tab) == ("55500/00330", "55500/00330", "")
}

test "a plan is built by a finger on a phone, in view of both banks, and the day keeps its own" {
  set_time_limit(8m)
  tab = open_workshop(390, 780)
  for target in ["Commissions", "Take Rainbow", "Plans"] { tab.tap(target) }
  for target in ["Plan", "Build"] { expect is_in_window(tab.bounding_box(target), 390, 780) }

  // These are in the first lane of each bank.
  stalls = [vec2(20.55, 5.25), vec2(19.1, 5.25), vec2(17.02, 12.3), vec2(18.47, 12.3)]
  look(tab)
  expect not stalls.any(at => shows_stall(tab, at))
  tab.type("Plan", "44444/22220")
  tab.tap("Build")
  look(tab)
  expect stalls.all(at => shows_stall(tab, at))
  expect run_plan(tab) == "1 | 44444/22220 | 13 | 0 | Won"

  for target in ["Back to the day", "Plans"] { tab.tap(target) }
  expect read_field(tab) == ("04440/03300", "04440/03300", "")
}

test "a small phone has room for the field, its message and a slider" {
  set_time_limit(2m)
  (width, height) = each((320, 568), (568, 320))
  tab = open_tab("/")
  tab.resize(width, height)
  tab.click("Plans")
  enter_plan(tab, "4")
  for target in ["Plan", "Build", css(".plan [role=alert]"), "Painter’s bank, lane 1"] {
    expect is_in_window(tab.bounding_box(target), width, height)
  }
}
