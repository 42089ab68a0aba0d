// A joint with a zero keeps to the angles that its servo can turn to.
import test_tabs { BrowserTab, css }
import ./helpers/auditing { audit }
import ./helpers/copies { copy_from, copy_stride, ending, toast }
import ./helpers/fields { enter, enter_zeros, limits_and_start, select, unfold_servos }
import ./helpers/opening { open_stride_with_offered_start, open_unfolded, open_with }
import ./helpers/reading { attribute, text }
import ./helpers/stride_table { expect_stride_with_knee_zero_of_70, expect_stride_with_zeros_of_90 }
import ./rules/samples

with test_tabs

test "both methods and the search keep to a servo's travel, until its zero is cleared" {
  tab = open_unfolded()
  enter(tab, "Knee servo zero", "30")
  expect copy_from(tab, ".dls") == "40, 9, 51"
  expect toast(tab) == "success: Copied 40, 9, 51. These angles land. ×"
  expect text(tab, ".dls .remark h3") == "Landed in 7 steps"
  expect text(tab, ".dls .gauge b") == "40° | -21° | 51°"
    and limits_and_start(tab, "Knee") == "-140 0 -30"
  expect copy_from(tab, ".ccd") == "28, 30, 48" and copy_from(tab, ".reach") == "34, 20, 49"

  enter(tab, "Knee servo zero", "")
  expect limits_and_start(tab, "Knee") == "-140 0 -30"
    and text(tab, ".dls .remark h3") == "Landed in 8 steps"
  expect copy_from(tab, ".dls") == "47, -32, 47"

  for _ in 0..2 { tab.click("Undo") }
  expect limits_and_start(tab, "Knee") == "-140 0 -50" and copy_from(tab, ".dls") == "54, -40, 37"
}

test "a stride's rows keep to the servos' travel" {
  tab = open_unfolded(example: "A stride")
  enter_zeros(tab, [90, 90, 90])
  expect_stride_with_zeros_of_90(tab)
}

// What the side views draw, what the sliders and the gauges show, and the search's answer.
fn drawings(tab: BrowserTab, joint_count: Int) -> List<Text> {
  var found: List<Text> = [
    text(tab, ".gauge b, .errors, .panel .badge, .reach h2, .reach b, .ending"),
  ]
  for (shape, name) in [
    (".region", "d"), (".grid", "d"), (".bones", "points"), (".start", "points"),
  ] {
    found.push(attribute(tab, ".dls {shape}", name))
  }

  for joint in 1..=joint_count {
    found.push(attribute(tab, ".dls .range:nth-of-type({joint})", "d"))
    found.push(attribute(tab, ".dls .gauge:nth-child({joint}) .needle", "style"))
    slider = ".joint:nth-of-type({joint}) [type=range]"
    for end in ["min", "max"] { found.push(attribute(tab, slider, end)) }
  }

  found
}

test "the page is as if each range had been typed as the limits, and keeps its rules" {
  set_time_limit(120s)
  seed = each(0..6)
  given = samples.random_stride(seed)
  mounted = samples.with_random_servos(given, seed)
  as_if_typed = drawings(open_with(samples.with_ranges_typed(given, mounted)), given.joint_count())

  tab = open_with(mounted)
  expect drawings(tab, given.joint_count()) == as_if_typed
  audit(tab, mounted.segments, mounted.target_at(0))
}

test "the page says which ranges a servo narrows, even with the servos folded away" {
  tab = open_unfolded()
  enter_zeros(tab, [90, 30, 60])
  tab.click("Servos")
  expect text(tab, ".narrowed") == "The knee’s servo holds it to -30° to 0°."

  unfold_servos(tab)
  enter(tab, "Knee servo zero", "")
  tab.click("Ankle reversed")
  expect text(tab, ".narrowed") == "The ankle’s servo holds it to -45° to 60°."
}

test "a step, a stall and the search blame a servo only where it's the servo that's in the way" {
  tab = open_unfolded(example: "A stride")
  enter_zeros(tab, [90, 90, 90])
  select(tab, 4)
  expect text(tab, ".dls .remark h3") == "Stalled by a servo’s travel and a joint limit"
  expect text(tab, ".dls .detail")
    .starts_with("It’s pushing against the knee servo’s -90° and the ankle’s 75°,")

  tab.click("An easy step")
  enter(tab, "Hip servo zero", "180")
  enter(tab, "Knee maximum", "90")
  expect text(tab, ".ccd .remark h3") == "Stalled by a servo’s travel"
  expect text(tab, ".ccd .detail").starts_with("It’s pushing against the hip servo’s 0°,")

  // The knee is held to 0°, by its servo one way and by its limit the other.
  enter(tab, "Knee maximum", "0")
  enter(tab, "Knee servo zero", "0")
  expect text(tab, ".reach p").contains("within the limits and the servos’ travel. None")
  for (forward, stop) in [("130", "its limit is"), ("-130", "its servo stops")] {
    enter(tab, "Forward", forward)
    tab.type("Step shown", "1")
    expect text(tab, ".ccd .detail").ends_with("but {stop} at 0°.")
  }
}

test "a zero that narrows a range moves a later foothold's own starting pose inside it" {
  tab = open_stride_with_offered_start()
  expect tab.texts(css(".summary p")).count(summary => summary.starts_with("Lands 4 of 4.")) == 2
  expect copy_stride(tab, "dls").ends_with("\n143, 16, 50")

  enter(tab, "Knee servo zero", "70")
  expect tab.value("Knee starts at") == "-70"
  expect_stride_with_knee_zero_of_70(tab)
}

test "a limit inside the servo's travel holds the joint, and the servo does again once it's eased" {
  tab = open_unfolded()
  enter(tab, "Knee servo zero", "30")
  enter(tab, "Knee minimum", "-20")
  expect text(tab, ".narrowed") == "" and tab.value("Knee starts at") == "-20"
  expect ending(tab, ".dls") == "Landed in 6 steps at 34, 19, 53"

  enter(tab, "Knee minimum", "-100")
  expect text(tab, ".narrowed") == "The knee’s servo holds it to -30° to 0°."
  expect tab.value("Knee starts at") == "-20"
  expect ending(tab, ".dls") == "Landed in 8 steps at 38, 13, 51"
}

test "a new joint keeps to its servo's travel, which reversing turns round" {
  tab = open_unfolded()
  tab.click("Add a joint")
  enter(tab, "Toe servo zero", "20")
  expect text(tab, ".narrowed") == "The toe’s servo holds it to -20° to 60°."
  expect (copy_from(tab, ".ccd"), copy_from(tab, ".dls")) == ("14, 0, 75, 29", "67, -82, 63, 37")
  expect text(tab, ".panel .badge") == "Landed | Landed"

  tab.click("Toe reversed")
  expect text(tab, ".narrowed") == "The toe’s servo holds it to -60° to 20°."
  expect (copy_from(tab, ".ccd"), copy_from(tab, ".dls")) == ("14, 0, 75, 12", "68, -83, 64, 8")
  expect text(tab, ".panel .badge") == "Landed | Landed"
}
